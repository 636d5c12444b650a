// Past operations. No journal is kept, since planning them again from the seed gives the same ones.
import ./inventory { Id, Inventory }
import ./model { Model, Operation }
import ./planner
import ./steps

// Calls `visit` with each of the operations up to `last`, and the inventory before it.
pub fn replay<E>(current: Model, last: Id, visit: fn(Operation, Inventory) fails E) {
  var model = Model(current.seed, current.target, current.quota)
  while model.operations < last {
    operation = planner.next_operation(model)
    visit(operation, model.inventory)
    model.apply(operation)
  }
}

// Describes the operations up to `last` that touched each of these files, folders or links.
pub fn of(current: Model, last: Id, subjects: [Id]) -> Map<Id, List<Text>> {
  var histories = Map.of(subjects, id => (id, List<Text>()))
  if histories.is_empty() { return histories }
  replay(
    current,
    last,
    (operation, before) => for id in steps.subjects(operation, before) {
      if edit histories.get(id) is some(lines) { lines.push(steps.describe(operation, before)) }
    },
  )

  histories
}

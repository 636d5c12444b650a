// Past operations. No journal is kept, since planning them again from the seed gives the same ones.
import ./contents { Piece }
import ./inventory { Id, Inventory }
import ./model { Model, Operation }
import ./names
import ./planner
import ./steps

// Calls `visit` with each of the operations up to `last`, and the inventory before it.
pub fn replay<E>(current: Model, last: Id, visit: fn(Operation, Inventory) fails E) {
  var model = Model(current.seed, current.target, current.quota)
  while model.operations < last {
    operation = planner.next_operation(model)
    visit(operation, model.inventory)
    model.apply(operation)
  }
}

// Describes the operations up to `last` that touched the file, folder or link with each path's last
// name. A name that no operation gave has none, even if it holds an entry's id. `mark` is added to
// each operation that the model hasn't taken. `stale` has what some files' pieces were found to
// hold. The rewrite that replaced that is marked as lost, and so are that piece's later ones.
pub fn of(
  current: Model,
  last: Id,
  paths: [Text],
  mark: Str = "",
  stale: Set<(Id, Piece)> = Set(),
) -> Map<Text, List<Text>> {
  var histories = Map.of(paths, path => (path, List<Text>()))
  var by_subject = Map.of(paths.filter_map(names.subject_of), id => (id, List<Text>()))
  if by_subject.is_empty() { return histories }

  var given = Set<Text>(), behind = Set<(Id, Int)>()
  replay(current, last, (operation, before) => {
    for id in steps.subjects(operation, before) {
      edit lines = by_subject.get(id) else continue
      var suffix = ""
      if operation.action is :rewrite(_, piece) {
        replaced = Piece { ..piece, key: before.file(id).recipe.key_at(piece.offset) }
        if stale.has((id, replaced)) { behind.add((id, piece.offset)) }
        if behind.has((id, piece.offset)) { suffix = " (lost)" }
      }

      if operation.number > current.operations { suffix = mark }
      lines.push(steps.describe(operation, before) + suffix)
      if operation.action is :add(entry) | :copy_file(_, entry) {
        given.add(entry.name(operation.number))
      }
    }
  })

  for path in paths {
    if given.has(names.last_name(path)) and names.subject_of(path) is some(id) {
      histories[path] = by_subject[id]
    }
  }

  histories
}

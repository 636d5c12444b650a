// Ages the tree, a batch of operations at a time.
import io
import ./inventory { Id }
import ./model { Model, Operation }
import ./planner
import ./state { Progress }
import ./steps
import ./tree
import ./units { Seconds }

pub type Interval = Int where it >= 1

// Both goals count from the empty tree, so repeating a command that was stopped finishes its work.
pub data Schedule { last_operation: Id, last_time: Seconds, sync_every: Interval }

fn Schedule.includes(self, operation: Operation) -> Bool {
  operation.number <= @last_operation and operation.time <= @last_time
}

pub fn run(state_folder: Path, top: io.Folder, edit model: Model, schedule: Schedule) {
  while schedule.includes(planner.next_operation(model)) {
    count = min(schedule.sync_every, schedule.last_operation - model.operations)
    run_batch(state_folder, top, edit model, schedule, model.operations + count)
  }

  state.save_model(state_folder, model)
}

// Says on the disk how far the batch may go before it starts, and counts it as done only once the
// drive has all of it.
fn run_batch(state_folder: Path, top: io.Folder, edit model: Model, schedule: Schedule, last: Id) {
  state.save_progress(state_folder, Progress { done: model.operations, begun: last })
  while model.operations < last {
    operation = planner.next_operation(model)
    if not schedule.includes(operation) { break }
    carry_out(top, edit model, operation)
  }

  top.sync_tree()
  state.save_progress(state_folder, Progress { done: model.operations, begun: model.operations })
}

fn carry_out(top: io.Folder, edit model: Model, operation: Operation) {
  step = steps.of(operation, model.inventory)
  model.apply(operation)  // This comes first, because it's what enforces the allowance.
  tree.perform(top, step)
}

// Ages the tree, a batch of operations at a time.
import io
import ./audit
import ./differences
import ./inventory { Id }
import ./model { Model, Operation }
import ./planner
import ./state { Progress }
import ./status
import ./steps
import ./tree
import ./units { Seconds }

pub type Interval = Int where it >= 1

// Both goals count from the empty tree, so repeating a command that was stopped finishes its work.
pub data Schedule {
  last_operation: Id,
  last_time: Seconds,
  sync_every: Interval,
  check_every: Interval,
}

fn Schedule.includes(self, operation: Operation) -> Bool {
  operation.number <= @last_operation and operation.time <= @last_time
}

fn Schedule.has_work(self, model: Model) -> Bool { @includes(planner.next_operation(model)) }

// The last operation of the next batch, which never runs past a check.
fn Schedule.batch_end(self, done: Id) -> Id {
  done + min(min(@sync_every, @check_every - done % @check_every), @last_operation - done)
}

pub type Outcome = intact | damaged

// Checks the whole tree first, at regular intervals, and last. It stops at the first sign of
// damage.
pub fn run(state_folder: Path, top: io.Folder, edit model: Model, schedule: Schedule) -> Outcome {
  if check(top, model) is :damaged { return :damaged }
  while schedule.has_work(model) {
    if run_batch(state_folder, top, edit model, schedule) is :damaged { return :damaged }
    if model.operations % schedule.check_every == 0 or not schedule.has_work(model) {
      state.save_model(state_folder, model)
      if check(top, model) is :damaged { return :damaged }
    }
  }

  :intact
}

// Checks the whole tree, and prints the result.
pub fn check(top: io.Folder, model: Model) -> Outcome {
  claim never uses files except [files.read]

  found = audit.check_tree(top, model.inventory)
  if found.is_empty() {
    io.write_stdout("intact at {status.summary(model)}\n")
    return :intact
  }

  io.write_stdout(differences.report(model, found))
  :damaged
}

// Says on the disk how far the batch may go before it starts, and counts it as done only once the
// drive has all of it.
fn run_batch(state_folder: Path, top: io.Folder, edit model: Model, schedule: Schedule) -> Outcome {
  last = schedule.batch_end(model.operations)
  state.save_progress(state_folder, Progress { done: model.operations, begun: last })
  var outcome = Outcome.intact
  while model.operations < last and outcome is :intact {
    operation = planner.next_operation(model)
    if not schedule.includes(operation) { break }
    outcome = carry_out(top, edit model, operation)
  }

  top.sync_tree()
  state.save_progress(state_folder, Progress { done: model.operations, begun: model.operations })
  outcome
}

fn carry_out(top: io.Folder, edit model: Model, operation: Operation) -> Outcome {
  // No operation goes ahead if a difference was found in what it uses.
  claim before tree.perform(_, _) { last audit.check_operands(_, _, operation) returned [] }

  // The model takes each operation before the disk does, since it enforces the allowance.
  claim before tree.perform(_, _) { Model.apply(_, operation) returned _ }

  found = audit.check_operands(top, model.inventory, operation)
  if not found.is_empty() {
    io.write_stdout(differences.report(model, found))
    return :damaged
  }

  step = steps.of(operation, model.inventory)
  model.apply(operation)
  tree.perform(top, step)
  :intact
}

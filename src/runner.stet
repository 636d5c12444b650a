// Ages the tree, a batch of operations at a time.
import io
import sockets { SignalQueue }
import unix { SignalKind }
import ./audit
import ./course { is_on_course, keeps_course }
import ./differences { Difference, findings }
import ./first_check { Standing }
import ./history
import ./inspection
import ./inventory { Id }
import ./lookahead { Lookahead }
import ./model { Model, Operation }
import ./operands
import ./page_cache { PageCache }
import ./planner
import ./recovery { Batch, Scope }
import ./state { Held, Progress, State }
import ./status
import ./steps
import ./tree
import ./units { Seconds }

pub type Interval = Int where it >= 1

// Recovery has to plan a whole batch, and hold its paths in memory.
pub type BatchSize = Int where 1 <= it <= 1_000_000

// Both goals count from the empty tree, so repeating a command that was stopped finishes its work.
pub data Schedule {
  last_operation: Id,
  last_time: Seconds,
  sync_every: BatchSize,
  check_every: Interval,
  skips_first_check: Bool,
}

fn Schedule.includes(self, operation: Operation) -> Bool {
  operation.number <= @last_operation and operation.time <= @last_time
}

fn Schedule.has_work(self, model: Model) -> Bool { @includes(planner.next_operation(model)) }

// The last operation of the next batch, which never runs past a check.
fn Schedule.batch_end(self, done: Id) -> Id {
  done + min(min(@sync_every, @check_every - done % @check_every), @last_operation - done)
}

pub type Outcome =
  | intact
  | damaged
  | stopped(SignalKind)
  | unsettled  // No damage was found, but an unfinished batch kept some entries from being checked.

// Checks the whole tree at regular intervals and last, and first too unless that's skipped. It
// stops at the first sign of damage.
pub fn run(held: Held, top: io.Folder, take saved: State, schedule: Schedule) -> Outcome {
  proved require not saved.has_unsynced_damage()

  // It changes nothing by a path, which may come to name another state, and opens no folder to
  // edit.
  claim never uses files except [
    files.read,
    PageCache.evict,
    carry_out,
    Batch.undo,
    io.Folder.sync_tree,
    io.Folder.save,
  ]

  // No batch starts until one that was cut short has been undone, and any first check has passed.
  claim before run_batch(_, _, _, _, _, _, _) {
    (may_skip_first_check(schedule) or check_settled returned :intact)
      and (not (old saved).has_unfinished_batch() or Batch.undo returned _)
  }

  claim before recover(_, _, _, scope) { may_skip_first_check(schedule) or scope is :whole_tree }

  // Until a whole check has passed, a batch goes only as far as has been looked at.
  claim before run_batch(_, _, _, _, end, _, _) {
    check_settled returned :intact
      or last Lookahead.clear returned :up_to(cleared) and cleared == end
  }

  // Until that undo, the record of that batch is kept as it is.
  claim before state.save_progress(_, progress) {
    not (old saved).has_unfinished_batch()
      or Batch.undo returned _
      or (progress.done, progress.begun) == ((old saved).model.operations, (old saved).begun)
  }

  // Until the tree has passed a check, a report goes through every operation that was begun.
  claim before history.of(_, last, _) {
    check_settled returned :intact or last >= (old saved).begun
  }

  // A run that ends well has checked the whole tree since its last batch.
  claim if succeeds and result is :intact { is_freshly_checked() }

  // The last run may have been killed before its save of this was durable.
  state.save_progress(held, Progress { done: saved.model.operations, begun: saved.begun })
  opening = first_check.choose(
    top, saved.model.inventory, schedule.skips_first_check,
  ) catch unreadable {
    return report(saved.model, [unreadable], saved.begun)
  }

  if saved.has_unfinished_batch() and recover(held, top, saved, opening.undo_scope) is :damaged {
    return :damaged
  }

  // With no work to do, the first check is also the last.
  if not schedule.has_work(saved.model) { return check_and_announce(top, saved.model, saved.begun) }
  verdict = match opening {
    :announced => check_and_announce(top, saved.model, saved.begun)
    :unannounced => check_settled(top, saved.model, saved.begun)
    :skipped => {
      standing = Standing.unchecked(Lookahead(saved.model), saved.begun)
      return run_batches(held, top, take saved.model, schedule, standing)
    }
  }

  if verdict is :damaged { return :damaged }
  run_batches(held, top, take saved.model, schedule, :checked)
}

// Carries on to the goal, with a whole check there and at each multiple of `check_every`.
fn run_batches(
  held: Held,
  top: io.Folder,
  take model: Model,
  schedule: Schedule,
  take standing: Standing,
) -> Outcome {
  // These are the loop's share of the claims on `run`.
  claim before run_batch(_, _, _, _, end, _, _) {
    old standing is :checked
      or check_settled returned :intact
      or last Lookahead.clear returned :up_to(cleared) and cleared == end
  }

  claim before history.of(_, last, _) {
    check_settled returned :intact
      or if old standing is :unchecked(_, begun_before) { last >= begun_before }
  }

  claim if succeeds and result is :intact and schedule.has_work(old model) { is_freshly_checked() }

  while schedule.has_work(model) {
    invariant if schedule.has_work(old model) { schedule.has_work(model) or is_freshly_checked() }
    invariant check_settled returned :intact
      or if old standing is :unchecked(_, was) { standing is :unchecked(_, now) and now == was }

    last = match standing.clear(top, model, schedule.batch_end(model.operations)) {
      :up_to(end) => end
      :blocked(found) => return report(model, found, standing.history_end(model))
    }

    // Between batches there's nothing to finish, so a signal can end the program as usual.
    outcome = sockets.receive_signals([:int, :term, :hup], signals => {
      run_batch(held, top, edit model, schedule, last, standing, signals)
    })

    if outcome is :stopped(_) { io.write_stdout("stopped at {status.summary(model)}\n") }
    if outcome is not :intact { return outcome }
    if model.operations % schedule.check_every == 0 or not schedule.has_work(model) {
      state.save_model(held, model)
      if check_and_announce(top, model, standing.history_end(model)) is :damaged { return :damaged }
      standing = :checked
    }
  }

  :intact
}

// A folder that has none of the tree's names gets its first check after all.
spec fn may_skip_first_check(schedule: Schedule) -> Bool {
  schedule.skips_first_check and first_check.lacks_all_top_names returned false
}

spec fn is_freshly_checked() -> Bool {
  check_settled returned :intact and after run_batch returned _ { check_settled returned :intact }
}

// Checks the whole tree, and prints the result.
pub fn check(top: io.Folder, saved: State) -> Outcome {
  proved require not saved.has_unsynced_damage()
  claim never uses files except [files.read, PageCache.evict]
  claim if succeeds and result is :intact { check_settled(top, saved.model) returned :intact }

  // Its report goes through every operation that may have touched the tree.
  claim before history.of(_, last, _) { last >= saved.begun }

  // Whatever the drive answers, a check gets as far as its verdict.
  claim if fails { io.write_stdout failed _ }

  if not saved.has_unfinished_batch() { return check_and_announce(top, saved.model, saved.begun) }
  if check_around(top, saved, Batch.plan_in_copy(saved.model, saved.begun)) is :damaged {
    return :damaged
  }

  io.write_stdout(
    "no damage found, but operations {saved.model.operations + 1} to {saved.begun} were cut short, "
      + "and what they touched can't all be checked until the next run\n"
  )

  :unsettled
}

// Prints the report of the run that found damage and couldn't sync, without the tree's help.
pub fn repeat_report(saved: State) {
  claim if succeeds { differences.report_findings(_, saved.damage) returned _ }

  var model = copy saved.model
  while model.operations < saved.begun { model.apply(planner.next_operation(model)) }
  io.write_stdout(
    differences.report_findings(model, saved.damage, saved.begun)
      + "this was found in a batch that couldn't be synced, so the tree is kept as it is\n"
  )
}

// Prints any differences that aren't in that report.
pub fn report_other_damage(top: io.Folder, saved: State) {
  _ = check_around(top, saved, Batch.plan_in_copy(saved.model, saved.begun))
}

// `begun` is ahead of the model if a batch has just been undone.
fn check_settled(top: io.Folder, model: Model, begun: Id) -> Outcome {
  claim if succeeds { result is :intact | :damaged }
  claim if succeeds and result is :intact {
    any audit.check_tree(_, inventory, rewritten) returned [] {
      inventory == model.inventory and rewritten.is_empty()
    }
  }

  report(model, audit.check_tree(top, model.inventory), begun)
}

fn check_and_announce(top: io.Folder, model: Model, begun: Id) -> Outcome {
  outcome = check_settled(top, model, begun)
  if outcome is :intact { io.write_stdout("intact at {status.summary(model)}\n") }
  outcome
}

// Looks for differences that an unfinished batch doesn't account for, and that aren't on record.
fn check_around(top: io.Folder, saved: State, batch: Batch, scope: Scope = :whole_tree) -> Outcome {
  claim if succeeds and result is :intact and not saved.has_unsynced_damage() {
    match scope {
      :whole_tree => any audit.check_tree(_, inventory, rewritten) returned found {
        inventory == saved.model.inventory
          and rewritten == batch.rewritten
          and every difference in found {
            Batch.investigate(_, _, inventory, difference) returned none
          }
      }
      :reach => any Batch.check_reach(_, _, inventory) returned found {
        inventory == saved.model.inventory and every difference in found {
          Batch.investigate(_, _, inventory, difference) returned none
        }
      }
    }
  }

  in_scope = match scope {
    :whole_tree => audit.check_tree(top, saved.model.inventory, batch.rewritten)
    :reach => batch.check_reach(top, saved.model.inventory)
  }

  found =
    in_scope + batch.new_folders.keys().flat_map(path => audit.check_unknown_folder(top, path))
  var unexplained = List<Difference>()
  for at, difference in found {
    invariant if unexplained.is_empty() and not saved.has_unsynced_damage() {
      every seen in found[..at] {
        Batch.investigate(_, _, saved.model.inventory, seen) returned none
      }
    }

    if saved.damage.has(difference.finding()) { continue }
    left = batch.investigate(top, saved.model.inventory, difference, scope) catch e {
      unexplained.push(Difference { ..difference, problem: :unreadable(e.reason) })
      continue
    }

    if left is some(damage) and not saved.damage.has(damage.finding()) { unexplained.push(damage) }
  }

  report(saved.model, unexplained, saved.begun)
}

fn report(model: Model, found: [Difference], begun: Id) -> Outcome {
  if found.is_empty() { return :intact }
  io.write_stdout(differences.report(model, found, begun))
  :damaged
}

// Looks before it writes, so that it neither disturbs evidence nor changes the wrong folder.
fn recover(held: Held, top: io.Folder, saved: State, scope: Scope) -> Outcome {
  proved require not saved.has_unsynced_damage()
  claim before Batch.undo(_, _, _, _) { check_around(scope: scope) returned :intact }
  claim before Batch.undo(_, _, _, _) { Batch.plan_in_copy(_, saved.begun) returned _ }

  // The batch stays on record until it has been undone, so an undo that's cut short is repeated.
  claim before state.save_progress(_, progress) {
    last Batch.undo returned undone
      and undone.found.is_empty()
      and progress.done == saved.model.operations
  }

  claim if succeeds and result is not :damaged { Batch.undo returned _ }

  done = saved.model.operations
  batch = Batch.plan_in_copy(saved.model, saved.begun)
  if check_around(top, saved, batch, scope) is not :intact { return :damaged }

  // No later run could count these files, so they're told of before the save has a chance to fail.
  undone = batch.undo(top, saved.model.inventory, scope)
  announce_undo(saved, undone.files_written_again)
  if report(saved.model, undone.found, saved.begun) is :damaged { return :damaged }
  state.save_progress(held, Progress { done, begun: done })
  :intact
}

fn announce_undo(saved: State, files_written_again: Size) {
  first = saved.model.operations + 1
  io.write_stdout("undid operations {first} to {saved.begun}, which were cut short\n")
  if files_written_again == 0 { return }
  files = if files_written_again == 1 { "file" } else { "files" }
  io.write_stdout(
    "wrote {files_written_again} missing {files} again, which that batch deleted or the drive lost\n"
  )
}

// Says on the disk how far the batch may go before it starts, and counts it as done only once the
// drive has all of it.
fn run_batch(
  held: Held,
  top: io.Folder,
  edit model: Model,
  schedule: Schedule,
  last: Id,
  standing: Standing,
  signals: SignalQueue,
) -> Outcome {
  // No operation starts before the batch is recorded, or after the tree has been synced.
  claim before carry_out(_, _, _, _) {
    state.save_progress returned _ and io.Folder.sync_tree never called
  }

  // The record covers each operation that starts, so an undo knows of all that may have been done.
  claim before carry_out(_, _, operation, _) {
    last state.save_progress(_, progress) returned _
      and progress.done < operation.number <= progress.begun
  }

  // Every file from before the batch is taken to be on the drive, and so is read from there.
  claim before operands.check_operands(_, _, _, synced) { synced == old model.operations }

  // No operation is recorded as done until a sync of the whole tree has succeeded.
  claim before state.save_progress(_, progress) {
    progress.done == old model.operations or io.Folder.sync_tree(_, "") returned _
  }

  // Nor is one that failed, or that was never begun.
  claim before state.save_progress(_, _) { not tree.perform failed _ }
  claim if succeeds and result is not :damaged {
    last state.save_progress(_, progress) returned _ and progress.done == model.operations
  }

  // An undo could destroy the evidence of damage. So that's recorded, if the state can be written,
  // before the report is worked out, which takes long and may never be printed.
  claim before differences.report(_, found) {
    (any state.save_progress(_, progress) returned _ { progress.damage == findings(found) })
      or any state.save_progress(_, progress) failed _ { progress.damage == findings(found) }
  }

  // The record only goes once the batch has been synced, and there's nothing left to undo.
  claim before state.save_progress(_, progress) {
    (every operands.check_operands returned found {
      found.is_empty() or progress.damage == findings(found)
    }) or progress.done == progress.begun and io.Folder.sync_tree(_, "") returned _
  }

  // A batch that finds damage is closed as well, if it can be.
  claim before differences.report(_, _) {
    (last state.save_progress(_, progress) returned _ and progress.done == progress.begun)
      or io.Folder.sync_tree failed _
      or state.save_progress failed _
  }

  // Damage that's been found is reported, whatever else fails.
  claim after operands.check_operands returned found {
    found.is_empty() or differences.report(_, found) called
  }

  // It's the outcome too, unless the report can't be printed.
  claim (every operands.check_operands returned found { found.is_empty() })
    or (succeeds and result is :damaged)
    or io.write_stdout failed _

  claim if succeeds and result is not :damaged {
    every operands.check_operands returned found { found.is_empty() }
  }

  done = model.operations
  state.save_progress(held, Progress { done, begun: last })
  var found = List<Difference>(), signal: SignalKind? = none
  while model.operations < last and found.is_empty() and signal is none {
    invariant every operands.check_operands returned seen { seen.is_empty() or seen == found }

    operation = planner.next_operation(model)
    if not schedule.includes(operation) { break }
    found = carry_out(top, edit model, operation, done)
    signal = signals.next(wait: 0s)
  }

  if not found.is_empty() {
    keep_evidence(held, top, Progress { done, begun: model.operations, damage: findings(found) })

    return report(model, found, standing.history_end(model))
  }

  close_batch(held, top, model.operations)
  if (signal else signals.next(wait: 0s)) is some(kind) { :stopped(kind) } else { :intact }
}

// The record comes first, since the sync of a failing drive may never return.
fn keep_evidence(held: Held, top: io.Folder, progress: Progress) {
  state.save_progress(held, progress) catch e {
    io.print_error("wear: the damage couldn't be recorded: {e}")
  }

  close_batch(held, top, progress.begun) catch e { io.print_error("wear: {e}") }
}

fn close_batch(held: Held, top: io.Folder, done: Id) {
  top.sync_tree()
  state.save_progress(held, Progress { done, begun: done })
}

// Returns any differences that kept the operation from going ahead.
fn carry_out(
  top: io.Folder,
  edit model: Model,
  operation: Operation,
  synced: Id,
) -> List<Difference> {
  proved require not is_on_course(model) or keeps_course(model, operation.action)

  claim model.operations >= old model.operations

  claim never uses files except [files.read, PageCache.evict, tree.perform]

  // No operation goes ahead if a difference was found in what it uses.
  claim before tree.perform(_, _) { last operands.check_operands(_, _, operation) returned [] }

  // No file is deleted or copied until all of its bytes have been read, and found to be right.
  claim before tree.perform(_, step) {
    if step is :remove(path) | :copy_file(path, _, _) {
      operation.action is :remove(id) | :copy_file(id, _)
        and path == (old model.inventory).path(id)
        and inspection.was_seen_intact(top, old model.inventory, id, :contents)
    }
  }

  // Nor is a piece written over until its bytes have been.
  claim before tree.perform(_, step) {
    if step is :rewrite(path, piece, _) {
      operation.action is :rewrite(id, planned)
        and (path, piece) == ((old model.inventory).path(id), planned)
        and operands.was_piece_seen_intact(top, old model.inventory, id, piece)
    }
  }

  // The model takes each operation before the disk does, since it enforces the allowance.
  claim before tree.perform(_, _) { Model.apply(_, operation) returned _ }

  found = operands.check_operands(top, model.inventory, operation, synced)
  if not found.is_empty() { return found }
  step = steps.of(operation, model.inventory)
  model.apply(operation)
  tree.perform(top, step)
  []
}

// Kills, power cuts and disk errors, at each point of a batch or an undo.
import server/scenarios { main_host, power_loss, run_command, write_file }
import ../fixtures { FakeCache }
import ../main { on_machine }
import ../page_cache { PageCache }
import ../state
import ./machine {
  init_command, is_cut_short, leave_unfinished, run_skipping, snapshot, succeeds_with,
}
import ./trees { three_files }

with PageCache = FakeCache {}

// A read error is damage. If a second fault then keeps its batch from being closed, the state keeps
// it for good, and so every later command has to report it, and leave the tree as it is.
fn has_kept_read_error() -> Bool {
  damage = main_host().run_function(() => state.peek("state").damage catch _ {
    panic("the state is always readable")
  })

  if damage.is_empty() { return false }
  checked = run_command("check state tree")
  power_loss()  // Otherwise the simulation may cut the power between the two snapshots.
  evidence = snapshot()
  for result in [checked, run_command("run state tree --ops 0")] {
    expect result.exit_code == 1
    for finding in damage {
      expect result.stdout.contains("{finding.path} can't be read: the system reported an error\n")
    }
  }

  expect snapshot() == evidence
  true
}

// Has a fault strike between two operations, and expects the next run to end with the right tree.
// That run is given `option`.
fn expect_recovery(
  from: Int,
  to: Int,
  profile_text: Str? = none,
  option: Str = "",
  with_faults: fn(),
) {
  on_machine(() => {
    if profile_text is some(text) { write_file("small.json", text) }
    _ = succeeds_with(init_command)
    _ = succeeds_with("init state2 tree2 --profile small.json --seed 7")
    _ = succeeds_with("run state2 tree2 --ops {to}")
    _ = succeeds_with("run state tree --ops {from}")

    with_faults()

    // This is read first, since the simulation may cut the power again after the check.
    expected_code = if is_cut_short() { 4 } else { 0 }
    checked = run_command("check state tree")
    if has_kept_read_error() { return }
    expect checked.exit_code == expected_code
    expect run_command("run state tree --ops {to}{option}").exit_code == 0
    power_loss()
    expect snapshot("tree") == snapshot("tree2")
    expect succeeds_with("status state") == succeeds_with("status state2")
  })
}

fn run_two_batches() { _ = run_command("run state tree --ops 64 --sync-every 12") }

// The faults are shared among these tests, since one test has runs for only some of them.
test "after a kill or a power cut, a run ends with the same tree" with scenarios {
  set_time_limit(120s)
  expect_recovery(40, 64, () => simulate(only: [:crash, :power_loss], run_two_batches))
}

test "after a disk error or any other fault, a run ends with the same tree" with scenarios {
  set_time_limit(120s)
  expect_recovery(40, 64, () => simulate(except: [:crash, :power_loss], run_two_batches))
}

// The simulations leave the cache alone, since it's outside the simulated disk.
test "after a fault in getting past the cache, a run ends with the same tree" with scenarios {
  expect_recovery(40, 64, () => {
    PageCache.evict.answer_next(each(:unconfirmed, :write_failed, :read_failed))
    run_two_batches()
  })
}

// The batches above copy nothing. This one does, and grows an older file that it then deletes.
test "after any fault in a copy, a run ends with the same tree" with scenarios {
  set_time_limit(120s)
  expect_recovery(73, 79, () => {
    simulate(() => { _ = run_command("run state tree --ops 79") })
  })
}

// This batch deletes an older file, folder and link of each kind, and moves and grows older files.
fn expect_recovery_of_undo(with_faults: fn()) {
  expect_recovery(57, 74, () => {
    leave_unfinished(74)
    with_faults()
  })
}

fn run_undo() { _ = run_command("run state tree --ops 0") }

test "after a kill or a power cut in an undo, a run ends with the same tree" with scenarios {
  set_time_limit(120s)
  expect_recovery_of_undo(() => simulate(only: [:crash, :power_loss], run_undo))
}

test "after any other fault in an undo, a run ends with the same tree" with scenarios {
  set_time_limit(120s)
  expect_recovery_of_undo(() => simulate(except: [:crash, :power_loss], run_undo))
}

test "after any fault in a batch of rewrites, a run ends with the same tree" with scenarios {
  set_time_limit(120s)
  expect_recovery(16, 23, three_files, () => {
    simulate(() => { _ = run_command("run state tree --ops 23") })
  })
}

// A write that's cut short here would leave half a sector, which no drive does. Nothing could tell
// that from damage, and another test has it reported as that.
fn expect_undo_of_rewrites(last: Int) {
  expect_recovery(16, last, three_files, () => {
    leave_unfinished(last)
    simulate(except: [:cut_short], run_undo)
  })
}

test "after a fault in an undo of rewrites, a run ends with the same tree" with scenarios {
  set_time_limit(120s)
  expect_undo_of_rewrites(20)
}

test "after a fault in an undo of rewrites and a move, a run ends with the same tree"
    with scenarios {
  set_time_limit(120s)
  expect_undo_of_rewrites(23)
}

test "after a fault in a run that skips its first check, another such run ends with the same tree"
    with scenarios {
  set_time_limit(120s)
  expect_recovery(16, 23, three_files, " --skip-first-check", () => {
    simulate(() => { _ = run_skipping("--ops 23 --sync-every 4") })
  })
}

test "a read error is kept on record if its run is then killed before the tree is synced"
    with scenarios {
  expect_recovery(16, 23, three_files, " --skip-first-check", () => {
    faults = "error(Fs.stat_path, 1, failed(other)), crash(Disk.sync_yielding, 6)"
    simulate(replay: faults, () => { _ = run_skipping("--ops 23 --sync-every 4") })
    expect has_kept_read_error()
  })
}

// As in the other undos of rewrites, a write that's cut short would leave half a sector.
test "after a fault in an undo with no first check, another such run ends with the same tree"
    with scenarios {
  set_time_limit(120s)
  expect_recovery(16, 23, three_files, " --skip-first-check", () => {
    leave_unfinished(23)
    simulate(except: [:cut_short], () => { _ = run_skipping("--ops 17") })
  })
}

// Damage that's found in a batch which can't then be synced, and so is kept in the state.
import io
import server/scenarios {
  CommandResult, main_host, power_loss, read_file_bytes, run_command, start_command, wait,
  write_file,
}
import ../fixtures { FakeCache }
import ../main { on_machine }
import ../names
import ../page_cache { PageCache }
import ./machine { DiskEntry, is_cut_short, lone_file, snapshot, succeeds_with }
import ./trees { fail_tree_sync, init_wide, start_rewriting }

with PageCache = FakeCache {}

// Starts a run's first batch, and pauses it once a file that it made has had a bit flipped.
fn start_damaged_run() -> (scenarios.HostProcess, Text) {
  init_wide(7)
  process = start_command("run state tree")
  wait(600ms)
  process.signal(:stop)
  DiskEntry { path, contents, .. } = lone_file()
  write_file("tree/{path}", [contents[0] ^ 1] + contents[1..])
  (process, "{names.last_name(path)} has 1 wrong byte at offsets 0 to 0")
}

// What later commands print, after this run found damage and couldn't sync.
pub fn repeated(process: scenarios.HostProcess) -> Text {
  (_, some(printed)) = process.stdout().cut('\n') else panic("a run begins with a check")
  printed + "this was found in a batch that couldn't be synced, so the tree is kept as it is\n"
}

test "damage in a batch that can't be synced is reported by every later run and check"
    with scenarios {
  on_machine(() => {
    (process, complaint) = start_damaged_run()
    fail_tree_sync()
    process.signal(:cont)
    expect process.wait_for_exit(1h) == 1 and process.stdout().contains(complaint)
    expect process.stderr() == "wear: {io.error("tree", :other)}\n"

    evidence = snapshot()
    for command in ["check state tree", "run state tree --ops 0", "run state tree"] {
      expect run_command(command) == CommandResult { exit_code: 1, stdout: repeated(process) }
      expect snapshot() == evidence
    }

    expect succeeds_with("status state").starts_with("seed 7, operation 0, ")
    expect succeeds_with("log state --ops 5").lines().size == 5
  })
}

test "damage in a batch that can't be synced is reported once the tree is gone" with scenarios {
  on_machine(() => {
    (process, _) = start_damaged_run()
    fail_tree_sync()
    process.signal(:cont)
    expect process.wait_for_exit(1h) == 1
    main_host().run_function(() => io.remove_tree("tree") catch e { panic("{e}") })
    expect run_command(each("check state tree", "run state tree")) == CommandResult {
      exit_code: 1,
      stdout: repeated(process),
      stderr: "wear: {io.error("tree", :missing)}\n",
    }
  })
}

test "damage in a batch that can't be synced is listed once, and doesn't hide other damage"
    with scenarios {
  on_machine(() => {
    init_wide(7)
    _ = succeeds_with("run state tree --ops 100")
    DiskEntry { path, contents, .. } = lone_file()
    process = start_command("run state tree")
    while not is_cut_short() { wait(10ms) }
    process.signal(:stop)
    write_file("tree/{path}", [~contents[0]] + contents[1..])
    fail_tree_sync()
    process.signal(:cont)
    expect process.wait_for_exit(1h) == 1

    write_file("tree/stray", "")
    expect run_command(each("check state tree", "run state tree")) == CommandResult {
      exit_code: 1,
      stdout: repeated(process) + "stray shouldn't exist\n1 difference after operation 100\n",
    }
  })
}

test "damage is reported if neither the tree nor the state can be written" with scenarios {
  on_machine(() => {
    (process, complaint) = start_damaged_run()
    fail_tree_sync()
    main_host().edit_disk((edit disk) => disk.denied = ["state", "state/progress"])
    process.signal(:cont)
    expect process.wait_for_exit(1h) == 1 and process.stdout().contains(complaint)
    expect process.stderr().lines() is [unrecorded, unsynced]
      and unrecorded.starts_with("wear: the damage couldn't be recorded: ")
      and unsynced == "wear: {io.error("tree", :other)}"
  })
}

test "no later run erases damage that was reported, whatever else went wrong" with scenarios {
  set_time_limit(120s)
  on_machine(() => {
    (process, complaint) = start_damaged_run()
    if each(false, true) { fail_tree_sync() }
    simulate(() => {
      process.signal(:cont)
      _ = process.wait_for_exit(1h)
    })

    // Whatever has been reported by now has to outlast a power cut.
    reports = process.stdout() + run_command("check state tree").stdout
    if not reports.contains(complaint) or process.stderr().contains("state/progress") { return }
    power_loss()
    evidence = snapshot()
    result = run_command("run state tree --ops 0")
    expect result.exit_code == 1 and snapshot() == evidence
  })
}

test "damage to a piece that an unsynced batch rewrote is listed once" with scenarios {
  on_machine(() => {
    (process, name) = start_rewriting()
    fail_tree_sync()
    spoiled = read_file_bytes("tree/{name}") else panic("it's there")
    write_file("tree/{name}", [spoiled[0] ^ 1] + spoiled[1..])
    process.signal(:cont)
    expect process.wait_for_exit(1h) == 1
    expect process.stdout().contains("{name} has 1 wrong byte at offsets 0 to 0")
    expect run_command("check state tree")
      == CommandResult { exit_code: 1, stdout: repeated(process) }
  })
}

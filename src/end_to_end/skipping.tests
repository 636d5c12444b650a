// Runs with --skip-first-check. faults.tests has those that meet a simulated fault.
import server/scenarios {
  CommandResult, read_file_bytes, remove_file, run_command, start_command, wait, write_file,
}
import ../fixtures { FakeCache }
import ../main { on_machine }
import ../page_cache { PageCache }
import ./machine {
  change_machine, change_tree, init_command, is_cut_short, leave_unfinished, put_own_file,
  record_unfinished, run_skipping, snapshot, state_files, succeeds_with,
}
import ./trees {
  Stop, age_flat_tree, empty_files, init_three_files, init_with, lasting, lone_path, one_busy_file,
  rewrite_lone_file_in_batch, still_profile, three_files,
}

with PageCache = FakeCache {}

test "only run takes --skip-first-check, and without a value" with scenarios {
  on_machine(() => {
    init_three_files()
    expect succeeds_with("run --help").contains("--skip-first-check  get to work without reading")
    for command in [
      "sample --skip-first-check",
      "init state2 tree2 --profile p.json --seed 1 --skip-first-check",
      "check state tree --skip-first-check",
      "status state --skip-first-check",
      "log state --skip-first-check",
      "expected state budget-1.xlsx --skip-first-check",
      "run state tree --ops 1 --skip-first-check=true",
    ] {
      result = run_command(command)
      expect result.exit_code == 2 and result.stdout == ""
      expect result.stderr.contains("--skip-first-check")
    }
  })
}

test "a run that skips its first check still checks at each multiple it reaches, and once at its goal"
    with scenarios {
  on_machine(() => {
    init_three_files()
    at_3 = "intact at operation 3, age 0y000d00:00:00, 3 of 100 entries, 12.0 KiB of 1.0 MiB\n"
    at_6 = "intact at operation 6, age 0y000d00:01:40, 0 of 100 entries, 0 B of 1.0 MiB\n"
    at_9 = "intact at operation 9, age 0y000d00:01:40, 3 of 100 entries, 12.0 KiB of 1.0 MiB\n"
    at_10 = "intact at operation 10, age 0y000d00:03:20, 2 of 100 entries, 8.0 KiB of 1.0 MiB\n"
    expect run_skipping("--ops 3") == CommandResult { stdout: at_3 }
    expect succeeds_with("run state tree --skip-first-check --age 99s") == at_3
    expect run_skipping("--ops 9 --check-every 3") == CommandResult { stdout: at_6 + at_9 }
    expect succeeds_with("run state tree --ops 10") == at_9 + at_10

    write_file("tree/stray.txt", "x\n")
    for goal in ["--ops 14", "--ops 0"] {
      expect run_skipping(goal) == CommandResult {
        exit_code: 1,
        stdout: "stray.txt shouldn't exist\n1 difference after operation 14\n",
      }
    }
  })
}

test "damage that a first check would have found is reported when an operation comes to it"
    with scenarios {
  on_machine(() => {
    init_three_files()
    _ = succeeds_with("run state tree --ops 3")
    contents = read_file_bytes(lone_path) else panic("it was made first")
    write_file(lone_path, [~contents[0]] + contents[1..])
    report = run_command("check state tree").stdout
    expect run_skipping("--ops 20") == CommandResult {
      exit_code: 1,
      stdout: report.replace("after operation 3", "after operation 5"),
    }
  })
}

test "a lost file is reported when an operation comes to it, and the earlier ones are done"
    with scenarios {
  on_machine(() => {
    init_three_files()
    _ = succeeds_with("run state tree --ops 3")
    remove_file(lone_path)
    stdout = """
      budget-1.xlsx is missing
          1 0y000d00:00:00 create budget-1.xlsx, 4096 bytes
      1 difference after operation 5

      """

    for goal in ["--ops 20", "--age 1d", "--ops 5"] {
      expect run_skipping(goal) == CommandResult { exit_code: 1, stdout }
      expect not is_cut_short()
    }
  })
}

// Operations 58 to 74 delete the link, make track-69.mp3, move track-22.mp3 and grow
// invoice-57.pdf. An undo of them would mend each of these kinds of damage.
fn damage_ahead() -> Text {
  folder = "old-2/backup-3/downloads-5"
  path = each(
    "{folder}/budget-11-link19.xlsx",
    "{folder}/invoice-57.pdf",
    "track-69.mp3",
    "track-22.mp3",
  )

  change_tree(top => {
    if path.ends_with(".xlsx") { return top.remove(path) }
    top.open_to_write(path).add("x")
  })

  path
}

test "reported damage outlasts a run that skips its first check, wherever that's killed"
    with scenarios {
  set_time_limit(120s)
  on_machine(() => {
    _ = succeeds_with(init_command)
    _ = succeeds_with("run state tree --ops 57")
    path = damage_ahead()
    complaint = run_command("check state tree").stdout
        .lines()
        .map(line => copy line)
        .first_where(line => line.starts_with("{path} "))
      else panic("a check finds it")

    process = start_command("run state tree --ops 74 --skip-first-check")
    wait(20ms * each(0..10))
    process.signal(:kill)
    _ = process.wait_for_exit(1m)
    result = run_command("run state tree --ops 74" + each("", " --skip-first-check"))
    expect result.exit_code == 1 and result.stdout.contains(complaint)
  })
}

// Operation 61 moves this file. An undo takes it home without noticing that it has shrunk.
test "until the tree passes a check, a history has the operations that were undone" with scenarios {
  on_machine(() => {
    _ = succeeds_with(init_command)
    _ = succeeds_with("run state tree --ops 57")
    leave_unfinished(74)
    write_file("tree/old-2/backup-3/clients-49/track-22.mp3", "")
    result = run_skipping(each("--ops 0", "--ops 59", "--ops 74"))
    expect result.exit_code == 1
      and result.stdout.starts_with("undid operations 58 to 74, which were cut short\n")
    expect result.stdout.contains("\narchive-1/track-22.mp3 has 0 bytes, ")
    expect result.stdout.contains(" to old-2/backup-3/clients-49/track-22.mp3 (cut short)\n")
  })
}

test "after a kill, a run that skips its first check reads the tree once, besides its batch's pieces"
    with scenarios {
  on_machine(() => {
    init_with(still_profile(5, [("65535", 0), ("64K", 1)], lasting(100), [one_busy_file]))
    _ = succeeds_with("run state tree --ops 6")
    leave_unfinished(7)

    // The piece is read to check it, to restore it, and before it's rewritten again.
    (goal, pieces) = each((6, 2), (7, 3))
    earlier = PageCache.evict.calls.size
    expect succeeds_with("run state tree --ops {goal} --skip-first-check").lines() == [
      "undid operations 7 to 7, which were cut short",
      "intact at operation {goal}, age 0y000d00:00:0{goal - 5}, 5 of 100 entries, 320.0 KiB of 1.0 MiB",
    ]

    expect PageCache.evict.calls[earlier..].map(call => call.args.size)
      == List.filled(pieces, 4096) + List.filled(5, 65_536)
  })
}

test "a piece that can't be read stops an undo with a report, if the first check is skipped"
    with scenarios {
  on_machine(() => {
    _ = rewrite_lone_file_in_batch()
    PageCache.evict.answer_next(:write_failed)
    result = run_skipping("--ops 9")
    expect result.exit_code == 1 and result.stdout.starts_with("budget-1.xlsx can't be read: ")
    expect is_cut_short()
  })
}

test "a run that skips its first check undoes nothing in the wrong folder" with scenarios {
  on_machine(() => {
    init_three_files()
    record_unfinished(0, 3)
    for name in ["budget-1.xlsx", "thesis"] { write_file("home/{name}", "years of work") }
    before = snapshot("home")
    expect run_command("run state home --skip-first-check") == CommandResult {
      exit_code: 1,
      stdout: "thesis shouldn't exist\n1 difference after operation 0\n",
    }

    expect snapshot("home") == before
  })
}

// Operation 501 creates a file, and 502 deletes one.
test "a run that skips its first check leaves an empty mount point, and its state, as they were"
    with scenarios {
  set_time_limit(120s)
  on_machine(() => {
    is_killed = each(false, true)
    age_flat_tree(if is_killed { 501 } else { 500 })
    if is_killed { record_unfinished(501, 502) }
    change_machine(here => here.make_folders("mount"))
    saved = state_files("state")
    result = run_command("run state mount --ops 1000 --skip-first-check")
    expect result.exit_code == 1 and result == run_command("run state mount --ops 1000")
    expect snapshot("mount") == []
    expect state_files("state") == saved
    _ = succeeds_with("run state tree --ops 503")
  })
}

test "a run that skips its first check reports all of a folder that has none of the tree's names"
    with scenarios {
  on_machine(() => {
    init_with(empty_files)
    _ = succeeds_with("run state tree --ops 2")
    _ = succeeds_with("init other empty --profile p.json --seed 2")
    missing = """
      budget-1.xlsx is missing
          1 0y000d00:00:00 create budget-1.xlsx, 0 bytes
      notes-2.txt is missing
          2 0y000d00:00:00 create notes-2.txt, 0 bytes

      """

    expect run_command("run state empty --ops 3 --skip-first-check")
      == CommandResult { exit_code: 1, stdout: missing + "2 differences after operation 2\n" }
    write_file("wrong/readme.txt", "not mounted\n")
    expect run_command("run state wrong --ops 3 --skip-first-check") == CommandResult {
      exit_code: 1,
      stdout: missing + "readme.txt shouldn't exist\n3 differences after operation 2\n",
    }

    expect succeeds_with("run state tree --ops 3 --skip-first-check")
      == "intact at operation 3, age 0y000d00:00:00, 3 of 10 entries, 0 B of 1.0 MiB\n"
  })
}

test "in a folder with none of the tree's names, skipping the first check only leaves out its line" (
  seed: u64,
  age: Stop,
  unfinished: Stop?,
  has_stray: Bool,
) with scenarios {
  on_machine(() => {
    if each(false, true) { write_file("small.json", three_files) }
    [checked, skipped] = ["", " --skip-first-check"].map(option => {
      for folder in ["state", "tree"] { change_machine(here => here.remove_tree(folder)) }
      _ = succeeds_with("init state tree --profile small.json --seed {seed}")
      _ = succeeds_with("run state tree --ops {age + 1}")
      if unfinished is some(length) { record_unfinished(age + 1, age + 2 + length) }
      has_names = not snapshot().is_empty()  // A tree that has none can't be told from any folder.
      change_tree(top => for name in top.list_names() { top.remove_tree(name) })
      if has_stray and has_names { put_own_file("readme.txt", "not mounted") }
      result = run_command("run state tree --ops {age + 9}{option}")
      (result, snapshot(), read_file_bytes("state/progress"))
    }) else panic("there are two")

    opening = "intact at operation {age + 1}, "
    lines = checked.0.stdout.lines().filter(line => not line.starts_with(opening))
    stdout = lines.map(line => "{line}\n").join("")
    expect skipped == (CommandResult { ..checked.0, stdout }, checked.1, checked.2)
  })
}

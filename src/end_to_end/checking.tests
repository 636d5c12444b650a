// When a tree is checked, and how damage is reported.
import server/scenarios { CommandResult, run_command, start_command, wait, write_file }
import ../fixtures { FakeCache }
import ../main { on_machine }
import ../names
import ../page_cache { PageCache }
import ./machine { DiskEntry, init_command, is_cut_short, lone_file, snapshot, succeeds_with }
import ./trees { age_linked_file, four_bytes, init_with, lasting, still_profile }

with PageCache = FakeCache {}

test "a run checks first, at every interval, and last" with scenarios {
  on_machine(() => {
    _ = succeeds_with(init_command)
    _ = succeeds_with("run state tree --ops 30")
    lines = succeeds_with("run state tree --ops 120 --check-every 50 --sync-every 15")
    expect lines.lines().map(line => copy line.cut(',').0)
      == [30, 50, 100, 120].map(count => "intact at operation {count}")
  })
}

test "a tree that's synced after each operation is intact until a file is overwritten"
    with scenarios {
  on_machine(() => {
    init_with(still_profile(2, four_bytes, lasting(1)))
    expect succeeds_with("run state tree --age 2s --sync-every 1 --check-every 4").lines() == [
      "intact at operation 0, age 0y000d00:00:00, 0 of 100 entries, 0 B of 1.0 MiB",
      "intact at operation 4, age 0y000d00:00:01, 0 of 100 entries, 0 B of 1.0 MiB",
      "intact at operation 8, age 0y000d00:00:02, 0 of 100 entries, 0 B of 1.0 MiB",
      "intact at operation 10, age 0y000d00:00:02, 2 of 100 entries, 8.0 KiB of 1.0 MiB",
    ]

    write_file("tree/store-9.db", "!*AA")
    stdout = """
      store-9.db has 2 wrong bytes at offsets 2 to 3; the first is 0x41, and should be 0xde
          9 0y000d00:00:02 create store-9.db, 4 bytes
      1 difference after operation 10

      """

    for command in ["check state tree", "run state tree --age 5s"] {
      expect run_command(command) == CommandResult { exit_code: 1, stdout }
    }
  })
}

test "check reports damage with the file's history, and exits with 1" with scenarios {
  on_machine(() => {
    _ = succeeds_with(init_command)
    _ = succeeds_with("run state tree --ops 200")
    expect succeeds_with("check state tree").starts_with("intact at operation 200, ")

    DiskEntry { path, contents, .. } = lone_file()
    history = succeeds_with("log state --path {path}").lines().map(line => "    {line}\n").join("")
    write_file("tree/{path}", [~contents[0], ~contents[1]] + contents[2..])
    write_file("tree/stray\nname", "")
    result = run_command("check state tree")
    expect result.exit_code == 1
      and result.stdout.ends_with("\n2 differences after operation 200\n")
    expect result.stdout.contains("stray\u{fffd}name shouldn't exist\n")
    expect history != ""
      and result.stdout.contains(
        "{path} has 2 wrong bytes at offsets 0 to 1; the first is 0x{(~contents[0]).hex(2)}, "
          + "and should be 0x{contents[0].hex(2)}\n{history}"
      )
  })
}

// Operation 3 makes the folder backup-3.
test "a name that no operation gave has no history, though it has a number" with scenarios {
  on_machine(() => {
    _ = succeeds_with(init_command)
    _ = succeeds_with("run state tree --ops 20")
    name = each("report-3.pdf", "shortcut-3")
    write_file("tree/{name}", "")
    expect run_command("check state tree").stdout
      == "{name} shouldn't exist\n1 difference after operation 20\n"
    expect succeeds_with("log state --path {name}") == ""
  })
}

test "a deleted folder that has come back is reported once, with its history" with scenarios {
  on_machine(() => {
    age_linked_file()
    write_file("tree/archive-1/notes-2.txt", "back")
    write_file("tree/src-9/thesis.txt", "mine\n")
    stdout = """
      archive-1 shouldn't exist
          1 0y000d00:00:00 mkdir archive-1
          8 0y000d00:00:10 delete archive-1
      src-9/thesis.txt shouldn't exist
      2 differences after operation 12

      """

    expect run_command("check state tree") == CommandResult { exit_code: 1, stdout }
  })
}

test "a run leaves a damaged tree, or the wrong one, as it is" with scenarios {
  on_machine(() => {
    _ = succeeds_with(init_command)
    write_file("home/thesis", "years of work")
    expect run_command("run state home --ops 200") == CommandResult {
      exit_code: 1,
      stdout: "thesis shouldn't exist\n1 difference after operation 0\n",
    }

    expect snapshot("home").size == 1

    _ = succeeds_with("run state tree --ops 200")
    write_file("tree/{lone_file().path}", "")
    damaged = snapshot()
    expect run_command("run state tree --ops 300").exit_code == 1
    expect snapshot() == damaged
  })
}

test "damage between checks stops the run before the file is deleted" with scenarios {
  on_machine(() => {
    _ = succeeds_with(init_command)
    process = start_command("run state tree")
    wait(300ms)
    process.signal(:stop)
    DiskEntry { path, contents, .. } = lone_file()
    write_file("tree/{path}", [~contents[0]] + contents[1..])
    process.signal(:cont)

    expect process.wait_for_exit(1h) == 1
    name = names.last_name(path)
    expect process.stdout().contains("{name} has 1 wrong byte at offsets 0 to 0")
    expect not is_cut_short()
    expect run_command("check state tree").stdout.contains("{name} has 1 wrong byte")
  })
}

test "damage that a run has found is still there to report, if the run's output is lost"
    with scenarios {
  on_machine(() => {
    _ = succeeds_with(init_command)
    process = start_command("run state tree")
    wait(300ms)
    process.signal(:stop)
    DiskEntry { path, contents, .. } = lone_file()
    write_file("tree/{path}", [~contents[0]] + contents[1..])
    process.close_output()
    process.signal(:cont)
    expect process.wait_for_exit(1h) == 3

    result = run_command(each("run state tree --ops 0", "check state tree"))
    expect result.exit_code == 1
      and result.stdout.contains("{names.last_name(path)} has 1 wrong byte at offsets 0 to 0")
  })
}

const cache_warning =
  "wear: can't get past the cache, so some bytes may be checked in memory, and not on a drive\n"

test "a command that can't get past the cache says so once, and gives its usual verdict"
    with scenarios {
  on_machine(() => {
    _ = succeeds_with(init_command)
    PageCache.answer = :unconfirmed
    for command in ["run state tree --ops 200 --check-every 50", "check state tree"] {
      result = run_command(command)
      expect result.exit_code == 0 and result.stderr == cache_warning
      expect result.stdout.contains("intact at operation 200, ")
    }

    DiskEntry { path, contents, .. } = lone_file()
    write_file("tree/{path}", [~contents[0]] + contents[1..])
    result = run_command("check state tree")
    expect result.exit_code == 1 and result.stderr == cache_warning
    expect result.stdout.starts_with("{path} has 1 wrong byte")
  })
}

test "a write or a read that fails while a file is put out of memory is a difference"
    with scenarios {
  on_machine(() => {
    _ = succeeds_with(init_command)
    _ = succeeds_with("run state tree --ops 20")
    PageCache.evict.answer_next(each(:write_failed, :read_failed))
    result = run_command("check state tree")
    expect result.exit_code == 1 and result.stdout.contains(" can't be read: ")
    expect result.stdout.ends_with("\n1 difference after operation 20\n")
  })
}

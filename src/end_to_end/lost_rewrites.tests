// Which rewrites a report marks as lost.
import server/scenarios { CommandResult, run_command, write_file }
import ../fixtures { FakeCache, small_profile, with_rewrites }
import ../main { on_machine }
import ../names
import ../page_cache { PageCache }
import ./machine { change_tree, each_look_at_batch, own_files, snapshot, succeeds_with }
import ./trees {
  BatchLength, Stop, fail_tree_sync, lone_path, rewrite_lone_file, rewrite_lone_file_in_batch,
  start_rewriting,
}
import ./unsynced_damage { repeated }

with PageCache = FakeCache {}

// The numbers of the operations that a report marks as lost.
fn lost_in(report: Str) -> List<Int> {
  report.lines().filter_map(line => (try line.strip_suffix(" (lost)")).trim().cut(' ').0.to_int())
}

test "a piece that holds exactly an earlier version has its later rewrites marked as lost"
    with scenarios {
  on_machine(() => {
    versions = rewrite_lone_file(4)
    write_file(lone_path, versions[1])
    result = run_command(each("check state tree", "run state tree"))
    expect result.exit_code == 1
      and result.stdout.lines()[1..] == [
        "    1 0y000d00:00:00 create budget-1.xlsx, 4096 bytes",
        "    2 0y000d00:00:01 rewrite budget-1.xlsx, 4096 bytes at offset 0",
        "    3 0y000d00:00:02 rewrite budget-1.xlsx, 4096 bytes at offset 0 (lost)",
        "    4 0y000d00:00:03 rewrite budget-1.xlsx, 4096 bytes at offset 0 (lost)",
        "1 difference after operation 4",
      ]

    expect lost_in(succeeds_with("log state --path budget-1.xlsx")) == []
    for bytes in [
      versions[1][..4095] + [~versions[1][4095]],
      versions[1][..512] + versions[3][512..],
      copy versions[1][..4095],
    ] {
      write_file(lone_path, bytes)
      other = run_command("check state tree")
      expect other.exit_code == 1 and lost_in(other.stdout) == []
    }
  })
}

test "a rewrite that was cut short isn't marked as lost" with scenarios {
  on_machine(() => {
    write_file(lone_path, rewrite_lone_file_in_batch()[0])
    result = run_command(each_look_at_batch())
    expect result.exit_code == 1
      and result.stdout.lines()[2..6] == [
        "    2 0y000d00:00:01 rewrite budget-1.xlsx, 4096 bytes at offset 0 (lost)",
        "    3 0y000d00:00:02 rewrite budget-1.xlsx, 4096 bytes at offset 0 (lost)",
        "    4 0y000d00:00:03 rewrite budget-1.xlsx, 4096 bytes at offset 0 (cut short)",
        "    5 0y000d00:00:04 rewrite budget-1.xlsx, 4096 bytes at offset 0 (cut short)",
      ]
  })
}

test "putting a tree's saved bytes back marks just the rewrites in between" (
  seed: u64,
  age: Stop,
  length: BatchLength,
) with scenarios {
  on_machine(() => {
    write_file("small.json", with_rewrites(small_profile(), files: 4))
    _ = succeeds_with("init state tree --profile small.json --seed {seed}")
    _ = succeeds_with("run state tree --ops {age}")
    saved = Map.of(snapshot(), entry => (copy names.last_name(entry.path), entry.contents))
    _ = succeeds_with("run state tree --ops {age + length}")
    var expected = List<Int>()
    for name, path in own_files() {
      bytes = saved.get(name) else continue
      whole_pieces = bytes[..bytes.size / 4096 * 4096]
      change_tree(top => top.open_to_write(path).write_at(0, whole_pieces))
      for line in succeeds_with("log state --path {path}").lines() {
        [number, _, "rewrite", .., offset] = line.words().list() else continue
        if number.to_int() is some(n)
            and n > age
            and offset.to_int() is some(at)
            and at < whole_pieces.size {
          expected.push(n)
        }
      }
    }

    result = run_command("check state tree")
    expect lost_in(result.stdout).sorted() == expected.sorted()
    expect result.exit_code == if expected.is_empty() { 0 } else { 1 }
  })
}

test "a write that the drive acknowledges and drops stops the run, and is marked in every report"
    with scenarios {
  on_machine(() => {
    (process, name) = start_rewriting()
    is_synced = each(true, false)
    if not is_synced { fail_tree_sync() }
    Disk.write_at.answer_next(:done)
    process.signal(:cont)
    expect process.wait_for_exit(1h) == 1

    report = process.stdout().lines()[1..].map(line => copy line)
    [lost] = lost_in(process.stdout()) else panic("one write was dropped")
    expect report[0].starts_with("{name} has ")
    expect report.last() == "1 difference after operation {lost}"
    stdout = if is_synced { report.join("\n") + "\n" } else { repeated(process) }
    for command in ["run state tree", "check state tree"] {
      expect run_command(command) == CommandResult { exit_code: 1, stdout }
    }
  })
}

// What an undo takes back and says, and the damage that stops it.
import file_details
import io
import server/scenarios { CommandResult, main_host, remove_file, run_command, write_file }
import ../fixtures { FakeCache }
import ../main { on_machine }
import ../page_cache { PageCache }
import ./machine {
  change_tree, each_look_at_batch, init_command, is_cut_short, leave_unfinished, own_files,
  put_own_file, record_unfinished, run_skipping, snapshot, succeeds_with,
}
import ./trees {
  BatchLength, Stop, age_flat_tree, fail_tree_sync, init_wide, init_with, lone_path,
  rewrite_lone_file_in_batch,
}

with PageCache = FakeCache {}

test "a full disk stops a run, and the next one undoes the batch and carries on" with scenarios {
  on_machine(() => {
    _ = succeeds_with(init_command)
    main_host().edit_disk((edit disk) => disk.free_bytes = 20_000)
    failed = run_command("run state tree --ops 100")
    expect failed.exit_code == 3 and failed.stderr.contains("the disk is full")
    main_host().edit_disk((edit disk) => disk.free_bytes = 1 << 30)
    expect run_command("check state tree").exit_code == 4

    write_file("tree/stray", "")
    evidence = snapshot()
    expect run_command(each("check state tree", "run state tree --ops 100")).exit_code == 1
    expect snapshot() == evidence

    remove_file("tree/stray")
    lines = succeeds_with("run state tree --ops 100")
    expect lines.starts_with("undid operations 1 to 100, which were cut short\n")
    expect lines.contains("intact at operation 100, ")
  })
}

test "a failed sync with no damage stops a run, and the next one carries on" with scenarios {
  on_machine(() => {
    init_wide(7)
    fail_tree_sync()
    expect run_command("run state tree --ops 100").exit_code == 3
    expect succeeds_with("run state tree --ops 100").starts_with("undid operations 1 to 100, ")
  })
}

test "an undo says that it wrote a tree's lost files again" with scenarios {
  on_machine(() => {
    init_with("""
      \{
        "allowance": \{ "bytes": "1M", "entries": 100 },
        "files": 20,
        "sizes": [\{ "up_to": "4K", "weight": 1 }],
        "lifetimes": [\{ "up_to": "1d", "weight": 1 }]
      }
      """)

    intact = copy succeeds_with("run state tree --ops 1000").lines()[1]
    count = snapshot().size
    leave_unfinished(1300)
    change_tree(top => for name in top.list_names() { top.remove(name) })
    expect succeeds_with("run state tree --ops 0" + each("", " --skip-first-check")).lines() == [
      "undid operations 1001 to 1300, which were cut short",
      "wrote {count} missing files again, which that batch deleted or the drive lost",
      intact,
    ]
  })
}

test "an undo counts just the files that it had to write again" (
  seed: u64,
  age: Stop,
  length: BatchLength,
  is_done: Bool,
  losses: u16,
) with scenarios {
  on_machine(() => {
    _ = succeeds_with("init state tree --profile small.json --seed {seed}")
    _ = succeeds_with("run state tree --ops {age}")
    before = own_files()
    log = succeeds_with("log state --ops {age + length}").lines()[age..].map(line => copy line)
    if is_done { leave_unfinished(age + length) } else { record_unfinished(age, age + length) }

    // The drive loses some of the files that the batch would have deleted.
    present = own_files()
    for at, name in before.keys() {
      path = present.get(name) else continue
      is_deleted = log.any(line => line.contains(" delete ") and line.ends_with(name))
      if is_deleted and losses >> at & 1 == 1 { remove_file("tree/{path}") }
    }

    left = own_files()
    lines = succeeds_with("run state tree --ops 0").lines().map(line => copy line)
    cause = "which that batch deleted or the drive lost"
    expected: List<Text> = match before.count((name, _) => not left.has(name)) {
      0 => []
      1 => ["wrote 1 missing file again, {cause}"]
      count => ["wrote {count} missing files again, {cause}"]
    }

    expect lines[0].starts_with("undid ") and lines[1..lines.size - 1] == expected
  })
}

test "an undo restores the sectors that its batch rewrote, and prints nothing more" with scenarios {
  on_machine(() => {
    versions = rewrite_lone_file_in_batch()
    synced = snapshot()
    write_file(lone_path, versions[4][..512] + versions[2][512..3584] + versions[3][3584..])
    expect run_command("check state tree").exit_code == 4
    expect succeeds_with("run state tree --ops 0" + each("", " --skip-first-check")).lines() == [
      "undid operations 4 to 5, which were cut short",
      "intact at operation 3, age 0y000d00:00:02, 1 of 100 entries, 4.0 KiB of 1.0 MiB",
    ]

    expect snapshot() == synced
  })
}

test "a stray in a folder that an unfinished batch made is reported, and nothing is undone"
    with scenarios {
  on_machine(() => {
    _ = succeeds_with(init_command)
    _ = succeeds_with("run state tree --ops 57")
    leave_unfinished(74)
    write_file("tree/old-2/backup-3/work-68/thesis", "years of work")
    evidence = snapshot()
    expect run_command(each_look_at_batch()) == CommandResult {
      exit_code: 1,
      stdout: "old-2/backup-3/work-68/thesis shouldn't exist\n1 difference after operation 57\n",
    }

    expect snapshot() == evidence
  })
}

// Operations 58 to 74 make the folder work-68 and a track-69.mp3 of 69 bytes, and grow
// invoice-57.pdf to 11,093 bytes. Operation 59 deletes the link, and 60 its file.
test "what an unfinished batch can't have made is reported, even under one of its names"
    with scenarios {
  folder = "old-2/backup-3"
  (last, path, size) = each(
    (74, "track-69.mp3", 70),
    (74, "track-69.mp3/thesis", 5),
    (74, "{folder}/work-68", 5),
    (74, "{folder}/downloads-5/invoice-57.pdf", 11_094),
    (59, "{folder}/downloads-5/budget-11-link19.xlsx", 9106),
  )

  name = path.trim_suffix("/thesis")
  on_machine(() => {
    _ = succeeds_with(init_command)
    _ = succeeds_with("run state tree --ops 57")
    leave_unfinished(last)
    change_tree(top => {
      if name.ends_with(".pdf") { return top.open_to_write(name).resize(size) }
      top.remove(name)
      if path != name { top.make_folders(name) }
      top.save(path, "x".repeat(size))
    })

    evidence = snapshot()
    result = run_command(each_look_at_batch())
    expect result.exit_code == 1 and result.stdout.starts_with("{name} ")
    expect snapshot() == evidence
  })
}

// Operation 61 moves archive-1/track-22.mp3 into this folder.
test "a path that can't be looked up doesn't hide the differences in an unfinished batch"
    with scenarios {
  on_machine(() => {
    _ = succeeds_with(init_command)
    _ = succeeds_with("run state tree --ops 57")
    leave_unfinished(74)
    folder = "old-2/backup-3/clients-49"
    change_tree(top => {
      top.remove_tree(folder)
      file_details.make_symlink_below(top, folder, "elsewhere")
    })

    result = run_command(each_look_at_batch())
    expect result.exit_code == 1 and result.stderr == ""
    expect result.stdout.contains("{folder} is a link, and should be a folder\n")
    expect result.stdout.contains("archive-1/track-22.mp3 can't be read: ")
  })
}

test "a file's history in a report has the growth that was cut short" with scenarios {
  on_machine(() => {
    _ = succeeds_with(init_command)
    _ = succeeds_with("run state tree --ops 57")
    leave_unfinished(74)
    path = "old-2/backup-3/downloads-5/invoice-57.pdf"
    change_tree(top => top.open_to_write(path).write_at(10_622, [~top.read(path)[10_622]]))
    expect run_command("check state tree").stdout.lines()[1..] == [
      "    57 0y000d00:00:16 create {path}, 10623 bytes",
      "    74 0y000d00:00:20 grow {path} from 10623 to 11093 bytes (cut short)",
      "1 difference after operation 57",
    ]
  })
}

test "a sector from before the last sync, after the batch or another place is damage"
    with scenarios {
  on_machine(() => {
    versions = rewrite_lone_file_in_batch()
    sector = each(versions[1][512..1024], versions[5][512..1024], versions[4][..512])
    write_file(lone_path, versions[4][..512] + sector + versions[3][1024..])
    evidence = snapshot()
    result = run_command(each_look_at_batch())
    expect result.exit_code == 1 and result.stdout.contains(" wrong bytes at offsets 512 to 1023;")
    expect snapshot() == evidence
  })
}

test "a batch that only rewrites a file doesn't explain a change to its name, length or links"
    with scenarios {
  on_machine(() => {
    _ = rewrite_lone_file_in_batch()
    change_tree(top => match each(0..3) {
      0 => top.remove("budget-1.xlsx")
      1 => top.open_to_write("budget-1.xlsx").add("x")
      else => file_details.make_hard_link_in(io.Folder.open_to_edit("."), lone_path, "outside")
    })

    expect run_command("check state tree").exit_code == 1
  })
}

// Operation 600 grows this file from 13,929 bytes to 14,463.
test "someone's file in place of one that was being grown is reported, and isn't cut"
    with scenarios {
  set_time_limit(120s)
  on_machine(() => {
    age_flat_tree(599)
    record_unfinished(599, 600)
    put_own_file("budget-447.xlsx", "x".repeat(14_463))
    evidence = snapshot()
    report = run_command("check state tree")
    expect report.exit_code == 1 and report.stdout.starts_with("budget-447.xlsx has ")
    expect run_skipping("--ops 600") == report
    expect snapshot() == evidence and is_cut_short()
  })
}

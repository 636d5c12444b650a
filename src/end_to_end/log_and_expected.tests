// What `log` and `expected` print, and the paths that they take.
import server/scenarios { CommandResult, run_command, start_command, write_file }
import ../fixtures { FakeCache, small_profile, with_rewrites }
import ../main { on_machine }
import ../names
import ../page_cache { PageCache }
import ./machine { DiskEntry, init_command, refused, snapshot, succeeds_with }
import ./trees { age_linked_file, empty_files, init_with }

with PageCache = FakeCache {}

test "log lists folders and links, and a hard link's history is its file's" with scenarios {
  on_machine(() => {
    age_linked_file()
    log = [
      "1 0y000d00:00:00 mkdir archive-1\n",
      "2 0y000d00:00:00 create archive-1/notes-2.txt, 4 bytes\n",
      "3 0y000d00:00:00 link archive-1/notes-2-link3.txt to archive-1/notes-2.txt\n",
      "4 0y000d00:00:00 symlink archive-1/shortcut-4 to ../archive-1/notes-2.txt\n",
      "5 0y000d00:00:10 delete archive-1/shortcut-4\n",
      "6 0y000d00:00:10 delete archive-1/notes-2-link3.txt\n",
      "7 0y000d00:00:10 delete archive-1/notes-2.txt\n",
      "8 0y000d00:00:10 delete archive-1\n",
      "9 0y000d00:00:10 mkdir src-9\n",
      "10 0y000d00:00:10 create src-9/index-10.html, 4 bytes\n",
      "11 0y000d00:00:10 link src-9/index-10-link11.html to src-9/index-10.html\n",
      "12 0y000d00:00:10 symlink src-9/shortcut-12 to ../src-9/index-10.html\n",
    ]

    expect succeeds_with("log state") == log.join("")
    expect succeeds_with("log state --path archive-1/notes-2-link3.txt")
      == [2, 3, 6, 7].map(number => log[number - 1]).join("")
  })
}

test "expected prints every file's bytes, by any of its names" with scenarios {
  on_machine(() => {
    if each(false, true) { write_file("small.json", with_rewrites(small_profile())) }
    _ = succeeds_with(init_command)
    _ = succeeds_with("run state tree --ops 200")
    for DiskEntry { path, kind, contents } in snapshot() {
      process = start_command("expected state {path}")
      if kind is :folder | :symlink {
        expect process.wait_for_exit(1m) == 2
      } else {
        expect process.wait_for_exit(1m) == 0 and process.stdout_bytes() == contents
      }
    }
  })
}

test "expected refuses a symbolic link" with scenarios {
  on_machine(() => {
    age_linked_file()
    expect run_command("expected state src-9/shortcut-12")
      == refused("the model has no file at src-9/shortcut-12")
  })
}

test "expected takes a path that begins with a dot" with scenarios {
  on_machine(() => {
    write_file("state/notes.txt", "my notes\n")
    init_with(empty_files)
    _ = succeeds_with("run state tree --ops 3")
    expect run_command("expected state ./notes-2.txt") == CommandResult {}
  })
}

type Prefix = List<u8> where it.size <= 4

test "log and expected take a path to mean the same file, however it's spelled" (
  prefix: Prefix,
  choice: u8,
) with scenarios {
  on_machine(() => {
    _ = succeeds_with(init_command)
    _ = succeeds_with("run state tree --ops 30")
    files = snapshot().filter(entry => entry.kind is :file(_, _))
    DiskEntry { path, contents, .. } = files[Int(choice) % files.size]
    folders = prefix.map(pick => ["./", "/", "../", "tree/", "old-2/"][Int(pick) % 5]).join("")
    spelling = folders + each(copy path, copy names.last_name(path))
    expect succeeds_with("log state --path {spelling}") == succeeds_with("log state --path {path}")
    process = start_command("expected state {spelling}")
    expect process.wait_for_exit(1m) == 0 and process.stdout_bytes() == contents

    // Another name doesn't mean that file, though it has its number.
    expect succeeds_with("log state --path {spelling}x") == ""
    expect run_command("expected state {spelling}x")
      == refused("the model has no file at {spelling}x")
  })
}

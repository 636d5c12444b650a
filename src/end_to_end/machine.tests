// What the end-to-end tests use to run commands, and to look at the simulated disk and change it.
import file_details
import io
import system { FileTime }
import server/scenarios { CommandResult, main_host, read_file_bytes, run_command, write_file }
import ../names
import ../state

pub const init_command = "init state tree --profile small.json --seed 7"

pub fn refused(message: Str) -> CommandResult {
  CommandResult { exit_code: 2, stderr: "wear: {message}\n" }
}

pub fn succeeds_with(arguments: Str) -> Text {
  result = run_command(arguments)
  expect result.exit_code == 0 and result.stderr == ""
  result.stdout
}

pub fn run_skipping(options: Str) -> CommandResult {
  run_command("run state tree {options} --skip-first-check")
}

// One name in a tree, as the disk has it. A symbolic link's `contents` are where it leads.
pub data DiskEntry { path: Text, kind: DiskKind, contents: List<u8> }

pub type DiskKind = file(link_count: Int, modified: FileTime) | symlink | folder

pub fn snapshot(path: Path = "tree") -> List<DiskEntry> {
  main_host().run_function(() => read_tree(path) catch e { panic("{e}") })
}

fn read_tree(folder: Path) -> List<DiskEntry> {
  top = io.Folder.open_to_read(folder)
  top.walk(_ => true).map(entry => {
    path = entry.name
    found = file_details.metadata_in(top, path) else panic("it was just listed")
    match found.kind {
      :file => DiskEntry {
        path,
        kind: :file(found.links, found.modified),
        contents: top.read(path),
      }
      :link => DiskEntry { path, kind: :symlink, contents: file_details.link_target_in(top, path) }
      else => DiskEntry { path, kind: :folder, contents: [] }
    }
  })
}

// The bytes of each file in a state.
pub fn state_files(path: Path) -> List<(Text, List<u8>)> {
  snapshot(path).map(entry => (entry.path, entry.contents))
}

// A file that has some bytes, and no other name.
pub fn lone_file() -> DiskEntry {
  snapshot().first_where(entry => entry.kind is :file(1, _) and entry.contents.size > 2)
    else panic("the small profile has one")
}

// Finds each file by its own name, wherever it has been moved, and not by a hard link's.
pub fn own_files() -> Map<Text, Text> {
  files = snapshot().filter(entry => entry.kind is :file(_, _) and not entry.path.contains("-link"))
  Map.of(files, file => (copy names.last_name(file.path), file.path))
}

// `change` is given the working folder.
pub fn change_machine(change: fn(io.Folder) fails io.Error) {
  main_host().run_function(() => change(io.Folder.open_to_edit(".")) catch e { panic("{e}") })
}

pub fn change_tree(change: fn(io.Folder) fails io.Error) {
  change_machine(here => change(here.subfolder("tree")))
}

// Its date is fixed, so that snapshots from different moments can be compared.
pub fn put_own_file(path: Str, contents: [u8]) {
  change_tree(top => {
    top.save(path, contents)
    file_details.set_metadata(top.open_to_write(path), modified: FileTime.from_seconds(1))
  })
}

// Whether the state says that a batch was cut short.
pub fn is_cut_short() -> Bool {
  main_host().run_function(() => state.peek("state").has_unfinished_batch() catch _ {
    panic("the state is always readable")
  })
}

// Leaves the state as a kill would have, just before the batch up to `last` was recorded as done.
pub fn leave_unfinished(last: Int) {
  model = read_file_bytes("state/model") else panic("there's a model")
  done = succeeds_with("log state").lines().size
  _ = succeeds_with("run state tree --ops {last}")
  write_file("state/model", model)
  record_unfinished(done, last)
}

pub fn record_unfinished(done: Int, last: Int) {
  main_host().run_function(() => {
    progress = state.Progress { done, begun: last }
    state.save_progress(state.hold("state", :to_change), progress) catch e { panic("{e}") }
  })

  expect is_cut_short()
}

// The commands that look at an unfinished batch.
pub fn each_look_at_batch() -> Str {
  each("run state tree --ops 74", "run state tree --ops 74 --skip-first-check", "check state tree")
}

// The profiles and trees that the tests of several subjects start from.
import io
import server/scenarios {
  CommandResult, main_host, read_file_bytes, remove_file, run_command, start_command, wait,
  write_file,
}
import ../fixtures { small_profile }
import ./machine { record_unfinished, succeeds_with }

pub type Stop = Int where 0 <= it <= 150
pub type Stops = List<Stop> where it.size <= 3

pub type BatchLength = Int where 1 <= it <= 40

// Each class's `up_to` and weight.
pub type Classes = List<(Text, Int)>

pub const four_bytes: Classes = [("3", 0), ("4", 1)]
pub const one_block: Classes = [("4095", 0), ("4K", 1)]
pub const one_busy_file = `"rewrites": { "every": "1s", "files": 1 }`

pub fn lasting(seconds: Int) -> Classes {
  if seconds == 1 { [("1s", 1)] } else { [("{seconds - 1}s", 0), ("{seconds}s", 1)] }
}

// A profile whose files are never copied, grown or moved. `more` has any other fields, in JSON.
pub fn still_profile(
  files: Int,
  sizes: Classes,
  lifetimes: Classes,
  more: [Str] = [],
  bytes: Str = "1M",
  entries: Int = 100,
) -> Text {
  """
    \{
      "allowance": \{ "bytes": "{bytes}", "entries": {entries} },
      "files": {files},
      "sizes": [{classes_in_json(sizes)}],
      "lifetimes": [{classes_in_json(lifetimes)}],
      {more.map(field => "{field},").join("")}
      "activity": \{ "create": 1, "copy": 0, "grow": 0, "move": 0 }
    }
    """
}

fn classes_in_json(classes: Classes) -> Text {
  classes.map(((up_to, weight)) => "\{ \"up_to\": \"{up_to}\", \"weight\": {weight} }").join(", ")
}

// Begins a tree with seed 1, and leaves its profile in p.json.
pub fn init_with(profile_text: Str) {
  write_file("p.json", profile_text)
  expect run_command("init state tree --profile p.json --seed 1") == CommandResult {}
}

pub fn init_three_files() { init_with(still_profile(3, one_block, lasting(100))) }

// Each round makes a folder, a file and both kinds of link, and deletes them ten seconds later.
pub fn age_linked_file() {
  more = [`"folders": 1`, `"depths": [0, 1]`, `"links": { "hard": 1, "symbolic": 1 }`]
  init_with(still_profile(1, four_bytes, lasting(10), more, entries: 10))
  expect succeeds_with("run state tree --age 19s").lines() == [
    "intact at operation 0, age 0y000d00:00:00, 0 of 10 entries, 0 B of 1.0 MiB",
    "intact at operation 12, age 0y000d00:00:10, 4 of 10 entries, 12.0 KiB of 1.0 MiB",
  ]
}

pub const lone_path = "tree/budget-1.xlsx"

// Makes a file of one piece, which each later operation rewrites. Returns its bytes after each
// operation up to `last`, from the first on.
pub fn rewrite_lone_file(last: Int) -> List<List<u8>> {
  init_with(still_profile(1, one_block, lasting(100), [one_busy_file]))
  List.filled_by(last, at => {
    _ = succeeds_with("run state tree --ops {at + 1}")
    read_file_bytes(lone_path) else panic("it was made first")
  })
}

// Leaves the state as if operations 4 and 5 had been cut short.
pub fn rewrite_lone_file_in_batch() -> List<List<u8>> {
  versions = rewrite_lone_file(6)
  main_host().run_function(() => io.remove_tree("state") catch e { panic("{e}") })
  remove_file(lone_path)
  _ = rewrite_lone_file(3)
  record_unfinished(3, 5)
  versions
}

// Operations 17 to 20 grow a file from 493 bytes, rewrite the piece that those are in, and rewrite
// another file. Operations 21 to 23 delete that one, and grow and move the first.
pub const three_files = `
  {
    "allowance": { "bytes": "1M", "entries": 100 },
    "files": 3,
    "folders": 1,
    "sizes": [{ "up_to": "6K", "weight": 1 }, { "up_to": "10K", "weight": 1 }],
    "lifetimes": [{ "up_to": "9s", "weight": 1 }],
    "depths": [1, 1],
    "activity": { "create": 1, "copy": 0, "grow": 4, "move": 2 },
    "rewrites": { "every": "1s", "files": 2 }
  }
  `

pub const empty_files = `
  {
    "allowance": { "bytes": "1M", "entries": 10 },
    "files": 3,
    "sizes": [{ "up_to": "0", "weight": 1 }],
    "lifetimes": [{ "up_to": "1y", "weight": 0 }, { "up_to": "2y", "weight": 1 }]
  }
  `

const flat_profile = `
  {
    "allowance": { "bytes": "20M", "entries": 1000 },
    "files": 100,
    "sizes": [{ "up_to": "64K", "weight": 1 }],
    "lifetimes": [{ "up_to": "30d", "weight": 1 }]
  }
  `

pub fn age_flat_tree(operations: Int) {
  init_with(flat_profile)
  _ = succeeds_with("run state tree --ops {operations}")
}

// This tree has enough files for its sync to be a call of its own, which a test can have fail.
pub fn init_wide(seed: u64) {
  write_file("wide.json", small_profile().replace(`"files": 12`, `"files": 40`))
  _ = succeeds_with("init state tree --profile wide.json --seed {seed}")
}

pub fn fail_tree_sync() { FileControl.sync_filesystem.answer_next(:failed(:other)) }

// Starts a batch that only rewrites one older file, of one piece, and pauses it after a few. The
// tree is as wide as `init_wide`'s. Returns the file's name too.
pub fn start_rewriting() -> (scenarios.HostProcess, Text) {
  init_with(still_profile(40, one_block, lasting(9000), [one_busy_file]))
  _ = succeeds_with("run state tree --ops 41")
  [.., name, _, _, _, _, _] = succeeds_with("log state")
      .words()
      .map(word => copy word.trim_suffix(","))
    else panic("the last line is a rewrite")
  synced = read_file_bytes("tree/{name}") else panic("it was just rewritten")
  process = start_command("run state tree")
  while read_file_bytes("tree/{name}") == synced { wait(10ms) }
  process.signal(:stop)
  (process, name)
}

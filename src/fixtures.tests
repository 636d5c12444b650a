// What the tests of several modules share.
import file_details
import io
import ./audit
import ./differences { Difference }
import ./inventory { Inventory }
import ./model { Model }
import ./names
import ./page_cache { Eviction, PageCache }
import ./planner
import ./profile
import ./quota
import ./steps
import ./target
import ./tree

// The simulated disk has no cache that C could reach. test/drive.py tries the real one.
pub shared type FakeCache { pub answer: Eviction = :done }

pub FakeCache is PageCache {
  fn evict(self, _path: [u8], _device: Int, _inode: Int, _start: Int, _size: Int) -> Eviction {
    @answer
  }
}

// This is small enough to churn quickly.
pub fn small_profile(bytes: Int = 1 << 20, entries: Int = 100) -> Text {
  """
    \{
      "allowance": \{ "bytes": "{bytes}", "entries": {entries} },
      "files": 12,
      "folders": 6,
      "sizes": [
        \{ "up_to": "0", "weight": 1 },
        \{ "up_to": "100", "weight": 2 },
        \{ "up_to": "8K", "weight": 1 },
        \{ "up_to": "16K", "weight": 2 }
      ],
      "lifetimes": [\{ "up_to": "10s", "weight": 1 }, \{ "up_to": "1m", "weight": 2 }],
      "depths": [1, 2, 0, 3],
      "holes": \{ "files": 2, "piece": "4K", "percent": 30 },
      "links": \{ "hard": 3, "symbolic": 2 }
    }
    """
}

// Adds rewrites to one of these profiles.
pub fn with_rewrites(
  profile_text: Str,
  interval: Int = 1,
  files: Int = 2,
  piece: Int = 4096,
) -> Text {
  rewrites = "\{ \"every\": \"{interval}s\", \"files\": {files}, \"piece\": \"{piece}\" }"
  profile_text.replace(`"links"`, "\"rewrites\": {rewrites}, \"links\"")
}

// Its sizes are spread so widely that a smaller copy often has to make a file smaller or larger.
pub fn spread_profile(bytes: Int) -> Text {
  """
    \{
      "allowance": \{ "bytes": "{bytes}", "entries": 100 },
      "files": 40,
      "folders": 3,
      "sizes": [
        \{ "up_to": "1K", "weight": 2 },
        \{ "up_to": "12K", "weight": 1 },
        \{ "up_to": "80K", "weight": 1 }
      ],
      "lifetimes": [\{ "up_to": "10s", "weight": 1 }, \{ "up_to": "1m", "weight": 2 }],
      "depths": [1, 2],
      "holes": \{ "files": 12, "piece": "4K" },
      "links": \{ "hard": 8, "symbolic": 8 }
    }
    """
}

pub fn model_of(seed: u64, profile_text: [u8]) -> Model {
  wanted = target.of(profile.parse(profile_text))
  Model(seed, wanted, quota.of(wanted))
}

// A model as the build before quotas began it.
pub fn old_model_of(seed: u64, profile_text: [u8]) -> Model {
  Model(seed, target.of(profile.parse(profile_text)), none)
}

// Each call opens the tree afresh, as a new run would.
pub fn open_top() -> io.Folder { io.Folder.open_or_create("tree") }

// Carries out the next operation in the tree and in the model, with no check and no sync.
pub fn perform_next(top: io.Folder, edit model: Model) {
  operation = planner.next_operation(model)
  tree.perform(top, steps.of(operation, model.inventory))
  model.apply(operation)
}

pub fn advance(top: io.Folder, edit model: Model, count: Int) {
  for _ in 0..count { perform_next(top, edit model) }
}

// What a drive or a person may do at a path in the tree. Each test lists those that it tries.
pub type Harm =
  | lost
  | longer(bytes: Size)
  | emptied
  | last_bit_flipped
  | linked_from_outside
  | replaced_by_file
  | replaced_by_pipe
  | replaced_by_symlink
  | stray_inside
  | stray_at_top  // where an undo would have the file wait
  | stray_draft   // where an undo would write the file again
  | name_taken    // for a path that's still to be made

// A harm that doesn't suit what's at the path, such as emptying a folder, does nothing.
pub fn Harm.do_to(self, top: io.Folder, path: Str) {
  kind = file_details.metadata_in(top, path)?.kind
  if self is :lost | :replaced_by_file | :replaced_by_pipe | :replaced_by_symlink {
    top.remove_tree(path)
  }

  match self {
    :lost => {}
    :longer(bytes) => if kind == :file { top.open_to_write(path).add("x".repeat(bytes)) }
    :emptied => if kind == :file { top.open_to_write(path).resize(0) }
    :last_bit_flipped => if kind == :file and top.read(path).size > 0 {
      flip_bit(top, path, top.read(path).size - 1)
    }
    :linked_from_outside =>
      file_details.make_hard_link_in(io.Folder.open_to_edit("."), "tree/{path}", "outside")
    :replaced_by_file => top.save(path, "mine")
    :replaced_by_pipe => {
      tree_path: Path = "tree"
      file_details.make_pipe(tree_path.inside(path) else panic("it's inside"), 0o600)
    }
    :replaced_by_symlink => file_details.make_symlink_below(top, path, "elsewhere")
    :stray_inside => if kind == :folder { top.save("{path}/thesis", "years of work") }
    :stray_at_top => if not top.exists(names.last_name(path)) {
      top.save(names.last_name(path), "")
    }
    :stray_draft => top.save("{path}.draft", "")
    :name_taken => top.save(path, "") catch io.Error { reason: :missing, .. } {}
  }
}

pub fn flip_bit(top: io.Folder, path: Str, at: Int) {
  top.open_to_write(path).write_at(at, [top.read(path)[at] ^ 1])
}

// A tree, with what it should hold.
pub data Aged { top: io.Folder, expected: Inventory }

// Stops where time passes, so the tree has something of every kind.
pub fn aged(seed: u64 = 1) -> Aged {
  top = open_top()
  var model = model_of(seed, small_profile())
  while planner.next_operation(model).time <= 10 { perform_next(top, edit model) }
  Aged { top, expected: model.inventory }
}

pub fn Aged.check(self) -> List<Difference> { audit.check_tree(@top, @expected) }

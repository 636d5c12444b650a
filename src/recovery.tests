import system { FakeDisk }
import ./audit
import ./fixtures { model_of, small_profile }

with Fs, Disk, FileInfo, FileControl = FakeDisk.new()

const max_bytes = 16 * 4096
const max_entries = 16

type Count = Int where 0 <= it <= 60

// A tree that's pressing on its allowance, with some of a batch of 60 operations done.
type CutShort { done: Model, batch: Batch }

// Each call opens the tree afresh, as a new run would.
fn open_top() -> io.Folder { io.Folder.open_or_create("tree") }

fn cut_short(seed: u64, begun: Count) -> CutShort {
  top = open_top()
  var model = model_of(seed, small_profile(max_bytes, max_entries))
  advance(top, edit model, 40)
  top.sync_tree()
  done = copy model
  advance(top, edit model, begun)
  CutShort { batch: Batch(done, 100), done }
}

fn advance(top: io.Folder, edit model: Model, count: Int) {
  for _ in 0..count {
    operation = planner.next_operation(model)
    tree.perform(top, steps.of(operation, model.inventory))
    model.apply(operation)
    expect_within_allowance(top)
  }
}

fn expect_within_allowance(top: io.Folder) {
  entries = top.walk(_ => true)
  var sizes = Map<Int, Int>()
  for entry in entries {
    found = file_details.metadata_in(top, entry.name) else panic("it was just listed")
    sizes[found.inode] = if found.kind is :file { found.size.round_up(4096) } else { 4096 }
  }

  expect entries.size <= max_entries and sizes.values().sum() <= max_bytes
}

fn CutShort.undo(self) { @batch.undo(open_top(), @done.inventory) }
fn CutShort.differences(self) -> List<Difference> { audit.check_tree(open_top(), @done.inventory) }

fn CutShort.unexplained(self) -> List<Difference> {
  @differences().filter(difference => not @batch.explains(open_top(), difference))
}

test "an undo can fail at any point and be repeated, within the allowance" (
  seed: u64,
  begun: Count,
  strides: List<Count>,
) {
  scene = cut_short(seed, begun)
  for stride in strides.first_items(4) {
    expect scene.unexplained() == []
    Fs.failing_changes = [stride]
    scene.undo() catch _ {}
    Fs.failing_changes = []
    expect_within_allowance(open_top())
  }

  expect scene.unexplained() == []
  scene.undo()
  expect scene.differences() == []
}

test "a power cut in a batch, and another in its undo, aren't taken for damage" (
  seed: u64,
  begun: Count,
  changes: Count,
  losses: (u8, u8),
) {
  scene = cut_short(seed, begun)
  Disk.restart(losses.0)
  expect scene.unexplained() == []

  Disk.power_loss_after = changes
  scene.undo() catch _ {}
  Disk.restart(losses.1)
  expect scene.unexplained() == []

  scene.undo()
  Disk.restart(0)
  expect scene.differences() == []
}

test "an undo doesn't hide damage to a file that survived" (seed: u64, begun: Count, choice: u8) {
  scene = cut_short(seed, begun)
  survivors = open_top().walk(_ => true).filter_map(entry => {
    id = try names.subject_of(entry.name)
    :file(file) = (try scene.done.inventory.entries.get(id)).kind else return none
    if file.recipe.size > 0 { (entry.name, id) } else { none }
  })

  if survivors.is_empty() { return }
  (path, id) = survivors[Int(choice) % survivors.size]
  open_top().open_to_write(path).write_at(0, [~open_top().read(path)[0]])
  scene.undo()
  expect scene.differences() is [Difference { path: reported, problem: :wrong_bytes(_) }]
    and reported == scene.done.inventory.path(id)
}

test "a batch doesn't explain the loss of a file that it wouldn't delete" (seed: u64) {
  scene = cut_short(seed, 0)
  var later = copy scene.done
  while later.operations < 100 { later.apply(planner.next_operation(later)) }
  for id, entry in scene.done.inventory.entries {
    if entry.kind is :file(_) and later.inventory.entries.has(id) {
      path = scene.done.inventory.path(id)
      open_top().remove(path)
      expect scene.unexplained().has(Difference { path, problem: :missing })
    }
  }
}

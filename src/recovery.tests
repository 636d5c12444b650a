import random
import system { FakeDisk }
import ./fixtures {
  FakeCache, Harm, advance, model_of, old_model_of, open_top, perform_next, small_profile,
  with_rewrites,
}
import ./differences { WrongBytes }

with Fs, Disk, FileInfo, FileControl = FakeDisk.new(), PageCache = FakeCache {}

const max_bytes = 16 * 4096
const max_entries = 13

type Count = Int where 0 <= it <= 60
type Age = Int where 0 <= it <= 200  // in operations

// A tree that's pressing on its allowance, with some of a batch of 60 operations done. With an
// odd seed, it was begun before quotas.
type CutShort { done: Model, batch: Batch }

fn cut_short(seed: u64, age: Age, begun: Count) -> CutShort {
  top = open_top()
  plain = small_profile(max_bytes, max_entries)
  tight = each(plain, with_rewrites(plain))
  var model = if seed % 2 == 0 { model_of(seed, tight) } else { old_model_of(seed, tight) }
  advance_within_allowance(top, edit model, age)
  top.sync_tree()
  done = copy model
  advance_within_allowance(top, edit model, begun)
  CutShort { batch: Batch.plan_in_copy(done, age + 60), done }
}

fn advance_within_allowance(top: io.Folder, edit model: Model, count: Int) {
  for _ in 0..count {
    perform_next(top, edit model)
    expect_within_allowance(top)
  }
}

fn expect_within_allowance(top: io.Folder) {
  entries = top.walk(_ => true)
  var sizes = Map<Int, Int>()
  for entry in entries {
    found = file_details.metadata_in(top, entry.name) else panic("it was just listed")
    sizes[found.inode] = if found.kind is :file { found.size.round_up(4096) } else { 4096 }
  }

  expect entries.size <= max_entries and sizes.values().sum() <= max_bytes
}

fn CutShort.undo(self) { _ = @batch.undo(open_top(), @done.inventory) }
fn CutShort.differences(self) -> List<Difference> { audit.check_tree(open_top(), @done.inventory) }

// This also expects that a check of the reach alone finds nothing that the whole one doesn't.
fn CutShort.unexplained(self) -> List<Difference> {
  found = @unexplained_in(:whole_tree)
  expect @unexplained_in(:reach).all(difference => found.has(difference))
  found
}

fn CutShort.unexplained_in(self, scope: Scope) -> List<Difference> {
  in_scope = if scope is :reach {
    @batch.check_reach(open_top(), @done.inventory)
  } else {
    audit.check_tree(open_top(), @done.inventory, @batch.rewritten)
  }

  in_new_folders =
    @batch.new_folders.keys().flat_map(path => audit.check_unknown_folder(open_top(), path))
  (in_scope + in_new_folders).filter_map(
    found => @batch.investigate(open_top(), @done.inventory, found, scope)
  )
}

// A real kill in test/interrupt.sh found this batch. Operation 429 had moved file 150 into folder
// 313, and operations 2975 and 2976 delete them both.
test "a file is put back in a folder that's younger than it" {
  profile_text = """
    \{
      "allowance": \{ "bytes": "6M", "entries": 330 },
      "files": 300,
      "folders": 60,
      "sizes": [
        \{ "up_to": "4K", "weight": 5 },
        \{ "up_to": "64K", "weight": 4 },
        \{ "up_to": "512K", "weight": 1 }
      ],
      "lifetimes": [\{ "up_to": "1d", "weight": 1 }, \{ "up_to": "30d", "weight": 3 }],
      "depths": [1, 2, 3, 2],
      "holes": \{ "files": 15, "piece": "8K" },
      "links": \{ "hard": 20, "symbolic": 20 }
    }
    """

  top = open_top()
  var model = old_model_of(42, profile_text)
  advance(top, edit model, 2700)
  scene = CutShort { done: copy model, batch: Batch.plan_in_copy(model, 3000) }
  advance(top, edit model, 300)
  expect scene.done.inventory.entries[150].folder == 313 and not model.inventory.entries.has(313)

  scene.undo()
  expect scene.differences() == []
}

test "every batch of a run that keeps moving its files can be undone" (
  seed: u64,
  begun: [Count; 8],
) {
  activity = `"activity": { "create": 1, "copy": 1, "grow": 1, "move": 6 }, "links"`
  top = open_top()
  moving = small_profile().replace(`"links"`, activity)
  var model = model_of(seed, each(moving, with_rewrites(moving)))
  for count in begun {
    scene = CutShort { done: copy model, batch: Batch.plan_in_copy(model, model.operations + 60) }
    advance(top, edit model, count)
    expect scene.unexplained() == []
    scene.undo()
    expect scene.differences() == []

    model = scene.done
    advance(top, edit model, 60)
  }
}

test "an undo can fail at any point and be repeated, within the allowance" (
  seed: u64,
  age: Age,
  begun: Count,
  strides: List<Count>,
) {
  scene = cut_short(seed, age, begun)
  for stride in strides.first_items(4) {
    expect scene.unexplained() == []
    Fs.failing_changes = [stride]
    scene.undo() catch _ {}
    Fs.failing_changes = []
    expect_within_allowance(open_top())
  }

  expect scene.unexplained() == []
  scene.undo()
  expect scene.differences() == []
}

test "a power cut in a batch, and another in its undo, aren't taken for damage" (
  seed: u64,
  age: Age,
  begun: Count,
  changes: Count,
  losses: (u8, u8),
) {
  scene = cut_short(seed, age, begun)
  Disk.restart(losses.0)
  expect scene.unexplained() == []

  Disk.power_loss_after = changes
  scene.undo() catch _ {}
  Disk.restart(losses.1)
  expect scene.unexplained() == []

  scene.undo()
  Disk.restart(0)
  expect scene.differences() == []
}

test "an undo doesn't hide damage to a file that survived" (
  seed: u64,
  age: Age,
  begun: Count,
  choice: u8,
) {
  scene = cut_short(seed, age, begun)
  survivors = open_top().walk(_ => true).filter_map(entry => {
    id = try names.subject_of(entry.name)
    :file(file) = (try scene.done.inventory.entries.get(id)).kind else return none
    if file.recipe.size > 0 { (entry.name, id) } else { none }
  })

  if survivors.is_empty() { return }
  (path, id) = survivors[Int(choice) % survivors.size]
  open_top().open_to_write(path).write_at(0, [~open_top().read(path)[0]])
  scene.undo()
  expect scene.differences() is [Difference { path: reported, problem: :wrong_bytes(_) }]
    and reported == scene.done.inventory.path(id)
}

test "a batch doesn't explain the loss of a file that it wouldn't delete" (seed: u64, age: Age) {
  scene = cut_short(seed, age, 0)
  var later = copy scene.done
  while later.operations < age + 60 { later.apply(planner.next_operation(later)) }
  for id, entry in scene.done.inventory.entries {
    if entry.kind is :file(_) and later.inventory.entries.has(id) {
      path = scene.done.inventory.path(id)
      open_top().remove(path)
      expect scene.unexplained().has(Difference { path, problem: :missing })
    }
  }
}

test "a batch doesn't explain any entry that has become another kind" (
  seed: u64,
  age: Age,
  begun: Count,
) {
  scene = cut_short(seed, age, begun)
  top = open_top()
  kind: system.FileKind = each(:file, :folder, :link)
  for entry in reverse top.walk(_ => true) {
    path = entry.name
    if file_details.metadata_in(top, path)?.kind == kind { continue }
    top.remove_tree(path)
    match kind {
      :file => top.save(path, "")
      :folder => top.make_folders(path)
      else => file_details.make_symlink_below(top, path, "elsewhere")
    }

    expect scene.unexplained().any(found => found.path == path)
  }
}

test "a batch doesn't explain any file that's longer than it would ever have been" (
  seed: u64,
  age: Age,
  begun: Count,
) {
  scene = cut_short(seed, age, begun)
  var model = copy scene.done, longest = Map<Id, Int>()
  for _ in 0..=60 {
    for id, entry in model.inventory.entries {
      if entry.kind is :file(file) { longest[id] = file.recipe.size }
    }

    model.apply(planner.next_operation(model))
  }

  for entry in open_top().walk(_ => true) {
    id = names.subject_of(entry.name) else panic("wear named it")
    size = longest.get(id) else continue
    open_top().open_to_write(entry.name).resize(size + 1)
    expect scene.unexplained().any(found => names.subject_of(found.path) == id)
  }
}

test "a batch doesn't explain any older hard link that has become a copy" (
  seed: u64,
  age: Age,
  begun: Count,
) {
  scene = cut_short(seed, age, begun)
  top = open_top()
  for id, entry in scene.done.inventory.entries {
    path = scene.done.inventory.path(id)
    if entry.kind is :hard_link(_) and exists(top, path) {
      top.save(path, top.read(path))
      expect scene.unexplained().any(found => found.path == path)
    }
  }
}

// Its files often grow and move between rewrites, and a piece often straddles an old length.
const busy_profile = `
  {
    "allowance": { "bytes": "1M", "entries": 100 },
    "files": 6,
    "folders": 2,
    "sizes": [
      { "up_to": "4000", "weight": 1 },
      { "up_to": "9K", "weight": 1 },
      { "up_to": "20K", "weight": 1 }
    ],
    "lifetimes": [{ "up_to": "30s", "weight": 1 }],
    "depths": [1, 2],
    "links": { "hard": 1 },
    "activity": { "create": 1, "copy": 1, "grow": 4, "move": 4 },
    "rewrites": { "every": "1s", "files": 3 }
  }
  `

// An older file that a batch has rewritten. `versions` has its bytes at the sync, and then after
// each rewrite, as the disk had them. The batch's own additions are left out.
type BusyFile { path: Text, versions: List<List<u8>> }

// Carries out a whole batch of 30 operations.
fn rewritten_in_batch(seed: u64, age: Age) -> (CutShort, List<BusyFile>) {
  top = open_top()
  var model = model_of(seed, busy_profile), versions = Map<Id, List<List<u8>>>()
  advance(top, edit model, age)
  scene = CutShort { done: copy model, batch: Batch.plan_in_copy(model, age + 30) }
  for _ in 0..30 {
    if planner.next_operation(model).action is :rewrite(id, _) and id <= age {
      (path, size) = (model.inventory.path(id), scene.done.inventory.file(id).recipe.size)
      edit of_file = versions.get_or_insert(id, [copy top.read(path)[..size]])
      perform_next(top, edit model)
      of_file.push(copy top.read(path)[..size])
    } else {
      perform_next(top, edit model)
    }
  }

  versions.retain((id, _) => model.inventory.entries.has(id))
  (scene, versions.map((id, bytes) => BusyFile { path: model.inventory.path(id), versions: bytes }))
}

// Gives each sector its bytes from any one version, and spoils the bytes that the batch added.
fn BusyFile.tear(self, seed: u64) {
  var rng = random.new(seed)
  (opened, size) = (open_top().open_to_write(@path), @versions[0].size)
  for at in 0..size by 512 {
    opened.write_at(at, @versions[rng.below(@versions.size)][at..min(at + 512, size)])
  }

  opened.write_at(size, "?".repeat(opened.size() - size))
}

test "any mix of a batch's rewrites is undone, and the files get their dates back" (
  seed: u64,
  age: Age,
) {
  (scene, busy) = rewritten_in_batch(seed, age)
  for file in busy { file.tear(seed) }
  expect scene.unexplained() == []
  scene.undo()
  expect scene.differences() == []
  for id, entry in scene.done.inventory.entries {
    :file(file) = entry.kind else continue
    expect file_details.metadata_in(open_top(), scene.done.inventory.path(id))?.modified
      == system.FileTime.from_seconds(1_420_070_400 + file.modified)
  }
}

test "one wrong bit among a batch's rewrites is found wherever its file is, and an undo leaves it" (
  seed: u64,
  age: Age,
  position: u16,
) {
  (scene, busy) = rewritten_in_batch(seed, age)
  file = busy.first_where(file => file.versions[0].size > 0) else return
  file.tear(seed)

  // In a sector of one byte, a flipped bit could make another version's.
  at = Int(position) % file.versions[0].size
  expected = open_top().read(file.path)[at]
  found = expected ^ 1
  if file.versions.any(bytes => bytes[at] == found) { return }
  open_top().open_to_write(file.path).write_at(at, [found])
  expect scene.unexplained()
      is [Difference { path, problem: :wrong_bytes(WrongBytes { count: 1, first, .. }) }]
    and (path, first) == (file.path, at)

  // Within the reach, it's found just if it's in a piece that the batch rewrote, or in the first 4K
  // of a file that the batch grew.
  id = names.subject_of(file.path) else panic("wear named it")
  is_in_piece = not scene.batch.rewritten[id].keys_at(at).is_empty()
  is_grown = scene.batch.touched.any((_, touched) => touched.id == id and touched.is_grown)
  is_read = is_in_piece or is_grown and at < 4096
  expect scene.unexplained_in(:reach) == if is_read { scene.unexplained() } else { [] }

  scene.undo()
  expect scene.differences() is [Difference { path: home, problem: :wrong_bytes(_) }]
    and open_top().read(home)[at] == found
}

test "a sector that's half of one version and half of another is damage" (seed: u64, age: Age) {
  (scene, busy) = rewritten_in_batch(seed, age)
  for file in busy {
    (synced, latest) = (file.versions[0], file.versions[file.versions.size - 1])
    for at in 0..synced.size - 511 by 4096 {
      if synced[at..at + 512] == latest[at..at + 512] { continue }
      open_top().open_to_write(file.path).write_at(at, synced[at..at + 256])
      expect scene.unexplained().any(found => found.path == file.path)
      return
    }
  }
}

test "an undo that has checked only its reach neither fails on damage elsewhere nor erases it" (
  seed: u64,
  age: Age,
  length: Count,
  begun: Count,
  choice: u8,
) {
  top = open_top()
  var model = model_of(seed, each(small_profile(), with_rewrites(small_profile())))
  advance(top, edit model, age + 1)
  scene = CutShort { done: copy model, batch: Batch.plan_in_copy(model, model.operations + length) }
  advance(top, edit model, min(begun, length))
  entries = top.walk(_ => true)
  harm = each(
    Harm.lost,
    :longer(20_000),
    :emptied,
    :replaced_by_file,
    :replaced_by_symlink,
    :stray_inside,
  )
  harm.do_to(top, entries[Int(choice) % entries.size].name)

  // A run reports a path that it can't look up, and then undoes nothing.
  in_reach = scene.unexplained_in(:reach) catch _ { return }
  if not in_reach.is_empty() { return }
  damage = scene.unexplained()
  scene.undo()
  left = scene.differences()
  expect damage.all(difference => left.has(difference))
}

// Nothing could tell such a file from wear's if it had all of that one's synced bytes.
test "an undo leaves someone's file whole, whichever older file it stands in for" (
  seed: u64,
  age: Age,
  begun: Count,
  choice: u8,
  filler: u8,
) {
  scene = cut_short(seed, age, begun)
  (top, before) = (open_top(), scene.done.inventory)
  ids = scene.batch.reach.keys().filter(id => before.entries[id].kind is :file(_) | :hard_link(_))
  if ids.is_empty() { return }
  id = ids[Int(choice) % ids.size]
  recipe = before.file(before.entries[id].kind.subject(id)).recipe
  var synced = List<u8>(), chunk = List<u8>()
  while synced.size < recipe.size {
    recipe.read_chunk(synced.size, edit chunk)
    synced.extend(chunk)
  }

  own = List.filled(recipe.size + each(0, 1), filler)
  if own.starts_with(synced) { return }

  // It goes wherever wear's file is now, or else where it was.
  name = before.entries[id].name(id)
  path = top.walk(_ => true).first_where(entry => names.last_name(entry.name) == name)?.name
    else before.path(id)
  top.save(path, own) catch io.Error { reason: :missing, .. } { return }
  was = file_details.metadata_in(top, path) else panic("it was just saved")
  if not scene.unexplained_in(each(Scope.all)).is_empty() { return }

  scene.undo()
  left = top.walk(_ => true).first_where(entry => entry.stat.inode == was.inode)
  expect left is some(entry) and entry.stat.modified == was.modified and top.read(entry.name) == own
}

test "a check of the reach reads 4K at most of each file that the batch grew, and no other" (
  seed: u64,
  age: Age,
  begun: Count,
) {
  top = open_top()
  var model = model_of(seed, small_profile())
  advance(top, edit model, age)
  scene = CutShort { done: copy model, batch: Batch.plan_in_copy(model, age + 60) }
  advance(top, edit model, begun)
  expect scene.unexplained_in(:reach) == []

  var grown =
    Set.of(scene.batch.touched.values().filter(file => file.is_grown).map(file => file.id))
  for call in PageCache.evict.calls {
    id = names.subject_of(call.args.path.utf8_lossy()) else panic("wear named it")
    expect call.args.size <= 4096 and grown.has(id)
    grown.retain(other => other != id)
  }
}

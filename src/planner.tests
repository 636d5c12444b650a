// These count what's in the inventory, and don't trust the model's own counts.
import bytes
import crc
import json
import ./fixtures { model_of, old_model_of, small_profile, spread_profile, with_rewrites }
import ./profile { Activity, Count, Holes, Limits, Links, Profile }
import ./steps
import ./units { WrittenSize, WrittenSpan }

const year = 365 * 24 * 60 * 60

fn files(model: Model) -> List<(Text, File)> {
  model.inventory.entries.filter_map((id, entry) => {
    :file(file) = entry.kind else return none
    (model.inventory.path(id), file)
  })
}

// The small profile's mix, worked out by hand.
fn expect_small_target(model: Model) {
  all = files(model)
  sizes = [0, 100, 8192, 16384].map(limit => all.count(((_, file)) => file.recipe.size <= limit))
  expect sizes == [2, 6, 8, 12]
  expect [0, 1, 2, 3].map(depth => all.count(((path, _)) => path.count("/") == depth))
    == [2, 4, 0, 6]
  expect all.count(((_, file)) => file.lifetime_class == 0) == 4
  expect model.inventory.entries.count((_, entry) => entry.kind is :folder(_)) == 6
  expect model.inventory.entries.count((_, entry) => entry.kind is :hard_link(_)) == 3
  expect model.inventory.entries.count((_, entry) => entry.kind is :symlink(_)) == 2
  expect all.count(((_, file)) => file.recipe.size >= 8192 and file.recipe.is_hole(4096)) == 2
}

test "time passes only while the tree is on target" (seed: u64) {
  var model = model_of(seed, small_profile())
  for _ in 0..400 {
    operation = next_operation(model)
    if operation.time > model.clock { expect_small_target(model) }
    model.apply(operation)
  }

  expect model.clock > 30
}

test "a file lives as long as its class says" (seed: u64) {
  var model = model_of(seed, small_profile()), births = Map<Id, Seconds>()
  for _ in 0..400 {
    operation = next_operation(model)
    births[operation.number] = operation.time
    if operation.action is :remove(id) and model.inventory.entries[id].kind is :file(file) {
      age = operation.time - births[id]
      expect if file.lifetime_class == 0 { 1 <= age <= 10 } else { 11 <= age <= 60 }
    }

    model.apply(operation)
  }
}

// From the least that the small profile accepts, to about what it wants.
type TightBytes = Int where 9 * 4096 <= it <= 30 * 4096
type TightEntries = Int where 7 <= it <= 24

test "a tight allowance is kept, and the tree still ages" (
  seed: u64,
  bytes: TightBytes,
  entries: TightEntries,
) {
  var model = model_of(seed, small_profile(bytes, entries))
  for _ in 0..300 {
    model.apply(next_operation(model))
    expect model.inventory.entries.size <= entries
    expect files(model).sum(((_, file)) => file.recipe.size) <= bytes
  }

  expect model.clock > 10
}

test "only what has expired or been emptied is removed, and nothing else widens the gap" (
  seed: u64,
) {
  var model = model_of(seed, small_profile())
  for _ in 0..400 {
    operation = next_operation(model)
    if operation.action is :remove(id) {
      expires = model.inventory.entries[id].expires
      expect expires is none or expires == operation.time
      expect not model.inventory.entries.any((_, entry) => entry.folder == id)
    }

    gap_before = size_gap(model)
    model.apply(operation)
    expect operation.action is :remove(_) or size_gap(model) <= gap_before
  }
}

// How many files the small profile's size classes are away from 2, 4, 2 and 4.
fn size_gap(model: Model) -> Int {
  sizes = files(model).map(((_, file)) => file.recipe.size)
  [(0, 0, 2), (1, 100, 4), (101, 8192, 2), (8193, 16384, 4)].sum(((low, high, wanted)) => {
    (sizes.count(size => low <= size <= high) - wanted).abs()
  })
}

test "every kind of operation happens, and folders come and go" {
  var model = model_of(1, small_profile()), seen = Set<Text>()
  for _ in 0..500 {
    operation = next_operation(model)
    seen.add(match operation.action {
      :add(_) => "add"
      :copy_file(_, _) => "copy"
      :grow(_, _) => "grow"
      :move(_, _) => "move"
      :rewrite(_, _) => "rewrite"
      :remove(id) => if model.inventory.entries[id].kind is :folder(_) { "rmdir" } else { "remove" }
    })

    model.apply(operation)
  }

  expect seen.size == 6
}

test "a hard link never outlives its file" (seed: u64) {
  var model = model_of(seed, small_profile())
  for _ in 0..400 {
    model.apply(next_operation(model))
    for _, entry in model.inventory.entries {
      if entry.kind is :hard_link(file) { expect model.inventory.entries.has(file) }
    }
  }
}

test "a model that's saved and read back plans the same operations" (seed: u64, stop: u8) {
  var original = model_of(seed, small_profile())
  for _ in 0..Int(stop) { original.apply(next_operation(original)) }
  var restored = bytes.try_decode<Model>(bytes.encode(original)) else panic("it reads back")
  for _ in 0..200 {
    operation = next_operation(original)
    expect next_operation(restored) == operation
    original.apply(operation)
    restored.apply(operation)
  }
}

// The inventory has each file's recipe, so this covers the contents too. At 1500M the sample fits,
// though it wouldn't if every file were as large as its class allows.
test "a profile with room to spare keeps its operations and contents" {
  (allowance, checksum) = each((`"1500M"`, 1_969_148_961), (`"2G"`, 1_969_148_961))
  var model = model_of(1, profile.sample.replace(`"2G"`, allowance))
  while model.clock < 5 * year { model.apply(next_operation(model)) }
  expect model.operations == 482_313
  expect crc.crc32(0, "{model.inventory.entries.map((id, entry) => spell_out(id, entry))}")
    == checksum
}

// Everything about an entry, in a form that doesn't depend on how it's saved.
fn spell_out(id: Id, entry: Entry) -> Text {
  kind = match entry.kind {
    :folder(depth) => "folder {depth}"
    :file(file) => "file {file.recipe.key} {file.recipe.size} {file.lifetime_class} {file.modified}"
      + (file.recipe.holes.map(holes => " {holes.piece} {holes.percent}") else "")
    :hard_link(file) => "link {file}"
    :symlink(text) => "symlink {text}"
  }

  "{id} {entry.folder} {entry.expires else -1} {kind}"
}

// A checksum of the next operations, with the keys, holes and expiries that a log leaves out.
fn checksum_of_plan(take model: Model, count: Int, before: u32 = 0) -> u32 {
  var checksum = before
  for _ in 0..count {
    operation = next_operation(model)
    checksum = crc.crc32(checksum, steps.describe(operation, model.inventory))
    if operation.action is :add(entry) | :copy_file(_, entry) and entry.kind is :file(file) {
      recipe = file.recipe
      checksum = crc.crc32(checksum, "{recipe.key} {recipe.holes is none} {entry.expires else 0}")
    }

    model.apply(operation)
  }

  checksum
}

// If one of these fails, the saved trees that are short of room no longer match their models.
test "the sample's smaller copy keeps its operations and contents" {
  expect checksum_of_plan(model_of(64, profile.sample.replace(`"2G"`, `"300M"`)), 100_000)
    == 2_549_971_921
}

test "under every allowance that's too small, a tree keeps its operations and contents" {
  var with_quota: u32 = 0, before_quotas: u32 = 0
  for blocks in 7..170 {
    text = spread_profile(blocks * 4096)
    with_quota = checksum_of_plan(model_of(u64(blocks), text), 400, with_quota)
    before_quotas = checksum_of_plan(old_model_of(u64(blocks), text), 400, before_quotas)
  }

  expect with_quota == 4_175_809_152
  expect before_quotas == 1_909_841_427
}

type Few = Int where 0 <= it <= 6
type Weights = List<Count> where 1 <= it.size <= 5

data OddProfile {
  bytes: ByteCount,
  entries: Count,
  files: Count,
  spare_folders: Few,
  size_limits: List<ByteCount>,
  weights: Weights,
  depths: Weights,
  sparse_files: Count,
  piece_blocks: u32,
  links: Links,
  activity: Activity,
}

// Most of these are valid, where most generated Profiles wouldn't be.
fn OddProfile.to_profile(self) -> Profile {
  folders = if @depths.size == 1 { 0 } else { @depths.size + @spare_folders }
  var limits = (@size_limits + [0]).sorted()
  limits.dedup()
  Profile {
    allowance: Limits {
      bytes: WrittenSize { bytes: max(@bytes, folders * 4096) },
      entries: max(@entries, folders + 1),
    },
    files: max(@files, 1),
    folders,
    sizes: List.filled_by(limits.size, at => profile.SizeClass {
      up_to: WrittenSize { bytes: limits[at] },
      weight: @weights[at % @weights.size],
    }),
    lifetimes: List.filled_by(@weights.size, at => profile.LifetimeClass {
      up_to: WrittenSpan { seconds: 200.pow(at) },
      weight: @weights[at],
    }),
    depths: @depths,
    holes: Holes {
      files: min(@sparse_files, @files),
      piece: WrittenSize { bytes: (Int(@piece_blocks) + 1) * 4096 },
    },
    links: @links,
    activity: Activity { ..@activity, create: max(@activity.create, 1) },
  }
}

test "any profile that's accepted can be planned, within its allowance" (
  seed: u64,
  odd: OddProfile,
) {
  wanted = odd.to_profile()
  var model = model_of(seed, json.encode(wanted)) catch _ { return }
  for _ in 0..200 {
    operation = next_operation(model)
    _ = steps.describe(operation, model.inventory)
    model.apply(operation)
  }

  expect model.inventory.entries.size <= wanted.allowance.entries
  expect files(model).sum(((_, file)) => file.recipe.size) <= wanted.allowance.bytes.bytes
}

// A row of `status`.
data Row { present: Int, wanted: Int }

// `classes` has the sizes, the lifetimes and the depths.
data Mix { files: Row, folders: Row, holes: Row, links: List<Row>, classes: List<Row> }

fn mix(model: Model) -> Mix {
  target = model.target
  entries = model.inventory.entries
  all = files(model)
  var classes = List<Row>()
  for at, sizes in target.sizes {
    present = all.count(((_, file)) => sizes.low <= file.recipe.size <= sizes.high)
    classes.push(Row { present, wanted: target.files_by_class[at].sum() })
  }

  for at in 0..target.lifetimes.size {
    present = all.count(((_, file)) => file.lifetime_class == at)
    classes.push(Row { present, wanted: target.files_by_class.sum(row => row[at]) })
  }

  for depth, wanted in target.files_by_depth {
    classes.push(Row { present: all.count(((path, _)) => path.count("/") == depth), wanted })
  }

  folders = entries.count((_, entry) => entry.kind is :folder(_))
  hard_links = entries.count((_, entry) => entry.kind is :hard_link(_))
  symlinks = entries.count((_, entry) => entry.kind is :symlink(_))
  sparse_files = all.count(((_, file)) => file.recipe.holes is not none)
  Mix {
    files: Row { present: all.size, wanted: target.files },
    folders: Row { present: folders, wanted: target.folders_by_depth[1..].sum() },
    holes: Row { present: sparse_files, wanted: target.holes.files },
    links: [
      Row { present: hard_links, wanted: target.hard_links },
      Row { present: symlinks, wanted: target.symlinks },
    ],
    classes,
  }
}

// The rows that are a whole file or more away from the fraction of the files that's present.
fn Mix.out_of_proportion(self, rows: [Row]) -> List<Row> {
  rows.filter(row => {
    (row.present * @files.wanted - row.wanted * @files.present).abs() >= @files.wanted
  })
}

// Does what `run --age` would.
fn age_to(edit model: Model, time: Seconds) {
  loop {
    operation = next_operation(model)
    if operation.time > time { return }
    model.apply(operation)
  }
}

test "the sample keeps its mix in a small allowance, and uses three quarters of it" {
  megabytes = each(300, 700)
  var model = model_of(1, profile.sample.replace(`"2G"`, "\"{megabytes}M\""))
  for quarter in 0..=20 {
    age_to(edit model, quarter * year / 4)
    found = mix(model)
    expect found.out_of_proportion(found.classes + found.links + [found.holes]) == []
    expect found.folders.present == 900
    expect model.inventory.bytes >= (megabytes << 20) / 4 * 3
  }
}

// With these seeds, the seven largest files would by chance all be small at once.
test "the sample in 300M is never less than three quarters full when time passes" {
  var model = model_of(each(64, 111), profile.sample.replace(`"2G"`, `"300M"`))
  while model.clock < 6 * year {
    operation = next_operation(model)
    if operation.time > model.clock { expect model.inventory.bytes >= (225 << 20) }
    model.apply(operation)
  }
}

type RoomForFew = Int where 4 * 129 * 4096 <= it <= 8 << 20

test "a few files of widely spread sizes still use three quarters of a small allowance" (
  seed: u64,
  bytes: RoomForFew,
) {
  wanted = Profile {
    allowance: Limits { bytes: WrittenSize { bytes }, entries: 100 },
    files: 50,
    sizes: [profile.SizeClass { up_to: WrittenSize { bytes: 1 << 20 }, weight: 1 }],
    lifetimes: [profile.LifetimeClass { up_to: WrittenSpan { seconds: 3 }, weight: 1 }],
  }

  var model = model_of(seed, json.encode(wanted))
  for age in 0..50 {
    age_to(edit model, age)
    expect model.inventory.bytes * 4 >= bytes / 4096 * 4096 * 3
  }
}

type Some = Int where 1 <= it <= 6
type Dozens = Int where 0 <= it <= 60
type Blocks = Int where 0 <= it <= 40

// Small enough to age many times over, with allowances on both sides of what it wants.
data CrampedProfile {
  files: Dozens,
  size_steps: [(Blocks, u8, Few); 4],  // blocks and bytes above the class before, and the weight
  lifetimes: [Some; 3],
  depths: [Few; 3],
  sparse_percent: profile.Percent,
  piece_blocks: Some,
  hard_links: Dozens,
  symlinks: Dozens,
  activity: [Few; 3],
  bytes_percent: profile.Percent,
  entries_percent: profile.Percent?,
}

fn CrampedProfile.to_profile(self) -> Profile {
  count = @files + 1
  var sizes = List<profile.SizeClass>(), limit = -1
  for (blocks, extra, weight) in @size_steps {
    limit += blocks * 4096 + Int(extra) + 1
    sizes.push(profile.SizeClass { up_to: WrittenSize { bytes: limit }, weight })
  }

  sizes[1].weight += 1
  most_bytes = count * limit.round_up(4096) / 2 + @symlinks * 4096
  most_entries = count + @hard_links + @symlinks
  Profile {
    allowance: Limits {
      bytes: WrittenSize { bytes: 4 * 4096 + most_bytes * @bytes_percent / 100 },
      entries: 5 + most_entries * (@entries_percent else 100) / 100,
    },
    files: count,
    folders: 4,
    sizes,
    lifetimes: List.filled_by(3, at => profile.LifetimeClass {
      up_to: WrittenSpan { seconds: 4.pow(at) },
      weight: @lifetimes[at],
    }),
    depths: [@depths[0], @depths[1], @depths[2] + 1],
    holes: Holes {
      files: count * @sparse_percent / 100,
      piece: WrittenSize { bytes: @piece_blocks * 4 * 4096 },
    },
    links: Links { hard: @hard_links, symbolic: @symlinks },
    activity: Activity {
      create: 2,
      copy_file: @activity[0],
      grow: @activity[1],
      move: @activity[2],
    },
  }
}

test "whatever the allowance, every row is within one file of the same fraction at every age" (
  seed: u64,
  cramped: CrampedProfile,
) {
  var model = model_of(seed, json.encode(cramped.to_profile())) catch _ { return }
  for age in 0..30 {
    age_to(edit model, age)
    expect_in_proportion(model)
  }
}

fn expect_in_proportion(model: Model) {
  found = mix(model)
  expect found.files.present > 0 and found.folders.present == found.folders.wanted
  expect found.out_of_proportion(found.classes) == []

  room = model.target.allowance.bytes - found.folders.present * 4096
  large_enough = files(model).count(((_, file)) => {
    sizes = model.target.sizes[model.target.size_class(file.recipe.size)]
    min(sizes.high, room) >= 2 * model.target.holes.piece.bytes
  })

  expect found.out_of_proportion([found.holes]) == []
    or found.holes.present == large_enough
      and large_enough * found.files.wanted < found.holes.wanted * found.files.present

  // There's no less than one file, so its links may be more than there's room for.
  [hard, symbolic] = found.links else panic("there are two kinds")
  expect found.out_of_proportion(found.links) == []
    or found.files.present == 1
      and (hard.present * symbolic.wanted - symbolic.present * hard.wanted).abs()
        <= hard.wanted + symbolic.wanted
}

test "a quota of the whole target changes nothing, so long as there was room without it" (
  seed: u64,
  cramped: CrampedProfile,
) {
  // The least allowance that gives the whole target is where a quota is likeliest to matter.
  for bytes_percent in 0..=100 by 4 {
    text =
      json.encode(CrampedProfile { ..cramped, bytes_percent, entries_percent: none }.to_profile())
    var model = model_of(seed, text) catch _ { continue }
    aim = copy model.aim()
    if (aim.files, aim.symlinks) != (model.target.files, model.target.symlinks) { continue }
    var before = old_model_of(seed, text)
    for age in 0..30 {
      // Growing a file can close a gap in less room than a new one needs, but only by luck.
      var reused = 0
      while next_operation(before).time <= age {
        operation = next_operation(before)
        if operation.action is :grow(id, _) { reused += before.inventory.entries[id].kind.charge() }
        before.apply(operation)
      }

      reached = (before.files, before.symlinks, before.sparse_files)
      if reached != (aim.files, aim.symlinks, aim.holes.files) { return }
      if before.inventory.free_bytes() < reused { return }
      age_to(edit model, age)
      expect model.inventory.entries == before.inventory.entries
    }

    return
  }
}

// The files of 0, 1 and 4 blocks in a unit of a tree, and its other parts.
data Unit { files: [Few; 3], sparse_files: Few, hard_links: Few, symlinks: Few }

test "a smaller copy that fills either allowance exactly is what the tree holds" (
  seed: u64,
  unit: Unit,
  units_held: Some,
  units_lacking: Some,
  is_short_of_bytes: Bool,
) {
  (empty, small, large) = (unit.files[0], unit.files[1], unit.files[2] + 1)
  count = empty + small + large
  units = units_held + units_lacking
  blocks = 2 + units_held * (small + 4 * large + unit.symlinks)
  entries = 2 + units_held * (count + unit.hard_links + unit.symlinks)
  limits: List<(Int, Int)> = [(0, empty), (4096, small), (3 * 4096, 0), (4 * 4096, large)]
  wanted = Profile {
    allowance: Limits {
      bytes: WrittenSize { bytes: if is_short_of_bytes { blocks * 4096 } else { 1 << 30 } },
      entries: if is_short_of_bytes { 1000 } else { entries },
    },
    files: units * count,
    folders: 2,
    sizes: limits.map(((bytes, weight)) => {
      profile.SizeClass { up_to: WrittenSize { bytes }, weight }
    }),
    lifetimes: [
      profile.LifetimeClass { up_to: WrittenSpan { seconds: 2 }, weight: small },
      profile.LifetimeClass { up_to: WrittenSpan { seconds: 9 }, weight: empty + large },
    ],
    depths: [empty, small + large],
    holes: Holes {
      files: units * min(unit.sparse_files, large),
      piece: WrittenSize { bytes: 8192 },
    },
    links: Links { hard: units * unit.hard_links, symbolic: units * unit.symlinks },
  }

  var model = model_of(seed, json.encode(wanted))
  for age in 0..20 {
    age_to(edit model, age)
    found = mix(model)
    for row in found.classes + found.links + [found.holes] {
      expect row.present * units == row.wanted * units_held
    }
  }
}

// The files that have a piece of this size, and no holes.
fn will_do(model: Model, piece: Int) -> List<Id> {
  model.inventory.entries.filter_map((id, entry) => {
    :file(file) = entry.kind else return none
    if file.recipe.size >= piece and file.recipe.holes is none { id } else { none }
  })
}

type Interval = Int where 1 <= it <= 25
type PieceBlocks = Int where 1 <= it <= 21

// This follows the rules a second at a time. The larger pieces fit few files, or none.
test "each rewrite that's due comes last in its second, and takes the kind of file that it should" (
  seed: u64,
  interval: Interval,
  most_busy: Some,
  blocks: PieceBlocks,
  is_cramped: Bool,
) {
  size = blocks * 4096
  text = spread_profile(if is_cramped { 300 << 10 } else { 4 << 20 })
  var model = model_of(seed, with_rewrites(text, interval, most_busy, size)), busy = Set<Id>()
  for second in 0..100 {
    var operation = next_operation(model)
    while operation.time == second and operation.action is not :rewrite(_, _) {
      if operation.action is :remove(id) { busy.swap_remove(id) }
      model.apply(operation)
      operation = next_operation(model)
    }

    candidates = will_do(model, size)
    if second > 0 and second % interval == 0 and not candidates.is_empty() {
      :rewrite(id, piece) = operation.action else panic("a rewrite is due at {second}")
      expect operation.time == second and candidates.has(id)
      expect busy.has(id) == (busy.size == most_busy or candidates.all(each => busy.has(each)))
      expect piece.size == size and piece.offset % size == 0
      expect piece.offset + size <= model.inventory.file(id).recipe.size
      busy.add(id)
      model.apply(operation)
    }

    expect next_operation(model).time > second and model.busy_files == busy
  }
}

// Takes the length of the files, which live for 100 years.
fn lasting_files(files: Int, size: Int, rewrites: Str) -> Text {
  """
    \{
      "allowance": \{ "bytes": "1G", "entries": 100 },
      "files": {files},
      "sizes": [\{ "up_to": "{size - 1}", "weight": 0 }, \{ "up_to": "{size}", "weight": 1 }],
      "lifetimes": [\{ "up_to": "99y", "weight": 0 }, \{ "up_to": "100y", "weight": 1 }],
      "activity": \{ "create": 1, "copy": 0, "grow": 0, "move": 0 },
      "rewrites": {rewrites}
    }
    """
}

test "rewrites are spread evenly over the busy files and their pieces, and the model stops growing" {
  var model = model_of(1, lasting_files(5, 4 * 4096 + 4095, `{ "every": "1s", "files": 3 }`))
  age_to(edit model, 1000)
  var counts = Map<(Id, Int), Int>()
  young_size = bytes.encode(model).size
  for _ in 0..24_000 {
    operation = next_operation(model)
    if operation.action is :rewrite(id, piece) { counts.increment((id, piece.offset)) }
    model.apply(operation)
  }

  expect counts.size == 12 and counts.all((_, count) => 1850 < count < 2150)
  expect bytes.encode(model).size < young_size + 20
}

test "rewrites that no file will do for, or that are never due, take no time to skip" {
  rewrites = each(
    `{ "every": "1s", "files": 1, "piece": "8K" }`,
    `{ "every": "9223372036854775807s", "files": 1 }`,
  )

  var model = model_of(1, lasting_files(1, 8191, rewrites))
  age_to(edit model, 250 * year)
  expect model.operations == 5
}

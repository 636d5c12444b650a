// Chooses each operation. What has expired goes first. Otherwise the planner works on the part of
// the quota that's furthest behind, and when there's no gap, it moves the clock on to the next
// expiry or rewrite. No file may take room that the rest of the quota needs, so every gap can be
// closed. A tree that was begun before quotas works toward its whole target, and skips what has no
// room.
part proofs/planner

import random { Rng }
import ./contents { HolePattern, Piece, Recipe }
import ./course {
  fits, holds_quota, is_in_class, is_large_enough, is_on_course, keeps_course, lacking,
  lacking_after, lacks_file, missing_folders, suits,
}
import ./inventory { Entry, File, Id, Kind }
import ./model { Action, Model, Operation }
import ./profile { Rewrites, block_size }
import ./quota { Quota, bytes_in_order, in_whole_blocks, needs_holes }
import ./target { Class, Range, in_blocks }
import ./units { ByteCount, Seconds }

// The next operation depends on the model alone. Each one has its own stream of random numbers.
pub fn next_operation(model: Model) -> Operation uses nothing {
  claim if is_on_course(model) { keeps_course(model, result.action) }

  // Time passes only while the tree holds exactly its quota.
  claim if is_on_course(model) and model.quota is some(quota) and result.time != model.clock {
    holds_quota(model, quota)
  }

  // A rewrite comes at a multiple of its interval, once, when that second has nothing else left.
  claim if result.action is :rewrite(_, _) {
    model.target.rewrites is some(rewrites)
      and result.time % rewrites.interval.seconds == 0
      and result.time > model.last_rewrite
      and model.next_expiry() is some(expiry)
      and model.clock <= result.time < expiry.time
  }

  // The clock passes none that's due while the model lists a file for it.
  claim if model.target.rewrites is some(rewrites)
      and rewrites.files > 0
      and model.busy_files.size + model.idle_files.size > 0 {
    every time in max(model.clock, model.last_rewrite + 1)..result.time {
      time % rewrites.interval.seconds != 0
    }
  }

  // It covers one whole piece of its file, and never makes too many files busy.
  claim if result.action is :rewrite(id, piece) {
    model.target.rewrites is some(rewrites)
      and piece.size == rewrites.piece.bytes
      and piece.offset + piece.size <= model.inventory.file(id).recipe.size
      and (model.busy_files.has(id) or model.busy_files.size < rewrites.files)
  }

  // Room is kept for every vacancy.
  claim if is_on_course(model) { out_of_room never called }
  claim if is_on_course(model) and model.quota is not none { no_vacant_depth never called }

  // It never looks for a size in a class that has no room even for its smallest.
  claim before sizes_that_fit(_, class) { has_room_for_least(model, class) }

  number = model.operations + 1
  var rng = random.stream(model.seed, number)
  if (removal(model) else close_gap(model, edit rng)) is some(action) {
    return Operation { number, time: model.clock, action }
  }

  expiry = model.next_expiry() else panic("the allowance has room for a file beside the folders")
  if model.target.rewrites is some(rewrites) {
    time = rewrite_time(model, rewrites)
    if time < expiry.time and rewrite(model, rewrites, edit rng) is some(action) {
      return Operation { number, time, action }
    }
  }

  Operation { number, time: expiry.time, action: :remove(expiry.id) }
}

fn removal(model: Model) -> Action? {
  if model.emptied_folder is some(folder) { return :remove(folder) }
  expiry = try model.next_expiry()
  if expiry.time <= model.clock { :remove(expiry.id) } else { none }
}

// When the next rewrite is due. Any that the clock has passed were skipped, since no file would do.
fn rewrite_time(model: Model, rewrites: Rewrites) -> Seconds {
  max(model.clock, model.last_rewrite + 1).round_up(rewrites.interval.seconds)
}

fn rewrite(model: Model, rewrites: Rewrites, edit rng: Rng) -> Action? {
  takes_another = model.busy_files.size < rewrites.files and not model.idle_files.is_empty()
  id = try pick(if takes_another { model.idle_files } else { model.busy_files }, edit rng)
  (recipe, size) = (model.inventory.file(id).recipe, rewrites.piece.bytes)
  offset = rng.below(recipe.size / size) * size
  :rewrite(id, Piece { offset, size, key: recipe.new_key(model.operations + 1) })
}

fn close_gap(model: Model, edit rng: Rng) -> Action? {
  claim if is_on_course(model) and result is some(action) { keeps_course(model, action) }
  claim if is_on_course(model) and model.quota is some(quota) and result is none {
    holds_quota(model, quota)
  }

  claim if is_on_course(model) { out_of_room never called }

  if new_folder(model, edit rng) is some(action) { return action }
  match try neediest_gap(model) {
    :files(class) => fill_class(model, class, edit rng)
    :hard_links => new_hard_link(model, edit rng)
    :symlinks => new_symlink(model, edit rng)
  }
}

spec fn has_every_folder(model: Model) -> Bool {
  is_on_course(model) and missing_folders(model) == 0
}

// Whether it's the turn of a gap in this class: the folders are all there, there's room for another
// entry, and the class is short of any quota.
spec fn is_due(model: Model, class: Class) -> Bool {
  has_every_folder(model)
    and model.inventory.entries.size < model.inventory.allowance.entries
    and if model.quota is some(quota) {
      lacks_file(model, quota.target, class.size, class.lifetime)
    }
}

// Whether an action is a way to work on that gap. It fits, but it may take room from other gaps.
spec fn is_proposal(model: Model, class: Class, action: Action) -> Bool {
  fits(model, action)
    and (if model.quota is some(quota) { course.suits_depths(model, quota.target, action) })
    and match action {
      :add(entry) | :copy_file(_, entry) =>
        entry.kind is :file(file) and can_join(model, class, file, none)
      :grow(id, size) => model.inventory.entries.get(id)?.kind is some(:file(file))
        and size > file.recipe.size
        and can_join(
          model,
          class,
          File { ..file, recipe: Recipe { ..file.recipe, size } },
          file.recipe.size,
        )
      :move(_, _) => true
      :rewrite(_, _) | :remove(_) => false
    }
}

// Whether a file that's new or has grown is of this class, and leaves a place for every hole.
spec fn can_join(model: Model, class: Class, file: File, old_size: ByteCount?) -> Bool {
  is_in_class(model.target, :file(file), class.size, class.lifetime)
    and if model.quota is some(quota) {
      is_large_enough(model.target, :file(file))
        and quota.can_place(
          lacking_after(model, quota.target, class.size, old_size),
          quota.target.holes.files
            - model.sparse_files
            - Int(old_size is none and file.recipe.holes is not none),
        )
    }
}

type Way = create | copy_file | grow | move

// Creating or copying a file closes the gap. Growing or moving one hands the gap to the place that
// the file left. They use files with the gap's own lifetime, so that the short-lived files are the
// busy ones, and old files lie still.
fn fill_class(model: Model, class: Class, edit rng: Rng) -> Action {
  claim if is_due(model, class) { keeps_course(model, result) }
  claim if is_due(model, class) { out_of_room never called }
  claim if is_due(model, class) and model.quota is not none { no_vacant_depth never called }

  proof if is_due(model, class) and model.quota is some(quota) { vacancy(model, quota, class) }
  activity = model.target.activity
  weights: [Int; 4] = [activity.create, activity.copy_file, activity.grow, activity.move]
  action: Action? = match Way.all[draw_weighted(weights, edit rng)] {
    :create => none
    :copy_file => copy_file(model, class, edit rng)
    :grow => grow_file(model, class, edit rng)
    :move => move_file(model, class, edit rng)
  }

  proposed = action else create_file(model, class, edit rng)
  quota = model.quota else return proposed
  proof if is_due(model, class) and any_size_suits(model, quota) {
    plenty_of_room(model, quota, class, proposed)
  }

  if any_size_suits(model, quota) or suits_quota(model, quota, class, proposed) { return proposed }
  create_file_to_suit(model, quota, class, edit rng)
}

// This is only for speed. Usually the tree is above its floor, and would have room even if every
// vacancy took the largest size, and a file grew by as much.
fn any_size_suits(model: Model, quota: Quota) -> Bool {
  aim = quota.target
  vacancies = aim.files - model.files + aim.symlinks - model.symlinks
  largest = aim.sizes[aim.sizes.size - 1].high + block_size
  model.inventory.bytes >= quota.floor
    and i128(vacancies + 1) * largest <= model.inventory.free_bytes()
}

// Whether the tree could still reach its quota after this way of working on a gap in the class.
fn suits_quota(model: Model, quota: Quota, class: Class, action: Action) -> Bool {
  claim if is_due(model, class)
      and model.quota == quota
      and is_proposal(model, class, action)
      and result {
    suits(model, quota, action)
  }

  proof if is_due(model, class) and model.quota == quota { vacancy(model, quota, class) }
  var vacancies = model.vacancies(), used = model.inventory.bytes
  match action {
    :add(entry) | :copy_file(_, entry) => {
      vacancies.fill(class.size, entry.kind is :file(file) and file.recipe.holes is not none)
      used += entry.kind.charge()
    }
    :grow(id, size) => {
      old_size = model.inventory.file(id).recipe.size
      vacancies.files_by_size[model.target.size_class(old_size)] += 1
      vacancies.fill(class.size, has_holes: false)
      used += size.round_up(block_size) - old_size.round_up(block_size)
    }
    :move(_, _) | :rewrite(_, _) | :remove(_) => return true
  }

  quota.least_used(vacancies) <= used <= quota.most_used(vacancies)
}

// If holes would make the file too large, they're left for a vacancy in a larger class.
fn create_file_to_suit(model: Model, quota: Quota, class: Class, edit rng: Rng) -> Action {
  claim if is_due(model, class) and model.quota == quota { keeps_course(model, result) }
  claim if is_due(model, class) and model.quota == quota { out_of_room never called }

  proof if is_due(model, class) and model.quota == quota { vacancy(model, quota, class) }
  holes = holes_for(model, class)
  if sizes_to_suit(model, quota, class, holes) is some(sizes) {
    return new_file(model, class, sizes, holes, edit rng)
  }

  sizes = sizes_to_suit(model, quota, class, none) else out_of_room()
  new_file(model, class, sizes, none, edit rng)
}

fn out_of_room() -> never { panic("room is kept for every vacancy") }

// The sizes of a new file that leave the quota within reach.
fn sizes_to_suit(model: Model, quota: Quota, class: Class, holes: HolePattern?) -> Range? {
  spec is_asked = is_due(model, class)
    and model.quota == quota
    and (holes is none or holes == holes_for(model, class))
  spec rest = lacking_after(model, quota.target, class.size, none)
  spec sparse = quota.target.holes.files - model.sparse_files
  claim if is_asked
      and (holes is not none) == needs_holes(lacking(model, quota.target), sparse, class.size) {
    result is not none
  }

  claim if is_asked
      and quota.can_place(rest, sparse - Int(holes is not none))
      and result is some(sizes) {
    sizes.low >= model.target.sizes[class.size].low
      and sizes.high <= model.target.sizes[class.size].high
      and sizes.high <= largest_that_fits(model)
      and (holes is none or sizes.low >= 2 * model.target.holes.piece.bytes)
      and every size in sizes.low..=sizes.high {
        quota.is_within_reach(
          model.inventory.bytes + in_blocks(size),
          rest,
          sparse - Int(holes is not none),
          quota.target.symlinks - model.symlinks,
        )
      }
  }

  var vacancies = model.vacancies()
  vacancies.fill(class.size, holes is not none)
  proof if is_asked {
    vacancy(model, quota, class)
    prove vacancies.files_by_size == rest and vacancies.sparse_files >= 0
    in_whole_blocks(quota.target, rest, vacancies.sparse_files)
    if quota.can_place(rest, vacancies.sparse_files) {
      bytes_in_order(quota.target, rest, vacancies.sparse_files)
    }
  }

  sizes = new_sizes(model, class, holes)
  used = model.inventory.bytes
  low = max(sizes.low, quota.least_used(vacancies) - used - (block_size - 1))  // It's rounded up.
  high = min(sizes.high, quota.most_used(vacancies) - used)
  if low <= high { Range { low, high } } else { none }
}

// Folders come before all else, from the top down, so there's always room for one and a parent.
fn new_folder(model: Model, edit rng: Rng) -> Action? {
  claim if is_on_course(model) {
    if result is some(action) { keeps_course(model, action) } else { missing_folders(model) == 0 }
  }

  proof if is_on_course(model) {
    course.shortfall(model.folders_by_depth, model.target.folders_by_depth)
  }

  for depth, folders in model.folders_by_depth {
    if folders.size < model.target.folders_by_depth[depth] {
      return :add(Entry { folder: pick_folder(model, depth - 1, edit rng), kind: :folder(depth) })
    }
  }

  none
}

// How much of one part of the quota is present.
data Fill { present: Size, wanted: Size }

// Compares shares, not numbers, so that the mix is right even while the tree is filling. This is
// Sainte-Laguë's rule for sharing out seats.
fn Fill.is_needier_than(self, other: Fill?) -> Bool {
  if @present >= @wanted { return false }
  rival = other else return true
  (2 * @present + 1) * rival.wanted < (2 * rival.present + 1) * @wanted
}

type Gap = files(Class) | hard_links | symlinks

// The part of the quota that's furthest behind, among those that have room for one more entry.
fn neediest_gap(model: Model) -> Gap? {
  claim if result is not none {
    model.inventory.entries.size < model.target.allowance.entries
  }

  claim if result is some(:files(class)) { has_room_for_least(model, class) }
  claim if is_on_course(model) and model.quota is some(quota) and result is some(gap) {
    match gap {
      :files(class) => lacks_file(model, quota.target, class.size, class.lifetime)
      :hard_links => model.hard_links < quota.target.hard_links
      :symlinks => model.symlinks < quota.target.symlinks
    }
  }

  claim if result is some(:symlinks) { model.inventory.free_bytes() >= block_size }

  claim if has_every_folder(model) and model.quota is some(quota) and result is none {
    holds_quota(model, quota)
  }

  proof if has_every_folder(model) and model.quota is some(quota) {
    every_gap_has_room(model, quota)
  }

  if model.inventory.entries.size >= model.target.allowance.entries { return none }
  var neediest: Gap? = none, least: Fill? = none
  for size, row in model.files_by_class {
    invariant (neediest is none) == (least is none)
    invariant if has_every_folder(model) and model.quota is some(quota) and neediest is none {
      every done in 0..size { is_full(model, quota, done, model.target.lifetimes.size) }
    }

    if model.target.sizes[size].low > largest_that_fits(model) { break }
    for lifetime, files in row {
      invariant if has_every_folder(model) and model.quota is some(quota) and neediest is none {
        is_full(model, quota, size, lifetime)
          and every done in 0..size { is_full(model, quota, done, model.target.lifetimes.size) }
      }

      class = Class { size, lifetime }
      fill = Fill { present: files.size, wanted: model.aim().files_in(class) }
      if fill.is_needier_than(least) { (neediest, least) = (:files(class), fill) }
    }
  }

  if model.files == 0 { return neediest }
  hard_links = Fill { present: model.hard_links, wanted: model.aim().hard_links }
  if hard_links.is_needier_than(least) { (neediest, least) = (:hard_links, hard_links) }
  symlinks = Fill { present: model.symlinks, wanted: model.aim().symlinks }
  if symlinks.is_needier_than(least) and model.inventory.has_room_for(Kind.symlink("")) {
    return :symlinks
  }

  neediest
}

spec fn has_room_for_least(model: Model, class: Class) -> Bool {
  model.target.sizes.get(class.size) is some(sizes) and sizes.low <= largest_that_fits(model)
}

fn largest_that_fits(model: Model) -> ByteCount {
  model.inventory.free_bytes() / block_size * block_size
}

// Picks a folder at the depth that's furthest behind.
fn vacant_folder(model: Model, edit rng: Rng) -> Id {
  claim if is_on_course(model) and model.quota is some(quota) {
    course.is_vacant(model, quota.target, result)
  }

  claim if is_on_course(model) and model.quota is some(quota) and model.files < quota.target.files {
    no_vacant_depth never called
  }

  var neediest: Size? = none, least: Fill? = none
  for depth, present in model.files_by_depth {
    invariant (neediest is none) == (least is none)
    invariant if model.quota is some(quota) {
      depth <= quota.target.files_by_depth.size
        and if neediest is some(found) {
          found < depth and model.files_by_depth[found] < quota.target.files_by_depth[found]
        } else {
          model.files_by_depth[..depth].sum() >= quota.target.files_by_depth[..depth].sum()
        }
    }

    fill = Fill { present, wanted: model.aim().files_by_depth[depth] }
    if fill.is_needier_than(least) { (neediest, least) = (depth, fill) }
  }

  pick_folder(model, neediest else no_vacant_depth(), edit rng)
}

fn no_vacant_depth() -> never { panic("if a class lacks a file, so does a depth") }

// Favors the early folders, since a real tree has a few crowded folders and many small ones.
fn pick_folder(model: Model, depth: Size, edit rng: Rng) -> Id {
  claim course.is_at_depth(model, result, depth)

  folders = model.folders_by_depth[depth]
  bound = rng.below(folders.size) + 1
  folders.key_at(rng.below(bound))
}

// The sizes that a new file in this class can have.
fn sizes_that_fit(model: Model, class: Class) -> Range {
  sizes = model.target.sizes[class.size]
  Range { ..sizes, high: min(sizes.high, largest_that_fits(model)) }
}

// The holes for the next file in this class: none, unless the tree lacks a sparse file and this one
// can be large enough.
fn holes_for(model: Model, class: Class) -> HolePattern? {
  if model.sparse_files >= model.aim().holes.files { return none }
  holes = model.target.hole_pattern()
  if holes.least_size() <= sizes_that_fit(model, class).high { holes } else { none }
}

// The sizes that fit, and are large enough for any holes.
fn new_sizes(model: Model, class: Class, holes: HolePattern?) -> Range {
  sizes = sizes_that_fit(model, class)
  pattern = holes else return sizes
  Range { ..sizes, low: max(sizes.low, pattern.least_size()) }
}

fn create_file(model: Model, class: Class, edit rng: Rng) -> Action {
  claim if is_due(model, class) { is_proposal(model, class, result) }

  proof if is_due(model, class) and model.quota is some(quota) { vacancy(model, quota, class) }
  holes = holes_for(model, class)
  new_file(model, class, new_sizes(model, class, holes), holes, edit rng)
}

fn new_file(
  model: Model,
  class: Class,
  sizes: Range,
  holes: HolePattern?,
  edit rng: Rng,
) -> Action {
  claim if is_on_course(model) and model.quota is some(quota) {
    course.suits_depths(model, quota.target, result)
  }

  claim result is :add(entry)
    and entry.kind is :file(file)
    and sizes.low <= file.recipe.size <= sizes.high
    and file.recipe.holes == holes
    and file.lifetime_class == class.lifetime

  recipe = Recipe { key: rng.next(), size: draw(sizes, edit rng), holes }
  :add(file_entry(model, recipe, class.lifetime, edit rng))
}

fn copy_file(model: Model, class: Class, edit rng: Rng) -> Action? {
  claim if is_due(model, class) and result is some(action) { is_proposal(model, class, action) }

  proof if is_due(model, class) and model.quota is some(quota) { vacancy(model, quota, class) }
  source = try pick_file(model.files_by_class[class.size], edit rng)
  proof if is_due(model, class) { course.listed_file(model, source, class.size) }
  recipe = model.inventory.file(source).recipe
  if recipe.size > largest_that_fits(model) or recipe.holes != holes_for(model, class) {
    return none
  }

  :copy_file(source, file_entry(model, recipe, class.lifetime, edit rng))
}

// Grows a file into the class from the one below, or adds a little to one that's in it already.
fn grow_file(model: Model, class: Class, edit rng: Rng) -> Action? {
  claim if is_due(model, class) and result is some(action) { is_proposal(model, class, action) }

  proof if is_due(model, class) and model.quota is some(quota) { vacancy(model, quota, class) }
  is_from_below = class.size > 0 and holes_for(model, class) is none and rng.below(2) == 0
  from = if is_from_below { Class { ..class, size: class.size - 1 } } else { class }
  id = try pick(model.files_in(from), edit rng)
  size = model.inventory.file(id).recipe.size
  sizes = model.target.sizes[class.size]
  low = max(sizes.low, size + 1)
  wanted = if is_from_below { sizes.high } else { min(sizes.high, low + size / 8) }
  high = min(wanted, size.round_up(block_size) + largest_that_fits(model))
  if low > high { return none }
  new_size = draw(Range { low, high }, edit rng)
  proof if is_due(model, class) { growth_is_proposal(model, class, from, id, new_size) }
  :grow(id, new_size)
}

fn move_file(model: Model, class: Class, edit rng: Rng) -> Action? {
  id = try pick(model.files_in(class), edit rng)
  folder = vacant_folder(model, edit rng)
  if folder == model.inventory.entries[id].folder { none } else { :move(id, folder) }
}

fn file_entry(model: Model, recipe: Recipe, lifetime_class: Size, edit rng: Rng) -> Entry {
  folder = vacant_folder(model, edit rng)
  expires = draw_expiry(model, lifetime_class, edit rng)
  Entry { folder, kind: :file(File { recipe, lifetime_class, modified: model.clock }), expires }
}

// A hard link goes when its file does, if not before.
fn new_hard_link(model: Model, edit rng: Rng) -> Action {
  file = any_file(model, edit rng)
  folder = busy_folder(model, edit rng)
  own_end = draw_expiry(model, model.inventory.file(file).lifetime_class, edit rng)
  file_end = model.inventory.entries[file].expires else panic("every file expires")
  :add(Entry { folder, kind: :hard_link(file), expires: min(own_end, file_end) })
}

// A symbolic link is left dangling if its file moves or goes, as it would be in real life.
fn new_symlink(model: Model, edit rng: Rng) -> Action {
  file = any_file(model, edit rng)
  folder = busy_folder(model, edit rng)
  text = "../".repeat(model.inventory.depth(folder)) + model.inventory.path(file)
  expires = draw_expiry(model, model.inventory.file(file).lifetime_class, edit rng)
  :add(Entry { folder, kind: :symlink(text), expires })
}

fn any_file(model: Model, edit rng: Rng) -> Id {
  counts = model.files_by_class.map(row => row.sum(files => Int(files.size)))
  row = model.files_by_class[draw_weighted(counts, edit rng)]
  pick_file(row, edit rng) else panic("the row was drawn by its files")
}

// Picks a folder in proportion to the files in it.
fn busy_folder(model: Model, edit rng: Rng) -> Id {
  model.inventory.entries[any_file(model, edit rng)].folder
}

fn draw_expiry(model: Model, lifetime_class: Size, edit rng: Rng) -> Seconds {
  model.clock + draw(model.target.lifetimes[lifetime_class], edit rng)
}

// This uses `below`, whose results the library promises to keep from release to release.
fn draw(range: Range, edit rng: Rng) -> Int { range.low + rng.below(range.high - range.low + 1) }

// Returns the position of one of the weights.
fn draw_weighted(weights: [Int], edit rng: Rng) -> Size {
  var left = rng.below(weights.sum())
  for at, weight in weights {
    if left < weight { return at }
    left -= weight
  }

  panic("the draw is below the sum")
}

fn pick(ids: Set<Id>, edit rng: Rng) -> Id? {
  claim if result is some(id) { ids.has(id) }

  if ids.is_empty() { none } else { ids.key_at(rng.below(ids.size)) }
}

// Picks one file from several classes, with the same chance for each file.
fn pick_file(classes: [Set<Id>], edit rng: Rng) -> Id? {
  claim if result is some(id) {
    any ids in classes { ids.has(id) }
  }

  if classes.all(files => files.is_empty()) { return none }
  at = draw_weighted(classes.map(files => Int(files.size)), edit rng)
  pick(classes[at], edit rng)
}

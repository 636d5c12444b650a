// Chooses each operation. What has expired goes first. Otherwise the planner works on the part of
// the quota that's furthest behind, and when there's no gap, it moves the clock on to the next
// expiry. No file may take room that the rest of the quota needs, so every gap can be closed. A
// tree that was begun before quotas works toward its whole target, and skips what has no room.
import random { Rng }
import ./contents { HolePattern, Recipe }
import ./course { is_on_course, keeps_course, missing_folders }
import ./inventory { Entry, File, Id, Kind }
import ./model { Action, Model, Operation }
import ./profile { block_size }
import ./quota { Quota }
import ./target { Class, Range }
import ./units { ByteCount, Seconds }

// The next operation depends on the model alone. Each one has its own stream of random numbers.
pub fn next_operation(model: Model) -> Operation uses nothing {
  claim if is_on_course(model) { keeps_course(model, result.action) }

  // It never looks for a size in a class that has no room even for its smallest.
  claim before sizes_that_fit(_, class) { has_room_for_least(model, class) }

  number = model.operations + 1
  var rng = random.stream(model.seed, number)
  if (removal(model) else close_gap(model, edit rng)) is some(action) {
    return Operation { number, time: model.clock, action }
  }

  expiry = model.next_expiry() else panic("the allowance has room for a file beside the folders")
  Operation { number, time: expiry.time, action: :remove(expiry.id) }
}

fn removal(model: Model) -> Action? {
  if model.emptied_folder is some(folder) { return :remove(folder) }
  expiry = try model.next_expiry()
  if expiry.time <= model.clock { :remove(expiry.id) } else { none }
}

fn close_gap(model: Model, edit rng: Rng) -> Action? {
  claim if is_on_course(model) and result is some(action) { keeps_course(model, action) }

  if new_folder(model, edit rng) is some(action) { return action }
  match try neediest_gap(model) {
    :files(class) => fill_class(model, class, edit rng)
    :hard_links => new_hard_link(model, edit rng)
    :symlinks => new_symlink(model, edit rng)
  }
}

// Whether the folders are all there, and there's room for another entry.
spec fn can_fill(model: Model) -> Bool {
  is_on_course(model)
    and missing_folders(model) == 0
    and model.inventory.entries.size < model.inventory.allowance.entries
}

type Way = create | copy_file | grow | move

// Creating or copying a file closes the gap. Growing or moving one hands the gap to the place that
// the file left. They use files with the gap's own lifetime, so that the short-lived files are the
// busy ones, and old files lie still.
fn fill_class(model: Model, class: Class, edit rng: Rng) -> Action {
  claim if can_fill(model) { keeps_course(model, result) }

  activity = model.target.activity
  weights: [Int; 4] = [activity.create, activity.copy_file, activity.grow, activity.move]
  action: Action? = match Way.all[draw_weighted(weights, edit rng)] {
    :create => none
    :copy_file => copy_file(model, class, edit rng)
    :grow => grow_file(model, class, edit rng)
    :move => move_file(model, class, edit rng)
  }

  proposed = action else create_file(model, class, edit rng)
  quota = model.quota else return proposed
  if any_size_suits(model, quota) or suits_quota(model, quota, class, proposed) { return proposed }
  create_file_to_suit(model, quota, class, edit rng)
}

// This is only for speed. Usually the tree is above its floor, and would have room even if every
// vacancy took the largest size, and a file grew by as much.
fn any_size_suits(model: Model, quota: Quota) -> Bool {
  aim = quota.target
  vacancies = aim.files - model.files + aim.symlinks - model.symlinks
  largest = aim.sizes[aim.sizes.size - 1].high + block_size
  model.inventory.bytes >= quota.floor
    and i128(vacancies + 1) * largest <= model.inventory.free_bytes()
}

// Whether the tree could still reach its quota after this way of working on a gap in the class.
fn suits_quota(model: Model, quota: Quota, class: Class, action: Action) -> Bool {
  var vacancies = model.vacancies(), used = model.inventory.bytes
  match action {
    :add(entry) | :copy_file(_, entry) => {
      vacancies.fill(class.size, entry.kind is :file(file) and file.recipe.holes is not none)
      used += entry.kind.charge()
    }
    :grow(id, size) => {
      old_size = model.inventory.file(id).recipe.size
      vacancies.files_by_size[model.target.size_class(old_size)] += 1
      vacancies.fill(class.size, has_holes: false)
      used += size.round_up(block_size) - old_size.round_up(block_size)
    }
    :move(_, _) | :remove(_) => return true
  }

  quota.least_used(vacancies) <= used <= quota.most_used(vacancies)
}

// If holes would make the file too large, they're left for a vacancy in a larger class.
fn create_file_to_suit(model: Model, quota: Quota, class: Class, edit rng: Rng) -> Action {
  claim if can_fill(model) { keeps_course(model, result) }

  for holes in [holes_for(model, class), none] {
    var vacancies = model.vacancies()
    vacancies.fill(class.size, holes is not none)
    sizes = new_sizes(model, class, holes)
    used = model.inventory.bytes
    low = max(sizes.low, quota.least_used(vacancies) - used - (block_size - 1))  // It's rounded up.
    high = min(sizes.high, quota.most_used(vacancies) - used)
    if low <= high {
      return new_file(model, class, Range { low, high }, holes, edit rng)
    }
  }

  panic("room is kept for every vacancy")
}

// Folders come before all else, from the top down, so there's always room for one and a parent.
fn new_folder(model: Model, edit rng: Rng) -> Action? {
  claim if is_on_course(model) {
    if result is some(action) { keeps_course(model, action) } else { missing_folders(model) == 0 }
  }

  proof if is_on_course(model) {
    course.shortfall(model.folders_by_depth, model.target.folders_by_depth)
  }

  for depth, folders in model.folders_by_depth {
    if folders.size < model.target.folders_by_depth[depth] {
      return :add(Entry { folder: pick_folder(model, depth - 1, edit rng), kind: :folder(depth) })
    }
  }

  none
}

// How much of one part of the quota is present.
data Fill { present: Size, wanted: Size }

// Compares shares, not numbers, so that the mix is right even while the tree is filling. This is
// Sainte-Laguë's rule for sharing out seats.
fn Fill.is_needier_than(self, other: Fill?) -> Bool {
  if @present >= @wanted { return false }
  rival = other else return true
  (2 * @present + 1) * rival.wanted < (2 * rival.present + 1) * @wanted
}

type Gap = files(Class) | hard_links | symlinks

// The part of the quota that's furthest behind, among those that have room for one more entry.
fn neediest_gap(model: Model) -> Gap? {
  claim if result is not none {
    model.inventory.entries.size < model.target.allowance.entries
  }

  claim if result is some(:files(class)) { has_room_for_least(model, class) }
  claim if result is some(:symlinks) { model.inventory.free_bytes() >= block_size }

  if model.inventory.entries.size >= model.target.allowance.entries { return none }
  var neediest: Gap? = none, least: Fill? = none
  for size, row in model.files_by_class {
    if model.target.sizes[size].low > largest_that_fits(model) { break }
    for lifetime, files in row {
      class = Class { size, lifetime }
      fill = Fill { present: files.size, wanted: model.aim().files_in(class) }
      if fill.is_needier_than(least) { (neediest, least) = (:files(class), fill) }
    }
  }

  if model.files == 0 { return neediest }
  hard_links = Fill { present: model.hard_links, wanted: model.aim().hard_links }
  if hard_links.is_needier_than(least) { (neediest, least) = (:hard_links, hard_links) }
  symlinks = Fill { present: model.symlinks, wanted: model.aim().symlinks }
  if symlinks.is_needier_than(least) and model.inventory.has_room_for(Kind.symlink("")) {
    return :symlinks
  }

  neediest
}

spec fn has_room_for_least(model: Model, class: Class) -> Bool {
  model.target.sizes.get(class.size) is some(sizes) and sizes.low <= largest_that_fits(model)
}

fn largest_that_fits(model: Model) -> ByteCount {
  model.inventory.free_bytes() / block_size * block_size
}

// Picks a folder at the depth that's furthest behind.
fn vacant_folder(model: Model, edit rng: Rng) -> Id {
  var neediest: Size? = none, least: Fill? = none
  for depth, present in model.files_by_depth {
    fill = Fill { present, wanted: model.aim().files_by_depth[depth] }
    if fill.is_needier_than(least) { (neediest, least) = (depth, fill) }
  }

  pick_folder(model, neediest else panic("if a class lacks a file, so does a depth"), edit rng)
}

// Favors the early folders, since a real tree has a few crowded folders and many small ones.
fn pick_folder(model: Model, depth: Size, edit rng: Rng) -> Id {
  folders = model.folders_by_depth[depth]
  bound = rng.below(folders.size) + 1
  folders.key_at(rng.below(bound))
}

// The sizes that a new file in this class can have.
fn sizes_that_fit(model: Model, class: Class) -> Range {
  sizes = model.target.sizes[class.size]
  Range { ..sizes, high: min(sizes.high, largest_that_fits(model)) }
}

// The holes for the next file in this class: none, unless the tree lacks a sparse file and this one
// can be large enough.
fn holes_for(model: Model, class: Class) -> HolePattern? {
  if model.sparse_files >= model.aim().holes.files { return none }
  holes = model.target.hole_pattern()
  if holes.least_size() <= sizes_that_fit(model, class).high { holes } else { none }
}

// The sizes that fit, and are large enough for any holes.
fn new_sizes(model: Model, class: Class, holes: HolePattern?) -> Range {
  sizes = sizes_that_fit(model, class)
  pattern = holes else return sizes
  Range { ..sizes, low: max(sizes.low, pattern.least_size()) }
}

fn create_file(model: Model, class: Class, edit rng: Rng) -> Action {
  holes = holes_for(model, class)
  new_file(model, class, new_sizes(model, class, holes), holes, edit rng)
}

fn new_file(
  model: Model,
  class: Class,
  sizes: Range,
  holes: HolePattern?,
  edit rng: Rng,
) -> Action {
  claim result is :add(entry)
    and entry.kind is :file(file)
    and sizes.low <= file.recipe.size <= sizes.high
    and file.recipe.holes == holes
    and file.lifetime_class == class.lifetime

  recipe = Recipe { key: rng.next(), size: draw(sizes, edit rng), holes }
  :add(file_entry(model, recipe, class.lifetime, edit rng))
}

fn copy_file(model: Model, class: Class, edit rng: Rng) -> Action? {
  claim if can_fill(model) and result is some(action) { keeps_course(model, action) }

  source = try pick_file(model.files_by_class[class.size], edit rng)
  recipe = model.inventory.file(source).recipe
  if recipe.size > largest_that_fits(model) or recipe.holes != holes_for(model, class) {
    return none
  }

  :copy_file(source, file_entry(model, recipe, class.lifetime, edit rng))
}

// Grows a file into the class from the one below, or adds a little to one that's in it already.
fn grow_file(model: Model, class: Class, edit rng: Rng) -> Action? {
  claim if can_fill(model) and result is some(action) { keeps_course(model, action) }

  is_from_below = class.size > 0 and holes_for(model, class) is none and rng.below(2) == 0
  from = if is_from_below { Class { ..class, size: class.size - 1 } } else { class }
  id = try pick(model.files_in(from), edit rng)
  size = model.inventory.file(id).recipe.size
  sizes = model.target.sizes[class.size]
  low = max(sizes.low, size + 1)
  wanted = if is_from_below { sizes.high } else { min(sizes.high, low + size / 8) }
  high = min(wanted, size.round_up(block_size) + largest_that_fits(model))
  if low > high { return none }
  :grow(id, draw(Range { low, high }, edit rng))
}

fn move_file(model: Model, class: Class, edit rng: Rng) -> Action? {
  id = try pick(model.files_in(class), edit rng)
  folder = vacant_folder(model, edit rng)
  if folder == model.inventory.entries[id].folder { none } else { :move(id, folder) }
}

fn file_entry(model: Model, recipe: Recipe, lifetime_class: Size, edit rng: Rng) -> Entry {
  folder = vacant_folder(model, edit rng)
  expires = draw_expiry(model, lifetime_class, edit rng)
  Entry { folder, kind: :file(File { recipe, lifetime_class, modified: model.clock }), expires }
}

// A hard link goes when its file does, if not before.
fn new_hard_link(model: Model, edit rng: Rng) -> Action {
  file = any_file(model, edit rng)
  folder = busy_folder(model, edit rng)
  own_end = draw_expiry(model, model.inventory.file(file).lifetime_class, edit rng)
  file_end = model.inventory.entries[file].expires else panic("every file expires")
  :add(Entry { folder, kind: :hard_link(file), expires: min(own_end, file_end) })
}

// A symbolic link is left dangling if its file moves or goes, as it would be in real life.
fn new_symlink(model: Model, edit rng: Rng) -> Action {
  file = any_file(model, edit rng)
  folder = busy_folder(model, edit rng)
  text = "../".repeat(model.inventory.depth(folder)) + model.inventory.path(file)
  expires = draw_expiry(model, model.inventory.file(file).lifetime_class, edit rng)
  :add(Entry { folder, kind: :symlink(text), expires })
}

fn any_file(model: Model, edit rng: Rng) -> Id {
  counts = model.files_by_class.map(row => row.sum(files => Int(files.size)))
  row = model.files_by_class[draw_weighted(counts, edit rng)]
  pick_file(row, edit rng) else panic("the row was drawn by its files")
}

// Picks a folder in proportion to the files in it.
fn busy_folder(model: Model, edit rng: Rng) -> Id {
  model.inventory.entries[any_file(model, edit rng)].folder
}

fn draw_expiry(model: Model, lifetime_class: Size, edit rng: Rng) -> Seconds {
  model.clock + draw(model.target.lifetimes[lifetime_class], edit rng)
}

// This uses `below`, whose results the library promises to keep from release to release.
fn draw(range: Range, edit rng: Rng) -> Int { range.low + rng.below(range.high - range.low + 1) }

// Returns the position of one of the weights.
fn draw_weighted(weights: [Int], edit rng: Rng) -> Size {
  var left = rng.below(weights.sum())
  for at, weight in weights {
    if left < weight { return at }
    left -= weight
  }

  panic("the draw is below the sum")
}

fn pick(ids: Set<Id>, edit rng: Rng) -> Id? {
  if ids.is_empty() { none } else { ids.key_at(rng.below(ids.size)) }
}

// Picks one file from several classes, with the same chance for each file.
fn pick_file(classes: [Set<Id>], edit rng: Rng) -> Id? {
  if classes.all(files => files.is_empty()) { return none }
  at = draw_weighted(classes.map(files => Int(files.size)), edit rng)
  pick(classes[at], edit rng)
}

// Chooses each operation. What has expired goes first. Otherwise the planner works on the part of
// the target that's furthest behind, and when no gap can be closed, it moves the clock on to the
// next expiry.
import random { Rng }
import ./contents { Recipe }
import ./inventory { Entry, File, Id }
import ./model { Action, Model, Operation }
import ./profile { block_size }
import ./target { Class, Range }
import ./units { ByteCount, Seconds }

// The next operation depends on the model alone. Each one has its own stream of random numbers.
pub fn next_operation(model: Model) -> Operation uses nothing {
  number = model.operations + 1
  var rng = random.stream(model.seed, number)
  if (removal(model) else close_gap(model, edit rng)) is some(action) {
    return Operation { number, time: model.clock, action }
  }

  expiry = model.next_expiry() else panic("the allowance has room for a file beside the folders")
  Operation { number, time: expiry.time, action: :remove(expiry.id) }
}

fn removal(model: Model) -> Action? {
  if model.emptied_folder is some(folder) { return :remove(folder) }
  expiry = try model.next_expiry()
  if expiry.time <= model.clock { :remove(expiry.id) } else { none }
}

fn close_gap(model: Model, edit rng: Rng) -> Action? {
  if new_folder(model, edit rng) is some(action) { return action }
  create_file(model, try neediest_class(model), edit rng)
}

// Folders come before all else, from the top down, so there's always room for one and a parent.
fn new_folder(model: Model, edit rng: Rng) -> Action? {
  for depth, folders in model.folders_by_depth {
    if folders.size < model.target.folders_by_depth[depth] {
      return :add(Entry { folder: pick_folder(model, depth - 1, edit rng), kind: :folder(depth) })
    }
  }

  none
}

// How much of one part of the target is present.
data Fill { present: Size, wanted: Size }

// Compares shares, not numbers, so that the mix is right even while the tree is filling or the
// allowance keeps it small. This is Sainte-Laguë's rule for sharing out seats.
fn Fill.is_needier_than(self, other: Fill?) -> Bool {
  if @present >= @wanted { return false }
  rival = other else return true
  (2 * @present + 1) * rival.wanted < (2 * rival.present + 1) * @wanted
}

// The class that's furthest behind, among those that have room for one more file.
fn neediest_class(model: Model) -> Class? {
  if model.inventory.entries.size >= model.target.allowance.entries { return none }
  var neediest: Class? = none, least: Fill? = none
  for size, row in model.files_by_class {
    if model.target.sizes[size].low > largest_that_fits(model) { break }
    for lifetime, files in row {
      class = Class { size, lifetime }
      fill = Fill { present: files.size, wanted: model.target.files_in(class) }
      if fill.is_needier_than(least) { (neediest, least) = (class, fill) }
    }
  }

  neediest
}

fn largest_that_fits(model: Model) -> ByteCount {
  model.inventory.free_bytes() / block_size * block_size
}

// Picks a folder at the depth that's furthest behind.
fn vacant_folder(model: Model, edit rng: Rng) -> Id {
  var neediest: Size? = none, least: Fill? = none
  for depth, present in model.files_by_depth {
    fill = Fill { present, wanted: model.target.files_by_depth[depth] }
    if fill.is_needier_than(least) { (neediest, least) = (depth, fill) }
  }

  pick_folder(model, neediest else panic("if a class lacks a file, so does a depth"), edit rng)
}

// Favors the early folders, since a real tree has a few crowded folders and many small ones.
fn pick_folder(model: Model, depth: Size, edit rng: Rng) -> Id {
  folders = model.folders_by_depth[depth]
  bound = rng.below(folders.size) + 1
  folders.key_at(rng.below(bound))
}

fn create_file(model: Model, class: Class, edit rng: Rng) -> Action {
  sizes = model.target.sizes[class.size]
  size = draw(Range { ..sizes, high: min(sizes.high, largest_that_fits(model)) }, edit rng)
  recipe = Recipe { key: rng.next(), size }
  :add(file_entry(model, recipe, class.lifetime, edit rng))
}

fn file_entry(model: Model, recipe: Recipe, lifetime_class: Size, edit rng: Rng) -> Entry {
  folder = vacant_folder(model, edit rng)
  expires = draw_expiry(model, lifetime_class, edit rng)
  Entry { folder, kind: :file(File { recipe, lifetime_class, modified: model.clock }), expires }
}

fn draw_expiry(model: Model, lifetime_class: Size, edit rng: Rng) -> Seconds {
  model.clock + draw(model.target.lifetimes[lifetime_class], edit rng)
}

// This uses `below`, whose results the library promises to keep from release to release.
fn draw(range: Range, edit rng: Rng) -> Int { range.low + rng.below(range.high - range.low + 1) }

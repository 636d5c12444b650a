// What a tree is steered toward: its target, or a smaller copy of it if the allowance can't hold
// that. It's chosen once, since files can't be taken back before they expire.
import ./profile { Count, Holes, block_size }
import ./target { Range, Target, cross }
import ./units { ByteCount }

pub data Quota {
  target: Target,
  floor: ByteCount = 0,  // the fewest bytes that the tree may use once it has no vacancy
}

// What a tree lacks of its quota, of the things that take up bytes. Folders aren't here, since
// they're made before anything else.
pub data Vacancies { files_by_size: List<Int>, sparse_files: Int, symlinks: Int }

pub fn Vacancies.fill(edit self, size_class: Size, has_holes: Bool) {
  @files_by_size[size_class] -= 1
  if has_holes { @sparse_files -= 1 }
}

// The fewest bytes that a tree with these vacancies may use, if filling them is to reach the floor.
pub fn Quota.least_used(self, vacancies: Vacancies) -> Int {
  var bytes = i128(@floor) - vacancies.symlinks * block_size
  for at, files in vacancies.files_by_size {
    bytes -= i128(files) * @target.sizes[at].high.round_up(block_size)
  }

  Int(max(bytes, 0))
}

// The most bytes that a tree with these vacancies may use, if they're all to be filled.
pub fn Quota.most_used(self, vacancies: Vacancies) -> Int {
  @target.allowance.bytes / block_size * block_size - Int(@least_bytes(vacancies))
}

// The fewest bytes that would fill the vacancies. Holes go in the largest classes, where they add
// the least to a file's size.
fn Quota.least_bytes(self, vacancies: Vacancies) -> i128 {
  var bytes = i128(vacancies.symlinks) * block_size, holes_left = vacancies.sparse_files
  for at, files in reverse vacancies.files_by_size {
    if files == 0 { continue }
    sizes = @target.sizes[at]
    sparse = min(files, holes_left)
    holes_left -= sparse
    bytes += i128(files - sparse) * sizes.low.round_up(block_size)
    bytes += i128(sparse) * max(sizes.low, least_sparse_size(@target)).round_up(block_size)
  }

  bytes
}

// The largest copy of the target that fits. That's all of it if there's room.
pub fn of(whole: Target) -> Quota {
  if largest_copy(whole, whole.files) is some(quota) {
    return if quota.target.files == whole.files { quota } else { quota.with_floor() }
  }

  // There's always room for one file, but here not for its share of the links.
  steps = whole.files + whole.hard_links + whole.symlinks
  largest_copy(whole, steps) else copy_at(whole, Fraction { part: 0, steps })
}

// A smaller copy has few large files, which may by chance all be small at once. If it fills three
// quarters of the allowance on average, it's kept at least that full.
fn Quota.with_floor(self) -> Quota {
  floor = (@target.allowance.bytes / block_size * 3).ceil_div(4) * block_size
  var average = i128(@target.folders() + @target.symlinks) * block_size
  for bytes in average_bytes(@target) { average += bytes }
  if average >= floor { Quota { ..self, floor } } else { self }
}

data Fraction { part: Int, steps: Int } where 0 <= part <= steps and steps > 0

// The nearest whole number to this fraction of a count.
fn Fraction.of(self, count: Count) -> Count { (count * @part + @steps / 2) / @steps }

// Finds a fraction above 0 whose copy fits, and whose next step up doesn't.
fn largest_copy(whole: Target, steps: Int) -> Quota? {
  var found: Quota? = none, low = 1, high = steps
  while low <= high {
    fraction = Fraction { part: (low + high) / 2, steps }
    quota = copy_at(whole, fraction)
    if quota.can_fit() and quota.fits_on_average(whole, fraction) {
      (found, low) = (quota, fraction.part + 1)
    } else {
      high = fraction.part - 1
    }
  }

  found
}

// A copy has at least one file, and all of the folders.
fn copy_at(whole: Target, fraction: Fraction) -> Quota {
  files = max(whole.files * fraction.part / fraction.steps, 1)
  files_by_size = nearest_shares(files, whole.files_by_size())
  sparse_share = Fraction { part: files, steps: whole.files }.of(whole.holes.files)
  sparse_files = min(sparse_share, large_enough(whole, files_by_size))
  Quota {
    target: Target {
      ..whole,
      files,
      files_by_class: cross(files_by_size, nearest_shares(files, whole.files_by_lifetime())),
      files_by_depth: nearest_shares(files, whole.files_by_depth),
      holes: Holes { ..whole.holes, files: sparse_files },
      hard_links: fraction.of(whole.hard_links),
      symlinks: fraction.of(whole.symlinks),
    },
  }
}

// Shares `total` out in proportion to the weights, and rounds up the shares that are nearest to the
// next whole number. Of two that are as near, it takes the first.
fn nearest_shares(total: Count, weights: [Count]) -> List<Count> {
  sum = weights.sum()
  var shares = weights.map(weight => Count(total * weight / sum))
  nearest = List.filled_by(weights.size, at => at).sorted_by(at => -(total * weights[at] % sum))
  for at in nearest[..total - shares.sum()] { shares[at] += 1 }
  shares
}

// Whether it fits with every file as small as it may be. The planner relies on this.
fn Quota.can_fit(self) -> Bool {
  everything = Vacancies {
    files_by_size: @target.files_by_size().map(files => Int(files)),
    sparse_files: @target.holes.files,
    symlinks: @target.symlinks,
  }

  entries = @target.folders() + @target.files + @target.hard_links + @target.symlinks
  entries <= @target.allowance.entries and @least_bytes(everything) <= room(@target)
}

// Whether it fits with sizes spread evenly within each class. This goes by the exact fraction, or
// rounding would let a few more of the cheap entries in beside a copy that fills the allowance. But
// what the copy has none of takes no room, and a single file can't be made any fewer.
fn Quota.fits_on_average(self, whole: Target, fraction: Fraction) -> Bool {
  averages = average_bytes(whole)
  var bytes = if @target.symlinks > 0 { i128(whole.symlinks) * block_size } else { i128(0) }
  for at, files in @target.files_by_size() {
    if files > 0 { bytes += averages[at] }
  }

  @target.files == 1 or bytes * fraction.part <= i128(room(whole)) * fraction.steps
}

// The bytes in whole blocks that the folders leave.
fn room(target: Target) -> Int {
  (target.allowance.bytes / block_size - target.folders()) * block_size
}

// What the files of each size class take on average. A class whose files can have holes gets its
// share of those, and they're from its larger sizes.
fn average_bytes(target: Target) -> List<i128> {
  files_by_size = target.files_by_size()
  candidates = large_enough(target, files_by_size)
  least = least_sparse_size(target)
  List.filled_by(target.sizes.size, at => {
    (sizes, files) = (target.sizes[at], files_by_size[at])
    if candidates == 0 or sizes.high < least { return mean_charge(sizes) * files }
    sparse = min(files * target.holes.files / candidates, files)
    sparse_sizes = Range { ..sizes, low: max(sizes.low, least) }
    mean_charge(sizes) * (files - sparse) + mean_charge(sparse_sizes) * sparse
  })
}

// What a file takes from the allowance, on average over these sizes.
fn mean_charge(sizes: Range) -> i128 {
  blocks = blocks_up_to(sizes.high) - blocks_up_to(max(sizes.low - 1, 0))
  blocks * block_size / (sizes.high - sizes.low + 1)
}

// The blocks in a set of files that has one of each size up to this.
fn blocks_up_to(size: Int) -> i128 {
  full = i128(size / block_size)
  block_size * full * (full + 1) / 2 + size % block_size * (full + 1)
}

// How many of these files can be large enough for holes.
fn large_enough(target: Target, files_by_size: [Count]) -> Int {
  if least_sparse_size(target) > room(target) { return 0 }
  first = target.sizes.partition_point(sizes => sizes.high < least_sparse_size(target))
  files_by_size[first..].sum()
}

fn least_sparse_size(target: Target) -> Int { target.hole_pattern().least_size() }

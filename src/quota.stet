// What a tree is steered toward: its target, or a smaller copy of it if the allowance can't hold
// that. It's chosen once, since files can't be taken back before they expire.
part proofs/quota, proofs/vacancies

import ./profile { Count, Holes, block_size }
import ./target { Range, Target, are_rising, column_total, cross, in_blocks, is_share, row_totals }
import ./units { ByteCount }

pub data Quota {
  target: Target,
  floor: ByteCount = 0,  // the fewest bytes that the tree may use once it has no vacancy
}

// What a tree lacks of its quota, of the things that take up bytes. Folders aren't here, since
// they're made before anything else.
pub data Vacancies { files_by_size: List<Int>, sparse_files: Int, symlinks: Int }

pub fn Vacancies.fill(edit self, size_class: Size, has_holes: Bool) {
  @files_by_size[size_class] -= 1
  if has_holes { @sparse_files -= 1 }
}

// Whether a tree that uses these bytes can fill these vacancies within its allowance, and reach the
// floor by doing so. `files` are by size class, and `sparse` of them must have holes.
pub spec fn Quota.is_within_reach(
  self,
  used: Int,
  files: [Int],
  sparse: Int,
  symlinks: Int,
) -> Bool {
  @can_place(files, sparse)
    and symlinks >= 0
    and used + symlinks * block_size + fewest_bytes(@target, files, sparse) <= capacity(@target)
    and used + symlinks * block_size + most_bytes(@target, files) >= @floor
    and @floor <= capacity(@target)
    and @floor % block_size == 0
}

// Whether enough of the vacancies are large enough for the holes.
pub spec fn Quota.can_place(self, files: [Int], sparse: Int) -> Bool {
  files.size == @target.sizes.size
    and (every count in files { count >= 0 })
    and 0 <= sparse <= large_files(@target.sizes, 2 * @target.holes.piece.bytes, files)
}

// The same counts, with more or fewer in one class.
pub spec fn changed(files: [Int], at: Int, more: Int) -> [Int] {
  count = files.get(at) else return files
  files.with_item_at(at, count + more)
}

pub spec fn can_have_holes(target: Target, at: Int) -> Bool {
  (target.sizes.get(at)?.high else 0) >= 2 * target.holes.piece.bytes
}

// The allowance's bytes, in whole blocks.
pub spec fn capacity(target: Target) -> Int { target.allowance.bytes / block_size * block_size }

// The least and the most that one file of a size class takes.
pub spec fn least_charge(target: Target, at: Int, has_holes: Bool) -> Int {
  low = target.sizes.get(at)?.low else 0
  in_blocks(if has_holes { max(low, 2 * target.holes.piece.bytes) } else { low })
}

pub spec fn most_charge(target: Target, at: Int) -> Int {
  in_blocks(target.sizes.get(at)?.high else 0)
}

// What these files take if each is as small as it may be, with the holes in the largest.
pub spec fn fewest_bytes(target: Target, files: [Int], sparse: Int) -> Int {
  count = files.last() else return 0
  at = files.size - 1
  with_holes = min(count, sparse)
  fewest_bytes(target, files[..at], sparse - with_holes)
    + (count - with_holes) * least_charge(target, at, false)
    + with_holes * least_charge(target, at, true)
}

// What they take if each is as large as it may be.
pub spec fn most_bytes(target: Target, files: [Int]) -> Int {
  count = files.last() else return 0
  at = files.size - 1
  most_bytes(target, files[..at]) + count * most_charge(target, at)
}

// Whether the allowance has the entries and the bytes for all of it, and its floor can be reached.
pub spec fn Quota.fits(self) -> Bool {
  opaque
  folders = @target.folders_by_depth.sum() - 1
  folders + @target.files + @target.hard_links + @target.symlinks <= @target.allowance.entries
    and @is_within_reach(
      folders * block_size,
      row_totals(@target.files_by_class),
      @target.holes.files,
      @target.symlinks,
    )
}

// The fewest bytes that a tree with these vacancies may use, if filling them is to reach the floor.
pub fn Quota.least_used(self, vacancies: Vacancies) -> Int {
  claim result == max(
    @floor - vacancies.symlinks * block_size - most_bytes(@target, vacancies.files_by_size),
    0,
  )

  var bytes = i128(@floor) - vacancies.symlinks * block_size
  for at, files in vacancies.files_by_size {
    invariant bytes
      == @floor
        - vacancies.symlinks * block_size
        - most_bytes(@target, vacancies.files_by_size[..at])

    bytes -= i128(files) * @target.sizes[at].high.round_up(block_size)
  }

  Int(max(bytes, 0))
}

// The most bytes that a tree with these vacancies may use, if they're all to be filled.
pub fn Quota.most_used(self, vacancies: Vacancies) -> Int {
  @target.allowance.bytes / block_size * block_size - Int(@least_bytes(vacancies))
}

// The fewest bytes that would fill the vacancies. Holes go in the largest classes, where they add
// the least to a file's size.
fn Quota.least_bytes(self, vacancies: Vacancies) -> i128 {
  claim if vacancies.sparse_files >= 0 {
    result
      == vacancies.symlinks * block_size
        + fewest_bytes(@target, vacancies.files_by_size, vacancies.sparse_files)
  }

  var bytes = i128(vacancies.symlinks) * block_size, holes_left = vacancies.sparse_files
  for at, files in reverse vacancies.files_by_size {
    invariant if vacancies.sparse_files >= 0 {
      holes_left >= 0
        and bytes + fewest_bytes(@target, vacancies.files_by_size[..at], holes_left)
          == vacancies.symlinks * block_size
            + fewest_bytes(@target, vacancies.files_by_size, vacancies.sparse_files)
    }

    if files == 0 { continue }
    sizes = @target.sizes[at]
    sparse = min(files, holes_left)
    holes_left -= sparse
    bytes += i128(files - sparse) * sizes.low.round_up(block_size)
    bytes += i128(sparse) * max(sizes.low, least_sparse_size(@target)).round_up(block_size)
  }

  bytes
}

// Whether it's the same target with fewer files, and each size class, lifetime class and depth is
// within one file of the same fraction. So are the holes, or else every file that can have them
// does.
pub spec fn is_copy(part: Target, whole: Target) -> Bool {
  opaque
  sizes = row_totals(part.files_by_class)
  part.is_well_formed()
    and part.files <= whole.files
    and (part.allowance, part.sizes, part.lifetimes)
      == (whole.allowance, whole.sizes, whole.lifetimes)
    and (part.folders_by_depth, part.holes.piece) == (whole.folders_by_depth, whole.holes.piece)
    and are_shares(sizes, part.files, row_totals(whole.files_by_class), whole.files)
    and are_shares(column_totals(part), part.files, column_totals(whole), whole.files)
    and are_shares(part.files_by_depth, part.files, whole.files_by_depth, whole.files)
    and part.holes.files <= room_for_holes(part)
    and (is_share(part.holes.files, part.files, whole.holes.files, whole.files)
      or part.holes.files * whole.files < part.files * whole.holes.files
        and part.holes.files == room_for_holes(part))
}

spec fn are_shares(shares: [Int], total: Int, weights: [Int], whole: Int) -> Bool {
  shares.size == weights.size
    and every at, share in shares { is_share(share, total, weights[at], whole) }
}

spec fn column_totals(target: Target) -> [Int] {
  range_list(0, target.lifetimes.size).map(at => column_total(target.files_by_class, at))
}

// How many of a target's files could have holes.
spec fn room_for_holes(target: Target) -> Int {
  least = 2 * target.holes.piece.bytes
  if least
      > (target.allowance.bytes / block_size - target.folders_by_depth.sum() + 1) * block_size {
    return 0
  }

  large_files(target.sizes, least, row_totals(target.files_by_class))
}

// How many of these files, which are counted by size class, can have at least `least` bytes.
pub spec fn large_files(sizes: [Range], least: Int, files: [Int]) -> Int {
  count = files.last() else return 0
  at = files.size - 1
  large_files(sizes, least, files[..at])
    + if (sizes.get(at)?.high else 0) >= least { count } else { 0 }
}

spec fn has_share_of_links(part: Target, whole: Target) -> Bool {
  is_share(part.hard_links, part.files, whole.hard_links, whole.files)
    and is_share(part.symlinks, part.files, whole.symlinks, whole.files)
}

// A copy of the target that fits, and wouldn't with one more file. That's all of it if there's
// room. A larger copy may fit too, since rounding can give a huge class a file, and then take it
// back.
pub fn of(whole: Target) -> Quota {
  claim if whole.is_well_formed() { is_copy(result.target, whole) }

  claim if whole.is_well_formed() and whole.has_room_for_a_file() { result.fits() }

  // It has its share of the links, unless there's no room for even one file's.
  claim if whole.is_well_formed()
      and copy_at(whole, Fraction { part: 1, steps: whole.files }).can_fit() {
    has_share_of_links(result.target, whole)
  }

  if largest_copy(whole, whole.files) is some(quota) {
    return if quota.target.files == whole.files { quota } else { quota.with_floor() }
  }

  // There's always room for one file, but here not for its share of the links.
  steps = whole.files + whole.hard_links + whole.symlinks
  if largest_copy(whole, steps) is some(quota) { return quota }
  lone_file = copy_at(whole, Fraction { part: 0, steps })
  proof if whole.is_well_formed() and whole.has_room_for_a_file() {
    lone_file_fits(lone_file, whole)
  }

  lone_file
}

// A smaller copy has few large files, which may by chance all be small at once. If it fills three
// quarters of the allowance on average, it's kept at least that full.
fn Quota.with_floor(self) -> Quota {
  claim result.target == @target
  claim if @target.is_well_formed() and @fits() { result.fits() }

  floor = (@target.allowance.bytes / block_size * 3).ceil_div(4) * block_size
  var average = i128(@target.folders() + @target.symlinks) * block_size
  for bytes in average_bytes(@target) { average += bytes }
  if average >= floor { Quota { ..self, floor } } else { self }
}

data Fraction { part: Int, steps: Int } where 0 <= part <= steps and steps > 0

// The nearest whole number to this fraction of a count.
fn Fraction.of(self, count: Count) -> Count { (count * @part + @steps / 2) / @steps }

// Finds a fraction above 0 whose copy fits, and whose next step up doesn't.
fn largest_copy(whole: Target, steps: Int) -> Quota? {
  claim if whole.is_well_formed() and result is some(quota) {
    is_copy(quota.target, whole) and quota.fits()
  }

  claim if whole.is_well_formed() and steps == whole.files {
    if result is some(quota) {
      has_share_of_links(quota.target, whole)
    } else {
      not copy_at(whole, Fraction { part: 1, steps }).can_fit()
    }
  }

  var found: Quota? = none, low = 1, high = steps
  while low <= high {
    invariant low >= 1 and high <= steps and (found is not none or low == 1)
    invariant if whole.is_well_formed() and found is some(quota) {
      is_copy(quota.target, whole) and quota.fits()
    }

    invariant if whole.is_well_formed() and steps == whole.files {
      if found is some(quota) {
        has_share_of_links(quota.target, whole)
      } else {
        high >= 1 or not copy_at(whole, Fraction { part: 1, steps }).can_fit()
      }
    }

    fraction = Fraction { part: (low + high) / 2, steps }
    quota = copy_at(whole, fraction)
    prove if fraction.part == 1 and steps == whole.files { quota.target.files == 1 }
    if quota.can_fit() and quota.fits_on_average(whole, fraction) {
      (found, low) = (quota, fraction.part + 1)
    } else {
      high = fraction.part - 1
    }
  }

  found
}

// A copy has at least one file, and all of the folders.
fn copy_at(whole: Target, fraction: Fraction) -> Quota {
  claim if whole.is_well_formed() {
    is_copy(result.target, whole) and result.target.is_well_formed()
  }

  claim result.floor == 0
  claim if fraction.part == 0 {
    (result.target.files, result.target.hard_links, result.target.symlinks) == (1, 0, 0)
  }

  claim if whole.is_well_formed() {
    result.can_place(row_totals(result.target.files_by_class), result.target.holes.files)
  }

  claim if fraction.steps == whole.files and fraction.part > 0 {
    result.target.files == fraction.part and has_share_of_links(result.target, whole)
  }

  files = max(whole.files * fraction.part / fraction.steps, 1)
  files_by_size = nearest_shares(files, whole.files_by_size())
  sparse_share = Fraction { part: files, steps: whole.files }.of(whole.holes.files)
  sparse_files = min(sparse_share, large_enough(whole, files_by_size))
  files_by_lifetime = nearest_shares(files, whole.files_by_lifetime())
  part = Target {
    ..whole,
    files,
    files_by_class: cross(files_by_size, files_by_lifetime),
    files_by_depth: nearest_shares(files, whole.files_by_depth),
    holes: Holes { ..whole.holes, files: sparse_files },
    hard_links: fraction.of(whole.hard_links),
    symlinks: fraction.of(whole.symlinks),
  }

  proof if whole.is_well_formed() {
    prove files <= whole.files and sparse_share <= files
    prove is_share(sparse_share, files, whole.holes.files, whole.files)
    prove row_totals(part.files_by_class) == files_by_size
    prove column_totals(part) == files_by_lifetime
    prove part.is_well_formed()
    prove sparse_files == min(sparse_share, room_for_holes(part))
    large_files_are_some(part.sizes, 2 * part.holes.piece.bytes, files_by_size)
  }

  Quota { target: part }
}

// Shares `total` out in proportion to the weights, and rounds up the shares that are nearest to the
// next whole number. Of two that are as near, it takes the first.
fn nearest_shares(total: Count, weights: [Count]) -> List<Count> {
  require weights.sum() > 0
  claim result.sum() == total and are_shares(result, total, weights, weights.sum())

  sum = weights.sum()
  var shares = weights.map(weight => Count(total * weight / sum))
  nearest = List.filled_by(weights.size, at => at).sorted_by(at => -(total * weights[at] % sum))
  prove List.filled_by(weights.size, at => at) == range_list(0, weights.size)
  spec floors = shares
  spec remainders = weights.map(weight => total * weight % sum)
  proof remainders_add_up(weights, total, sum)
  proof largest_are_above_zero(remainders, nearest, sum, total - shares.sum())
  for done, at in nearest[..total - shares.sum()] {
    invariant shares.size == floors.size and shares.sum() == floors.sum() + done
    invariant every i, floor in floors {
      shares[i] == floor + if nearest[..done].has(i) { 1 } else { 0 }
    }

    shares[at] += 1
  }

  shares
}

// Whether it fits with every file as small as it may be. The planner relies on this.
fn Quota.can_fit(self) -> Bool {
  claim if @target.is_well_formed()
      and @floor == 0
      and @can_place(row_totals(@target.files_by_class), @target.holes.files) {
    result == @fits()
  }

  proof bytes_are_positive(@target, row_totals(@target.files_by_class), @target.holes.files)
  everything = Vacancies {
    files_by_size: @target.files_by_size().map(files => Int(files)),
    sparse_files: @target.holes.files,
    symlinks: @target.symlinks,
  }

  entries = @target.folders() + @target.files + @target.hard_links + @target.symlinks
  entries <= @target.allowance.entries and @least_bytes(everything) <= room(@target)
}

// Whether it fits with sizes spread evenly within each class. This goes by the exact fraction, or
// rounding would let a few more of the cheap entries in beside a copy that fills the allowance. But
// what the copy has none of takes no room, and a single file can't be made any fewer.
fn Quota.fits_on_average(self, whole: Target, fraction: Fraction) -> Bool {
  averages = average_bytes(whole)
  var bytes = if @target.symlinks > 0 { i128(whole.symlinks) * block_size } else { i128(0) }
  for at, files in @target.files_by_size() {
    if files > 0 { bytes += averages[at] }
  }

  @target.files == 1 or bytes * fraction.part <= i128(room(whole)) * fraction.steps
}

// The bytes in whole blocks that the folders leave.
fn room(target: Target) -> Int {
  (target.allowance.bytes / block_size - target.folders()) * block_size
}

// What the files of each size class take on average. A class whose files can have holes gets its
// share of those, and they're from its larger sizes.
fn average_bytes(target: Target) -> List<i128> {
  claim if target.is_well_formed() {
    result.sum() <= most_bytes(target, row_totals(target.files_by_class))
  }

  files_by_size = target.files_by_size()
  candidates = large_enough(target, files_by_size)
  least = least_sparse_size(target)
  averages = List.filled_by(target.sizes.size, at => {
    (sizes, files) = (target.sizes[at], files_by_size[at])
    if candidates == 0 or sizes.high < least { return mean_charge(sizes) * files }
    sparse = min(files * target.holes.files / candidates, files)
    sparse_sizes = Range { ..sizes, low: max(sizes.low, least) }
    mean_charge(sizes) * (files - sparse) + mean_charge(sparse_sizes) * sparse
  })

  proof if target.is_well_formed() { at_most(target, files_by_size, averages) }
  averages
}

// What a file takes from the allowance, on average over these sizes.
fn mean_charge(sizes: Range) -> i128 {
  claim result <= in_blocks(sizes.high)

  proof blocks_between(max(sizes.low - 1, 0), sizes.high)
  blocks = blocks_up_to(sizes.high) - blocks_up_to(max(sizes.low - 1, 0))
  blocks * block_size / (sizes.high - sizes.low + 1)
}

// The blocks in a set of files that has one of each size up to this.
fn blocks_up_to(size: Int) -> i128 {
  claim if size >= 0 { result == total_blocks(size) }

  proof if size >= 0 { closed_form(size) }
  full = i128(size / block_size)
  block_size * full * (full + 1) / 2 + size % block_size * (full + 1)
}

// How many of these files can be large enough for holes.
fn large_enough(target: Target, files_by_size: [Count]) -> Int {
  claim if target.is_well_formed() and files_by_size.size == target.sizes.size {
    result
      == if 2 * target.holes.piece.bytes > room(target) {
        0
      } else {
        large_files(target.sizes, 2 * target.holes.piece.bytes, files_by_size)
      }
  }

  if least_sparse_size(target) > room(target) { return 0 }
  first = target.sizes.partition_point(sizes => sizes.high < least_sparse_size(target))

  files_by_size[first..].sum()
}

fn least_sparse_size(target: Target) -> Int { target.hole_pattern().least_size() }

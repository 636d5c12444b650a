// Lemmas on what happens to the room that's kept for vacancies, as files come and go.
part of quota

// A file that goes leaves enough room for the one that will replace it.
pub proof fn removal_stays_in_reach(
  quota: Quota,
  used: Int,
  files: [Int],
  sparse: Int,
  symlinks: Int,
  at: Int,
  charge: Int,
  has_holes: Bool,
) {
  spec target = quota.target

  require are_rising(target.sizes), quota.is_within_reach(used, files, sparse, symlinks)
  require 0 <= at < files.size, not has_holes or can_have_holes(target, at)
  require least_charge(target, at, has_holes) <= charge <= most_charge(target, at)

  claim quota.is_within_reach(
    used - charge,
    changed(files, at, 1),
    sparse + Int(has_holes),
    symlinks,
  )

  totals_after_change(target, files, at, 1)
  one_more_vacancy(target, files, sparse, at)
}

// Whether the next file in a class has to have holes, if the rest are to take the least room.
pub spec fn needs_holes(files: [Int], sparse: Int, at: Int) -> Bool {
  0 <= at <= files.size and sparse >= files[at..].sum()
}

// The smallest file that fills a vacancy takes just the room that was kept for it.
pub proof fn smallest_file_fits(quota: Quota, files: [Int], sparse: Int, at: Int) {
  spec target = quota.target
  spec has_holes = needs_holes(files, sparse, at)
  spec rest = changed(files, at, -1)

  require are_rising(target.sizes), quota.can_place(files, sparse)
  require 0 <= at < files.size, files[at] > 0

  claim not has_holes or sparse > 0 and can_have_holes(target, at)
  claim quota.can_place(rest, sparse - Int(has_holes))
  claim fewest_bytes(target, rest, sparse - Int(has_holes)) + least_charge(target, at, has_holes)
    == fewest_bytes(target, files, sparse)

  spec least = 2 * target.holes.piece.bytes
  spec first = target.sizes.find_where(sizes => sizes.high >= least) else files.size
  large_files_are_last(target.sizes, least, files, first)

  prove if first > at {
    files[at + 1..].sum() == files[at + 1..first].sum() + files[first..].sum()
      and files[at + 1..first].sum() >= 0
  }

  totals_after_change(target, files, at, -1)
  one_less_vacancy(target, files, sparse, at)
}

pub proof fn totals_after_change(target: Target, files: [Int], at: Int, more: Int) {
  spec least = 2 * target.holes.piece.bytes

  require 0 <= at < files.size

  claim most_bytes(target, changed(files, at, more))
    == most_bytes(target, files) + more * most_charge(target, at)
  claim large_files(target.sizes, least, changed(files, at, more))
    == large_files(target.sizes, least, files) + if can_have_holes(target, at) { more } else { 0 }

  spec top = files.size - 1
  if at < top { totals_after_change(target, files[..top], at, more) }
}

// Vacancies take whole blocks, and no more than they would if each had the largest size.
pub proof fn bytes_in_order(target: Target, files: [Int], sparse: Int) {
  spec least = 2 * target.holes.piece.bytes

  require are_rising(target.sizes), files.size <= target.sizes.size
  require every count in files { count >= 0 }
  require 0 <= sparse <= large_files(target.sizes, least, files)

  claim 0 <= fewest_bytes(target, files, sparse) <= most_bytes(target, files)
  claim most_bytes(target, files) <= files.sum() * most_charge(target, target.sizes.size - 1)
  claim sparse == 0 or fewest_bytes(target, files, sparse) >= in_blocks(least)

  count = files.last() else return
  spec top = files.size - 1
  spec with_holes = min(count, sparse)
  if not can_have_holes(target, top) {
    large_files_are_last(target.sizes, least, files, files.size)
  }

  bytes_in_order(target, files[..top], sparse - with_holes)
  prove 0
    <= least_charge(target, top, false)
    <= most_charge(target, top)
    <= most_charge(target, target.sizes.size - 1)
}

pub proof fn in_whole_blocks(target: Target, files: [Int], sparse: Int) {
  claim fewest_bytes(target, files, sparse) % block_size == 0
  claim most_bytes(target, files) % block_size == 0

  count = files.last() else return
  in_whole_blocks(target, files[..files.size - 1], sparse - min(count, sparse))
}

proof fn one_less_vacancy(target: Target, files: [Int], sparse: Int, at: Int) {
  spec has_holes = needs_holes(files, sparse, at)

  require 0 <= at < files.size, files[at] > 0, sparse >= 0, every count in files { count >= 0 }

  claim fewest_bytes(target, changed(files, at, -1), sparse - Int(has_holes))
      + least_charge(target, at, has_holes)
    == fewest_bytes(target, files, sparse)

  spec top = files.size - 1
  if at < top {
    one_less_vacancy(target, files[..top], sparse - min(files[top], sparse), at)
  }
}

// What holes add to the least size of a file in a class. It's less in a larger class.
spec fn cost_of_holes(target: Target, at: Int) -> Int {
  least_charge(target, at, true) - least_charge(target, at, false)
}

// No other way to place the holes is cheaper than putting them in the largest classes.
proof fn one_more_vacancy(target: Target, files: [Int], sparse: Int, at: Int) {
  spec before = fewest_bytes(target, files, sparse)

  require are_rising(target.sizes), 0 <= at < files.size <= target.sizes.size
  require 0 <= sparse <= files.sum(), every count in files { count >= 0 }

  claim fewest_bytes(target, changed(files, at, 1), sparse)
    <= before + least_charge(target, at, false)
  claim fewest_bytes(target, changed(files, at, 1), sparse + 1)
    <= before + least_charge(target, at, true)

  spec top = files.size - 1
  spec left = sparse - min(files[top], sparse)
  if at < top {
    // The new hole may go in the top class instead, which costs no more.
    prove cost_of_holes(target, top) <= cost_of_holes(target, at)
    one_more_vacancy(target, files[..top], left, at)
  } else if left > 0 {
    one_more_hole(target, files[..top], left - 1, top)
  }
}

proof fn one_more_hole(target: Target, files: [Int], sparse: Int, larger: Int) {
  require are_rising(target.sizes), files.size <= larger < target.sizes.size
  require 0 <= sparse < files.sum(), every count in files { count >= 0 }
  claim fewest_bytes(target, files, sparse + 1)
    >= fewest_bytes(target, files, sparse) + cost_of_holes(target, larger)

  spec top = files.size - 1
  if sparse >= files[top] {
    one_more_hole(target, files[..top], sparse - files[top], larger)
  }
}

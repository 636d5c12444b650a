// Lemmas for the claims in quota.stet.
part of quota

// What's left over from rounding every share down makes a whole number of shares.
proof fn remainders_add_up(weights: [Count], total: Int, whole: Int) {
  require total >= 0, whole > 0
  claim weights.map(weight => total * weight / whole).sum() * whole
      + weights.map(weight => total * weight % whole).sum()
    == total * weights.sum()

  if weights.size > 0 { remainders_add_up(weights[..weights.size - 1], total, whole) }
}

// So no share that's already exact is rounded up.
proof fn largest_are_above_zero(remainders: [Int], order: [Int], whole: Int, count: Int) {
  require is_permutation(order, range_list(0, remainders.size))
  require every at in order { 0 <= at < remainders.size and 0 <= remainders[at] < whole }
  require every i in 0..order.size {
    every j in i..order.size { remainders[order[i]] >= remainders[order[j]] }
  }

  require whole > 0, remainders.sum() == count * whole
  claim every i in 0..min(count, order.size) { remainders[order[i]] > 0 }

  sorted = order.map(at => remainders.get(at) else 0)
  prove every i in 0..min(count, order.size) { remainders[order[i]] > 0 } by {
    prove sorted[..i].sum() <= i * whole
    prove if sorted[i] == 0 { sorted[i..].sum() == 0 }
  }
}

proof fn large_files_are_last(sizes: [Range], least: Int, files: [Int], first: Int) {
  require files.size <= sizes.size, first >= 0
  require every at in 0..files.size { (sizes[at].high >= least) == (at >= first) }
  claim large_files(sizes, least, files) == files[min(first, files.size)..].sum()

  if files.size > 0 {
    large_files_are_last(sizes, least, files[..files.size - 1], first)
  }
}

spec fn total_blocks(size: Int) -> Int {
  if size <= 0 { 0 } else { total_blocks(size - 1) + in_blocks(size) / block_size }
}

proof fn closed_form(size: Int) {
  require size >= 0

  spec full = size / block_size
  claim 2 * total_blocks(size)
    == block_size * full * (full + 1) + 2 * (size % block_size) * (full + 1)

  if size > 0 { closed_form(size - 1) }
}

proof fn blocks_between(low: Int, high: Int) {
  require 0 <= low <= high
  claim 0 <= (total_blocks(high) - total_blocks(low)) * block_size <= (high - low) * in_blocks(high)
  decreases high - low

  if low < high { blocks_between(low + 1, high) }
}

proof fn at_most(target: Target, files: [Int], averages: [Int]) {
  require averages.size == files.size
  require every at, count in files { averages[at] <= count * most_charge(target, at) }
  claim averages.sum() <= most_bytes(target, files)

  if files.size > 0 {
    at_most(target, files[..files.size - 1], averages[..files.size - 1])
  }
}

proof fn bytes_are_positive(target: Target, files: [Int], sparse: Int) {
  require sparse >= 0, every count in files { count >= 0 }
  claim fewest_bytes(target, files, sparse) >= 0 and most_bytes(target, files) >= 0

  count = files.last() else return
  bytes_are_positive(target, files[..files.size - 1], sparse - min(count, sparse))
}

proof fn one_file(target: Target, files: [Int], sparse: Int) {
  require 0 <= sparse <= 1, files.sum() <= 1, every count in files { count >= 0 }
  claim if files.sum() == 0 {
    fewest_bytes(target, files, sparse) == 0
  } else {
    any at, count in files {
      count == 1 and fewest_bytes(target, files, sparse) == least_charge(target, at, sparse == 1)
    }
  }

  count = files.last() else return
  one_file(target, files[..files.size - 1], sparse - min(count, sparse))
}

pub proof fn large_files_are_some(sizes: [Range], least: Int, files: [Int]) {
  require every count in files { count >= 0 }
  claim 0 <= large_files(sizes, least, files) <= files.sum()

  if files.size > 0 { large_files_are_some(sizes, least, files[..files.size - 1]) }
}

// The allowance holds any one of the files, and it only has holes if there's room for those.
proof fn lone_file_fits(quota: Quota, whole: Target) {
  spec part = quota.target
  spec files = row_totals(part.files_by_class)

  require whole.is_well_formed(), whole.has_room_for_a_file(), is_copy(part, whole)
  require (part.files, part.hard_links, part.symlinks, quota.floor) == (1, 0, 0, 0)
  require quota.can_place(files, part.holes.files)

  claim quota.fits()

  unfold is_copy(part, whole)
  one_file(part, files, part.holes.files)
  bytes_are_positive(part, files, part.holes.files)
}

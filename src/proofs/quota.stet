// Lemmas for the claims in quota.stet.
part of quota

// What's left over from rounding every share down makes a whole number of shares.
proof fn remainders_add_up(weights: [Count], total: Int, whole: Int) {
  require total >= 0, whole > 0
  claim weights.map(weight => total * weight / whole).sum() * whole
      + weights.map(weight => total * weight % whole).sum()
    == total * weights.sum()

  if weights.size > 0 { remainders_add_up(weights[..weights.size - 1], total, whole) }
}

// So no share that's already exact is rounded up.
proof fn largest_are_above_zero(remainders: [Int], order: [Int], whole: Int, count: Int) {
  require is_permutation(order, range_list(0, remainders.size))
  require every at in order { 0 <= at < remainders.size and 0 <= remainders[at] < whole }
  require every i in 0..order.size {
    every j in i..order.size { remainders[order[i]] >= remainders[order[j]] }
  }

  require whole > 0, remainders.sum() == count * whole
  claim every i in 0..min(count, order.size) { remainders[order[i]] > 0 }

  sorted = order.map(at => remainders.get(at) else 0)
  permutation_sum(order, range_list(0, remainders.size), at => remainders.get(at) else 0)
  prove range_list(0, remainders.size).map(at => remainders.get(at) else 0) == remainders
  prove sorted.sum() == count * whole
  prove every i in 0..min(count, order.size) { remainders[order[i]] > 0 } by {
    prove sorted[..i].sum() <= i * whole
    prove if sorted[i] == 0 { sorted[i..].sum() == 0 }
  }
}

proof fn large_files_are_last(sizes: [Range], least: Int, files: [Int], first: Int) {
  require files.size <= sizes.size, first >= 0
  require every at in 0..files.size { (sizes[at].high >= least) == (at >= first) }
  claim large_files(sizes, least, files) == files[min(first, files.size)..].sum()

  if files.size > 0 {
    large_files_are_last(sizes, least, files[..files.size - 1], first)
  }
}

test apportion {
  10, [1, 1, 3] => [2, 2, 6]
  10, [1, 1, 1] => [3, 3, 4]
  1, [5, 0]     => [1, 0]
  0, [0, 0]     => [0, 0]
}

test "a crossed table keeps both sets of totals" (total: u16, a: List<u8>, b: List<u8>) {
  rows = apportion(total, a.map(weight => Count(weight)) + [1])
  columns = apportion(total, b.map(weight => Count(weight)) + [1])
  table = cross(rows, columns)
  expect table.map(row => row.sum()) == rows
  for at, count in columns { expect table.sum(row => row[at]) == count }
}

test "the sample's target" {
  target = of(profile.parse(profile.sample))
  expect target.sizes[..2] == [Range { low: 0, high: 0 }, Range { low: 1, high: 1024 }]
  expect target.files_by_class[1] == [0, 50, 325, 750, 1375]
  expect target.files_by_depth == [100, 400, 1200, 2200, 2500, 1800, 1000, 500, 300]
  expect target.folders_by_depth[0] == 1 and target.folders_by_depth[1..].sum() == 900
  expect target.size_class(1024) == 1 and target.size_class(1025) == 2
}

test "an allowance that can't hold the folders and one large file is refused" {
  (from, to) = each(("12000", "900"), (`"2G"`, `"7M"`))
  expect of(profile.parse(profile.sample.replace(from, to))) fails InvalidProfile { .. }
}

import codec

fn whole(recipe: Recipe, start: ByteCount = 0) -> List<u8> {
  var all = List<u8>(), chunk = List<u8>()
  while start + all.size < recipe.size {
    recipe.read_chunk(start + all.size, edit chunk)
    all.extend(chunk)
  }

  all
}

test "the data is SplitMix64's published output, in little-endian order" {
  expect codec.hex(whole(Recipe { key: 0, size: 12 })) == "afcd1d7b39a820e2f465b9a1"
}

test "a file that grows keeps its bytes, wherever the growth starts" (
  key: u64,
  size: u8,
  growth: u8,
  is_sparse: Bool,
) {
  holes: HolePattern? = if is_sparse { HolePattern { piece: 24, percent: 50 } } else { none }
  before = Recipe { key, size, holes }
  after = Recipe { ..before, size: Int(size) + growth }
  expect whole(after) == whole(before) + whole(after, size)
  expect whole(after).size == after.size
}

test "a file of several chunks is one stream" {
  var state: u64 = 7, expected = List<u8>()
  for _ in 0..70_000 { expected.put_le64(splitmix.next(edit state)) }
  expect whole(Recipe { key: 7, size: expected.size }) == expected
}

test "holes are zeros, and about as common as the pattern says" {
  recipe = Recipe { key: 9, size: 16_000, holes: HolePattern { piece: 16, percent: 30 } }
  pieces = whole(recipe).chunks(16).map(piece => piece.all(byte => byte == 0))
  expect pieces[1]
  expect 250 < pieces.count(is_hole => is_hole) < 350
}

// If this fails, the sparse files that an earlier build made no longer match their recipes.
test "a recipe's holes never move" {
  recipe = Recipe { key: 9, size: 64 * 16, holes: HolePattern { piece: 16, percent: 30 } }
  pieces =
    whole(recipe).chunks(16).map(piece => if piece.all(byte => byte == 0) { "." } else { "#" })
  expect pieces.join("") == "#.##.#####..#############.#.######.###.##.####..##.#.####.#.#.##"
}

import codec

fn whole(recipe: Recipe, start: ByteCount = 0) -> List<u8> {
  var all = List<u8>(), chunk = List<u8>()
  while start + all.size < recipe.size {
    recipe.read_chunk(start + all.size, edit chunk)
    all.extend(chunk)
  }

  all
}

test "the data is SplitMix64's published output, in little-endian order" {
  expect codec.hex(whole(Recipe { key: 0, size: 12 })) == "afcd1d7b39a820e2f465b9a1"
}

test "a file that grows keeps its bytes, wherever the growth starts" (
  key: u64,
  size: u8,
  growth: u8,
  is_sparse: Bool,
) {
  holes: HolePattern? = if is_sparse { HolePattern { piece: 24, percent: 50 } } else { none }
  before = Recipe { key, size, holes }
  after = Recipe { ..before, size: Int(size) + growth }
  expect whole(after) == whole(before) + whole(after, size)
  expect whole(after).size == after.size
}

test "a file of several chunks is one stream" {
  var state: u64 = 7, expected = List<u8>()
  for _ in 0..70_000 { expected.put_le64(splitmix.next(edit state)) }
  expect whole(Recipe { key: 7, size: expected.size }) == expected
}

test "holes are zeros, and about as common as the pattern says" {
  recipe = Recipe { key: 9, size: 16_000, holes: HolePattern { piece: 16, percent: 30 } }
  pieces = whole(recipe).chunks(16).map(piece => piece.all(byte => byte == 0))
  expect pieces[1]
  expect 250 < pieces.count(is_hole => is_hole) < 350
}

// If this fails, the sparse files that an earlier build made no longer match their recipes.
test "a recipe's holes never move" {
  recipe = Recipe { key: 9, size: 64 * 16, holes: HolePattern { piece: 16, percent: 30 } }
  pieces =
    whole(recipe).chunks(16).map(piece => if piece.all(byte => byte == 0) { "." } else { "#" })
  expect pieces.join("") == "#.##.#####..#############.#.######.###.##.####..##.#.####.#.#.##"
}

type Position = Int where 0 <= it <= 6

// These pieces straddle the edges of chunks, and the file ends with part of one.
test "a rewrite changes every word of its piece to one that's new there, and nothing else" (
  key: u64,
  positions: [Position; 6],
) {
  size = each(24, 44 << 10)
  var recipe = Recipe { key, size: 7 * size + 5 }
  var versions: List<List<u8>> = [whole(recipe)]
  for at, position in positions {
    piece = Piece { offset: position * size, size, key: recipe.new_key(at + 1) }
    recipe.rewrite(piece)
    (before, after) = (copy versions[at], whole(recipe))
    expect after
      == before[..piece.offset] + whole(piece.recipe(), piece.offset) + before[piece.end()..]
    for offset in piece.offset..piece.end() by 8 {
      expect versions.all(earlier => earlier.le64(offset) != after.le64(offset))
    }

    versions.push(after)
  }
}

test "a copy of a recipe keeps its bytes when the original is rewritten, and both can grow" {
  var source = Recipe { key: 3, size: 40 }
  source.rewrite(Piece { offset: 16, size: 16, key: source.new_key(1) })
  (duplicate, bytes) = (copy source, whole(source))
  source.rewrite(Piece { offset: each(0, 16), size: 16, key: source.new_key(2) })
  expect whole(duplicate) == bytes and whole(source) != bytes
  expect whole(Recipe { ..duplicate, size: 99 }) == bytes + whole(Recipe { key: 3, size: 99 }, 40)
}

test "any word of data gives away its key" (key: u64, index: u32) {
  expect key_of(data_word(key, index), index) == key
}

test "a file's first data is the first byte that's outside a hole, if there is one" (
  key: u64,
  size: u16,
) {
  holes: HolePattern? = each(none, HolePattern { piece: 4096, percent: each(50, 100) })
  recipe = Recipe { key, size, holes }
  var first = 0
  while first < size and recipe.is_hole(first) { first += 1 }
  expect recipe.first_data() == if first < size { first } else { 0 }
}

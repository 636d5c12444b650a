// A file's bytes, as a function of a small recipe. A byte depends only on its key, the holes and
// its offset, so growth leaves the earlier bytes as they were, and a copy can share its source's
// recipe. A rewrite gives one piece a key of its own.
import splitmix
import ./profile { Percent }
import ./units { ByteCount }

const max_chunk_size = 256 * 1024

pub data Recipe {
  key: u64,
  size: ByteCount,
  holes: HolePattern? = none,
  rewritten: Frozen<Rewritten>? = none,  // shared, so that a large file's recipe is cheap to copy
}

// The latest key of each piece that has been rewritten, by the piece's position in the file.
pub data Rewritten { piece: ByteCount, keys: Map<Int, u64> } where piece > 0

// One piece of a file, with the key of the bytes that it holds.
pub data Piece { offset: ByteCount, size: ByteCount, key: u64 }
  where size > 0 and offset % size == 0

pub fn Piece.end(self) -> Int { @offset + @size }

// A recipe that has this piece's bytes at their offsets, and ends with them.
pub fn Piece.recipe(self) -> Recipe { Recipe { key: @key, size: @end() } }

// The file is cut into pieces. The second is always a hole, so that every sparse file has one, and
// each of the others is a hole by chance.
pub data HolePattern { piece: ByteCount, percent: Percent } where piece > 0

// The size of the smallest file that has a whole hole.
pub fn HolePattern.least_size(self) -> Int { 2 * @piece }

// The definition of a file's contents. Outside its holes, it's the output of SplitMix64, which
// can't be compressed, and differs from file to file and from place to place.
pub spec fn byte_at(recipe: Recipe, offset: ByteCount) -> u8 {
  if recipe.is_hole(offset) { 0 } else { data_byte(recipe.key_at(offset), offset) }
}

pub fn Recipe.key_at(self, offset: ByteCount) -> u64 {
  rewritten = @rewritten else return @key
  rewritten.keys.get(offset / rewritten.piece) else @key
}

// The key for the rewrite with this operation number. Mixing is one to one and only takes 0 to 0,
// so each number gives another key, and none gives the file's own. Two keys never give the same
// word at one offset.
pub fn Recipe.new_key(self, number: Int) -> u64 { @key +% splitmix.mix(u64(number)) }

pub fn Recipe.rewrite(edit self, piece: Piece) {
  require @holes is none, piece.end() <= @size
  require @rewritten is none or @rewritten?.piece == piece.size

  // The piece has its new bytes, and nothing else changes.
  claim (@key, @size, @holes) == old (@key, @size, @holes)
  claim every at in 0..@size {
    byte_at(self, at)
      == if piece.offset <= at < piece.end() {
        byte_at(piece.recipe(), at)
      } else {
        byte_at(old self, at)
      }
  }

  var rewritten = @rewritten.take() else Frozen.of(Rewritten { piece: piece.size, keys: Map() })
  rewritten.edit_value(pieces => pieces.keys[piece.offset / piece.size] = piece.key)
  @rewritten = rewritten
}

inline fn data_word(key: u64, index: Int) -> u64 {
  splitmix.mix(key +% u64(index + 1) *% splitmix.increment)
}

// The one key whose data has this word at this index. It undoes each step of SplitMix64.
pub fn key_of(word: u64, index: Int) -> u64 {
  var state = (word ^ (word >> 31) ^ (word >> 62)) *% 0x3196_42b2_d24d_8ec3
  state = (state ^ (state >> 27) ^ (state >> 54)) *% 0x96de_1b17_3f11_9089
  (state ^ (state >> 30) ^ (state >> 60)) -% u64(index + 1) *% splitmix.increment
}

pub fn data_byte(key: u64, offset: ByteCount) -> u8 {
  u8.wrap(data_word(key, offset / 8) >> (offset % 8 * 8))
}

pub fn Recipe.is_hole(self, offset: ByteCount) -> Bool {
  holes = @holes else return false
  is_hole_piece(@key, offset / holes.piece, holes.percent)
}

// Where the first bytes outside a hole are, or 0 if there are none.
pub fn Recipe.first_data(self) -> ByteCount {
  holes = @holes else return 0
  for offset in 0..@size by holes.piece {
    if not @is_hole(offset) { return offset }
  }

  0
}

fn is_hole_piece(key: u64, piece: ByteCount, percent: Percent) -> Bool {
  piece == 1 or Int(data_word(~key, piece) % 100) < percent
}

// How many bytes to handle at once from `offset` on. A chunk is never partly in a hole.
pub fn Recipe.chunk_size(self, offset: ByteCount) -> Size {
  require offset < @size
  claim 0 < result <= @size - offset
  claim every at in 0..result { @is_hole(offset + at) == @is_hole(offset) }

  size = min(@size - offset, max_chunk_size)
  if @holes is some(holes) { min(size, holes.piece - offset % holes.piece) } else { size }
}

// Puts in `chunk` the file's next bytes from `offset` on. They're all data, or all in a hole.
pub fn Recipe.read_chunk(self, offset: ByteCount, edit chunk: List<u8>) {
  require offset < @size
  claim 0 < chunk.size <= @size - offset
  claim every at in 0..chunk.size { chunk[at] == byte_at(self, offset + at) }
  claim every at in 0..chunk.size { @is_hole(offset + at) == @is_hole(offset) }

  size = @chunk_size(offset)
  chunk.truncate(size)
  chunk.grow_to(size, 0)
  if @is_hole(offset) { chunk.fill(0) } else { @fill_pieces(offset, edit chunk) }
}

fn Recipe.fill_pieces(self, offset: ByteCount, edit chunk: [u8]) {
  require offset + chunk.size <= units.max_bytes
  claim every at in 0..chunk.size { chunk[at] == data_byte(@key_at(offset + at), offset + at) }

  piece = @rewritten?.piece else return fill_data(@key, offset, edit chunk)
  var done = 0
  while done < chunk.size {
    end = min(chunk.size, done + piece - (offset + done) % piece)
    fill_data(@key_at(offset + done), offset + done, edit chunk[done..end])
    done = end
  }
}

pub fn fill_data(key: u64, offset: ByteCount, edit chunk: [u8]) {
  require offset + chunk.size <= units.max_bytes
  claim every at in 0..chunk.size { chunk[at] == data_byte(key, offset + at) }

  var done = 0
  while done < chunk.size {
    if (offset + done) % 8 == 0 and done + 8 <= chunk.size {
      chunk.store_le64(done, data_word(key, (offset + done) / 8))
      done += 8
    } else {
      chunk[done] = data_byte(key, offset + done)
      done += 1
    }
  }
}

// A file's bytes, as a function of a small recipe. A byte depends only on the key, the holes and
// its offset, so growth leaves the earlier bytes as they were, and a copy can share its source's
// recipe.
import splitmix
import ./profile { Percent }
import ./units { ByteCount }

const max_chunk_size = 256 * 1024

pub data Recipe { key: u64, size: ByteCount, holes: HolePattern? = none }

// The file is cut into pieces. The second is always a hole, so that every sparse file has one, and
// each of the others is a hole by chance.
pub data HolePattern { piece: ByteCount, percent: Percent } where piece > 0

// The size of the smallest file that has a whole hole.
pub fn HolePattern.least_size(self) -> Int { 2 * @piece }

// The definition of a file's contents. Outside its holes, it's the output of SplitMix64, which
// can't be compressed, and differs from file to file and from place to place.
pub spec fn byte_at(recipe: Recipe, offset: ByteCount) -> u8 {
  if recipe.is_hole(offset) { 0 } else { data_byte(recipe.key, offset) }
}

inline fn data_word(key: u64, index: Int) -> u64 {
  splitmix.mix(key +% u64(index + 1) *% splitmix.increment)
}

fn data_byte(key: u64, offset: ByteCount) -> u8 {
  u8.wrap(data_word(key, offset / 8) >> (offset % 8 * 8))
}

pub fn Recipe.is_hole(self, offset: ByteCount) -> Bool {
  holes = @holes else return false
  is_hole_piece(@key, offset / holes.piece, holes.percent)
}

fn is_hole_piece(key: u64, piece: ByteCount, percent: Percent) -> Bool {
  piece == 1 or Int(data_word(~key, piece) % 100) < percent
}

// How many bytes to handle at once from `offset` on. A chunk stops at the end of its piece.
pub fn Recipe.chunk_size(self, offset: ByteCount) -> Size {
  require offset < @size
  claim 0 < result <= @size - offset
  claim every at in 0..result { @is_hole(offset + at) == @is_hole(offset) }

  size = min(@size - offset, max_chunk_size)
  if @holes is some(holes) { min(size, holes.piece - offset % holes.piece) } else { size }
}

// Puts in `chunk` the file's next bytes from `offset` on. They're all data, or all in a hole.
pub fn Recipe.read_chunk(self, offset: ByteCount, edit chunk: List<u8>) {
  require offset < @size
  claim 0 < chunk.size <= @size - offset
  claim every at in 0..chunk.size { chunk[at] == byte_at(self, offset + at) }
  claim every at in 0..chunk.size { @is_hole(offset + at) == @is_hole(offset) }

  size = @chunk_size(offset)
  chunk.truncate(size)
  chunk.grow_to(size, 0)
  if @is_hole(offset) { chunk.fill(0) } else { fill_data(@key, offset, edit chunk) }
}

fn fill_data(key: u64, offset: ByteCount, edit chunk: [u8]) {
  require offset + chunk.size <= units.max_bytes
  claim every at in 0..chunk.size { chunk[at] == data_byte(key, offset + at) }

  var done = 0
  while done < chunk.size {
    if (offset + done) % 8 == 0 and done + 8 <= chunk.size {
      chunk.store_le64(done, data_word(key, (offset + done) / 8))
      done += 8
    } else {
      chunk[done] = data_byte(key, offset + done)
      done += 1
    }
  }
}

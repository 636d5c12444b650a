// What an unfinished batch's rewrites may have left in one file. A drive writes a sector wholly or
// not at all, but any of the sectors may have reached it, from any of the rewrites.
import ./contents { Piece, data_byte }
import ./units { ByteCount }

pub const sector_size = 512

pub type Unsynced {
  pub readonly piece: ByteCount,
  pub readonly keys: Map<ByteCount, List<u64>> = Map(),  // by each piece's offset
} where piece > 0

pub fn Unsynced.new(piece: ByteCount) -> Unsynced { Unsynced { piece } }

pub fn Unsynced.add(edit self, piece: Piece) {
  require piece.size == @piece

  @keys.get_or_insert(piece.offset, []).push(piece.key)
}

// The keys of the rewrites that cover this offset.
pub fn Unsynced.keys_at(self, offset: ByteCount) -> [u64] {
  if @keys.get(offset - offset % @piece) is some(keys) { keys } else { [] }
}

// Whether one of the rewrites has just these bytes at a sector's offset.
pub spec fn Unsynced.has_written(self, offset: ByteCount, sector: [u8]) -> Bool {
  any key in @keys_at(offset) { is_data_of(key, offset, sector) }
}

pub fn Unsynced.wrote(self, offset: ByteCount, sector: [u8]) -> Bool {
  claim result == @has_written(offset, sector)

  @keys_at(offset).any(key => sector == bytes_of(key, offset, sector.size))
}

// `expected` has a chunk's bytes as they were at the last sync. This changes each sector of it to
// a rewrite's bytes, if those are nearer to what was found, so that only damage still differs.
pub fn Unsynced.allow_for(self, offset: ByteCount, found: [u8], edit expected: [u8]) {
  require offset % sector_size == 0, found.size == expected.size

  for start in 0..found.size by sector_size {
    end = min(start + sector_size, found.size)
    @choose_nearest(offset + start, found[start..end], edit expected[start..end])
  }
}

fn Unsynced.choose_nearest(self, offset: ByteCount, found: [u8], edit expected: [u8]) {
  require found.size == expected.size

  // A sector passes just if it holds its synced bytes, or all of one rewrite's.
  claim (found == expected) == (found == old expected or @has_written(offset, found))

  keys = @keys_at(offset)
  var fewest = count_differences(found, expected)
  for key in keys {
    invariant (fewest == 0) == (found == expected)

    if fewest == 0 { break }
    written = bytes_of(key, offset, found.size)
    count = count_differences(found, written)
    if count < fewest {
      fewest = count
      expected.copy_from(written)
    }
  }
}

spec fn is_data_of(key: u64, offset: ByteCount, sector: [u8]) -> Bool {
  every at, byte in sector { byte == data_byte(key, offset + at) }
}

fn bytes_of(key: u64, offset: ByteCount, size: Size) -> List<u8> {
  claim result.size == size and every at, byte in result { byte == data_byte(key, offset + at) }

  var bytes = List.filled(size, u8(0))
  contents.fill_data(key, offset, edit bytes)
  bytes
}

fn count_differences(found: [u8], expected: [u8]) -> Size {
  require found.size == expected.size
  claim (result == 0) == (found == expected)

  var count = 0
  for at, byte in found { count += Int(byte != expected[at]) }
  count
}

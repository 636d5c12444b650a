// Compares a file's bytes with its recipe.
import file_details
import io
import unix { Metadata }
import ./contents { Piece, Recipe, byte_at }
import ./differences { Difference, WrongBytes }
import ./drive
import ./sectors { Unsynced }
import ./units { ByteCount }

// The bytes of a file from `start` up to `end`.
pub data Part { start: ByteCount, end: Int }

// Compares one part of an open file, whose metadata is `found`. Every check of bytes goes through
// here. `unsynced` lets a sector hold what an unfinished batch would have rewritten it with.
pub fn compare_part(
  opened: io.File,
  found: Metadata,
  recipe: Recipe,
  part: Part,
  from_drive: Bool = true,
  unsynced: read Unsynced? = none,
) -> WrongBytes? {
  if from_drive { drive.bypass_cache(opened, found, part.start, part.end) }
  diagnose(opened, Recipe { ..recipe, size: part.end }, part.start, unsynced)
}

// Checks these parts of a file before an undo, and reads nothing beyond the recipe's end. If one is
// wrong, the report covers all of the file's bytes. It says nothing of a file that's missing, or of
// the wrong kind or length, since the unfinished batch may account for that.
pub fn check_parts(
  top: io.Folder,
  path: Str,
  recipe: Recipe,
  parts: [Part],
  unsynced: read Unsynced?,
) -> List<Difference> {
  claim before io.File.read_exact(file, at, count) { is_past_cache(file, at, at + count) }

  found = file_details.metadata_in(top, path) else return []
  if found.kind is not :file { return [] }
  whole = Part { start: 0, end: min(found.size, recipe.size) }
  opened = top.open(path)
  for wanted in parts {
    part = Part { ..wanted, end: min(wanted.end, whole.end) }
    if part.end <= part.start { continue }
    in_part = compare_part(opened, found, recipe, part, unsynced: unsynced) else continue
    in_whole = compare_part(opened, found, recipe, whole, unsynced: unsynced)
    return differences.after_second_look(at_path(path, in_part), at_path(path, in_whole))
  }

  []
}

fn at_path(path: Str, wrong: WrongBytes?) -> List<Difference> {
  if wrong is some(bytes) { [Difference { path, problem: :wrong_bytes(bytes) }] } else { [] }
}

// Whether the cache was last bypassed for this file, at least from `start` up to `end`.
pub spec fn is_past_cache(file: io.File, start: Int, end: Int) -> Bool {
  last drive.bypass_cache(bypassed, _, from, to) returned _
    and bypassed.name == file.name
    and from <= start
    and end <= to
}

// Whether enough of a file has been read to know that it has the recipe's bytes in this range.
pub spec fn was_read_as(name: Str, recipe: Recipe, start: Int, end: Int) -> Bool {
  every bytes: List<u8> {
    if io.holds(name, bytes) { wrong_offsets(bytes, recipe, start, end).is_empty() }
  }
}

// Compares a file from `start` on, and works out what any wrong pieces hold instead.
fn diagnose(
  file: io.File,
  recipe: Recipe,
  start: ByteCount = 0,
  unsynced: read Unsynced? = none,
) -> WrongBytes? {
  claim never uses files except [files.read]
  claim every bytes: List<u8> {
    if succeeds and unsynced is none and io.holds(file.name, bytes) {
      is_true_report(result, bytes, recipe, start, recipe.size)
    }
  }

  var wrong = try compare_contents(file, recipe, start, unsynced)
  rewritten = recipe.rewritten else return wrong
  for position, key in rewritten.keys {
    offset = position * rewritten.piece
    if offset < start or offset + rewritten.piece > recipe.size { continue }
    held = guess_piece(file, offset, rewritten.piece)
    is_right = held.key == key or unsynced is some(batch) and batch.keys_at(offset).has(held.key)
    if not is_right and compare_contents(file, held.recipe(), offset) is none {
      wrong.stale.push(held)
    }
  }

  wrong
}

// A piece with the key that its first word has.
fn guess_piece(file: io.File, offset: ByteCount, size: ByteCount) -> Piece {
  require size >= 8

  word = file.read_exact(offset, 8)?.le64(0) else fail file.error(:changed)
  Piece { offset, size, key: contents.key_of(word, offset / 8) }
}

// The offsets from `start` up to `end` at which a file's bytes aren't those of its recipe.
spec fn wrong_offsets(bytes: [u8], recipe: Recipe, start: Int, end: Int) -> [Int] {
  range_list(start, end).filter(at => is_wrong(bytes, recipe, at))
}

spec fn is_wrong(bytes: [u8], recipe: Recipe, at: Int) -> Bool {
  0 <= at < recipe.size and bytes.get(at) != byte_at(recipe, at)
}

// Whether `wrong` tells the truth about those bytes.
spec fn is_true_report(
  wrong: WrongBytes?,
  bytes: [u8],
  recipe: Recipe,
  start: Int,
  end: Int,
) -> Bool {
  offsets = wrong_offsets(bytes, recipe, start, end)
  told = wrong else return offsets.is_empty()
  told.count == offsets.size
    and offsets.first() == told.first
    and offsets.last() == told.last
    and bytes.get(told.first) == told.found
    and 0 <= told.first < recipe.size
    and told.expected == byte_at(recipe, told.first)
}

fn compare_contents(
  file: io.File,
  recipe: Recipe,
  start: ByteCount = 0,
  unsynced: read Unsynced? = none,
) -> WrongBytes? {
  require start <= recipe.size
  claim never uses files except [files.read]

  // It reads all of the file from `start` on, misses no wrong byte, and blames no right one.
  claim every bytes: List<u8> {
    if succeeds and unsynced is none and io.holds(file.name, bytes) {
      is_true_report(result, bytes, recipe, start, recipe.size)
    }
  }

  var wrong: WrongBytes? = none, offset = start, expected = List<u8>()
  while offset < recipe.size {
    invariant start <= offset <= recipe.size
    invariant every bytes: List<u8> {
      if unsynced is none and io.holds(file.name, bytes) {
        is_true_report(wrong, bytes, recipe, start, offset)
      }
    }

    recipe.read_chunk(offset, edit expected)
    found = file.read_exact(offset, expected.size) else fail file.error(:changed)
    if unsynced is some(rewrites) { rewrites.allow_for(offset, found, edit expected) }
    if found == expected {
      prove every bytes: List<u8> {
        if unsynced is none and io.holds(file.name, bytes) {
          is_true_report(wrong, bytes, recipe, start, offset + found.size)
        }
      } by {
        nothing_more_is_wrong(bytes, recipe, start, offset, offset + found.size)
      }
    } else {
      note_wrong_bytes(edit wrong, offset, found, expected)
    }

    offset += expected.size
  }

  wrong
}

// Compares a sector that has just been read from a file which an unfinished batch rewrites.
pub fn compare_sector(
  found: [u8],
  offset: ByteCount,
  recipe: Recipe,
  unsynced: Unsynced,
) -> WrongBytes? {
  var wrong: WrongBytes? = none, expected = List<u8>()
  Recipe { ..recipe, size: offset + found.size }.read_chunk(offset, edit expected)
  unsynced.allow_for(offset, found, edit expected)
  note_wrong_bytes(edit wrong, offset, found, expected)
  wrong
}

// Adds to a report the wrong bytes among those that were read at `offset`.
fn note_wrong_bytes(edit wrong: WrongBytes?, offset: Int, found: [u8], expected: [u8]) {
  // A report that was true up to these bytes is then true up to their end.
  claim every bytes: List<u8>, recipe: Recipe, start: Int {
    if is_true_report(old wrong, bytes, recipe, start, offset)
        and 0 <= start <= offset
        and is_chunk_of(bytes, recipe, offset, found, expected) {
      is_true_report(wrong, bytes, recipe, start, offset + found.size)
    }
  }

  for at, byte in found {
    invariant every bytes: List<u8>, recipe: Recipe, start: Int {
      if is_true_report(old wrong, bytes, recipe, start, offset)
          and 0 <= start <= offset
          and is_chunk_of(bytes, recipe, offset, found, expected) {
        is_true_report(wrong, bytes, recipe, start, offset + at)
      }
    }

    if byte != expected[at] { note_wrong_byte(edit wrong, offset + at, byte, expected[at]) }
  }
}

// Whether `found` is what the file has at `offset`, and `expected` is what its recipe has there.
spec fn is_chunk_of(bytes: [u8], recipe: Recipe, offset: Int, found: [u8], expected: [u8]) -> Bool {
  0 <= offset
    and offset + found.size <= recipe.size
    and found.size == expected.size
    and every at in 0..found.size {
      bytes.get(offset + at) == found[at] and expected[at] == byte_at(recipe, offset + at)
    }
}

fn note_wrong_byte(edit wrong: WrongBytes?, offset: Int, found: u8, expected: u8) {
  before = wrong else WrongBytes { count: 0, first: offset, last: offset, found, expected }
  wrong = WrongBytes { ..before, count: before.count + 1, last: offset }
}

proof fn nothing_more_is_wrong(bytes: [u8], recipe: Recipe, start: Int, done: Int, end: Int) {
  require 0 <= start <= done <= end, every at in done..end { not is_wrong(bytes, recipe, at) }
  claim wrong_offsets(bytes, recipe, start, end) == wrong_offsets(bytes, recipe, start, done)
}

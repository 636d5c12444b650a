// The profile: an engineer's description of the tree that they want.
import json { Json }
import ./units { WrittenSize, WrittenSpan }

pub const sample: [u8] = embed "../profiles/desktop.json"

// The allowance counts space in blocks of this size, and holes are made of them.
pub const block_size = 4096

// With the names that we give, this keeps every path and link within Linux's 4,096 bytes.
const max_depth = 100

// This leaves the simulated clock room for billions of lifetimes, end to end.
const max_lifetime = 100 * 365 * 24 * 60 * 60

// A number of entries, or a weight.
pub type Count = Int where 0 <= it <= 1_000_000_000
pub type Percent = Int where 0 <= it <= 100

pub data Profile {
  allowance: Limits,
  files: Count,
  folders: Count = 0,
  sizes: List<SizeClass>,
  lifetimes: List<LifetimeClass>,
  depths: List<Count> = [1],  // The first weight is for files at the top of the tree.
  holes: Holes = Holes {},
  links: Links = Links {},
  activity: Activity = Activity {},
  rewrites: Rewrites? = none,
}

pub Profile is Json { null_is_none = false }

pub data Limits { bytes: WrittenSize, entries: Count }

// A class starts just above the one before it.
pub data SizeClass { up_to: WrittenSize, weight: Count }
pub data LifetimeClass { up_to: WrittenSpan, weight: Count }

// In each of `files` files, about `percent` of the pieces of size `piece` are holes.
pub data Holes {
  files: Count = 0,
  piece: WrittenSize = WrittenSize { bytes: 65536 },
  percent: Percent = 50,
}

pub data Links { hard: Count = 0, symbolic: Count = 0 }

// How often each way of filling a gap among the files is tried.
pub data Activity { create: Count = 45, copy_file: Count = 10, grow: Count = 30, move: Count = 15 }

pub Activity is Json { copy_file as "copy" }

// After each `interval`, one piece of a file is written over. At most `files` files are kept busy.
pub data Rewrites {
  interval: WrittenSpan,
  files: Count,
  piece: WrittenSize = WrittenSize { bytes: block_size },
}

pub Rewrites is Json { interval as "every" }

pub data InvalidProfile { reason: Text }

// The rules of a profile that the proofs about targets and quotas rest on.
pub spec fn Profile.is_valid(self) -> Bool {
  @files > 0
    and @holes.files <= @files
    and @holes.piece.bytes > 0
    and every at in 1..@sizes.size { @sizes[at - 1].up_to.bytes < @sizes[at].up_to.bytes }
}

pub fn parse(text: [u8]) -> Profile {
  claim if succeeds { result.is_valid() }

  profile = json.decode_strict<Profile>(text) catch e {
    fail InvalidProfile { reason: e.public_message() }
  }

  if profile.mistake() is some(reason) { fail InvalidProfile { reason } }
  profile
}

// The depth of the deepest files.
pub fn Profile.deepest(self) -> Int { @depths.find_last_where(weight => weight > 0) else 0 }

fn Profile.mistake(self) -> Text? {
  claim if result is none { @is_valid() }

  size_limits = @sizes.map(class => Int(class.up_to.bytes))
  lifetime_limits = @lifetimes.map(class => Int(class.up_to.seconds))
  if @files == 0 { return "files must be at least 1" }
  if not @sizes.any(class => class.weight > 0) { return "sizes needs a weight above 0" }
  if not @lifetimes.any(class => class.weight > 0) { return "lifetimes needs a weight above 0" }
  if not @depths.any(weight => weight > 0) { return "depths needs a weight above 0" }
  if not is_rising(size_limits) { return "each of sizes must be larger than the one before" }
  if not is_rising(lifetime_limits) {
    return "each of lifetimes must be longer than the one before"
  }

  if lifetime_limits.any(limit => not 1 <= limit <= max_lifetime) {
    return "lifetimes must be from 1s to 100y"
  }

  if @deepest() > max_depth { return "depths can't go below {max_depth} levels of folders" }
  if @folders < @deepest() {
    return "folders must be at least {@deepest()}, to reach every depth"
  }

  if @folders > 0 and @deepest() == 0 { return "folders must be 0 if every file is at the top" }
  if @holes.files > @files { return "holes.files can't be more than files" }
  if not is_whole_blocks(@holes.piece) { return "holes.piece must be a multiple of 4K" }
  if @activity.create == 0 { return "activity.create must be at least 1" }

  rewrites = try @rewrites
  if rewrites.interval.seconds == 0 { return "rewrites.every must be at least 1s" }
  if not 1 <= rewrites.files <= @files { return "rewrites.files must be from 1 to files" }
  if not is_whole_blocks(rewrites.piece) { return "rewrites.piece must be a multiple of 4K" }
  none
}

fn is_whole_blocks(size: WrittenSize) -> Bool { size.bytes > 0 and size.bytes % block_size == 0 }

fn is_rising(limits: [Int]) -> Bool {
  for at in 1..limits.size {
    if limits[at - 1] >= limits[at] { return false }
  }

  true
}

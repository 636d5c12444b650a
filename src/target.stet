// The target population: a profile's weights, turned into exact numbers of files.
import ./contents { HolePattern }
import ./profile { Activity, Count, Holes, InvalidProfile, Profile, block_size }
import ./units { ByteCount }

pub data Allowance { bytes: ByteCount, entries: Count }

// Both ends are included.
pub data Range { low: Int, high: Int } where 0 <= low <= high

// A size class and a lifetime class, by their positions. Files are counted by the pair, because
// otherwise the long-lived ones would in time grow into all of the largest sizes.
pub data Class { size: Size, lifetime: Size }

pub data Target {
  allowance: Allowance,
  files: Count,
  sizes: List<Range>,
  lifetimes: List<Range>,
  files_by_class: List<List<Count>>,  // by size, and then by lifetime
  files_by_depth: List<Count>,
  folders_by_depth: List<Count>,  // by the depth of the files in them, so the top is 1 at depth 0
  holes: Holes,
  hard_links: Count,
  symlinks: Count,
  activity: Activity,
}

pub fn Target.files_in(self, class: Class) -> Count { @files_by_class[class.size][class.lifetime] }

pub fn Target.files_by_size(self) -> List<Count> { @files_by_class.map(row => Count(row.sum())) }

pub fn Target.files_by_lifetime(self) -> List<Count> {
  List.filled_by(@lifetimes.size, at => Count(@files_by_class.sum(row => Int(row[at]))))
}

// The top of the tree isn't counted.
pub fn Target.folders(self) -> Count { @folders_by_depth[1..].sum() }

pub fn Target.hole_pattern(self) -> HolePattern {
  HolePattern { piece: @holes.piece.bytes, percent: @holes.percent }
}

pub fn Target.size_class(self, size: ByteCount) -> Size {
  @sizes.find_where(range => size <= range.high) else panic("sizes are drawn from the classes")
}

pub fn of(wanted: Profile) -> Target {
  sizes = ranges(0, wanted.sizes.map(class => Int(class.up_to.bytes)))
  files_by_size = apportion(wanted.files, wanted.sizes.map(class => class.weight))
  files_by_lifetime = apportion(wanted.files, wanted.lifetimes.map(class => class.weight))
  depths = wanted.depths[..wanted.deepest() + 1]
  allowance = Allowance { bytes: wanted.allowance.bytes.bytes, entries: wanted.allowance.entries }

  // This makes sure that there's always a next operation: a file can be made, or one can expire.
  largest = files_by_size.find_last_where(files => files > 0) else panic("a profile has files")
  least_bytes = wanted.folders * block_size + sizes[largest].low.round_up(block_size)
  if allowance.entries <= wanted.folders or allowance.bytes < least_bytes {
    fail InvalidProfile {
      reason: "the allowance must hold the folders and a file of the largest class: "
        + "{wanted.folders + 1} entries and {least_bytes} bytes",
    }
  }

  Target {
    allowance,
    files: wanted.files,
    sizes,
    lifetimes: ranges(1, wanted.lifetimes.map(class => Int(class.up_to.seconds))),
    files_by_class: cross(files_by_size, files_by_lifetime),
    files_by_depth: apportion(wanted.files, depths),
    folders_by_depth: spread_folders(wanted.folders, depths),
    holes: wanted.holes,
    hard_links: wanted.links.hard,
    symlinks: wanted.links.symbolic,
    activity: wanted.activity,
  }
}

fn ranges(lowest: Int, limits: [Int]) -> List<Range> {
  List.filled_by(limits.size, at => Range {
    low: if at == 0 { lowest } else { limits[at - 1] + 1 },
    high: limits[at],
  })
}

// Shares `total` out in proportion to the weights. It rounds the running total, and not each share,
// so that the shares add up.
fn apportion(total: Count, weights: [Count]) -> List<Count> {
  require total == 0 or weights.sum() > 0
  claim result.size == weights.size and result.sum() == total
  claim every at in 0..weights.size {
    if weights[at] == 0 { result[at] == 0 }
  }

  if total == 0 { return List.filled(weights.size, 0) }
  whole = weights.sum()
  var shares = List<Count>(), carry = 0
  for at, weight in weights {
    invariant 0 <= carry < whole and shares.sum() * whole + carry == total * weights[..at].sum()

    due = total * weight + carry
    shares.push(due / whole)
    carry = due % whole
  }

  shares
}

// Makes a table whose rows and columns have these totals, with each row in about the same
// proportions.
pub fn cross(rows: [Count], columns: [Count]) -> List<List<Count>> {
  var left = copy columns, table = List<List<Count>>()
  for total in rows {
    row = apportion(total, left)
    for at, share in row { left[at] -= share }
    table.push(row)
  }

  table
}

// Every depth gets one folder, so that the deepest can be reached. The rest follow the files.
fn spread_folders(folders: Count, depths: [Count]) -> List<Count> {
  below_top = depths[1..]
  var counts: List<Count> = [1]
  for share in apportion(folders - below_top.size, below_top) { counts.push(share + 1) }
  counts
}

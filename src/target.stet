// The target population: a profile's weights, turned into exact numbers of files.
import ./contents { HolePattern }
import ./profile { Activity, Count, Holes, InvalidProfile, Profile, Rewrites, block_size }
import ./units { ByteCount }

pub data Allowance { bytes: ByteCount, entries: Count }

// Both ends are included.
pub data Range { low: Int, high: Int } where 0 <= low <= high

// A size class and a lifetime class, by their positions. Files are counted by the pair, because
// otherwise the long-lived ones would in time grow into all of the largest sizes.
pub data Class { size: Size, lifetime: Size }

pub data Target {
  allowance: Allowance,
  files: Count,
  sizes: List<Range>,
  lifetimes: List<Range>,
  files_by_class: List<List<Count>>,  // by size, and then by lifetime
  files_by_depth: List<Count>,
  folders_by_depth: List<Count>,  // by the depth of the files in them, so the top is 1 at depth 0
  holes: Holes,
  hard_links: Count,
  symlinks: Count,
  activity: Activity,
  rewrites: Rewrites? = none,
}

pub fn Target.files_in(self, class: Class) -> Count { @files_by_class[class.size][class.lifetime] }

pub fn Target.files_by_size(self) -> List<Count> {
  claim result == row_totals(@files_by_class)

  @files_by_class.map(row => Count(row.sum()))
}

pub fn Target.files_by_lifetime(self) -> List<Count> {
  claim if @is_well_formed() {
    result == range_list(0, @lifetimes.size).map(at => column_total(@files_by_class, at))
  }

  claim if @is_well_formed() { result.sum() == @files }

  proof if @is_well_formed() { columns_add_up(@files_by_class, @lifetimes.size) }
  List.filled_by(@lifetimes.size, at => Count(@files_by_class.sum(row => Int(row[at]))))
}

// The top of the tree isn't counted.
pub fn Target.folders(self) -> Count { @folders_by_depth[1..].sum() }

pub fn Target.hole_pattern(self) -> HolePattern {
  HolePattern { piece: @holes.piece.bytes, percent: @holes.percent }
}

pub fn Target.size_class(self, size: ByteCount) -> Size {
  claim result < @sizes.size
  claim if are_rising(@sizes) {
    every at, range in @sizes { (range.low <= size <= range.high) == (at == result) }
  }

  @sizes.find_where(range => size <= range.high) else panic("sizes are drawn from the classes")
}

// Whether the classes rise, and each way of counting the files has all of them.
pub spec fn Target.is_well_formed(self) -> Bool {
  are_rising(@sizes)
    and @files > 0
    and @files_by_class.size == @sizes.size
    and (every row in @files_by_class { row.size == @lifetimes.size })
    and row_totals(@files_by_class).sum() == @files
    and @files_by_depth.sum() == @files
    and @folders_by_depth.size == @files_by_depth.size
    and @folders_by_depth.first() == 1
    and @holes.files <= @files
    and @holes.piece.bytes > 0
}

pub spec fn are_rising(sizes: [Range]) -> Bool {
  every at, range in sizes {
    range.low == (if at == 0 { 0 } else { sizes[at - 1].high + 1 })
      and range.high <= units.max_bytes
      and every later in at + 1..sizes.size { range.high < sizes[later].low }
  }
}

pub spec fn row_totals(table: [List<Count>]) -> [Int] { table.map(row => row.sum()) }

pub spec fn column_total(table: [List<Count>], at: Int) -> Int {
  table.sum(row => row.get(at) else 0)
}

// Whether the allowance holds the folders and any one of the files.
pub spec fn Target.has_room_for_a_file(self) -> Bool {
  folders = @folders_by_depth.sum() - 1
  folders < @allowance.entries and every at, sizes in @sizes {
    (row_totals(@files_by_class).get(at) else 0) == 0
      or folders * block_size + in_blocks(sizes.low) <= @allowance.bytes
  }
}

// What a file of this size takes from the allowance.
pub spec fn in_blocks(size: Int) -> Int { (size + block_size - 1) / block_size * block_size }

pub fn of(wanted: Profile) -> Target {
  claim if succeeds and wanted.is_valid() { result.is_well_formed() }
  claim if succeeds and wanted.is_valid() { result.has_room_for_a_file() }

  sizes = ranges(0, wanted.sizes.map(class => Int(class.up_to.bytes)))
  files_by_size = apportion(wanted.files, wanted.sizes.map(class => class.weight))
  files_by_lifetime = apportion(wanted.files, wanted.lifetimes.map(class => class.weight))
  depths = wanted.depths[..wanted.deepest() + 1]
  allowance = Allowance { bytes: wanted.allowance.bytes.bytes, entries: wanted.allowance.entries }

  // This makes sure that there's always a next operation: a file can be made, or one can expire.
  largest = files_by_size.find_last_where(files => files > 0) else panic("a profile has files")
  least_bytes = wanted.folders * block_size + sizes[largest].low.round_up(block_size)
  if allowance.entries <= wanted.folders or allowance.bytes < least_bytes {
    fail InvalidProfile {
      reason: "the allowance must hold the folders and a file of the largest class: "
        + "{wanted.folders + 1} entries and {least_bytes} bytes",
    }
  }

  Target {
    allowance,
    files: wanted.files,
    sizes,
    lifetimes: ranges(1, wanted.lifetimes.map(class => Int(class.up_to.seconds))),
    files_by_class: cross(files_by_size, files_by_lifetime),
    files_by_depth: apportion(wanted.files, depths),
    folders_by_depth: spread_folders(wanted.folders, depths),
    holes: wanted.holes,
    hard_links: wanted.links.hard,
    symlinks: wanted.links.symbolic,
    activity: wanted.activity,
    rewrites: wanted.rewrites,
  }
}

fn ranges(lowest: Int, limits: [Int]) -> List<Range> {
  claim result.size == limits.size
  claim every at, range in result {
    range.high == limits[at] and range.low == if at == 0 { lowest } else { limits[at - 1] + 1 }
  }

  claim every at, range in result {
    every later in at + 1..result.size { range.high < result[later].low }
  }

  List.filled_by(limits.size, at => Range {
    low: if at == 0 { lowest } else { limits[at - 1] + 1 },
    high: limits[at],
  })
}

// Whether `share` is less than one away from `weight` parts in `whole` of the total.
pub spec fn is_share(share: Int, total: Int, weight: Int, whole: Int) -> Bool {
  -whole < share * whole - total * weight < whole
}

// Shares `total` out in proportion to the weights. It rounds the running total, and not each share,
// so that the shares add up.
fn apportion(total: Count, weights: [Count]) -> List<Count> {
  require total == 0 or weights.sum() > 0
  claim result.size == weights.size and result.sum() == total
  claim every at in 0..weights.size {
    if weights[at] == 0 { result[at] == 0 }
  }

  claim every at, weight in weights {
    total == 0 or is_share(result[at], total, weight, weights.sum())
  }

  if total == 0 { return List.filled(weights.size, 0) }
  whole = weights.sum()
  var shares = List<Count>(), carry = 0
  for at, weight in weights {
    invariant 0 <= carry < whole and shares.sum() * whole + carry == total * weights[..at].sum()
    invariant shares.size == at
      and every i, share in shares { is_share(share, total, weights[i], whole) }

    due = total * weight + carry
    shares.push(due / whole)
    carry = due % whole
  }

  shares
}

// Makes a table whose rows and columns have these totals, with each row in about the same
// proportions.
pub fn cross(rows: [Count], columns: [Count]) -> List<List<Count>> {
  claim result.size == rows.size
  claim every at, row in result { row.size == columns.size and row.sum() == rows[at] }
  claim if rows.sum() == columns.sum() {
    every at, total in columns { column_total(result, at) == total }
  }

  var left = copy columns, table = List<List<Count>>()
  for done, total in rows {
    invariant left.sum() == columns.sum() - rows[..done].sum()
    invariant every at, column in columns { column_total(table, at) + left[at] == column }

    row = apportion(total, left)
    spec before = left
    for at, share in row {
      invariant left.size == before.size and left.sum() == before.sum() - row[..at].sum()

      left[at] -= share
    }

    table.push(row)
  }

  table
}

// Every depth gets one folder, so that the deepest can be reached. The rest follow the files.
fn spread_folders(folders: Count, depths: [Count]) -> List<Count> {
  claim result.size == depths.size and result.first() == 1 and result.sum() == folders + 1

  below_top = depths[1..]
  var counts: List<Count> = [1]
  for share in apportion(folders - below_top.size, below_top) { counts.push(share + 1) }
  counts
}

proof fn columns_add_up(table: [List<Count>], width: Int) {
  require width >= 0, every row in table { row.size == width }
  claim range_list(0, width).sum(at => column_total(table, at)) == row_totals(table).sum()

  row = table.last() else return
  above = table[..table.size - 1]
  columns_add_up(above, width)
  prove every at in 0..width {
    column_total(table, at) == column_total(above, at) + (row.get(at) else 0)
  }

  prove range_list(0, width).map(at => row.get(at) else 0) == row
}

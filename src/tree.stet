// Carries out steps on the real tree. Files aren't synced here, since that's done once for a batch.
// An `io.Folder` follows no link and can't be left, so no step can reach outside the tree.
import file_details
import io
import system { FileTime }
import ./comparison
import ./contents { Recipe, byte_at }
import ./differences { Problem }
import ./drive
import ./inventory { File }
import ./recovery { Scope }
import ./sectors { Unsynced, sector_size }
import ./steps { Step }
import ./units { ByteCount, Seconds }

// The date at which the simulated clock starts, 2015-01-01, in seconds since 1970.
const clock_start = 1_420_070_400

pub fn perform(tree: io.Folder, step: Step) {
  // Only a check reads a file's bytes, so a read that goes wrong is always compared and reported.
  claim never uses Disk.read_at

  // The claims on writing cover the whole of each new file, growth and piece.
  claim if succeeds {
    match step {
      :create(_, file) | :copy_file(_, _, file) => write_data(_, file.recipe, 0) returned _
      :grow(_, old_size, file) => write_data(_, file.recipe, old_size) returned _
      :rewrite(_, piece, _) => write_data(_, piece.recipe(), piece.offset) returned _
      else => true
    }
  }

  match step {
    // This is durable, or a power cut could lose the folder along with an old file moved into it.
    :make_folder(path) => tree.make_folders(path)
    // A copy's source has just been read in full, and found to hold the bytes of this recipe.
    :create(path, file) | :copy_file(_, path, file) => write(tree.create_new(path, none), file, 0)
    :grow(path, old_size, file) => write(tree.open_to_write(path, create: false), file, old_size)
    :move(from, to) => tree.rename_new(from, to, durable: false)
    :rewrite(path, piece, modified) => {
      opened = tree.open_to_write(path, create: false)
      write_data(opened, piece.recipe(), piece.offset)
      close_with_date(opened, modified)
    }
    :hard_link(path, file_path) => file_details.make_hard_link_in(tree, file_path, path)
    :symlink(path, text) => file_details.make_symlink_below(tree, path, text)
    :remove(path) => tree.remove(path, durable: false)
    :remove_folder(path) => {
      tree.sync(path)  // Once it's gone, a move through it can't be synced, and could be undone.
      tree.remove(path, durable: false)
    }
  }
}

// Takes back any growth since the file was like this. One that's too short is left for a check.
pub fn cut_back(tree: io.Folder, path: Str, file: File) {
  claim before io.File.resize(_, size) {
    size == file.recipe.size and any io.File.size(_) returned had { had >= size }
  }

  claim io.File.write_at never called

  opened = tree.open_to_write(path, create: false)
  if opened.size() < file.recipe.size { return }
  opened.resize(file.recipe.size)
  finish(opened, file)
}

// Takes back an unfinished batch's rewrites since the file was like this. A sector that holds
// anything else is left as it is. Returns the first such fault, or a failed read, since a later
// check might not meet it again. A check of the whole tree has just read all of the file. After a
// narrower one, each piece is fetched first, or Linux would take the small reads as a sign to read
// far past it.
pub fn restore_sectors(
  tree: io.Folder,
  path: Str,
  file: File,
  unsynced: Unsynced,
  scope: Scope,
) -> Problem? {
  // It writes only the file's old bytes, over a sector that it has just read as a rewrite's.
  claim before io.File.write_at(_, offset, chunk) {
    last io.File.read_exact(_, start, size) returned some(sector)
      and start <= offset
      and offset + chunk.size <= start + size
      and unsynced.has_written(start, sector)
      and every at in 0..chunk.size { chunk[at] == byte_at(file.recipe, offset + at) }
  }

  claim io.File.resize never called

  opened = tree.open_to_write(path, create: false)
  var problem: Problem? = none
  for start, _ in unsynced.keys {
    piece_end = min(start + unsynced.piece, file.recipe.size)
    if scope is :reach and file_details.metadata_in(tree, path) is some(found) {
      drive.bypass_cache(opened, found, start, min(piece_end, found.size)) catch e {
        return :unreadable(e.reason)
      }
    }

    for offset in start..piece_end by sector_size {
      end = min(offset + sector_size, file.recipe.size)
      answer = opened.read_exact(offset, end - offset) catch e { return :unreadable(e.reason) }
      sector = answer else break
      if unsynced.wrote(offset, sector) {
        write_data(opened, Recipe { ..file.recipe, size: end }, offset)
      } else if problem is none
          and comparison.compare_sector(sector, offset, file.recipe, unsynced) is some(wrong) {
        problem = :wrong_bytes(wrong)
      }
    }
  }

  close_with_date(opened, file.modified)
  problem
}

fn write(take opened: io.File, file: File, start: ByteCount) {
  write_data(opened, file.recipe, start)
  finish(opened, file)
}

// Whether these offsets are all in the file, and none is in a hole.
spec fn is_data(recipe: Recipe, offset: Int, size: Int) -> Bool {
  0 <= offset
    and offset + size <= recipe.size
    and every at in 0..size { not recipe.is_hole(offset + at) }
}

// Whether everything but the holes has been written, from `start` up to `end`.
spec fn is_written(recipe: Recipe, start: ByteCount, end: Int) -> Bool {
  every at in start..min(end, recipe.size) {
    recipe.is_hole(at)
      or any io.File.write_at(_, offset, chunk) returned _ { offset <= at < offset + chunk.size }
  }
}

fn write_data(opened: io.File, recipe: Recipe, start: ByteCount) {
  claim never uses files except [io.File.write_at]
  claim before io.File.write_at(_, offset, chunk) {
    offset >= start
      and is_data(recipe, offset, chunk.size)
      and every at in 0..chunk.size { chunk[at] == byte_at(recipe, offset + at) }
  }

  claim if succeeds { is_written(recipe, start, recipe.size) }

  var offset = start, chunk = List<u8>()
  while offset < recipe.size {
    recipe.read_chunk(offset, edit chunk)
    if not recipe.is_hole(offset) { opened.write_at(offset, chunk) }
    offset += chunk.size
  }
}

fn finish(take opened: io.File, file: File) {
  if file.recipe.holes is not none { opened.resize(file.recipe.size) }  // It may end in a hole.
  close_with_date(opened, file.modified)
}

fn close_with_date(take opened: io.File, modified: Seconds) {
  time = FileTime.from_seconds(clock_start + modified)
  file_details.set_metadata(opened, modified: time, accessed: time)
  opened.close()
}

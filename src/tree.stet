// Carries out steps on the real tree. Files aren't synced here, since that's done once for a batch.
// An `io.Folder` follows no link and can't be left, so no step can reach outside the tree.
import file_details
import io
import system { FileTime }
import ./contents { Recipe }
import ./inventory { File }
import ./steps { Step }
import ./units { ByteCount }

// The date at which the simulated clock starts, 2015-01-01, in seconds since 1970.
const clock_start = 1_420_070_400

pub fn perform(tree: io.Folder, step: Step) {
  match step {
    // This is durable, or a power cut could lose the folder along with an old file moved into it.
    :make_folder(path) => tree.make_folders(path)
    :create(path, file) => write(tree.create_new(path, none), file, 0)
    :copy_file(from, to, file) => {
      source = tree.open(from)
      duplicate = tree.create_new(to, none)
      copy_data(source, duplicate, file.recipe)
      finish(duplicate, file)
    }
    :grow(path, old_size, file) => write(tree.open_to_write(path, create: false), file, old_size)
    :move(from, to) => tree.rename_new(from, to, durable: false)
    :hard_link(path, file_path) => file_details.make_hard_link_in(tree, file_path, path)
    :symlink(path, text) => file_details.make_symlink_below(tree, path, text)
    :remove(path) => tree.remove(path, durable: false)
    :remove_folder(path) => {
      tree.sync(path)  // Once it's gone, a move through it can't be synced, and could be undone.
      tree.remove(path, durable: false)
    }
  }
}

// Takes back any growth since the file was like this. One that's too short is left for a check.
pub fn cut_back(tree: io.Folder, path: Str, file: File) {
  opened = tree.open_to_write(path, create: false)
  if opened.size() < file.recipe.size { return }
  opened.resize(file.recipe.size)
  finish(opened, file)
}

fn write(take opened: io.File, file: File, start: ByteCount) {
  file.recipe.each_chunk(start, (offset, chunk) => {
    if not file.recipe.is_hole(offset) { opened.write_at(offset, chunk) }
  })

  finish(opened, file)
}

// This reads the source as a real copy would, and leaves the same holes.
fn copy_data(source: io.File, duplicate: io.File, recipe: Recipe) {
  var offset = 0
  while offset < recipe.size {
    size = recipe.chunk_size(offset)
    if not recipe.is_hole(offset) {
      duplicate.write_at(offset, source.read_exact(offset, size) else fail source.error(:changed))
    }

    offset += size
  }
}

fn finish(take opened: io.File, file: File) {
  if file.recipe.holes is not none { opened.resize(file.recipe.size) }  // It may end in a hole.
  time = FileTime.from_seconds(clock_start + file.modified)
  file_details.set_metadata(opened, modified: time, accessed: time)
  opened.close()
}

// Checks what an operation is about to use, so that it neither destroys damage nor spreads it.
import file_details
import io
import ./audit
import ./comparison { Part, compare_part, is_past_cache, was_read_as }
import ./contents { Piece, Recipe }
import ./differences { Difference, Problem }
import ./inspection { Extent, check_unused, inspect, was_seen_intact }
import ./inventory { Entry, Id, Inventory }
import ./model { Action, Operation }
import ./page_cache { PageCache }
import ./steps

// The entries that an operation uses, which may include the top of the tree. They're checked just
// before it, and they make up the reach of a batch.
pub fn entries_used(action: Action) -> List<Id> {
  match action {
    :add(Entry { kind: :hard_link(file), folder, .. }) | :move(file, folder) => [file, folder]
    :add(entry) => [entry.folder]
    :copy_file(source, entry) => [source, entry.folder]
    :grow(id, _) | :rewrite(id, _) | :remove(id) => [id]
  }
}

// A deletion or a copy reads every byte of its file, and a rewrite reads those that it will write
// over. The tree was last synced after operation `synced`.
pub fn check_operands(
  top: io.Folder,
  expected: Inventory,
  operation: Operation,
  synced: Id,
) -> List<Difference> {
  claim never uses files except [files.read, PageCache.evict]
  claim if result.is_empty() and operation.action is :remove(id) | :copy_file(id, _) {
    was_seen_intact(top, expected, id, :contents)
  }

  claim if result.is_empty() and operation.action is :rewrite(id, piece) {
    was_piece_seen_intact(top, expected, id, piece)
  }

  // Only a file that was made after that sync may come from memory.
  claim before io.File.read_exact(file, at, count) {
    is_past_cache(file, at, at + count)
      or operation.action is :remove(id) | :copy_file(id, _) | :rewrite(id, _) and id > synced
  }

  claim if result.is_empty()
      and operation.action is :grow(id, _)
        | :move(id, _)
        | :add(Entry { kind: :hard_link(id), .. }) {
    was_seen_intact(top, expected, id, :metadata)
  }

  claim if result.is_empty() {
    every id in entries_used(operation.action) { was_seen_intact(top, expected, id, :metadata) }
  }

  if operation.action is :rewrite(file, piece) {
    return check_piece(top, expected, file, piece, all_of(file, synced))
  }

  // A file's hard links are deleted before it is.
  link_count: Int? = if operation.action is :remove(_) { 1 } else { none }
  used = entries_used(operation.action)
  var found = List<Difference>()
  for at, id in used {
    invariant if found.is_empty() {
      every done in used[..at] {
        was_seen_intact(top, expected, done, extent_for(operation.action, done, synced))
      }
    }

    if id == inventory.top { continue }
    found.append(inspect(top, expected, id, extent_for(operation.action, id, synced), link_count))
  }

  if operation.action is :remove(id) and expected.entries[id].kind is :folder(_) {
    found.append(audit.find_strays(top, expected, id, []))
  }

  if found.is_empty() and steps.of(operation, expected).new_path() is some(path) {
    return check_unused(top, path)
  }

  found
}

// How much to check of one of the entries that an operation uses, unless that's a rewrite.
fn extent_for(action: Action, id: Id, synced: Id) -> Extent {
  if action is :remove(read_id) | :copy_file(read_id, _) and read_id == id {
    all_of(id, synced)
  } else {
    :metadata
  }
}

// A file that's newer than the last sync needn't be on the drive yet, and putting it there would
// cost a sync for each deletion. An older one has synced bytes, even if it has grown since.
fn all_of(id: Id, synced: Id) -> Extent {
  if id > synced { :cached_contents } else { :contents }
}

// Reads only the piece, unless something's wrong, and then the report covers the whole file. Unlike
// `comparison.check_parts`, it has no unfinished batch to allow for, so the kind and length count.
fn check_piece(
  top: io.Folder,
  expected: Inventory,
  id: Id,
  piece: Piece,
  extent: Extent,
) -> List<Difference> {
  claim if result.is_empty() { was_piece_seen_intact(top, expected, id, piece) }

  var found = inspect(top, expected, id, :metadata)
  if found.is_empty() {
    path = expected.path(id)
    problem = compare_piece(top, path, expected.file(id).recipe, piece, extent) catch e {
      :unreadable(e.reason)
    }

    found.push(Difference { path, problem: problem else return [] })
  }

  differences.after_second_look(found, inspect(top, expected, id, extent))
}

fn compare_piece(
  top: io.Folder,
  path: Str,
  recipe: Recipe,
  piece: Piece,
  extent: Extent,
) -> Problem? {
  claim if succeeds and result is none {
    was_read_as(top.name_of(path), recipe, piece.offset, piece.end())
  }

  found = file_details.metadata_in(top, path) else return :missing
  part = Part { start: piece.offset, end: piece.end() }
  :wrong_bytes(
    try compare_part(top.open(path), found, recipe, part, from_drive: extent is :contents)
  )
}

// Whether a file has been seen with the right length, and the right bytes where this piece is.
pub spec fn was_piece_seen_intact(
  top: io.Folder,
  expected: Inventory,
  id: Id,
  piece: Piece,
) -> Bool {
  was_seen_intact(top, expected, id, :metadata)
    and expected.entries[id].kind is :file(file)
    and was_read_as(top.name_of(expected.path(id)), file.recipe, piece.offset, piece.end())
}

// Compares one entry with what's at its path. What can't be read is a difference like any other, so
// one bad sector doesn't hide the rest.
import file_details
import io
import system { FileKind }
import unix { Metadata }
import ./comparison { Part, compare_part, was_read_as }
import ./differences { Difference, Problem }
import ./inventory { Id, Inventory, Kind }
import ./sectors { Unsynced }

// `contents` come from the drive, and `cached_contents` may come from memory.
pub type Extent = metadata | cached_contents | contents

// Whether the disk has been asked about an entry, and has given the answers that it should. The top
// of the tree isn't an entry.
pub spec fn was_seen_intact(top: io.Folder, expected: Inventory, id: Id, extent: Extent) -> Bool {
  path = expected.path(id)
  id == inventory.top or any file_details.metadata_in(_, asked) returned some(found) {
    asked == path and match expected.entries[id].kind {
      :folder(_) => found.kind is :folder
      :file(file) => found.kind is :file
        and found.size == file.recipe.size
        and (extent is :metadata
          or was_read_as(top.name_of(path), file.recipe, 0, file.recipe.size))
      :hard_link(file) => any file_details.metadata_in(_, other) returned some(original) {
        other == expected.path(file) and original.is_same_file(found)
      }
      :symlink(text) => any file_details.link_target_in(_, link) returned found_text {
        link == path and found_text == text.bytes
      }
    }
  }
}

// Whether a whole check has found an entry right. A file that an unfinished batch rewrites may
// differ from its recipe, so it's only known to have passed a comparison of all of it.
pub spec fn has_passed(top: io.Folder, expected: Inventory, id: Id, is_rewritten: Bool) -> Bool {
  if is_rewritten and expected.entries.get(id)?.kind is some(:file(file)) {
    was_seen_intact(top, expected, id, :metadata)
      and any comparison.diagnose(opened, recipe, start, _) returned none {
        opened.name == top.name_of(expected.path(id)) and recipe == file.recipe and start == 0
      }
  } else {
    was_seen_intact(top, expected, id, :contents)
  }
}

// A file's link count is only compared if one is given.
pub fn inspect(
  top: io.Folder,
  expected: Inventory,
  id: Id,
  extent: Extent,
  link_count: Int? = none,
  unsynced: read Unsynced? = none,
) -> List<Difference> {
  claim if result.is_empty() and unsynced is none { was_seen_intact(top, expected, id, extent) }
  claim if result.is_empty() and extent is :contents {
    has_passed(top, expected, id, unsynced is not none)
  }

  path = expected.path(id)
  var problems = List<Problem>()
  find_problems(top, expected, id, extent, link_count, unsynced, edit problems) catch e {
    problems.push(:unreadable(e.reason))
  }

  problems.map(problem => Difference { path, problem })
}

fn find_problems(
  top: io.Folder,
  expected: Inventory,
  id: Id,
  extent: Extent,
  link_count: Int?,
  unsynced: read Unsynced?,
  edit problems: List<Problem>,
) {
  claim if succeeds and problems.is_empty() and unsynced is none {
    was_seen_intact(top, expected, id, extent)
  }

  claim if succeeds and problems.is_empty() and extent is :contents {
    has_passed(top, expected, id, unsynced is not none)
  }

  path = expected.path(id)
  kind = expected.entries[id].kind
  found: Metadata = file_details.metadata_in(top, path) else return problems.push(:missing)
  if found.kind != on_disk(kind) { return problems.push(:wrong_kind(found.kind, on_disk(kind))) }
  match kind {
    :folder(_) => {}
    :file(file) => {
      if link_count is some(count) and found.links != count {
        problems.push(:wrong_link_count(found.links, count))
      }

      if found.size != file.recipe.size { problems.push(:wrong_size(found.size, file.recipe.size)) }
      if extent is :metadata { return }
      whole = Part { start: 0, end: min(found.size, file.recipe.size) }
      from_drive = extent is :contents
      if compare_part(top.open(path), found, file.recipe, whole, from_drive, unsynced)
          is some(wrong) {
        problems.push(:wrong_bytes(wrong))
      }
    }
    :hard_link(file) => {
      original = file_details.metadata_in(top, expected.path(file))
      if not (original?.is_same_file(found) else false) {
        problems.push(:not_linked_to(expected.path(file)))
      }
    }
    :symlink(text) => {
      found_text = file_details.link_target_in(top, path)
      if found_text != text.bytes {
        problems.push(:wrong_link_text(found_text.utf8_lossy(), text))
      }
    }
  }
}

table on_disk(kind: Kind) -> FileKind {
  :folder(_)                => :folder
  :file(_) or :hard_link(_) => :file
  :symlink(_)               => :link
}

// Checks these entries' kinds, lengths and where they lead, and reads no file.
pub fn check_entries(top: io.Folder, expected: Inventory, ids: [Id]) -> List<Difference> {
  ids.flat_map(id => inspect(top, expected, id, :metadata))
}

// Checks that nothing has this path.
pub fn check_unused(top: io.Folder, path: Str) -> List<Difference> {
  is_taken = (file_details.metadata_in(top, path) is not none) catch e {
    return [Difference { path, problem: :unreadable(e.reason) }]
  }

  if is_taken { [Difference { path, problem: :unexpected }] } else { [] }
}

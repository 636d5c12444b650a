// A run checks the whole tree before its first batch, unless it's asked to skip that. This module
// says when it does skip it, and what then has to stand in for that check.
import file_details
import io
import ./differences { Difference }
import ./inventory { Id, Inventory }
import ./lookahead { Clearance, Lookahead }
import ./model { Model }
import ./recovery { Scope }

// `unannounced` is a check that the run was asked to skip, and has to make after all.
pub table FirstCheck | undo_scope: Scope {
  announced          | :whole_tree
  unannounced        | :whole_tree
  skipped            | :reach
}

pub fn choose(top: io.Folder, expected: Inventory, is_asked_to_skip: Bool) -> FirstCheck
    fails Difference {
  if not is_asked_to_skip { return :announced }
  if lacks_all_top_names(top, expected) { :unannounced } else { :skipped }
}

// Whether there should be names at the top, and none of them is there, as in an empty mount point.
fn lacks_all_top_names(top: io.Folder, expected: Inventory) -> Bool fails Difference {
  claim never uses files except [files.read]

  var has_names = false
  for id, entry in expected.entries {
    if entry.folder != inventory.top { continue }
    path = entry.name(id)
    found = file_details.metadata_in(top, path) catch e {
      fail Difference { path, problem: :unreadable(e.reason) }
    }

    if found is not none { return false }
    has_names = true
  }

  has_names
}

// Whether the tree has passed a whole check in this run. Until it has, it may have damage from
// before, which a batch mustn't cover up, and in which the operations up to `begun_before` may have
// had a part, though they were undone.
pub type Standing = checked | unchecked(Lookahead, begun_before: Id)

// How far the next batch may go, at most to `last`.
pub fn Standing.clear(edit self, top: io.Folder, model: Model, last: Id) -> Clearance {
  match edit self {
    :checked => :up_to(last)
    :unchecked(scout, _) => scout.clear(top, model, last)
  }
}

// The last operation that a report's histories have to cover.
pub fn Standing.history_end(self, model: Model) -> Id {
  match self {
    :checked => model.operations
    :unchecked(_, begun_before) => max(model.operations, begun_before)
  }
}

// Deals with a batch that was cut short by a kill, a power cut or an error. Any part of it may be
// on the disk, so it's undone, and the run then does the same operations again. This file works out
// what the batch would have done.
//
// An undo can hide damage that looks like the batch's own work. It writes a lost file again if the
// batch would have deleted it, and restores a sector that holds just what a rewrite would have put
// there. So the tree is checked first, and README.md's limits say what that check can't tell.
part recovery/judging, recovery/undoing

import file_details
import io
import ./audit
import ./comparison { Part }
import ./differences { Difference }
import ./inspection
import ./inventory { Id, Inventory, Kind }
import ./model { Action, Model }
import ./names
import ./operands
import ./page_cache { PageCache }
import ./planner
import ./sectors { Unsynced }
import ./steps
import ./tree

// What the batch may have done to an entry from before it.
data Touched {
  id: Id,
  other_paths: List<Text> = [],  // where else it may be
  is_grown: Bool = false,
  is_deleted: Bool = false,
}

pub type Batch {
  touched: Map<Text, Touched> = Map(),  // by the entry's path before the batch
  subjects: Map<Id, Kind> = Map(),      // as they last were, so each file is at its longest
  // Every Touched's `other_paths`, in one set. An undo goes from a file to its paths, but a check
  // starts from a stray path, and can't search all the files for each one.
  all_other_paths: Set<Text> = Set(),
  new_paths: Set<Text> = Set(),  // of new files and links, and of drafts that undoing makes
  pub readonly new_folders: Set<Text> = Set(),  // parents first
  pub readonly rewritten: Map<Id, Unsynced> = Map(),  // of the files from before the batch
  reach: Set<Id> = Set(),  // the older entries that it uses, and the folders above them
}

// Works out what the operations after the model's, up to `begun`, would do.
pub fn Batch.plan_in_copy(done: Model, begun: Id) -> Batch {
  var ahead = copy done
  Batch.plan_by_advancing(done, edit ahead, begun)
}

// The same, with no copy made. `ahead` starts out equal to `done`, and takes those operations.
pub fn Batch.plan_by_advancing(done: Model, edit ahead: Model, begun: Id) -> Batch {
  var batch = Batch {}
  while ahead.operations < begun {
    operation = planner.next_operation(ahead)
    for id in operands.entries_used(operation.action) { batch.note_reach(done.inventory, id) }
    if operation.action is :rewrite(id, piece) {
      if id <= done.operations {
        batch.rewritten.get_or_insert(id, Unsynced(piece.size)).add(piece)
      }

      ahead.apply(operation)
      continue  // It changes no name, length or link count, so it mustn't explain one that's wrong.
    }

    new_path = steps.of(operation, ahead.inventory).new_path()
    subjects = steps.subjects(operation, ahead.inventory)
    batch.note_kinds(subjects, ahead.inventory)
    match operation.action {
      :grow(id, _) | :move(id, _) | :remove(id) if id <= done.operations => {
        batch.note_change(done.inventory, id, operation.action, new_path)
      }
      :add(entry) if entry.kind is :folder(_) => if new_path is some(path) {
        batch.new_folders.add(path)
      }
      else => if new_path is some(path) { batch.new_paths.add(path) }
    }

    ahead.apply(operation)
    batch.note_kinds(subjects, ahead.inventory)
  }

  batch
}

fn Batch.note_reach(edit self, before: Inventory, id: Id) {
  entry = before.entries.get(id) else return
  if not @reach.add(id) { return }
  @note_reach(before, entry.folder)
  if entry.kind is :hard_link(file) { @note_reach(before, file) }
}

// An entry isn't there before the operation that makes it, or after the one that deletes it.
fn Batch.note_kinds(edit self, ids: [Id], present: Inventory) {
  for id in ids {
    if present.entries.get(id) is some(entry) { @subjects[id] = entry.kind }
  }
}

fn Batch.note_change(edit self, before: Inventory, id: Id, action: Action, new_path: Text?) {
  home = before.path(id)
  if action is :remove(_) and before.entries[id].kind is :file(_) {
    @new_paths.add(draft_path(home))
  }

  edit touched = @touched.get_or_insert(home, Touched { id })
  if action is :grow(_, _) { touched.is_grown = true }
  if action is :remove(_) { touched.is_deleted = true }
  if new_path is some(moved_to) {
    for path in [moved_to, waiting_path(home)] {
      if path != home and @all_other_paths.add(path) { touched.other_paths.push(path) }
    }
  }
}

// A deleted file is written here, and gets its name back only once it's whole and durable.
fn draft_path(home: Str) -> Text { "{home}.draft" }

// A moved file waits at the top of the tree while the folders are put back. Making the old folders
// before the new ones are gone could exceed the allowance.
fn waiting_path(home: Str) -> Text { names.last_name(home) }

// Whether the batch, or an undo of it, makes, changes or deletes something at this path.
spec fn Batch.has_path(self, path: Str) -> Bool {
  @touched.has(path)
    or @new_paths.has(path)
    or @new_folders.has(path)
    or @all_other_paths.has(path)
    or any _, touched in @touched {
      any other in touched.other_paths { other == path }
    }
}

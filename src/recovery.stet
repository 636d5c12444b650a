// Deals with a batch that was cut short by a kill, a power cut or an error. Any part of it may be
// on the disk, so it's undone, and the run then does the same operations again.
//
// An undo can hide damage that looks like the batch's own work. It writes a lost file again if the
// batch would have deleted it, and restores a sector that holds just what a rewrite would have put
// there. So the tree is checked first, and README.md's limits say what that check can't tell.
part recovery/undoing

import file_details
import io
import ./audit
import ./comparison { Part }
import ./differences { Difference }
import ./inspection
import ./inventory { Id, Inventory, Kind }
import ./model { Action, Model }
import ./names
import ./operands
import ./page_cache { PageCache }
import ./planner
import ./sectors { Unsynced }
import ./steps
import ./tree

// What the batch may have done to an entry from before it.
data Touched {
  id: Id,
  other_paths: List<Text> = [],  // where else it may be
  is_grown: Bool = false,
  is_deleted: Bool = false,
}

pub type Batch {
  touched: Map<Text, Touched> = Map(),  // by the entry's path before the batch
  subjects: Map<Id, Kind> = Map(),      // as they last were, so each file is at its longest
  // Every Touched's `other_paths`, in one set. An undo goes from a file to its paths, but a check
  // starts from a stray path, and can't search all the files for each one.
  all_other_paths: Set<Text> = Set(),
  new_paths: Set<Text> = Set(),  // of new files and links, and of drafts that undoing makes
  pub readonly new_folders: Set<Text> = Set(),  // parents first
  pub readonly rewritten: Map<Id, Unsynced> = Map(),  // of the files from before the batch
  reach: Set<Id> = Set(),  // the older entries that it uses, and the folders above them
}

// Works out what the operations after the model's, up to `begun`, would do.
pub fn Batch.plan_in_copy(done: Model, begun: Id) -> Batch {
  var ahead = copy done
  Batch.plan_by_advancing(done, edit ahead, begun)
}

// The same, with no copy made. `ahead` starts out equal to `done`, and takes those operations.
pub fn Batch.plan_by_advancing(done: Model, edit ahead: Model, begun: Id) -> Batch {
  var batch = Batch {}
  while ahead.operations < begun {
    operation = planner.next_operation(ahead)
    for id in operands.entries_used(operation.action) { batch.note_reach(done.inventory, id) }
    if operation.action is :rewrite(id, piece) {
      if id <= done.operations {
        batch.rewritten.get_or_insert(id, Unsynced(piece.size)).add(piece)
      }

      ahead.apply(operation)
      continue  // It changes no name, length or link count, so it mustn't explain one that's wrong.
    }

    new_path = steps.of(operation, ahead.inventory).new_path()
    subjects = steps.subjects(operation, ahead.inventory)
    batch.note_kinds(subjects, ahead.inventory)
    match operation.action {
      :grow(id, _) | :move(id, _) | :remove(id) if id <= done.operations => {
        batch.note_change(done.inventory, id, operation.action, new_path)
      }
      :add(entry) if entry.kind is :folder(_) => if new_path is some(path) {
        batch.new_folders.add(path)
      }
      else => if new_path is some(path) { batch.new_paths.add(path) }
    }

    ahead.apply(operation)
    batch.note_kinds(subjects, ahead.inventory)
  }

  batch
}

fn Batch.note_reach(edit self, before: Inventory, id: Id) {
  entry = before.entries.get(id) else return
  if not @reach.add(id) { return }
  @note_reach(before, entry.folder)
  if entry.kind is :hard_link(file) { @note_reach(before, file) }
}

// An entry isn't there before the operation that makes it, or after the one that deletes it.
fn Batch.note_kinds(edit self, ids: [Id], present: Inventory) {
  for id in ids {
    if present.entries.get(id) is some(entry) { @subjects[id] = entry.kind }
  }
}

fn Batch.note_change(edit self, before: Inventory, id: Id, action: Action, new_path: Text?) {
  home = before.path(id)
  if action is :remove(_) and before.entries[id].kind is :file(_) {
    @new_paths.add(draft_path(home))
  }

  edit touched = @touched.get_or_insert(home, Touched { id })
  if action is :grow(_, _) { touched.is_grown = true }
  if action is :remove(_) { touched.is_deleted = true }
  if new_path is some(moved_to) {
    for path in [moved_to, waiting_path(home)] {
      if path != home and @all_other_paths.add(path) { touched.other_paths.push(path) }
    }
  }
}

// A deleted file is written here, and gets its name back only once it's whole and durable.
fn draft_path(home: Str) -> Text { "{home}.draft" }

// A moved file waits at the top of the tree while the folders are put back. Making the old folders
// before the new ones are gone could exceed the allowance.
fn waiting_path(home: Str) -> Text { names.last_name(home) }

// Whether the batch, or an undo of it, makes, changes or deletes something at this path.
spec fn Batch.has_path(self, path: Str) -> Bool {
  @touched.has(path)
    or @new_paths.has(path)
    or @new_folders.has(path)
    or @all_other_paths.has(path)
    or any _, touched in @touched {
      any other in touched.other_paths { other == path }
    }
}

// Looks at what the batch would use, and at each name that it or its undo would give.
pub fn Batch.check_unbegun(self, top: io.Folder, before: Inventory) -> List<Difference> {
  unused = @new_folders.keys() + @new_paths.keys() + @all_other_paths.keys()
  inspection.check_entries(top, before, @reach.keys())
    + unused.flat_map(path => inspection.check_unused(top, path))
}

// How much is checked before an undo.
pub type Scope = whole_tree | reach

// This much of a file is enough to tell that it's someone else's.
const sample_size = 4096

// Checks all that an undo would change or rely on. Of the files' bytes, that's only the pieces that
// the batch rewrote, and a sample of each file that it grew. The names in its folders show up a
// tree that isn't this one.
pub fn Batch.check_reach(self, top: io.Folder, before: Inventory) -> List<Difference> {
  claim never uses files except [files.read, PageCache.evict]

  var found = inspection.check_entries(top, before, @reach.keys())
    + audit.find_strays_among(top, before, @reach)
  for id in @reach {
    path = before.path(id)
    wrong = @check_changed(top, before, id, path, :reach) catch e {
      found.push_unique(Difference { path, problem: :unreadable(e.reason) })
      continue
    }

    found.append(wrong)
  }

  found.sort_by(difference => difference.path[..])
  found
}

// Compares an older file, which is now at `path`, if an undo would write in it or cut it.
fn Batch.check_changed(
  self,
  top: io.Folder,
  before: Inventory,
  id: Id,
  path: Str,
  scope: Scope,
) -> List<Difference> {
  var parts = List<Part>()
  if @rewritten.get(id) is some(unsynced) {
    for start, _ in unsynced.keys { parts.push(Part { start, end: start + unsynced.piece }) }
  }

  if @touched.get(before.path(id))?.is_grown else false {
    start = before.file(id).recipe.first_data()
    parts.push(Part { start, end: start + sample_size })
  }

  if parts.is_empty() { return [] }
  if scope is :whole_tree { return @check_whole(top, before, id, path) }
  comparison.check_parts(top, path, before.file(id).recipe, parts, @rewritten.get(id))
}

fn Batch.check_whole(
  self,
  top: io.Folder,
  before: Inventory,
  id: Id,
  path: Str,
) -> List<Difference> {
  recipe = before.file(id).recipe
  comparison.check_parts(
    top,
    path,
    recipe,
    [Part { start: 0, end: recipe.size }],
    @rewritten.get(id),
  )
}

// Looks at the disk to see whether the batch accounts for a difference from the tree as it was
// before, and returns any damage. If the difference shows an older file that's away from its own
// name, and that an undo would change, this reads that file.
pub fn Batch.investigate(
  self,
  top: io.Folder,
  before: Inventory,
  difference: Difference,
  scope: Scope = :whole_tree,
) -> Difference? {
  // So wrong bytes are never let off, whatever a second read would find.
  claim if succeeds and result is none { Batch.explains(_, _, difference) returned true }

  if not @explains(top, difference) { return difference }
  path = difference.path
  id = names.subject_of(path) else panic("each of a batch's names has an id")
  wrong: List<Difference> = match difference.problem {
    :unexpected if @all_other_paths.has(path) => @check_changed(top, before, id, path, scope)
    // The undo removes this link, and there's no file left to show that it's wear's own.
    :not_linked_to(home) if @touched.has(path) and not @is_anywhere(top, home) =>
      @check_whole(top, before, id, path)
    else => []
  }

  try wrong.first()
}

// Whether a file that the batch touches is at home, or anywhere that it may have been moved.
fn Batch.is_anywhere(self, top: io.Folder, home: Text) -> Bool {
  exists(top, home) or @touched[home].other_paths.any(other => exists(top, other))
}

// Whether the batch's changes to names and lengths account for a difference.
fn Batch.explains(self, top: io.Folder, difference: Difference) -> Bool {
  claim if difference.problem is :wrong_bytes(_)
      | :unreadable(_)
      | :wrong_kind(_, _)
      | :wrong_link_text(_, _) {
    succeeds and not result
  }

  // Nor does it explain a file that has shrunk, or any change to a name that it didn't touch.
  claim if difference.problem is :wrong_size(found, expected) and found < expected {
    succeeds and not result
  }

  claim if difference.problem is :unexpected | :missing | :wrong_size(_, _)
      and not @has_path(difference.path) {
    succeeds and not result
  }

  path = difference.path
  match difference.problem {
    :unexpected => (@new_paths.has(path) or @new_folders.has(path) or @all_other_paths.has(path))
      and @could_have_left(top, path)
    :missing => {
      touched = @touched.get(path) else return false
      touched.is_deleted or touched.other_paths.any(other => exists(top, other))
    }
    :wrong_size(found, expected) =>
      found > expected and @touched.has(path) and @could_have_left(top, path)
    :wrong_link_count(_, _) => names.subject_of(path) is some(id) and @subjects.has(id)
    :not_linked_to(home) => {
      touched = @touched.get(home) else return false
      ([home] + touched.other_paths).all(place => not is_another_file(top, place, path))
    }
    :unreadable(_) | :wrong_kind(_, _) | :wrong_bytes(_) | :wrong_link_text(_, _) => false
  }
}

// Whether what's at one of the batch's paths is of the right kind, and no longer than it would ever
// have been. Its bytes can't tell who made it, since a power cut may leave anything in them.
fn Batch.could_have_left(self, top: io.Folder, path: Str) -> Bool {
  found = file_details.metadata_in(top, path) else return false
  id = names.subject_of(path) else panic("each of a batch's names has an id")
  match @subjects[id] {
    :folder(_) => found.kind is :folder
    :file(file) => found.kind is :file and found.size <= file.recipe.size
    :symlink(_) => found.kind is :link
    :hard_link(_) => panic("a hard link's subject is its file")
  }
}

// Whether there's something at `place`, and it isn't the file that `link` is a name of.
fn is_another_file(top: io.Folder, place: Str, link: Str) -> Bool {
  found = file_details.metadata_in(top, place) else return false
  not (file_details.metadata_in(top, link)?.is_same_file(found) else false)
}

fn exists(top: io.Folder, path: Str) -> Bool { file_details.metadata_in(top, path) is not none }

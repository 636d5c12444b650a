// Tells what a batch may have left on the disk from damage. It changes nothing.
part of recovery

// Looks at what the batch would use, and at each name that it or its undo would give.
pub fn Batch.check_unbegun(self, top: io.Folder, before: Inventory) -> List<Difference> {
  unused = @new_folders.keys() + @new_paths.keys() + @all_other_paths.keys()
  inspection.check_entries(top, before, @reach.keys())
    + unused.flat_map(path => inspection.check_unused(top, path))
}

// How much is checked before an undo. A batch's reach is just what its undo would change or rely
// on.
pub type Scope = whole_tree | reach

// This much of a file is enough to tell that it's someone else's.
const sample_size = 4096

// Checks all that an undo would change or rely on. Of the files' bytes, that's only the pieces that
// the batch rewrote, and a sample of each file that it grew. The names in its folders show up a
// tree that isn't this one.
pub fn Batch.check_reach(self, top: io.Folder, before: Inventory) -> List<Difference> {
  claim never uses files except [files.read, PageCache.evict]

  var found = inspection.check_entries(top, before, @reach.keys())
    + audit.find_strays_among(top, before, @reach)
  for id in @reach {
    path = before.path(id)
    wrong = @check_changed(top, before, id, path, :reach) catch e {
      found.push_unique(Difference { path, problem: :unreadable(e.reason) })
      continue
    }

    found.append(wrong)
  }

  found.sort_by(difference => difference.path[..])
  found
}

// Compares an older file, which is now at `path`, if an undo would write in it or cut it.
fn Batch.check_changed(
  self,
  top: io.Folder,
  before: Inventory,
  id: Id,
  path: Str,
  scope: Scope,
) -> List<Difference> {
  var parts = List<Part>()
  if @rewritten.get(id) is some(unsynced) {
    for start, _ in unsynced.keys { parts.push(Part { start, end: start + unsynced.piece }) }
  }

  if @touched.get(before.path(id))?.is_grown else false {
    start = before.file(id).recipe.first_data()
    parts.push(Part { start, end: start + sample_size })
  }

  if parts.is_empty() { return [] }
  if scope is :whole_tree { return @check_whole(top, before, id, path) }
  comparison.check_parts(top, path, before.file(id).recipe, parts, @rewritten.get(id))
}

fn Batch.check_whole(
  self,
  top: io.Folder,
  before: Inventory,
  id: Id,
  path: Str,
) -> List<Difference> {
  recipe = before.file(id).recipe
  comparison.check_parts(
    top,
    path,
    recipe,
    [Part { start: 0, end: recipe.size }],
    @rewritten.get(id),
  )
}

// Looks at the disk to see whether the batch accounts for a difference from the tree as it was
// before, and returns any damage. If the difference shows an older file that's away from its own
// name, and that an undo would change, this reads that file.
pub fn Batch.investigate(
  self,
  top: io.Folder,
  before: Inventory,
  difference: Difference,
  scope: Scope = :whole_tree,
) -> Difference? {
  // So wrong bytes are never let off, whatever a second read would find.
  claim if succeeds and result is none { Batch.explains(_, _, difference) returned true }

  if not @explains(top, difference) { return difference }
  path = difference.path
  id = names.subject_of(path) else panic("each of a batch's names has an id")
  wrong: List<Difference> = match difference.problem {
    :unexpected if @all_other_paths.has(path) => @check_changed(top, before, id, path, scope)
    // The undo removes this link, and there's no file left to show that it's wear's own.
    :not_linked_to(home) if @touched.has(path) and not @is_anywhere(top, home) =>
      @check_whole(top, before, id, path)
    else => []
  }

  try wrong.first()
}

// Whether a file that the batch touches is at home, or anywhere that it may have been moved.
fn Batch.is_anywhere(self, top: io.Folder, home: Text) -> Bool {
  exists(top, home) or @touched[home].other_paths.any(other => exists(top, other))
}

// Whether the batch's changes to names and lengths account for a difference.
fn Batch.explains(self, top: io.Folder, difference: Difference) -> Bool {
  claim if difference.problem is :wrong_bytes(_)
      | :unreadable(_)
      | :wrong_kind(_, _)
      | :wrong_link_text(_, _) {
    succeeds and not result
  }

  // Nor does it explain a file that has shrunk, or any change to a name that it didn't touch.
  claim if difference.problem is :wrong_size(found, expected) and found < expected {
    succeeds and not result
  }

  claim if difference.problem is :unexpected | :missing | :wrong_size(_, _)
      and not @has_path(difference.path) {
    succeeds and not result
  }

  path = difference.path
  match difference.problem {
    :unexpected => (@new_paths.has(path) or @new_folders.has(path) or @all_other_paths.has(path))
      and @could_have_left(top, path)
    :missing => {
      touched = @touched.get(path) else return false
      touched.is_deleted or touched.other_paths.any(other => exists(top, other))
    }
    :wrong_size(found, expected) =>
      found > expected and @touched.has(path) and @could_have_left(top, path)
    :wrong_link_count(_, _) => names.subject_of(path) is some(id) and @subjects.has(id)
    :not_linked_to(home) => {
      touched = @touched.get(home) else return false
      ([home] + touched.other_paths).all(place => not is_another_file(top, place, path))
    }
    :unreadable(_) | :wrong_kind(_, _) | :wrong_bytes(_) | :wrong_link_text(_, _) => false
  }
}

// Whether what's at one of the batch's paths is of the right kind, and no longer than it would ever
// have been. Its bytes can't tell who made it, since a power cut may leave anything in them.
fn Batch.could_have_left(self, top: io.Folder, path: Str) -> Bool {
  found = file_details.metadata_in(top, path) else return false
  id = names.subject_of(path) else panic("each of a batch's names has an id")
  match @subjects[id] {
    :folder(_) => found.kind is :folder
    :file(file) => found.kind is :file and found.size <= file.recipe.size
    :symlink(_) => found.kind is :link
    :hard_link(_) => panic("a hard link's subject is its file")
  }
}

// Whether there's something at `place`, and it isn't the file that `link` is a name of.
fn is_another_file(top: io.Folder, place: Str, link: Str) -> Bool {
  found = file_details.metadata_in(top, place) else return false
  not (file_details.metadata_in(top, link)?.is_same_file(found) else false)
}

fn exists(top: io.Folder, path: Str) -> Bool { file_details.metadata_in(top, path) is not none }

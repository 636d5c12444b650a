// Puts the tree back as it was before a batch. An undo can itself be cut short and repeated.
part of recovery

// `found` has the faults that an undo met in its own reads. If there are any, it isn't finished.
pub data Undone { files_written_again: Size, found: List<Difference> }

// Puts the tree back as it was before the batch, durably. It frees all that it can before it makes
// anything, so the allowance holds throughout. `scope` is that of the check that came first.
pub fn Batch.undo(self, top: io.Folder, before: Inventory, scope: Scope = :whole_tree) -> Undone {
  claim if succeeds { result.files_written_again == publish_draft.calls.size }
  claim before Batch.put_back(_, _, _) { Batch.take_away returned _ }
  claim if succeeds {
    Batch.put_back returned _
      and after Batch.put_back returned _ { io.Folder.sync_tree(_, "") returned _ }
  }

  // It writes over nothing but the sectors that it restores, and syncs those too.
  claim never uses files except [
    files.read,
    Batch.take_away,
    Batch.put_back,
    tree.restore_sectors,
    io.Folder.sync_tree,
  ]
  claim if succeeds {
    after tree.restore_sectors returned _ { io.Folder.sync_tree(_, "") returned _ }
  }

  @take_away(top, before)
  files_written_again = @put_back(top, before)
  var found = List<Difference>()
  for id, unsynced in @rewritten {
    home = before.path(id)
    if not exists(top, home) { continue }
    problem = tree.restore_sectors(top, home, before.file(id), unsynced, scope) else continue
    found.push(Difference { path: home, problem })
  }

  top.sync_tree()
  Undone { files_written_again, found }
}

fn Batch.take_away(self, top: io.Folder, before: Inventory) {
  // It makes nothing, and removes only what the batch had a hand in.
  claim never uses files except [
    files.read,
    io.Folder.remove,
    io.Folder.rename_new,
    tree.cut_back,
    tree.perform,
  ]
  claim before tree.perform(_, step) { step is :remove_folder(path) and @new_folders.has(path) }
  claim before io.Folder.remove(_, path, _) { @has_path(path) }
  claim before io.Folder.rename_new(_, from, _, _) { @has_path(from) }

  for path in @new_paths { top.remove(path, durable: false) }
  for home, touched in @touched {
    match before.entries[touched.id].kind {
      :file(file) => if gather(top, home, touched.other_paths) is some(path) and touched.is_grown {
        tree.cut_back(top, path, file)
      }
      // The file may have to be written again, and a link that was left would be to the old one.
      :hard_link(_) | :symlink(_) => top.remove(home, durable: false)
      :folder(_) => {}
    }
  }

  for path in reverse @new_folders.keys() { tree.perform(top, :remove_folder(path)) }
}

// Leaves a file either at home or waiting at the top, and returns its path if it still exists.
// After a power cut, a file that was being moved may have more than one name.
fn gather(top: io.Folder, home: Str, other_paths: [Text]) -> Text? {
  waiting = waiting_path(home)
  found = other_paths.filter(path => exists(top, path))
  var kept: Text? = if exists(top, home) {
    home
  } else if found.has(waiting) {
    waiting
  } else {
    none
  }

  for path in found {
    if kept is none {
      top.rename_new(path, waiting, durable: false)
      kept = waiting
    } else if kept != path {
      top.remove(path, durable: false)
    }
  }

  kept
}

// Folders come first, then files, then links. Their ids don't give that order, since a file may
// have been moved into a folder that's younger than it.
fn Batch.put_back(self, top: io.Folder, before: Inventory) -> Size {
  claim if succeeds { result == publish_draft.calls.size }

  // It removes nothing, and writes only new files, so a byte that survived stays as it is.
  claim never uses files except [files.read, io.Folder.sync_tree, tree.perform]
  claim before tree.perform(_, step) {
    step is :make_folder(_) | :create(_, _) | :move(_, _) | :hard_link(_, _) | :symlink(_, _)
  }

  // A file is written again as a draft, which gets its name only once it's durable.
  claim before tree.perform(_, step) {
    if step is :create(path, _) {
      any home, _ in @touched { path == draft_path(home) }
    }
  }

  claim before publish_draft(_, _) {
    after tree.perform(_, step) returned _ {
      step is not :create(_, _) or io.Folder.sync_tree(_, "") returned _
    }
  }

  for home, touched in @touched {
    if before.entries[touched.id].kind is :folder(_) { tree.perform(top, :make_folder(home)) }
  }

  var drafted = List<Text>(), links = List<Id>()
  for home, touched in @touched {
    match before.entries[touched.id].kind {
      :folder(_) => {}
      :file(_) if exists(top, home) => {}
      :file(_) if exists(top, waiting_path(home)) =>
        tree.perform(top, :move(waiting_path(home), home))
      :file(file) => if touched.is_deleted {
        tree.perform(top, :create(draft_path(home), file))
        drafted.push(home)
      }
      :hard_link(_) | :symlink(_) => links.push(touched.id)
    }
  }

  top.sync_tree()
  for home in drafted { publish_draft(top, home) }
  for id in links {
    tree.perform(top, steps.to_make(id, before.entries[id], before))
  }

  drafted.size
}

fn publish_draft(top: io.Folder, home: Str) { tree.perform(top, :move(draft_path(home), home)) }

// Walks the real tree, to inspect each entry of the inventory and find the names that it lacks.
import io
import ./comparison { is_past_cache }
import ./differences { Difference }
import ./inspection { has_passed, inspect }
import ./inventory { Id, Inventory }
import ./names
import ./page_cache { PageCache }
import ./sectors { Unsynced }

// `rewritten` has what an unfinished batch may have left in some files. That's allowed for as
// they're read, since a second read might not give the same wrong bytes.
pub fn check_tree(
  top: io.Folder,
  expected: Inventory,
  rewritten: Map<Id, Unsynced> = Map(),
) -> List<Difference> {
  claim never uses files except [files.read, PageCache.evict]
  claim before io.File.read_exact(file, at, count) { is_past_cache(file, at, at + count) }
  claim if result.is_empty() {
    every id, _ in expected.entries { has_passed(top, expected, id, rewritten.has(id)) }
  }

  claim if result.is_empty() {
    every id: Id {
      if is_folder(expected, id) { was_seen_without_strays(expected, id) }
    }
  }

  children = children_by_folder(expected)
  var link_counts = Map<Id, Int>(), found = List<Difference>()
  for id, entry in expected.entries { link_counts.increment(entry.kind.subject(id)) }
  for folder, ids in children {
    invariant if found.is_empty() {
      every done, inside in children {
        _rest.has(done)
          or was_seen_without_strays(expected, done)
            and every id in inside { has_passed(top, expected, id, rewritten.has(id)) }
      }
    }

    found.append(check_folder(top, expected, folder, ids, link_counts, rewritten))
  }

  found.sort_by(difference => difference.path[..])
  found
}

spec fn is_folder(expected: Inventory, id: Id) -> Bool {
  id == inventory.top or expected.entries.get(id)?.kind is some(:folder(_))
}

spec fn are_in(expected: Inventory, ids: [Id], folder: Id) -> Bool {
  every id in ids { expected.entries.get(id)?.folder == folder }
}

fn children_by_folder(expected: Inventory) -> Map<Id, List<Id>> {
  claim every id: Id {
    if is_folder(expected, id) { result.has(id) }
  }

  claim every id, entry in expected.entries {
    result.get(entry.folder) is some(ids) and ids.has(id)
  }

  claim every folder, ids in result { are_in(expected, ids, folder) }

  var children = Map.of_pairs([(inventory.top, List<Id>())])
  for id, entry in expected.entries {
    invariant every done: Id {
      if is_folder(expected, done) and (done == inventory.top or not _rest.has(done)) {
        children.has(done)
      }
    }

    invariant every done, its in expected.entries {
      _rest.has(done) or children.get(its.folder) is some(ids) and ids.has(done)
    }

    invariant every folder, ids in children { are_in(expected, ids, folder) }

    children.get_or_insert(entry.folder, []).push(id)
    if entry.kind is :folder(_) { _ = children.get_or_insert(id, []) }
  }

  children
}

fn check_folder(
  top: io.Folder,
  expected: Inventory,
  folder: Id,
  children: [Id],
  link_counts: Map<Id, Int>,
  rewritten: Map<Id, Unsynced>,
) -> List<Difference> {
  claim if result.is_empty() and are_in(expected, children, folder) {
    was_seen_without_strays(expected, folder)
  }

  claim if result.is_empty() {
    every id in children { has_passed(top, expected, id, rewritten.has(id)) }
  }

  var found = find_strays(top, expected, folder, children)
  for at, id in children {
    invariant if found.is_empty() {
      every done in children[..at] { has_passed(top, expected, done, rewritten.has(done)) }
    }

    found.append(inspect(top, expected, id, :contents, link_counts.get(id), rewritten.get(id)))
  }

  found
}

// Whether a folder has been listed, and had only the names that it should. If it wasn't there at
// all, that's for `was_seen_intact` to say.
spec fn was_seen_without_strays(expected: Inventory, folder: Id) -> Bool {
  (any io.Folder.list_names(_, path) returned listed {
    path == expected.path(folder) and every name in listed {
      any id, entry in expected.entries { entry.folder == folder and entry.name(id) == name }
    }
  })
    or folder != inventory.top and any io.Folder.list_names(_, path) failed e {
      path == expected.path(folder) and e.reason is :missing | :not_folder | :link
    }
}

// Finds the names in a folder that don't belong to one of `children`.
pub fn find_strays(
  top: io.Folder,
  expected: Inventory,
  folder: Id,
  children: [Id],
) -> List<Difference> {
  claim if result.is_empty() and are_in(expected, children, folder) {
    was_seen_without_strays(expected, folder)
  }

  known = Set.of(children.map(id => expected.entries[id].name(id)))
  find_unknown_names(top, expected.path(folder), known)
}

// Finds the strays at the top of the tree, and in those of these entries that are folders.
pub fn find_strays_among(top: io.Folder, expected: Inventory, ids: Set<Id>) -> List<Difference> {
  var found = List<Difference>()
  for folder, children in children_by_folder(expected) {
    if folder == inventory.top or ids.has(folder) {
      found.append(find_strays(top, expected, folder, children))
    }
  }

  found
}

// `check_tree` doesn't look inside a folder that the inventory lacks. This does, if there is one.
pub fn check_unknown_folder(top: io.Folder, path: Str) -> List<Difference> {
  claim never uses files except [files.read]

  find_unknown_names(top, path, known: Set())
}

fn find_unknown_names(top: io.Folder, path: Str, known: Set<Text>) -> List<Difference> {
  listed = top.list_names(path) catch e {
    // If there's no folder there, `inspect` says so. Nothing inspects the top, whose path is empty.
    if e.reason is :missing | :not_folder | :link and not path.is_empty() { return [] }
    return [Difference { path, problem: :unreadable(e.reason) }]
  }

  listed
    .filter(name => not known.has(name))
    .map(name => Difference { path: names.join(path, name), problem: :unexpected })
}

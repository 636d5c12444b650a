// What's true of a model after every operation, as terms for the claims of the model and the
// planner. Nothing here is run.
part proofs/course

import ./contents { Recipe }
import ./inventory { Entry, File, Id, Kind, top }
import ./model { Action, Model }
import ./profile { Count }
import ./quota { Quota, changed, removal_stays_in_reach }
import ./target { Target, in_blocks, row_totals }
import ./units { ByteCount }

// A new model is on course, and each operation that the planner chooses keeps it so.
pub spec fn is_on_course(model: Model) -> Bool {
  is_consistent(model)
    and has_room_for_folders(model)
    and if model.quota is some(quota) {
      keeps_quota(model, quota) and keeps_depths(model, quota.target)
    }
}

// Whether the tree has just what its quota says, in each class and of each kind.
pub spec fn holds_quota(model: Model, quota: Quota) -> Bool {
  aim = quota.target
  (every size, row in model.files_by_class {
    every lifetime, ids in row { ids.size == wanted(aim, size, lifetime) }
  })
    and model.files == aim.files
    and model.files_by_depth == aim.files_by_depth
    and missing_folders(model) == 0
    and model.sparse_files == aim.holes.files
    and model.hard_links == aim.hard_links
    and model.symlinks == aim.symlinks
    and model.inventory.bytes >= quota.floor
}

// Whether the tree has no more of anything than its quota, and has room for all that it lacks.
pub spec fn keeps_quota(model: Model, quota: Quota) -> Bool {
  opaque
  aim = quota.target
  is_quota_for(quota, model.target)
    and (every size, row in model.files_by_class {
      every lifetime, ids in row { ids.size <= wanted(aim, size, lifetime) }
    })
    and model.hard_links <= aim.hard_links
    and has_whole_holes(model)
    and quota.is_within_reach(
      model.inventory.bytes + missing_folders(model) * 4096,
      lacking(model, aim),
      aim.holes.files - model.sparse_files,
      aim.symlinks - model.symlinks,
    )
}

pub spec fn keeps_depths(model: Model, aim: Target) -> Bool {
  every depth, files in model.files_by_depth { files <= (aim.files_by_depth.get(depth) else 0) }
}

// Whether a folder is at a depth that's short of files.
pub spec fn is_vacant(model: Model, aim: Target, folder: Id) -> Bool {
  every depth, files in model.files_by_depth {
    if is_at_depth(model, folder, depth) { files < (aim.files_by_depth.get(depth) else 0) }
  }
}

pub spec fn is_at_depth(model: Model, folder: Id, depth: Int) -> Bool {
  model.folders_by_depth.get(depth) is some(ids) and ids.has(folder)
}

// Whether any file that an action makes or moves goes to such a folder.
pub spec fn suits_depths(model: Model, aim: Target, action: Action) -> Bool {
  match action {
    :add(entry) | :copy_file(_, entry) =>
      entry.kind is not :file(_) or is_vacant(model, aim, entry.folder)
    :move(_, folder) => is_vacant(model, aim, folder)
    :grow(_, _) | :rewrite(_, _) | :remove(_) => true
  }
}

pub spec fn is_quota_for(quota: Quota, target: Target) -> Bool {
  aim = quota.target
  aim.is_well_formed()
    and (aim.allowance, aim.sizes, aim.lifetimes)
      == (target.allowance, target.sizes, target.lifetimes)
    and (aim.folders_by_depth, aim.holes.piece) == (target.folders_by_depth, target.holes.piece)
    and aim.files_by_depth.size == target.files_by_depth.size
    and aim.folders_by_depth.sum() - 1 + aim.files + aim.hard_links + aim.symlinks
      <= aim.allowance.entries
}

pub spec fn wanted(aim: Target, size: Int, lifetime: Int) -> Int {
  row = aim.files_by_class.get(size) else return 0
  row.get(lifetime) else 0
}

// The vacancies in each size class.
pub spec fn lacking(model: Model, aim: Target) -> [Int] {
  opaque

  claim result.size == min(aim.files_by_class.size, model.files_by_class.size)
  claim every size, count in result {
    count == aim.files_by_class[size].sum() - total_size(model.files_by_class[size])
  }

  range_list(0, min(aim.files_by_class.size, model.files_by_class.size)).map(size => {
    (row_totals(aim.files_by_class).get(size) else 0) - (files_by_size(model).get(size) else 0)
  })
}

pub spec fn has_whole_holes(model: Model) -> Bool {
  every _, entry in model.inventory.entries { is_large_enough(model.target, entry.kind) }
}

pub spec fn is_large_enough(target: Target, kind: Kind) -> Bool {
  if kind is :file(file) and file.recipe.holes is not none {
    file.recipe.size >= 2 * target.holes.piece.bytes
  }
}

// Whether an action leaves the tree within its quota, with room for all that it then lacks.
pub spec fn suits(model: Model, quota: Quota, action: Action) -> Bool {
  aim = quota.target
  match action {
    :add(entry) | :copy_file(_, entry) => match entry.kind {
      :folder(_) => true
      :file(file) => suits_file(model, quota, file, none)
      :hard_link(_) => model.hard_links < aim.hard_links
      :symlink(_) => model.symlinks < aim.symlinks
    }
    :grow(id, size) => model.inventory.entries.get(id)?.kind is some(:file(file))
      and suits_file(
        model,
        quota,
        File { ..file, recipe: Recipe { ..file.recipe, size } },
        file.recipe.size,
      )
    :move(_, _) | :rewrite(_, _) | :remove(_) => true
  }
}

// The same for a file that's new, or that has grown from an old size.
pub spec fn suits_file(model: Model, quota: Quota, file: File, old_size: ByteCount?) -> Bool {
  aim = quota.target
  size = size_class(model.target, file.recipe.size)
  is_large_enough(model.target, :file(file))
    and lacks_file(model, aim, size, file.lifetime_class)
    and quota.is_within_reach(
      model.inventory.bytes + in_blocks(file.recipe.size) - in_blocks(old_size else 0),
      lacking_after(model, aim, size, old_size),
      aim.holes.files
        - model.sparse_files
        - Int(old_size is none and file.recipe.holes is not none),
      aim.symlinks - model.symlinks,
    )
}

pub spec fn lacks_file(model: Model, aim: Target, size: Int, lifetime: Int) -> Bool {
  model.files_by_class.get(size) is some(row)
    and row.get(lifetime) is some(ids)
    and ids.size < wanted(aim, size, lifetime)
}

pub spec fn lacking_after(model: Model, aim: Target, size: Int, old_size: ByteCount?) -> [Int] {
  had = old_size else return changed(lacking(model, aim), size, -1)
  changed(changed(lacking(model, aim), size_class(model.target, had), 1), size, -1)
}

pub spec fn size_class(target: Target, size: Int) -> Int {
  target.sizes.find_where(sizes => size <= sizes.high) else target.sizes.size
}

// Whether the tree is within both allowances after this action.
pub spec fn fits(model: Model, action: Action) -> Bool {
  inventory = model.inventory
  match action {
    :add(entry) | :copy_file(_, entry) => inventory.entries.size < inventory.allowance.entries
      and inventory.bytes + entry.kind.charge() <= inventory.allowance.bytes
    :grow(id, size) => inventory.entries.get(id) is some(entry)
      and inventory.bytes - entry.kind.charge() + in_blocks(size) <= inventory.allowance.bytes
    :move(_, _) | :rewrite(_, _) | :remove(_) => true
  }
}

// What the planner promises of each action. Nothing but a folder takes room while one is missing.
pub spec fn keeps_course(model: Model, action: Action) -> Bool {
  fits(model, action)
    and (if model.quota is some(quota) {
      suits(model, quota, action) and suits_depths(model, quota.target, action)
    })
    and match action {
      :add(entry) | :copy_file(_, entry) => if entry.kind is :folder(depth) {
        lacks_folder(model, depth)
      } else {
        missing_folders(model) == 0
      }
      :grow(_, _) => missing_folders(model) == 0
      :move(_, _) | :rewrite(_, _) | :remove(_) => true
    }
}

pub spec fn lacks_folder(model: Model, depth: Int) -> Bool {
  model.folders_by_depth.get(depth) is some(ids)
    and ids.size < (model.target.folders_by_depth.get(depth) else 0)
}

pub spec fn missing_folders(model: Model) -> Int {
  model.target.folders_by_depth.sum() - 1 - folders(model)
}

pub spec fn has_room_for_folders(model: Model) -> Bool {
  inventory = model.inventory
  (every depth, ids in model.folders_by_depth {
    ids.size <= (model.target.folders_by_depth.get(depth) else 0)
  })
    and inventory.bytes + missing_folders(model) * 4096 <= inventory.allowance.bytes
    and inventory.entries.size + missing_folders(model) <= inventory.allowance.entries
}

// Whether the counts and the Sets that steer the planner tell the truth about the inventory.
pub spec fn is_consistent(model: Model) -> Bool {
  opaque
  entries = model.inventory.entries
  has_shape_of_target(model)
    and lists_its_files(model)
    and lists_its_folders(model)
    and model.inventory.bytes % 4096 == 0
    and model.files == files_by_size(model).sum()
    and model.files == model.files_by_depth.sum()
    and model.sparse_files == entries.values().count(entry => has_holes(entry.kind))
    and model.hard_links == entries.values().count(entry => entry.kind is :hard_link(_))
    and model.symlinks == entries.values().count(entry => entry.kind is :symlink(_))
    and entries.size == folders(model) + model.files + model.hard_links + model.symlinks
}

pub spec fn has_shape_of_target(model: Model) -> Bool {
  target = model.target
  target.is_well_formed()
    and model.inventory.allowance == target.allowance
    and model.files_by_class.size == target.sizes.size
    and (every row in model.files_by_class { row.size == target.lifetimes.size })
    and model.files_by_depth.size == target.files_by_depth.size
    and model.folders_by_depth.size == target.folders_by_depth.size
}

pub spec fn lists_its_files(model: Model) -> Bool {
  opaque
  every size, row in model.files_by_class {
    every lifetime, ids in row {
      every id: Id {
        ids.has(id)
          == (model.inventory.entries.get(id) is some(entry)
            and is_in_class(model.target, entry.kind, size, lifetime))
      }
    }
  }
}

pub spec fn lists_its_folders(model: Model) -> Bool {
  opaque
  not model.inventory.entries.has(top) and every depth, ids in model.folders_by_depth {
    every id: Id {
      ids.has(id)
        == if id == top {
          depth == 0
        } else {
          model.inventory.entries.get(id) is some(entry) and is_folder_at(entry.kind, depth)
        }
    }
  }
}

pub spec fn is_in_class(target: Target, kind: Kind, size: Int, lifetime: Int) -> Bool {
  is_of_size(target, kind, size) and kind is :file(file) and file.lifetime_class == lifetime
}

pub spec fn is_of_size(target: Target, kind: Kind, size: Int) -> Bool {
  kind is :file(file)
    and target.sizes.get(size) is some(sizes)
    and sizes.low <= file.recipe.size <= sizes.high
}

pub spec fn is_folder_at(kind: Kind, depth: Int) -> Bool { kind is :folder(its) and its == depth }

pub spec fn has_holes(kind: Kind) -> Bool { kind is :file(file) and file.recipe.holes is not none }

pub spec fn files_by_size(model: Model) -> [Int] {
  model.files_by_class.map(row => total_size(row))
}

// The top of the tree isn't counted.
pub spec fn folders(model: Model) -> Int { total_size(model.folders_by_depth) - 1 }

pub spec fn total_size(sets: [Set<Id>]) -> Int { sets.sum(ids => ids.size) }

// Whether `larger` counts one more entry than `smaller`, of this kind, and is otherwise the same.
pub spec fn has_one_more(larger: Model, smaller: Model, kind: Kind) -> Bool {
  (larger.target, larger.quota) == (smaller.target, smaller.quota)
    and (if kind is :file(file) {
      is_in_class(
        larger.target,
        kind,
        size_class(larger.target, file.recipe.size),
        file.lifetime_class,
      ) and file.lifetime_class < larger.target.lifetimes.size
    })
    and larger.inventory.bytes == smaller.inventory.bytes + kind.charge()
    and larger.inventory.entries.size == smaller.inventory.entries.size + 1
    and larger.files == smaller.files + Int(kind is :file(_))
    and larger.sparse_files == smaller.sparse_files + Int(has_holes(kind))
    and larger.hard_links == smaller.hard_links + Int(kind is :hard_link(_))
    and larger.symlinks == smaller.symlinks + Int(kind is :symlink(_))
    and folders(larger) == folders(smaller) + Int(kind is :folder(_))
    and larger.folders_by_depth.size == smaller.folders_by_depth.size
    and (every depth, ids in larger.folders_by_depth {
      ids.size == smaller.folders_by_depth[depth].size + Int(is_folder_at(kind, depth))
    })
    and larger.files_by_class.size == smaller.files_by_class.size
    and every size, row in larger.files_by_class {
      fewer = smaller.files_by_class[size]
      row.size == fewer.size
        and total_size(row) == total_size(fewer) + Int(is_of_size(larger.target, kind, size))
        and every lifetime, ids in row {
          ids.size == fewer[lifetime].size + Int(is_in_class(larger.target, kind, size, lifetime))
        }
    }
}

// The same for the counts by depth.
pub spec fn has_one_more_at_depth(larger: Model, smaller: Model, entry: Entry) -> Bool {
  if entry.kind is not :file(_) { return larger.files_by_depth == smaller.files_by_depth }
  identical(larger.folders_by_depth, smaller.folders_by_depth)
    and larger.files_by_depth.size == smaller.files_by_depth.size
    and every depth, files in larger.files_by_depth {
      files == smaller.files_by_depth[depth] + Int(is_at_depth(smaller, entry.folder, depth))
    }
}

// Lemmas for the claims in planner.stet.
part of planner

import /src/quota {
  can_have_holes, changed, fewest_bytes, large_files, large_files_are_some, least_charge,
  most_bytes, most_charge, smallest_file_fits, totals_after_change,
}

// What the planner can rely on when it works on a gap in a tree that has a quota.
proof fn vacancy(model: Model, quota: Quota, class: Class) {
  spec aim = quota.target
  spec files = lacking(model, aim)
  spec rest = changed(files, class.size, -1)
  spec sparse = aim.holes.files - model.sparse_files
  spec has_holes = needs_holes(files, sparse, class.size)
  spec least = 2 * aim.holes.piece.bytes

  require is_due(model, class), model.quota == quota

  claim course.is_quota_for(quota, model.target)
    and course.has_shape_of_target(model)
    and course.has_whole_holes(model)
  claim model.inventory.bytes % block_size == 0
  claim quota.is_within_reach(model.inventory.bytes, files, sparse, aim.symlinks - model.symlinks)
  claim model.files < aim.files
  claim files[class.size] > 0 and files.sum() == aim.files - model.files
  claim sparse == 0 or least <= largest_that_fits(model)
  claim not has_holes or sparse > 0 and can_have_holes(aim, class.size)
  claim quota.can_place(rest, sparse - Int(has_holes))
  claim fewest_bytes(aim, rest, sparse - Int(has_holes)) + least_charge(aim, class.size, has_holes)
    == fewest_bytes(aim, files, sparse)
  claim most_bytes(aim, rest) + most_charge(aim, class.size) == most_bytes(aim, files)
  claim large_files(aim.sizes, least, rest) + Int(can_have_holes(aim, class.size))
    == large_files(aim.sizes, least, files)
  claim every size: ByteCount {
    if aim.sizes[class.size].low <= size <= aim.sizes[class.size].high {
      course.size_class(model.target, size) == class.size
    }
  }

  course.shortfall(model.files_by_class[class.size], aim.files_by_class[class.size])
  course.lacking_adds_up(model, aim)
  bytes_in_order(aim, files, sparse)
  smallest_file_fits(quota, files, sparse, class.size)
  totals_after_change(aim, files, class.size, -1)
}

// The shortcut is safe: where it applies, any proposal leaves the quota within reach.
proof fn plenty_of_room(model: Model, quota: Quota, class: Class, action: Action) {
  require is_due(model, class), model.quota == quota, is_proposal(model, class, action)

  spec aim = quota.target
  spec largest = aim.sizes[aim.sizes.size - 1].high + block_size

  require model.inventory.bytes >= quota.floor
  require (aim.files - model.files + aim.symlinks - model.symlinks + 1) * largest
    <= model.inventory.free_bytes()

  claim suits(model, quota, action)

  if action is :add(entry) | :copy_file(_, entry) and entry.kind is :file(file) {
    plenty_for_file(model, quota, class, file, none)
  }
}

proof fn plenty_for_file(
  model: Model,
  quota: Quota,
  class: Class,
  file: File,
  old_size: ByteCount?,
) {
  require is_due(model, class),
    model.quota == quota,
    can_join(model, class, file, old_size),
    (old_size else 0) <= file.recipe.size

  spec aim = quota.target
  spec largest = aim.sizes[aim.sizes.size - 1].high + block_size

  require model.inventory.bytes >= quota.floor
  require (aim.files - model.files + aim.symlinks - model.symlinks + 1) * largest
    <= model.inventory.free_bytes()

  claim course.suits_file(model, quota, file, old_size)

  vacancy(model, quota, class)
  spec rest = lacking_after(model, aim, class.size, old_size)
  spec sparse =
    aim.holes.files - model.sparse_files - Int(old_size is none and file.recipe.holes is not none)
  spec symlinks = aim.symlinks - model.symlinks
  bytes_in_order(aim, rest, sparse)
  in_whole_blocks(aim, rest, sparse)
  prove 0 <= rest.sum() <= aim.files - model.files
  prove 0 <= most_charge(aim, aim.sizes.size - 1) <= largest
    and in_blocks(file.recipe.size) <= largest
  prove fewest_bytes(aim, rest, sparse) <= (aim.files - model.files) * largest
  prove symlinks * block_size <= symlinks * largest
}

// Whether a size class lacks no file in its first few lifetime classes.
spec fn is_full(model: Model, quota: Quota, size: Int, lifetimes: Int) -> Bool {
  every lifetime in 0..lifetimes { not lacks_file(model, quota.target, size, lifetime) }
}

spec fn has_every_file(model: Model, quota: Quota) -> Bool {
  every size in 0..model.target.sizes.size {
    is_full(model, quota, size, model.target.lifetimes.size)
  }
}

// So no gap is passed over for want of room.
proof fn every_gap_has_room(model: Model, quota: Quota) {
  spec aim = quota.target
  spec files = lacking(model, aim)
  spec sparse = aim.holes.files - model.sparse_files

  require has_every_folder(model), model.quota == quota

  claim course.has_shape_of_target(model)
  claim every size, sizes in model.target.sizes {
    sizes.low <= largest_that_fits(model) or every later in size..files.size {
      is_full(model, quota, later, model.target.lifetimes.size)
    }
  }

  claim files.size == model.target.sizes.size
  claim model.hard_links <= aim.hard_links and model.symlinks <= aim.symlinks
  claim model.symlinks == aim.symlinks or model.inventory.free_bytes() >= block_size
  claim model.inventory.entries.size < aim.allowance.entries or holds_quota(model, quota)
  claim aim.allowance == model.target.allowance
  claim if has_every_file(model, quota) {
    model.files > 0
      and (holds_quota(model, quota)
        or model.hard_links < aim.hard_links
        or model.symlinks < aim.symlinks)
  }

  unfold course.keeps_quota(model, quota)
  unfold course.is_consistent(model)
  course.lacking_adds_up(model, aim)
  bytes_in_order(aim, files, sparse)
  large_files_are_some(aim.sizes, 2 * aim.holes.piece.bytes, files)
  prove every size, count in files {
    (count == 0) == is_full(model, quota, size, aim.lifetimes.size)
  } by {
    course.shortfall(model.files_by_class[size], aim.files_by_class[size])
  }

  prove every size, count in files {
    if count > 0 { aim.sizes[size].low <= largest_that_fits(model) }
  } by {
    smallest_file_fits(quota, files, sparse, size)
    bytes_in_order(aim, changed(files, size, -1), sparse - Int(needs_holes(files, sparse, size)))
  }

  course.depths_add_up(model.files_by_depth, aim.files_by_depth)
  prove files.sum() >= 0 and (files.sum() == 0) == has_every_file(model, quota)
}

// A file only grows into a class that can have holes when none are lacking, or from within it.
proof fn growth_is_proposal(model: Model, class: Class, from: Class, id: Id, size: ByteCount) {
  require is_due(model, class),
    class.size < model.target.sizes.size,
    from.lifetime == class.lifetime
  require from.size <= class.size,
    model.files_by_class.get(from.size)?.get(from.lifetime)?.has(id) == true
  require model.target.sizes[class.size].low <= size <= model.target.sizes[class.size].high
  require model.inventory.entries.get(id)?.kind is some(:file(file)) and size > file.recipe.size
  require fits(model, :grow(id, size))
  require if model.quota is some(quota) {
    from.size == class.size
      or model.sparse_files == quota.target.holes.files
      or not can_have_holes(quota.target, class.size)
  }

  claim is_proposal(model, class, :grow(id, size))

  spec kind = model.inventory.entries[id].kind
  prove is_in_class(model.target, kind, from.size, from.lifetime)
  course.in_one_class(model.target, kind, from.size)
  if model.quota is some(quota) {
    spec files = lacking(model, quota.target)
    vacancy(model, quota, class)
    totals_after_change(quota.target, files, from.size, 1)
    totals_after_change(quota.target, changed(files, from.size, 1), class.size, -1)
  }
}

// Lemmas that carry a quota's promise across each change to the model.
part of course

// If no Set is larger than its count, they have the same total only when each is full.
pub proof fn shortfall(sets: [Set<Id>], counts: [Count]) {
  require sets.size == counts.size, every at, ids in sets { ids.size <= counts[at] }
  claim total_size(sets) <= counts.sum()
  claim (total_size(sets) == counts.sum()) == every at, ids in sets { ids.size == counts[at] }

  if sets.size > 0 { shortfall(sets[..sets.size - 1], counts[..sets.size - 1]) }
}

proof fn one_more_lacking(larger: Model, smaller: Model, aim: Target, kind: Kind) {
  require has_one_more(larger, smaller, kind), has_shape_of_target(larger)
  require aim.files_by_class.size == larger.files_by_class.size
  claim if kind is :file(file) {
    size = size_class(larger.target, file.recipe.size)
    lacking(smaller, aim) == changed(lacking(larger, aim), size, 1)
      and lacking(larger, aim) == changed(lacking(smaller, aim), size, -1)
  } else {
    lacking(smaller, aim) == lacking(larger, aim)
  }

  if kind is :file(file) {
    in_one_class(larger.target, kind, size_class(larger.target, file.recipe.size))
  }
}

pub proof fn in_one_class(target: Target, kind: Kind, size: Int) {
  require target.is_well_formed(), is_of_size(target, kind, size)
  claim kind is :file(file) and size_class(target, file.recipe.size) == size
  claim every other in 0..target.sizes.size { is_of_size(target, kind, other) == (other == size) }
}

pub proof fn after_removal(before: Model, after: Model, quota: Quota, kind: Kind) {
  spec aim = quota.target

  require keeps_quota(before, quota), has_shape_of_target(before), has_one_more(before, after, kind)
  require has_whole_holes(after), is_large_enough(before.target, kind)

  claim keeps_quota(after, quota)

  one_more_lacking(before, after, aim, kind)
  if kind is :file(file) {
    removal_stays_in_reach(
      quota,
      before.inventory.bytes + missing_folders(before) * 4096,
      lacking(before, aim),
      aim.holes.files - before.sparse_files,
      aim.symlinks - before.symlinks,
      size_class(before.target, file.recipe.size),
      kind.charge(),
      has_holes(kind),
    )
  }
}

pub proof fn after_adding(before: Model, after: Model, quota: Quota, entry: Entry) {
  require keeps_quota(before, quota),
    has_shape_of_target(after),
    has_one_more(after, before, entry.kind)
  require has_whole_holes(after), suits(before, quota, :add(entry))
  require entry.kind is :folder(_) or missing_folders(before) == 0
  claim keeps_quota(after, quota)

  unfold keeps_quota(before, quota)
  unfold keeps_quota(after, quota)
  one_more_lacking(after, before, quota.target, entry.kind)
  if entry.kind is :file(file) {
    in_one_class(after.target, entry.kind, size_class(after.target, file.recipe.size))
  }
}

// Whether two entries count the same toward everything, as a file does before and after a rewrite.
pub spec fn are_alike(was: Kind, now: Kind) -> Bool {
  :file(first) = was else return was == now
  now is :file(second)
    and (first.recipe.size, first.recipe.holes, first.lifetime_class)
      == (second.recipe.size, second.recipe.holes, second.lifetime_class)
}

// An entry that grows, moves or is rewritten is taken out of the model, and then put back.
pub proof fn after_change(
  before: Model,
  without: Model,
  after: Model,
  quota: Quota,
  was: Kind,
  now: Kind,
) {
  require keeps_quota(before, quota), has_shape_of_target(before), has_shape_of_target(after)
  require has_one_more(before, without, was),
    has_one_more(after, without, now),
    has_whole_holes(after)
  require are_alike(was, now)
    or missing_folders(before) == 0
      and was is :file(small)
      and now is :file(grown)
      and has_holes(was) == has_holes(now)
      and suits_file(before, quota, grown, small.recipe.size)
  claim keeps_quota(after, quota)

  one_more_lacking(before, without, quota.target, was)
  one_more_lacking(after, without, quota.target, now)
  if now is :file(file) {
    in_one_class(after.target, now, size_class(after.target, file.recipe.size))
  }

  prove if are_alike(was, now) {
    lacking(after, quota.target) == lacking(before, quota.target)
  }
}

pub proof fn lacking_adds_up(model: Model, aim: Target) {
  require aim.files_by_class.size == model.files_by_class.size
  claim lacking(model, aim).sum()
    == row_totals(aim.files_by_class).sum() - files_by_size(model).sum()
}

pub proof fn listed_file(model: Model, id: Id, size: Int) {
  require is_consistent(model), 0 <= size < model.files_by_class.size
  require any ids in model.files_by_class[size] { ids.has(id) }
  claim model.inventory.entries.get(id) is some(entry)
    and is_of_size(model.target, entry.kind, size)
}

pub proof fn depths_add_up(present: [Int], wanted_files: [Int]) {
  require present.size == wanted_files.size,
    every at, files in present { files <= wanted_files[at] }
  claim present.sum() < wanted_files.sum() or present == wanted_files

  spec last = present.size - 1
  if last >= 0 { depths_add_up(present[..last], wanted_files[..last]) }
}

// Whether a file suits the quota doesn't depend on its date.
pub proof fn growth_suits(model: Model, quota: Quota, id: Id, grown: File) {
  require model.quota == quota, keeps_course(model, :grow(id, grown.recipe.size))
  require model.inventory.entries.get(id)?.kind is some(:file(file))
    and (file.recipe.holes, file.lifetime_class) == (grown.recipe.holes, grown.lifetime_class)
  claim missing_folders(model) == 0
  claim model.inventory.entries[id].kind is :file(file)
    and suits_file(model, quota, grown, file.recipe.size)
}

// The whole state of an aging tree: the inventory, the simulated clock, and the counts that steer
// the next operation. The planner picks from the Sets by position, so their order is state too.
import bytes { Bytes }
import ./contents { Piece }
import ./course {
  has_one_more, has_one_more_at_depth, has_whole_holes, is_consistent, is_large_enough,
  is_on_course, keeps_course,
}
import ./inventory { Entry, File, Id, Inventory, Kind, top }
import ./quota { Quota, Vacancies, is_copy }
import ./target { Class, Target, row_totals }
import ./units { ByteCount, Seconds }

// Operations are numbered from 1, and a new entry's id is its operation's number.
pub data Operation { number: Id, time: Seconds, action: Action }

pub type Action =
  | add(Entry)
  | copy_file(source: Id, Entry)
  | grow(file: Id, size: ByteCount)
  | move(file: Id, folder: Id)
  | rewrite(file: Id, Piece)
  | remove(Id)

pub data Expiry { time: Seconds, id: Id }

pub type Model {
  pub readonly seed: u64,
  pub readonly target: Target,
  pub readonly quota: Quota? = none,  // none if the tree was begun before there were quotas
  pub readonly operations: Id = 0,    // how many have been applied
  pub readonly clock: Seconds = 0,
  pub readonly inventory: Inventory,
  pub readonly files: Size = 0,
  pub readonly sparse_files: Size = 0,
  pub readonly hard_links: Size = 0,
  pub readonly symlinks: Size = 0,
  pub readonly files_by_class: List<List<Set<Id>>>,
  pub readonly files_by_depth: List<Size>,
  pub readonly folders_by_depth: List<Set<Id>>,
  pub readonly emptied_folder: Id? = none,   // one that the last operation left empty
  pub readonly busy_files: Set<Id> = Set(),  // those that have been rewritten
  pub readonly idle_files: Set<Id> = Set(),  // the others that could be
  pub readonly last_rewrite: Seconds = 0,
  child_counts: Map<Id, Size> = Map(),  // of the folders that aren't empty
  expiries: Heap<Expiry> = Heap(),
}

pub Model is Bytes { is_saved = true }

pub fn Model.new(seed: u64, take target: Target, take quota: Quota?) -> Model {
  claim if target.is_well_formed() { is_consistent(result) }
  claim if target.is_well_formed()
      and target.has_room_for_a_file()
      and (if quota is some(given) { given.fits() and is_copy(given.target, target) }) {
    is_on_course(result)
  }

  var folders_by_depth = target.folders_by_depth.map(_ => Set<Id>())
  folders_by_depth[0].add(top)
  model = Model {
    seed,
    inventory: Inventory(target.allowance),
    files_by_class: target.files_by_class.map(row => row.map(_ => Set<Id>())),
    files_by_depth: List.filled(target.files_by_depth.size, 0),
    folders_by_depth,
    target,
    quota,
  }

  proof if model.target.is_well_formed()
      and model.quota is some(given)
      and given.fits()
      and is_copy(given.target, model.target) {
    unfold given.fits()
    unfold is_copy(given.target, model.target)
    prove course.lacking(model, given.target) == row_totals(given.target.files_by_class)
    prove course.keeps_quota(model, given)
  }

  model
}

// The counts that the planner works toward.
pub fn Model.aim(self) -> read Target {
  if @quota is some(quota) { quota.target } else { @target }
}

pub fn Model.vacancies(self) -> Vacancies {
  claim if is_on_course(self) and @quota is some(quota) {
    result.files_by_size == course.lacking(self, quota.target)
  }

  claim if @quota is some(quota) {
    result.sparse_files == quota.target.holes.files - @sparse_files
      and result.symlinks == quota.target.symlinks - @symlinks
  }

  aim = @aim()
  Vacancies {
    files_by_size: List.filled_by(aim.sizes.size, at => {
      aim.files_by_class[at].sum() - @files_by_class[at].sum(ids => Int(ids.size))
    }),
    sparse_files: aim.holes.files - @sparse_files,
    symlinks: aim.symlinks - @symlinks,
  }
}

pub fn Model.files_in(self, class: Class) -> read Set<Id> {
  @files_by_class[class.size][class.lifetime]
}

pub fn Model.next_expiry(self) -> Expiry? { try @expiries.peek() }

// At the same moment the younger entry goes first, so a hard link never outlives its file.
fn is_sooner(a: Expiry, b: Expiry) -> Bool { (a.time, b.id) < (b.time, a.id) }

pub fn Model.apply(edit self, operation: Operation) {
  require operation.number == @operations + 1, operation.time >= @clock
  proved require not is_on_course(self) or keeps_course(self, operation.action)
  claim @operations == operation.number
  claim if is_consistent(old self) { is_consistent(self) }
  claim if is_on_course(old self) { is_on_course(self) }

  // So the inventory's own test for room, which would stop the run, never fails.
  claim before Model.enter(model, _, entry) {
    if is_on_course(old self) { model.inventory.has_room_for(entry.kind) }
  }

  (@operations, @clock, @emptied_folder) = (operation.number, operation.time, none)
  spec before = self
  prove if is_on_course(before) and @quota is some(quota) {
    has_whole_holes(before) and course.is_quota_for(quota, @target)
  }

  prove if is_on_course(old self) {
    is_on_course(before) and keeps_course(before, operation.action)
  }

  match operation.action {
    :add(entry) | :copy_file(_, entry) => {
      // Without this step, the proof takes a long search.
      prove if is_on_course(before) and @quota is not none { is_large_enough(@target, entry.kind) }
      @enter(operation.number, entry)
      proof if is_on_course(before) and @quota is some(quota) {
        course.after_adding(before, self, quota, entry)
      }

      if entry.expires is some(time) {
        @expiries.push(Expiry { time, id: operation.number }, is_sooner)
      }
    }
    :grow(id, size) => {
      grown = @inventory.file(id).grown_to(size, @clock)
      proof if is_on_course(before) and @quota is some(quota) {
        course.growth_suits(before, quota, id, grown)
      }

      entry = @withdraw(id)
      spec without = self
      spec kind = Kind.file(grown)
      @enter(id, Entry { ..entry, kind: :file(grown) })
      proof if is_on_course(before) and @quota is some(quota) {
        course.after_change(before, without, self, quota, entry.kind, kind)
      }
    }
    :move(id, folder) => {
      entry = @withdraw(id)
      spec without = self
      spec kind = entry.kind
      @enter(id, Entry { ..entry, folder })
      proof if is_on_course(before) and @quota is some(quota) {
        course.after_change(before, without, self, quota, kind, kind)
      }
    }
    :rewrite(id, piece) => @rewrite(id, piece)
    :remove(id) => {
      entry = @withdraw(id)
      proof if is_on_course(before) and @quota is some(quota) {
        course.after_removal(before, self, quota, entry.kind)
      }

      if entry.expires is not none and @expiries.pop(is_sooner)?.id != id {
        panic("entries expire in order")
      }
    }
  }

  if @target.rewrites is some(rewrites) { @track_busy_files(operation, rewrites.piece.bytes) }
}

// The file's recipe is changed while nothing else holds it, so its keys aren't copied.
fn Model.rewrite(edit self, id: Id, piece: Piece) {
  claim if is_consistent(old self) { is_consistent(self) }
  claim if is_on_course(old self) { is_on_course(self) }
  claim before Model.enter(model, _, entry) {
    if is_on_course(old self) { model.inventory.has_room_for(entry.kind) }
  }

  spec before = self
  var entry = @withdraw(id)
  spec without = self
  spec was = entry.kind
  :file(file) = edit entry.kind else panic("only a file is rewritten")
  file.rewrite(piece, @clock)
  prove course.are_alike(was, entry.kind) and was.charge() == entry.kind.charge()
  @enter(id, entry)
  proof if is_on_course(before) and @quota is some(quota) {
    course.after_change(before, without, self, quota, was, entry.kind)
  }
}

// Follows an operation that has just been applied.
fn Model.track_busy_files(edit self, operation: Operation, piece: ByteCount) {
  claim if is_consistent(old self) { is_consistent(self) }
  claim if is_on_course(old self) { is_on_course(self) }

  match operation.action {
    :add(_) | :copy_file(_, _) => @note_if_idle(operation.number, piece)
    :grow(id, _) => @note_if_idle(id, piece)
    :move(_, _) => {}
    :rewrite(id, _) => {
      @idle_files.swap_remove(id)
      @busy_files.add(id)
      @last_rewrite = operation.time
    }
    :remove(id) => {
      @idle_files.swap_remove(id)
      @busy_files.swap_remove(id)
    }
  }
}

fn Model.note_if_idle(edit self, id: Id, piece: ByteCount) {
  :file(file) = @inventory.entries[id].kind else return
  if file.recipe.size >= piece and file.recipe.holes is none and not @busy_files.has(id) {
    @idle_files.add(id)
  }
}

fn Model.enter(edit self, id: Id, entry: Entry) {
  claim if has_whole_holes(old self) and is_large_enough(@target, entry.kind) {
    has_whole_holes(self)
  }

  claim if is_consistent(old self) and id != top {
    is_consistent(self)
      and has_one_more(self, old self, entry.kind)
      and has_one_more_at_depth(self, old self, entry)
  }

  @inventory.add(id, entry)
  @child_counts.get_or_insert(entry.folder, 0) += 1
  if @emptied_folder == entry.folder { @emptied_folder = none }
  match entry.kind {
    :folder(depth) => @folders_by_depth[depth].add(id)
    :file(file) => {
      class = @class_of(file)
      @files += 1
      if file.recipe.holes is not none { @sparse_files += 1 }
      @files_by_class[class.size][class.lifetime].add(id)
      @files_by_depth[@inventory.depth(entry.folder)] += 1
    }
    :hard_link(_) => @hard_links += 1
    :symlink(_) => @symlinks += 1
  }

  proof if is_consistent(old self) and id != top {
    unfold is_consistent(old self)
    prove course.has_shape_of_target(self)
    prove course.lists_its_files(self)
    prove course.lists_its_folders(self)
    prove has_one_more(self, old self, entry.kind)
    prove has_one_more_at_depth(self, old self, entry)
    prove @files == course.files_by_size(self).sum()
    prove @files == @files_by_depth.sum()
    prove @inventory.bytes % 4096 == 0
  }
}

fn Model.withdraw(edit self, id: Id) -> Entry {
  claim (old @inventory).entries.get(id) == result
  claim if has_whole_holes(old self) {
    has_whole_holes(self) and is_large_enough(@target, result.kind)
  }

  claim if is_consistent(old self) {
    id != top
      and is_consistent(self)
      and has_one_more(old self, self, result.kind)
      and has_one_more_at_depth(old self, self, result)
  }

  entry = @inventory.remove(id)
  @child_counts[entry.folder] -= 1
  if @child_counts[entry.folder] == 0 {
    @child_counts.swap_remove(entry.folder)
    if entry.folder != top { @emptied_folder = entry.folder }
  }

  match entry.kind {
    :folder(depth) => @folders_by_depth[depth].swap_remove(id)
    :file(file) => {
      class = @class_of(file)
      @files -= 1
      if file.recipe.holes is not none { @sparse_files -= 1 }
      @files_by_class[class.size][class.lifetime].swap_remove(id)
      @files_by_depth[@inventory.depth(entry.folder)] -= 1
    }
    :hard_link(_) => @hard_links -= 1
    :symlink(_) => @symlinks -= 1
  }

  proof if is_consistent(old self) {
    unfold is_consistent(old self)
    prove course.has_shape_of_target(self)
    prove course.lists_its_files(self)
    prove course.lists_its_folders(self)
    prove has_one_more(old self, self, entry.kind)
    prove has_one_more_at_depth(old self, self, entry)
    prove @files == course.files_by_size(self).sum()
    prove @files == @files_by_depth.sum()
    prove @inventory.bytes % 4096 == 0
  }

  entry
}

fn Model.class_of(self, file: File) -> Class {
  Class { size: @target.size_class(file.recipe.size), lifetime: file.lifetime_class }
}

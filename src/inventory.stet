// What should exist in the tree. Nothing reaches the disk before it's been entered here, so this is
// where the allowance is enforced.
import bytes { Bytes }
import ./contents { Piece, Recipe }
import ./names
import ./profile { block_size }
import ./target { Allowance }
import ./units { ByteCount, Seconds }

// The number of the operation that made an entry.
pub type Id = Int where it >= 0

// The top of the tree, which isn't an entry.
pub const top: Id = 0

// A folder doesn't expire. It's removed when the last thing in it leaves.
pub data Entry { folder: Id, kind: Kind, expires: Seconds? = none }

pub type Kind =
  | folder(depth: Size)  // the depth of the files in it
  | file(File)
  | hard_link(file: Id)
  | symlink(text: Text)

pub data File { recipe: Recipe, lifetime_class: Size, modified: Seconds }

pub fn File.grown_to(self, size: ByteCount, now: Seconds) -> File {
  require size > @recipe.size

  File { ..self, recipe: Recipe { ..@recipe, size }, modified: now }
}

pub fn File.rewrite(edit self, piece: Piece, now: Seconds) {
  @recipe.rewrite(piece)
  @modified = now
}

// What an entry takes from the byte allowance.
pub fn Kind.charge(self) -> ByteCount {
  claim if self is :file(file) { file.recipe.size <= result < file.recipe.size + 4096 }

  match self {
    :file(file) => file.recipe.size.round_up(block_size)
    :folder(_) | :symlink(_) => block_size
    :hard_link(_) => 0
  }
}

// The id under which an entry's history is kept. A hard link shares its file's.
pub fn Kind.subject(self, id: Id) -> Id {
  if self is :hard_link(file) { file } else { id }
}

pub type Inventory {
  pub readonly allowance: Allowance,
  pub readonly entries: Map<Id, Entry> = Map(),
  pub readonly bytes: ByteCount = 0,
}
  claim @bytes == @entries.values().sum(entry => entry.kind.charge())
  claim @bytes <= @allowance.bytes and @entries.size <= @allowance.entries

pub Inventory is Bytes

pub fn Inventory.new(allowance: Allowance) -> Inventory { Inventory { allowance } }

pub fn Inventory.free_bytes(self) -> ByteCount { @allowance.bytes - @bytes }

pub fn Inventory.has_room_for(self, kind: Kind) -> Bool {
  @entries.size < @allowance.entries and kind.charge() <= @free_bytes()
}

pub fn Inventory.add(edit self, id: Id, take entry: Entry) {
  require not @entries.has(id), @has_room_for(entry.kind)

  @bytes += entry.kind.charge()
  @entries[id] = entry
}

pub fn Inventory.remove(edit self, id: Id) -> Entry {
  entry = @entries.swap_remove(id) else panic("only an entry that exists is removed")
  @bytes -= entry.kind.charge()
  entry
}

pub fn Inventory.file(self, id: Id) -> File {
  :file(file) = @entries[id].kind else panic("the id is a file's")
  file
}

// The depth of the files in a folder.
pub fn Inventory.depth(self, folder: Id) -> Size {
  if folder == top { return 0 }
  :folder(depth) = @entries[folder].kind else panic("the id is a folder's")
  depth
}

pub fn Entry.name(self, id: Id) -> Text {
  match @kind {
    :folder(_) => names.folder(id)
    :file(_) => names.file(id)
    :hard_link(file) => names.hard_link(file, id)
    :symlink(_) => names.symlink(id)
  }
}

// The path of an entry from the top of the tree, whose own path is empty.
pub fn Inventory.path(self, id: Id) -> Text {
  if id == top { "" } else { @path_for(id, @entries[id]) }
}

// The path that this entry has, or would have.
pub fn Inventory.path_for(self, id: Id, entry: Entry) -> Text {
  names.join(@path(entry.folder), entry.name(id))
}

// Finds a file by any of its names. No name is used twice, so only the path's last one counts.
pub fn Inventory.file_at(self, path: Str) -> File? {
  subject = try names.subject_of(path)
  for id, entry in @entries {
    if entry.kind.subject(id) != subject or entry.name(id) != names.last_name(path) { continue }
    if @entries[subject].kind is :file(file) { return file }
  }

  none
}

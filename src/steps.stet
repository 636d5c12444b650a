// An operation in terms of paths, as it's carried out on the disk and shown to people.
import ./contents { Piece }
import ./inventory { Entry, File, Id, Inventory }
import ./model { Operation }
import ./units { ByteCount, Seconds, format_age }

pub type Step =
  | make_folder(path: Text)
  | create(path: Text, File)
  | copy_file(from: Text, to: Text, File)
  | grow(path: Text, old_size: ByteCount, File)
  | move(from: Text, to: Text)
  | rewrite(path: Text, Piece, modified: Seconds)
  | hard_link(path: Text, file_path: Text)
  | symlink(path: Text, text: Text)
  | remove(path: Text)
  | remove_folder(path: Text)

// The name that this step brings into use.
pub fn Step.new_path(self) -> Text? {
  match self {
    :make_folder(path) | :create(path, _) | :hard_link(path, _) | :symlink(path, _) => path
    :copy_file(_, to, _) | :move(_, to) => to
    :grow(_, _, _) | :rewrite(_, _, _) | :remove(_) | :remove_folder(_) => none
  }
}

// `before` is the inventory as it was before the operation, here and below.
pub fn of(operation: Operation, before: Inventory) -> Step {
  match operation.action {
    :add(entry) => to_make(operation.number, entry, before)
    :copy_file(source, entry) => {
      :file(file) = entry.kind else panic("a copy is a file")
      :copy_file(before.path(source), before.path_for(operation.number, entry), file)
    }
    :grow(id, size) => {
      file = before.file(id)
      :grow(before.path(id), file.recipe.size, file.grown_to(size, operation.time))
    }
    :move(id, folder) => {
      moved = Entry { ..before.entries[id], folder }
      :move(before.path(id), before.path_for(id, moved))
    }
    :rewrite(id, piece) => :rewrite(before.path(id), piece, operation.time)
    :remove(id) if before.entries[id].kind is :folder(_) => :remove_folder(before.path(id))
    :remove(id) => :remove(before.path(id))
  }
}

pub fn to_make(id: Id, entry: Entry, before: Inventory) -> Step {
  path = before.path_for(id, entry)
  match entry.kind {
    :folder(_) => :make_folder(path)
    :file(file) => :create(path, file)
    :hard_link(file) => :hard_link(path, before.path(file))
    :symlink(text) => :symlink(path, text)
  }
}

// The ids in whose histories the operation belongs.
pub fn subjects(operation: Operation, before: Inventory) -> List<Id> {
  match operation.action {
    :add(entry) => [entry.kind.subject(operation.number)]
    :copy_file(source, _) => [source, operation.number]
    :grow(id, _) | :move(id, _) | :rewrite(id, _) => [id]
    :remove(id) => [before.entries[id].kind.subject(id)]
  }
}

pub fn describe(operation: Operation, before: Inventory) -> Text {
  action = match of(operation, before) {
    :make_folder(path) => "mkdir {path}"
    :create(path, file) => "create {path}, {describe_size(file)}"
    :copy_file(from, to, file) => "copy {from} to {to}, {describe_size(file)}"
    :grow(path, old_size, file) => "grow {path} from {old_size} to {describe_size(file)}"
    :move(from, to) => "move {from} to {to}"
    :rewrite(path, piece, _) => "rewrite {path}, {piece.size} bytes at offset {piece.offset}"
    :hard_link(path, file_path) => "link {path} to {file_path}"
    :symlink(path, text) => "symlink {path} to {text}"
    :remove(path) | :remove_folder(path) => "delete {path}"
  }

  "{operation.number} {format_age(operation.time)} {action}"
}

fn describe_size(file: File) -> Text {
  "{file.recipe.size} bytes" + if file.recipe.holes is none { "" } else { " with holes" }
}

// The state folder, which has two files. `progress` is tiny, and is saved around every batch of
// operations. `model` is a snapshot that may be behind it, and is brought up to date by planning
// the operations in between again. So nothing here grows with the length of the run.
import bytes { Bytes }
import crc
import io
import ./differences { Finding }
import ./inventory { Id }
import ./model { Model }
import ./planner

// Operations up to `done` are safely on the drive. Those after it, up to `begun`, may be there
// wholly, partly or not at all. `damage` is what they found, if they haven't been synced since.
pub data Progress { done: Id, begun: Id, damage: List<Finding> = [] } where done <= begun

pub Progress is Bytes { is_saved = true }

// The model is as it was after the last operation that's done.
pub data State { model: Model, begun: Id, damage: List<Finding> }

pub fn State.has_unfinished_batch(self) -> Bool { @begun > @model.operations }

// Such a batch can't be counted as done, and undoing it could destroy the evidence.
pub fn State.has_unsynced_damage(self) -> Bool { not @damage.is_empty() }

pub table StateError | message: Str {
  missing            | "there's no model in the state folder; make one with `wear init`"
  exists             | "the state folder has a model already"
  busy               | "another wear command is using the state folder"
  damaged            | "the state folder is damaged, or comes from another version of wear"
}

// A state folder that's open and locked. It stays the same folder, whatever its path comes to name,
// and it's the only way to write a state. Until it's dropped, nobody else can change that state.
pub type Held { folder: io.Folder, _lock: io.Lock }

pub type Purpose = to_read | to_change

// Something that a new state would have to replace.
pub data InTheWay { path: Text }

pub fn create(path: Path, model: Model) {
  claim before save_progress(_, _) { is_progress_unused returned true }

  io.make_folders(path)
  held = hold(path, :to_change)
  if held.folder.exists("model") { fail StateError.exists }
  if not is_progress_unused(held.folder) { fail InTheWay { path: held.folder.name_of("progress") } }

  // The model comes last, so a creation that's cut short can be repeated.
  save_progress(held, Progress { done: 0, begun: 0 })
  save_model(held, model)
}

// Whether that name is free, or has just what a creation that was cut short leaves there.
fn is_progress_unused(folder: io.Folder) -> Bool {
  saved = folder.read("progress", max_bytes: 1024) catch e {
    if e.reason is :missing { return true }
    if e.reason is :too_large | :is_folder | :link | :not_file | :denied { return false }
    fail e
  }

  (bytes.try_decode<Progress>(unseal(saved)) == Progress { done: 0, begun: 0 }) catch _ { false }
}

pub fn hold(path: Path, purpose: Purpose) -> Held {
  folder = open(path, purpose)
  lock = folder.lock(wait: 0s, shared: purpose is :to_read) catch e {
    if e.reason is :busy { fail StateError.busy }
    fail e
  }

  Held { folder, _lock: lock }
}

fn open(path: Path, purpose: Purpose) -> io.Folder {
  {
    if purpose is :to_read { io.Folder.open_to_read(path) } else { io.Folder.open_to_edit(path) }
  } catch e {
    if e.reason is :missing | :not_folder { fail StateError.missing }
    fail e
  }
}

pub fn load(held: Held) -> State { load_from(held.folder) }

// This needs no lock. A snapshot is only saved after its progress, and is read before it.
pub fn peek(path: Path) -> State { load_from(open(path, :to_read)) }

fn load_from(folder: io.Folder) -> State {
  snapshot = read_if_there(folder, "model") else fail StateError.missing
  var model = bytes.try_decode<Model>(unseal(snapshot)) else fail StateError.damaged
  saved = read_if_there(folder, "progress") else fail StateError.damaged
  progress = bytes.try_decode<Progress>(unseal(saved)) else fail StateError.damaged
  if progress.done < model.operations { fail StateError.damaged }
  while model.operations < progress.done { model.apply(planner.next_operation(model)) }
  State { model, begun: progress.begun, damage: progress.damage }
}

fn read_if_there(folder: io.Folder, name: Str) -> List<u8>? {
  folder.read(name) catch e {
    if e.reason is :missing | :is_folder { return none }
    if e.reason is :link { fail StateError.damaged }
    fail e
  }
}

pub fn save_progress(held: Held, progress: Progress) {
  held.folder.save("progress", seal(bytes.encode(progress)))
}

// Makes durable whatever was saved last, in case its run was killed first.
pub fn sync(held: Held) { held.folder.sync() }

pub fn save_model(held: Held, model: Model) { held.folder.save("model", seal(bytes.encode(model))) }

// The checksum keeps damage to the state from being blamed on the tree.
fn seal(take payload: List<u8>) -> List<u8> {
  payload.put_le32(crc.crc32c(0, payload))
  payload
}

fn unseal(sealed: [u8]) -> [u8] {
  checksum = sealed.le32(sealed.size - 4) else fail StateError.damaged
  payload = sealed[..sealed.size - 4]
  if crc.crc32c(0, payload) != checksum { fail StateError.damaged }
  payload
}

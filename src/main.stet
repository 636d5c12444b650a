// The command line of `wear`.
import cli
import io
import system
import ./contents { Recipe, byte_at }
import ./course
import ./history
import ./inventory { Id }
import ./model { Model }
import ./names
import ./page_cache { PageCache }
import ./profile { InvalidProfile }
import ./quota
import ./recovery
import ./runner { BatchSize, Interval, Outcome, Schedule }
import ./state { InTheWay, StateError }
import ./status
import ./steps
import ./target
import ./units { WrittenSpan }

// Ages a test folder toward a profile, and checks that every byte survives. TREE is the folder to
// age, and STATE is another, where its model is kept.
type Command =
  | sample  // print a profile to start from
  | init(state: cli.File, tree: cli.File, Init)  // begin with an empty tree
  | run(state: cli.File, tree: cli.File, RunOptions)  // age the tree, from where it last stopped
  | check(state: cli.File, tree: cli.File)  // compare the tree with the model, and change nothing
  | status(state: cli.File)  // compare the present mix with the target
  | log(state: cli.File, LogOptions)  // list the operations
  | expected(state: cli.File, path: Text)  // print the bytes that a file in the tree should have

data Init {
  profile: cli.File,  // the target, in JSON
  seed: u64,          // chooses the operations and the contents
}

data RunOptions {
  ops: Id?,                         // stop once N operations have been done, counting earlier runs
  age: WrittenSpan?,                // stop once the tree is this old, such as 5y
  check_every: Interval = 100_000,  // check the whole tree every N operations
  sync_every: BatchSize = 1000,     // make the tree durable every N operations
  skip_first_check: Bool,           // get to work without reading the whole tree first
}

data LogOptions {
  ops: Id?,     // list up to operation N, even if it's still to come
  path: Text?,  // list only those that touched this path in the tree
}

Command is cli.Cli
RunOptions is cli.Cli { age as "--age TIME" }
LogOptions is cli.Cli { path as "--path PATH" }
Init is cli.Cli { profile as "--profile FILE" }

// Only an operation or an undo changes what's in the tree, so the claims on those cover every
// change.
claim never uses files except [
  files.read,
  PageCache.evict,
  runner.carry_out,
  recovery.Batch.undo,
  io.Folder.sync_tree,
  io.Folder.open_or_create,
  io.Folder.open_to_edit,
  io.Folder.lock,
  state.create,
  state.hold,
  state.save_progress,
  state.save_model,
  state.sync,
]

// A command that can't be carried out as it was given.
data Refusal { reason: Text }

const exit_differences: u8 = 1
const exit_refused: u8 = 2
const exit_io_error: u8 = 3
const exit_unsettled: u8 = 4

fn main() -> u8 {
  command = cli.read<Command>("wear") catch e { return cli.report(e) }
  dispatch(command) catch e {
    match e {
      Refusal(refusal) => report(exit_refused, refusal.reason)
      InvalidProfile(invalid) => report(exit_refused, "bad profile: {invalid.reason}")
      StateError(error) => report(exit_refused, error.message)
      InTheWay(file) => report(exit_refused, "{file.path} is in the way of the new state")
      io.Error(error) => report(exit_io_error, "{error}")
    }
  }
}

fn report(exit_code: u8, message: Str) -> u8 {
  io.report(exit_code, "wear: {system.unquoted_line(message)}")
}

fn dispatch(command: Command) -> u8 {
  match command {
    :sample => io.write_stdout(profile.sample)
    :init(state_folder, tree, options) => init(state_folder.path(), tree.path(), options)
    :run(state_folder, tree, options) =>
      return finish(run(state_folder.path(), tree.path(), options))
    :check(state_folder, tree) => return finish(check(state_folder.path(), tree.path()))
    :status(state_folder) => print_status(state_folder.path())
    :log(state_folder, options) => print_log(state_folder.path(), options)
    :expected(state_folder, path) => print_expected(state_folder.path(), path)
  }

  0
}

fn init(state_folder: Path, tree: Path, options: Init) {
  claim before state.create(_, model) { course.is_on_course(model) }

  wanted = target.of(profile.parse(io.read(options.profile.path())))
  model = Model(options.seed, wanted, quota.of(wanted))
  refuse_overlap(state_folder, tree)
  if not io.Folder.open_or_create(tree).list_names().is_empty() {
    fail Refusal { reason: "the tree must be an empty folder, or a new one" }
  }

  state.create(state_folder, model)
}

fn run(state_folder: Path, tree: Path, options: RunOptions) -> Outcome {
  // It reads and writes one state, which it looks up once.
  claim state.hold.calls.size <= 1
  claim never uses state.peek
  claim never uses state.create

  held = state.hold(state_folder, :to_change)
  saved = state.load(held)
  if saved.has_unsynced_damage() { return report_unsynced_damage(held, tree, saved) }
  refuse_overlap(state_folder, tree)
  schedule = Schedule {
    last_operation: options.ops else Int.max_value(),
    last_time: options.age?.seconds else Int.max_value(),
    sync_every: options.sync_every,
    check_every: options.check_every,
    skips_first_check: options.skip_first_check,
  }

  top = io.Folder.open_to_edit(tree)
  _tree_lock = lock_tree(top, :to_change)
  runner.run(held, top, saved, schedule)
}

fn check(state_folder: Path, tree: Path) -> Outcome {
  held = state.hold(state_folder, :to_read)
  saved = state.load(held)
  if saved.has_unsynced_damage() { return report_unsynced_damage(held, tree, saved) }
  top = io.Folder.open_to_read(tree)
  _tree_lock = lock_tree(top, :to_read)
  runner.check(top, saved)
}

// The verdict doesn't depend on the tree, whose drive may be gone by now.
fn report_unsynced_damage(held: state.Held, tree: Path, saved: state.State) -> Outcome {
  claim never uses files except [files.read, PageCache.evict, io.Folder.lock, state.sync]
  claim if succeeds { result is :damaged } else { io.write_stdout failed _ }

  // What's reported has to outlast a power cut.
  state.sync(held) catch e { io.print_error("wear: {e}") }
  runner.repeat_report(saved)
  look_for_other_damage(tree, saved) catch e {
    match e {
      Refusal(refusal) => io.print_error("wear: {refusal.reason}")
      io.Error(error) => io.print_error("wear: {error}")
    }
  }

  :damaged
}

fn look_for_other_damage(tree: Path, saved: state.State) {
  top = io.Folder.open_to_read(tree)
  _tree_lock = lock_tree(top, :to_read)
  runner.report_other_damage(top, saved)
}

// Keeps out a command that has another state for this tree. A drive with no locks can still be
// aged.
fn lock_tree(top: io.Folder, purpose: state.Purpose) -> io.Lock? {
  top.lock(wait: 0s, shared: purpose is :to_read) catch e {
    if e.reason is :busy {
      fail Refusal { reason: "another wear command is using the tree" }
    }

    if e.reason is :unsupported { return none }
    fail e
  }
}

fn finish(outcome: Outcome) -> u8 {
  match outcome {
    :intact => 0
    :damaged => exit_differences
    :unsettled => exit_unsettled
    :stopped(signal) => {
      Signals.exit_with_signal(signal)  // Shells expect this, and it replaces the exit code.
      0
    }
  }
}

fn refuse_overlap(state_folder: Path, tree: Path) {
  if io.is_within(state_folder, tree) { fail Refusal { reason: "the state can't be in the tree" } }
}

fn print_status(state_folder: Path) {
  model = state.peek(state_folder).model
  io.write_stdout("seed {model.seed}, {status.summary(model)}\n\n{status.mix(model)}")
}

fn print_log(state_folder: Path, options: LogOptions) {
  model = state.peek(state_folder).model
  last = options.ops else model.operations
  if options.path is some(path) { return print_history(model, last, path) }
  io.with_stdout(print => history.replay(model, last, (operation, before) => {
    print("{steps.describe(operation, before)}\n")
  }))
}

fn print_history(model: Model, last: Id, path: Text) {
  if names.subject_of(path) is none {
    fail Refusal { reason: "{path} isn't a name that wear gives" }
  }

  lines = history.of(model, last, [path])[path]
  io.with_stdout(print => for line in lines { print("{line}\n") })
}

fn print_expected(state_folder: Path, path: Str) {
  file = state.peek(state_folder).model.inventory.file_at(path)
    else fail Refusal { reason: "the model has no file at {path}" }

  print_contents(file.recipe)
}

fn print_contents(recipe: Recipe) {
  claim if succeeds { is_printed(recipe, recipe.size) }

  var offset = 0, chunk = List<u8>()
  while offset < recipe.size {
    invariant is_printed(recipe, offset)

    recipe.read_chunk(offset, edit chunk)
    io.write_stdout(chunk)
    offset += chunk.size
  }
}

// Whether what's been printed is exactly the file's first `size` bytes.
spec fn is_printed(recipe: Recipe, size: Int) -> Bool {
  io.printed() is some(bytes)
    and bytes.size == size
    and size <= recipe.size
    and every at in 0..size { bytes[at] == byte_at(recipe, at) }
}

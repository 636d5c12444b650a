// The command line of `wear`.
import cli
import io
import system
import ./history
import ./inventory { Id }
import ./model { Model }
import ./names
import ./profile { InvalidProfile }
import ./state { StateError }
import ./status
import ./steps
import ./target

// Ages a test folder toward a profile, and checks that every byte survives. TREE is the folder to
// age, and STATE is another, where its model is kept.
type Command =
  | sample                                       // print a profile to start from
  | init(state: cli.File, tree: cli.File, Init)  // begin with an empty tree
  | status(state: cli.File)                      // compare the present mix with the target
  | log(state: cli.File, LogOptions)             // list the operations

data Init {
  profile: cli.File,  // the target, in JSON
  seed: u64,          // chooses the operations and the contents
}

data LogOptions {
  ops: Id?,     // list up to operation N, even if it's still to come
  path: Text?,  // list only those that touched this path in the tree
}

Command is cli.Cli
LogOptions is cli.Cli { path as "--path PATH" }
Init is cli.Cli { profile as "--profile FILE" }

// A command that can't be carried out as it was given.
data Refusal { reason: Text }

const exit_refused: u8 = 2
const exit_io_error: u8 = 3

fn main() -> u8 {
  command = cli.read<Command>("wear") catch e { return cli.report(e) }
  dispatch(command) catch e {
    match e {
      Refusal(refusal) => report(exit_refused, refusal.reason)
      InvalidProfile(invalid) => report(exit_refused, "bad profile: {invalid.reason}")
      StateError(error) => report(exit_refused, error.message)
      io.Error(error) => report(exit_io_error, "{error}")
    }
  }
}

fn report(exit_code: u8, message: Str) -> u8 {
  io.report(exit_code, "wear: {system.unquoted_line(message)}")
}

fn dispatch(command: Command) -> u8 {
  match command {
    :sample => io.write_stdout(profile.sample)
    :init(state_folder, tree, options) => init(state_folder.path(), tree.path(), options)
    :status(state_folder) => print_status(state_folder.path())
    :log(state_folder, options) => print_log(state_folder.path(), options)
  }

  0
}

fn init(state_folder: Path, tree: Path, options: Init) {
  model = Model(options.seed, target.of(profile.parse(io.read(options.profile.path()))))
  refuse_overlap(state_folder, tree)
  if not io.Folder.open_or_create(tree).list_names().is_empty() {
    fail Refusal { reason: "the tree must be an empty folder, or a new one" }
  }

  state.create(state_folder, model)
}

fn refuse_overlap(state_folder: Path, tree: Path) {
  if io.is_within(state_folder, tree) { fail Refusal { reason: "the state can't be in the tree" } }
}

fn print_status(state_folder: Path) {
  model = state.load(state_folder).model
  io.write_stdout("seed {model.seed}, {status.summary(model)}\n\n{status.mix(model)}")
}

fn print_log(state_folder: Path, options: LogOptions) {
  model = state.load(state_folder).model
  last = options.ops else model.operations
  subject: Id? = if options.path is some(path) { subject_of(path) } else { none }
  io.with_stdout(print => history.replay(model, last, (operation, before) => {
    if subject is some(id) and not steps.subjects(operation, before).has(id) { return }
    print("{steps.describe(operation, before)}\n")
  }))
}

fn subject_of(path: Str) -> Id {
  names.subject_of(path) else fail Refusal { reason: "{path} isn't a name that wear gives" }
}

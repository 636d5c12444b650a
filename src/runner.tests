import sockets { FakeSignals }
import system { FakeDisk, FakeStdout, OpenFile }
import ./fixtures { FakeCache, advance, model_of, open_top }

with Fs, Disk, FileInfo, FileControl = FakeDisk.new(), PageCache = FakeCache {}
with Stdout, Console = FakeStdout.new(), Signals = FakeSignals.new()

type Fault = failure | wrong_bit(position: u16)

// A drive that gets one read wrong, after `sound_reads` that it gets right.
type WeakDrive { fault: Fault, sound_reads: Int, reads: Int = 0 }

WeakDrive is Disk {
  forward open, open_like, open_to_change, open_above, save_target, draft, draft_in_turn, draft_like
  forward create_to_replace, publish, copy_range, read_at_yielding, write_at, sync, sync_yielding

  forward resize,
    reserve,
    truncate_and_reopen,
    size,
    stat_file,
    lock,
    is_locked,
    sync_parent,
    unlink

  forward keep_open, free_space, close, real_path

  fn read_at(edit self, file: OpenFile, at: Int, edit into: [u8]) -> Disk.read_at {
    answer = Disk.read_at(file, at, edit into)
    @reads += 1
    if @reads != @sound_reads + 1 { return answer }
    :wrong_bit(position) = @fault else return :failed(:other)
    into[Int(position) % into.size] ^= 1
    answer
  }
}

// A few operations are likely to have a copy, a deletion, a growth, a move and a rewrite.
const lively_profile = `
  {
    "allowance": { "bytes": "1M", "entries": 100 },
    "files": 3,
    "folders": 1,
    "sizes": [{ "up_to": "6K", "weight": 1 }, { "up_to": "10K", "weight": 1 }],
    "lifetimes": [{ "up_to": "9s", "weight": 1 }],
    "depths": [1, 1],
    "activity": { "create": 1, "copy": 3, "grow": 3, "move": 3 },
    "rewrites": { "every": "2s", "files": 2 }
  }
  `

type Age = Int where 4 <= it <= 40  // in operations
type Count = Int where 0 <= it <= 6

const batch_size = 6

// A tree at this age. If a batch was then cut short, `reached` says how much of it was done.
data Scene { seed: u64, age: Age, reached: Count? }

fn Scene.set_up(self, profile_text: Str = lively_profile) -> State {
  for folder in ["state", "tree"] { io.Folder.open_to_edit(".").remove_tree(folder) }
  top = open_top()
  var model = model_of(@seed, profile_text)
  state.create("state", model)
  advance(top, edit model, @age)
  saved = State { model, begun: @age + if @reached is none { 0 } else { batch_size }, damage: [] }
  advance(top, edit model, @reached else 0)
  saved
}

type Command = check | run | run_skipping

fn Command.carry_out(self, saved: State, last_operation: Id) -> Outcome {
  top = io.Folder.open_to_edit("tree")
  if self is :check { return check(top, saved) }
  run(state.hold("state", :to_change), top, saved, Schedule {
    last_operation,
    last_time: Int.max_value(),
    sync_every: batch_size,
    check_every: 1000,
    skips_first_check: self is :run_skipping,
  })
}

// Gives the fault to each of the command's reads in turn.
fn Scene.expect_each_read_to_count(self, command: Command, fault: Fault, complaint: Str) {
  var sound_reads = 0
  loop {
    saved = @set_up()
    Stdout.out = []
    var drive = WeakDrive { fault, sound_reads }
    outcome = with Disk = edit drive { command.carry_out(saved, @age + batch_size) }
    if drive.reads <= sound_reads {
      expect outcome is :intact | :unsettled
      return
    }

    expect outcome is :damaged and Stdout.out.contains(complaint)

    // The fault has done no lasting harm.
    if command is not :check {
      expect command.carry_out(state.peek("state"), @age + batch_size) is :intact
    }

    sound_reads += 1
  }
}

test "any one read that fails is reported, whatever it was for" (scene: Scene) {
  set_time_limit(120s)
  scene.expect_each_read_to_count(each(Command.all), :failure, " can't be read: ")
}

test "a name that can't be looked up is reported, while a run decides whether to skip its check" {
  saved = Scene { seed: 1, age: 9, reached: none }.set_up()
  FileInfo.stat.answer_next(:failed(:other))
  expect Command.run_skipping.carry_out(saved, 10) is :damaged
    and Stdout.out.contains(" can't be read: ")
}

const one_large_file = `
  {
    "allowance": { "bytes": "20M", "entries": 10 },
    "files": 1,
    "sizes": [{ "up_to": "9M", "weight": 0 }, { "up_to": "10M", "weight": 1 }],
    "lifetimes": [{ "up_to": "1y", "weight": 0 }, { "up_to": "2y", "weight": 1 }],
    "rewrites": { "every": "1m", "files": 1 }
  }
  `

test "after a kill, a byte that's wrong just once is reported, far from any rewrite" {
  set_time_limit(120s)
  saved = State { ..Scene { seed: 1, age: 10, reached: 1 }.set_up(one_large_file), begun: 12 }
  evidence = io.read("tree/budget-1.xlsx")
  with Disk = WeakDrive { fault: :wrong_bit(10), sound_reads: 0 } {
    expect each(Command.check, :run).carry_out(saved, 12) is :damaged
  }

  expect Stdout.out.starts_with("budget-1.xlsx has 1 wrong byte at offsets 10 to 10;")
  expect io.read("tree/budget-1.xlsx") == evidence
}

test "a wrong bit in any one read is reported, whatever the read was for" (
  scene: Scene,
  position: u16,
) {
  set_time_limit(120s)
  scene.expect_each_read_to_count(each(Command.all), :wrong_bit(position), " has 1 wrong byte at ")
}

import system { FakeDisk }
import ./audit
import ./fixtures { FakeCache, Harm, advance, model_of, open_top, small_profile, with_rewrites }
import ./steps

with Fs, Disk, FileInfo, FileControl = FakeDisk.new(), PageCache = FakeCache {}

type Age = Int where 0 <= it <= 200  // in operations
type Length = Int where 1 <= it <= 60

fn aged(seed: u64, age: Id) -> Model {
  var model = model_of(seed, each(small_profile(), with_rewrites(small_profile())))
  advance(open_top(), edit model, age)
  model
}

test "a healthy tree's batches are never shortened, and none of its files is read" (
  seed: u64,
  age: Age,
  lengths: [Length; 3],
) {
  var model = aged(seed, age), lookahead = Lookahead(model)
  for length in lengths {
    last = model.operations + length
    expect lookahead.clear(open_top(), model, last) == :up_to(last)
    advance(open_top(), edit model, length)
  }

  expect PageCache.evict never called
}

// The path that an operation will bring into use, after this many others.
fn coming_path(take model: Model, others: Int) -> Text? {
  for _ in 0..others { model.apply(planner.next_operation(model)) }
  steps.of(planner.next_operation(model), model.inventory).new_path()
}

test "an undo of a batch that was cleared leaves earlier damage as it was" (
  seed: u64,
  age: Age,
  length: Length,
  choice: u8,
) {
  model = aged(seed, age + 10)
  (top, ids) = (open_top(), model.inventory.entries.keys())
  harm = each(Harm.lost, :longer(1), :stray_at_top, :stray_draft, :name_taken)
  path = if harm is :name_taken {
    coming_path(model, Int(choice) % length) else return
  } else {
    model.inventory.path(ids[Int(choice) % ids.size])
  }

  harm.do_to(top, path)
  damage = audit.check_tree(top, model.inventory)
  var lookahead = Lookahead(model)
  match lookahead.clear(top, model, model.operations + length) {
    :up_to(end) => {
      expect model.operations < end <= model.operations + length
      _ = Batch.plan_in_copy(model, end).undo(top, model.inventory)
    }
    :blocked(found) => expect not found.is_empty() and not damage.is_empty()
  }

  expect audit.check_tree(top, model.inventory) == damage
}

test "a read error is reported, though a second look would pass" {
  model = aged(7, 57)
  top = open_top()
  var lookahead = Lookahead(model)
  FileInfo.stat.answer_next(:failed(:other))
  expect lookahead.clear(top, model, 74)
    is :blocked([Difference { problem: :unreadable(:other), .. }])
}

test "a read error is reported, whatever other damage is in the batch's reach" {
  model = aged(7, 57)
  top = open_top()
  id = model.inventory.entries.keys()[each(0..20)]
  if model.inventory.entries[id].kind is not :folder(_) { top.remove(model.inventory.path(id)) }
  var lookahead = Lookahead(model)
  FileInfo.stat.answer_next(:failed(:other))
  expect lookahead.clear(top, model, 74) is :blocked(found)
    and found.any(difference => difference.problem is :unreadable(:other))
}

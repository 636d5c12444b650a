import system { FakeDisk }
import ./fixtures { FakeCache, advance, model_of, open_top, small_profile, with_rewrites }
import ./steps

with Fs, Disk, FileInfo, FileControl = FakeDisk.new(), PageCache = FakeCache {}

type Age = Int where 0 <= it <= 200  // in operations
type Length = Int where 1 <= it <= 60

fn aged(seed: u64, age: Id) -> Model {
  var model = model_of(seed, each(small_profile(), with_rewrites(small_profile())))
  advance(open_top(), edit model, age)
  model
}

test "a healthy tree's batches are never shortened, and none of its files is read" (
  seed: u64,
  age: Age,
  lengths: [Length; 3],
) {
  var model = aged(seed, age), lookahead = Lookahead(model)
  for length in lengths {
    last = model.operations + length
    expect lookahead.clear(open_top(), model, last) == :up_to(last)
    advance(open_top(), edit model, length)
  }

  expect PageCache.evict never called
}

type Harm = lost | longer | at_top | drafted | made_early

test "an undo of a batch that was cleared leaves earlier damage as it was" (
  seed: u64,
  age: Age,
  length: Length,
  choice: u8,
) {
  model = aged(seed, age + 10)
  (top, ids) = (open_top(), model.inventory.entries.keys())
  id = ids[Int(choice) % ids.size]
  (entry, path) = (model.inventory.entries[id], model.inventory.path(id))
  match each(Harm.all) {
    :lost => top.remove_tree(path)
    :longer => if entry.kind is :file(_) { top.open_to_write(path).add("x") }
    :at_top => if not top.exists(entry.name(id)) { top.save(entry.name(id), "") }
    :drafted => top.save("{path}.draft", "")
    :made_early => {
      var later = copy model
      for _ in 0..Int(choice) % length { later.apply(planner.next_operation(later)) }
      name = steps.of(planner.next_operation(later), later.inventory).new_path() else return
      top.save(name, "") catch io.Error { reason: :missing, .. } { return }
    }
  }

  damage = audit.check_tree(top, model.inventory)
  var lookahead = Lookahead(model)
  match lookahead.clear(top, model, model.operations + length) {
    :up_to(end) => {
      expect model.operations < end <= model.operations + length
      _ = Batch(model, end).undo(top, model.inventory)
    }
    :blocked(found) => expect not found.is_empty() and not damage.is_empty()
  }

  expect audit.check_tree(top, model.inventory) == damage
}

test "a read error is reported, though a second look would pass" {
  model = aged(7, 57)
  top = open_top()
  var lookahead = Lookahead(model)
  FileInfo.stat.answer_next(:failed(:other))
  expect lookahead.clear(top, model, 74)
    is :blocked([Difference { problem: :unreadable(:other), .. }])
}

test "a read error is reported, whatever other damage is in the batch's reach" {
  model = aged(7, 57)
  top = open_top()
  id = model.inventory.entries.keys()[each(0..20)]
  if model.inventory.entries[id].kind is not :folder(_) { top.remove(model.inventory.path(id)) }
  var lookahead = Lookahead(model)
  FileInfo.stat.answer_next(:failed(:other))
  expect lookahead.clear(top, model, 74) is :blocked(found)
    and found.any(difference => difference.problem is :unreadable(:other))
}

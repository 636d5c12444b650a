import system { FakeDisk }
import ./audit { check_tree }
import ./differences { WrongBytes }
import ./fixtures {
  Aged, FakeCache, Harm, aged, flip_bit, model_of, open_top, perform_next, small_profile,
  with_rewrites,
}
import ./inventory
import ./planner
import ./steps
import ./target
import ./tree

with Fs, Disk, FileInfo, FileControl = FakeDisk.new(), PageCache = FakeCache {}

test "damage is found before the operation that would destroy or copy it" (seed: u64, synced: u8) {
  top = open_top()
  var model = model_of(seed, small_profile())
  for _ in 0..150 {
    operation = planner.next_operation(model)
    if operation.action is :remove(id) | :copy_file(id, _)
        and model.inventory.entries[id].kind is :file(file)
        and file.recipe.size > 0 {
      path = model.inventory.path(id)
      Harm.last_bit_flipped.do_to(top, path)
      expect check_operands(top, model.inventory, operation, synced).map(found => found.path)
        == [path]
      Harm.last_bit_flipped.do_to(top, path)
    }

    expect check_operands(top, model.inventory, operation, synced) == []
    perform_next(top, edit model)
  }
}

test "damage is found before the rewrite that would cover it, and from the drive if it's synced" (
  seed: u64,
  synced: u8,
  position: u16,
) {
  top = open_top()
  var model = model_of(seed, with_rewrites(small_profile()))
  for _ in 0..150 {
    operation = planner.next_operation(model)
    if operation.action is :rewrite(id, piece) {
      (path, at) = (model.inventory.path(id), piece.offset + position % 4096)
      flip_bit(top, path, at)
      found = check_operands(top, model.inventory, operation, synced)
      expect found.size == 1 and found == check_tree(top, model.inventory)
      flip_bit(top, path, at)

      earlier = PageCache.evict.calls.size
      expect check_operands(top, model.inventory, operation, synced) == []
      expect PageCache.evict.calls[earlier..].map(call => (call.args.start, call.args.size))
        == if id <= synced { [(piece.offset, 4096)] } else { [] }
    }

    perform_next(top, edit model)
  }
}

test "a wrong link count is found before its file is deleted" {
  sample = aged()
  id = sample.expected.entries.keys().first_where(
    id => sample.expected.entries[id].kind is :file(_)
      and not sample.expected.entries.any((_, entry) => entry.kind == :hard_link(id))
  ) else panic("most files have one name")
  path = sample.expected.path(id)
  Harm.linked_from_outside.do_to(sample.top, path)
  deletion = Operation { number: 1000, time: 10, action: :remove(id) }
  expect check_operands(sample.top, sample.expected, deletion, 0)
    == [Difference { path, problem: :wrong_link_count(2, 1) }]
}

test "all that a check would find in a file is found before the file is deleted" (
  seed: u64,
  age: u8,
) {
  top = open_top()
  var model = model_of(seed, small_profile())
  loop {
    operation = planner.next_operation(model)
    if operation.number > Int(age)
        and operation.action is :remove(id)
        and model.inventory.entries[id].kind is :file(_) {
      harm = each(Harm.lost, :replaced_by_pipe, :longer(1), :last_bit_flipped, :linked_from_outside)
      harm.do_to(top, model.inventory.path(id))
      expect check_operands(top, model.inventory, operation, 0) == check_tree(top, model.inventory)
      return
    }

    perform_next(top, edit model)
  }
}

test "a stray is found before an operation takes its name" {
  top = open_top()
  model = model_of(1, small_profile())
  top.make_folders("archive-1")
  expect check_operands(top, model.inventory, planner.next_operation(model), 0)
    == [Difference { path: "archive-1", problem: :unexpected }]
}

test "a deletion or a copy goes to the drive for just the files that have synced bytes" (
  seed: u64,
  synced: u8,
) {
  top = open_top()
  var model = model_of(seed, small_profile()), wanted = List<(Text, Int)>()
  for _ in 0..150 {
    operation = planner.next_operation(model)
    if operation.action is :remove(id) | :copy_file(id, _)
        and id <= synced
        and model.inventory.entries[id].kind is :file(file)
        and file.recipe.size > 0 {
      wanted.push(("tree/{model.inventory.path(id)}", file.recipe.size))
    }

    expect check_operands(top, model.inventory, operation, synced) == []
    perform_next(top, edit model)
  }

  expect PageCache.evict.calls.map(call => (call.args.path.utf8_lossy(), call.args.size)) == wanted
}

// A tree of one file, which has five pieces of 8K and a little more.
fn one_file() -> Aged {
  recipe = Recipe { key: 5, size: 5 * 8192 + 9 }
  entry = Entry {
    folder: 0,
    kind: :file(inventory.File { recipe, lifetime_class: 0, modified: 0 }),
  }

  var expected = Inventory(target.Allowance { bytes: 1 << 20, entries: 1 })
  top = open_top()
  tree.perform(top, steps.to_make(1, entry, expected))
  expected.add(1, entry)
  Aged { top, expected }
}

fn check_third_piece(sample: Aged, extent: Extent = :contents) -> List<Difference> {
  check_piece(sample.top, sample.expected, 1, Piece { offset: 16_384, size: 8192, key: 0 }, extent)
}

test "a piece that's right is all that's read, and it comes from the drive if it has to" {
  sample = one_file()
  for at in [16_383, 24_576] { flip_bit(sample.top, sample.expected.path(1), at) }
  (extent, earlier) = (each(Extent.contents, :cached_contents), Disk.read_at.calls.size)
  expect check_third_piece(sample, extent) == []
  expect Disk.read_at.calls[earlier..].map(call => call.result) == [:ok(8192)]
  expect PageCache.evict.calls.map(call => (call.args.start, call.args.size))
    == if extent is :contents { [(16_384, 8192)] } else { [] }
}

test "a piece that's wrong brings a report on its whole file" {
  sample = one_file()
  for at in [3, each(16_384, 24_575), 40_968] { flip_bit(sample.top, sample.expected.path(1), at) }
  expect check_third_piece(sample) == sample.check()
  expect sample.check() is [
    Difference { problem: :wrong_bytes(WrongBytes { count: 3, first: 3, last: 40_968, .. }), .. },
  ]
}

test "a piece's file is reported in full if it's lost, or of the wrong kind or length" {
  sample = one_file()
  flip_bit(sample.top, sample.expected.path(1), 3)
  each(Harm.lost, :replaced_by_pipe, :longer(1)).do_to(sample.top, sample.expected.path(1))
  expect sample.check() != [] and check_third_piece(sample) == sample.check()
}

test "a piece that can't be read is reported, though its file then can" {
  sample = one_file()
  Disk.read_at.answer_next(:failed(:other))
  expect check_third_piece(sample).map(found => found.problem) == [:unreadable(:other)]
}

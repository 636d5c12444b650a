import system { FakeDisk }
import ./differences { Problem, WrongBytes }
import ./fixtures { Aged, FakeCache, Harm, aged }
import ./inventory { Kind }

with Fs, Disk, FileInfo, FileControl = FakeDisk.new(), PageCache = FakeCache {}

fn Aged.paths(self, is_wanted: fn(Kind) -> Bool) -> List<Text> {
  @expected.entries.filter_map((id, entry) => if is_wanted(entry.kind) {
    @expected.path(id)
  } else {
    none
  })
}

fn Aged.has_problem(self, path: Str, problem: Problem) -> Bool {
  @check().has(Difference { path, problem })
}

test "a healthy tree has no differences" (seed: u64) { expect aged(seed).check() == [] }

test "one flipped bit is found, in any file and even in a hole" (
  seed: u64,
  choice: u8,
  position: u16,
) {
  sample = aged(seed)
  paths = sample.paths(kind => kind is :file(file) and file.recipe.size > 0)
  path = paths[Int(choice) % paths.size]
  bytes = sample.top.read(path)
  at = Int(position) % bytes.size
  sample.top.open_to_write(path).write_at(at, [bytes[at] ^ 4])
  wrong = WrongBytes { count: 1, first: at, last: at, found: bytes[at] ^ 4, expected: bytes[at] }
  expect sample.check() == [Difference { path, problem: :wrong_bytes(wrong) }]
}

test "a file that's too long or too short is found" {
  sample = aged()
  path = sample.paths(kind => kind is :file(file) and file.recipe.size > 0)[0]
  size = sample.top.read(path).size
  new_size = size + each(-1, 1)
  sample.top.open_to_write(path).resize(new_size)
  expect sample.check() == [Difference { path, problem: :wrong_size(new_size, size) }]
}

test "any entry that's lost, or replaced by a pipe, is found" {
  sample = aged()
  path = sample.paths(_ => true)[each(0..23)]
  Harm.lost.do_to(sample.top, path)
  expect sample.has_problem(path, :missing)
  Harm.replaced_by_pipe.do_to(sample.top, path)
  expect sample.check().any(found => found.path == path and found.problem is :wrong_kind(:pipe, _))
}

test "a stray name is found in any folder" {
  sample = aged()
  path = names.join((sample.paths(kind => kind is :folder(_)) + [""])[each(0..7)], "stray")
  sample.top.save(path, "")
  expect sample.check() == [Difference { path, problem: :unexpected }]
}

test "a hard link that has become a copy is found, and so is its file's link count" {
  sample = aged()
  path = sample.paths(kind => kind is :hard_link(_))[0]
  sample.top.save(path, sample.top.read(path))
  found = sample.check()
  expect found.size == 2 and found.any(each => each.problem is :wrong_link_count(_, _))
  expect found.any(each => each.path == path and each.problem is :not_linked_to(_))
}

test "a symbolic link that points elsewhere is found" {
  sample = aged()
  path = sample.paths(kind => kind is :symlink(_))[0]
  Harm.replaced_by_symlink.do_to(sample.top, path)
  expect sample.check() is [Difference { problem: :wrong_link_text("elsewhere", _), .. }]
}

test "a read error is a difference, and the check goes on" {
  sample = aged()
  sample.top.save("stray", "")
  Disk.read_at.answer_next(:failed(:other))
  problems = sample.check().map(found => found.problem)
  expect problems.size == 2 and problems.has(:unreadable(:other)) and problems.has(:unexpected)
}

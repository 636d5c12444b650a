import system { FakeDisk }
import ./audit
import ./fixtures { FakeCache, model_of, open_top, perform_next, small_profile, with_rewrites }
import ./operands
import ./page_cache { PageCache }
import ./planner
import ./steps

with Fs, Disk, FileInfo, FileControl = FakeDisk.new(), PageCache = FakeCache {}

fn identity(top: io.Folder, path: Str) -> (Int, Int, Int) {
  found = file_details.metadata_in(top, path) else panic("the file is there")
  (found.inode, found.size, found.links)
}

// The last check shows that the model has followed the copies and the growth of busy files.
test "a rewrite gives its piece new bytes and its file a new date, and changes no more" (
  seed: u64,
) {
  top = open_top()
  var model = model_of(seed, with_rewrites(small_profile())), seen = Set<List<u8>>()
  for _ in 0..300 {
    operation = planner.next_operation(model)
    expect operands.check_operands(top, model.inventory, operation, 0) == []
    :rewrite(path, piece, _) = steps.of(operation, model.inventory) else {
      perform_next(top, edit model)
      continue
    }

    (before, was) = (top.read(path), identity(top, path))
    seen.add(before[piece.offset..piece.end()])
    perform_next(top, edit model)
    after = top.read(path)
    expect identity(top, path) == was
    expect file_details.metadata_in(top, path)?.modified
      == FileTime.from_seconds(1_420_070_400 + operation.time)
    expect after[..piece.offset] == before[..piece.offset]
    expect after[piece.end()..] == before[piece.end()..]
    expect seen.add(after[piece.offset..piece.end()])
  }

  expect seen.size > 0 and audit.check_tree(top, model.inventory) == []
}

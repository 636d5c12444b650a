fn file_of(size: ByteCount) -> Kind {
  :file(File { recipe: Recipe { key: 1, size }, lifetime_class: 0, modified: 0 })
}

test "space is counted in whole blocks, and once for a file with two names" {
  var inventory = Inventory(Allowance { bytes: 5 * 4096 - 1, entries: 9 })
  inventory.add(1, Entry { folder: top, kind: :folder(1) })
  inventory.add(2, Entry { folder: 1, kind: file_of(4097) })
  inventory.add(3, Entry { folder: top, kind: :hard_link(2) })
  expect inventory.bytes == 3 * 4096
  expect inventory.has_room_for(file_of(4096)) and not inventory.has_room_for(file_of(4097))

  _ = inventory.remove(3)
  _ = inventory.remove(2)
  expect inventory.bytes == 4096
}

test "even an empty file needs an entry" {
  var inventory = Inventory(Allowance { bytes: 0, entries: 1 })
  inventory.add(1, Entry { folder: top, kind: file_of(0) })
  expect not inventory.has_room_for(file_of(0))
}

test "a path has the names of the folders above it" {
  var inventory = Inventory(Allowance { bytes: 1 << 20, entries: 9 })
  inventory.add(1, Entry { folder: top, kind: :folder(1) })
  inventory.add(2, Entry { folder: 1, kind: :folder(2) })
  inventory.add(3, Entry { folder: 2, kind: file_of(0) })
  expect inventory.path(3) == "{names.folder(1)}/{names.folder(2)}/{names.file(3)}"
  expect inventory.depth(top) == 0 and inventory.depth(2) == 2
}

import system { FakeDisk }
import ./contents { HolePattern }
import ./fixtures { open_top }
import ./inventory
import ./tree

with Fs, Disk, FileInfo, FileControl = FakeDisk.new()

// A chunk is at most 256K, and also ends where a piece does.
test "wrong bytes are found on both sides of a chunk's edge, and at the end of a large file" {
  holes: HolePattern? = each(none, HolePattern { piece: 300 << 10, percent: 50 })
  recipe = Recipe { key: 5, size: (1 << 20) + 3, holes }
  first = each(0, (256 << 10) - 1, 256 << 10, (300 << 10) - 1, 300 << 10, 600 << 10, 1 << 20)
  last = recipe.size - 1
  top = open_top()
  tree.perform(top, :create("large", inventory.File { recipe, lifetime_class: 0, modified: 0 }))
  expect compare_contents(top.open("large"), recipe) is none

  bytes = top.read("large")
  for at in [first, last] { top.open_to_write("large").write_at(at, [~bytes[at]]) }
  expect compare_contents(top.open("large"), recipe)
    == WrongBytes { count: 2, first, last, found: ~bytes[first], expected: bytes[first] }
}

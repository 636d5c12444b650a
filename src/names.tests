test "a name leads back to its id" (id: u32, link: u32) {
  name = each(folder(id), file(id), hard_link(id, link), symlink(id))
  expect subject_of(name) == Int(id)
  expect subject_of(join("old-3/src-4", name)) == Int(id)
}

test "other people's names have no id" {
  expect subject_of(each("", "lost+found", "a-b.txt", "old-3/stray", "a-99999999999999999999"))
    is none
}

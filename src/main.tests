// The tests that run the real main are in end_to_end/, a file for each subject. There,
// machine.tests and trees.tests have the helpers that they share.
import system { FakeDisk }
import server/scenarios
import ./fixtures { FakeCache, small_profile }

with PageCache = FakeCache {}

pub fn on_machine(scene: fn()) {
  small = small_profile()
  scenarios.run(main, autostart: false, files: [("small.json", small)], scene)
}

test "a tree on a drive that has no locks isn't refused"
    with Fs, Disk, FileInfo, FileControl = FakeDisk.new() {
  Fs.has_flock = false
  expect lock_tree(io.Folder.open_or_create("tree"), each(state.Purpose.all)) is none
}

import system { FakeDisk }
import ./fixtures { model_of, small_profile }

with Fs, Disk, FileInfo, FileControl = FakeDisk.new()

test "a snapshot that's behind is brought up to the progress" {
  var model = model_of(5, small_profile())
  create("state", model)
  save_progress(hold("state", :to_change), Progress { done: 40, begun: 50 })
  for _ in 0..40 { model.apply(planner.next_operation(model)) }
  loaded = peek("state")
  expect bytes.encode(loaded.model) == bytes.encode(model) and loaded.begun == 50
}

test "a changed byte in either file is noticed" (position: u16) {
  create("state", model_of(5, small_profile()))
  name = each("model", "progress")
  var saved = io.read("state/{name}")
  saved[Int(position) % saved.size] ^= 1
  io.save("state/{name}", saved)
  expect peek("state") fails StateError.damaged
}

test "progress that was saved before it could hold damage is read as it was" {
  saved: [u8; 15] = [130, 7, 63, 130, 166, 25, 104, 66, 25, 128, 62, 30, 101, 210, 222]
  expect bytes.try_decode<Progress>(unseal(saved)) == Progress { done: 16_000, begun: 17_000 }
}

test "damage that was saved before it could have stale pieces is read as it was" {
  saved: List<u8> = [
    131, 169, 21, 7, 63, 130, 166, 161, 2, 177, 201, 81, 217, 65, 97, 74, 105, 115, 32, 109, 105,
    115, 115, 105, 110, 103, 2, 1, 31, 42, 159, 216,
  ]
  damage: List<Finding> = [Finding { path: "a", complaint: "is missing" }]
  expect bytes.try_decode<Progress>(unseal(saved)) == Progress { done: 1, begun: 2, damage }
}

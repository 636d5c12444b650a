import ./fixtures { model_of, small_profile }
import ./names
import ./planner
import ./steps

fn wording(problem: Problem) -> Text { problem.describe() }

test wording {
  :missing                    => "is missing"
  :unreadable(:denied)        => "can't be read: access is denied"
  :wrong_kind(:pipe, :folder) => "is a pipe, and should be a folder"
  :wrong_size(3, 4)           => "has 3 bytes, and should have 4"
  :wrong_link_text("a", "b")  => "points to a, and should point to b"
  :wrong_link_count(1, 2)     => "has a link count of 1, and should have 2"
  :not_linked_to("a/b")       => "isn't the same file as a/b"
}

test "a report has a history for just the names that operations gave" (seed: u64) {
  var model = model_of(seed, small_profile()), given = Set<Text>()
  for _ in 0..40 {
    operation = planner.next_operation(model)
    if steps.of(operation, model.inventory).new_path() is some(path) {
      given.add(names.last_name(path))
    }

    model.apply(operation)
  }

  var candidates = given.keys()
  for id in 0..45 {
    candidates.extend([names.folder(id), names.file(id), names.symlink(id), "mine-{id}.txt"])
    candidates.extend([names.hard_link(id, id + 1), "{names.file(id)}.bak"])
  }

  found = candidates.map(path => Difference { path, problem: :unexpected })
  lines = report(model, found, model.operations).lines()
  for at, line in lines {
    name = line.strip_suffix(" shouldn't exist") else continue
    expect lines[at + 1].starts_with("    ") == given.has(name)
  }
}

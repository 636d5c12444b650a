// What `init` takes, what it refuses, and what it leaves alone.
import file_details
import server/scenarios {
  CommandResult, check_all_or_nothing, remove_file, run_command, write_file,
}
import ../fixtures { FakeCache, small_profile }
import ../main { on_machine }
import ../page_cache { PageCache }
import ../state { StateError }
import ./machine { change_machine, init_command, refused, snapshot, state_files, succeeds_with }
import ./trees { age_linked_file }

with PageCache = FakeCache {}

test "sample prints a profile that init takes" with scenarios {
  on_machine(() => {
    write_file("sample.json", run_command("sample").stdout)
    expect run_command("init state tree --profile sample.json --seed 1") == CommandResult {}
    expect run_command("status state").stdout
      .starts_with("seed 1, operation 0, age 0y000d00:00:00, 0 of 12000 entries, 0 B of 2.0 GiB\n")
  })
}

test "a bad profile is refused" with scenarios {
  on_machine(() => {
    write_file("small.json", small_profile().replace(`"files": 12`, `"files": 0`))
    expect run_command(init_command) == refused("bad profile: files must be at least 1")
  })
}

test "init keeps away from anything that's there already" with scenarios {
  on_machine(() => {
    write_file("home/thesis", "years of work")
    expect run_command("init state home --profile small.json --seed 7")
      == refused("the tree must be an empty folder, or a new one")
    expect run_command("init tree/state tree --profile small.json --seed 7")
      == refused("the state can't be in the tree")
    expect run_command("status state") == refused(StateError.missing.message)
    expect run_command(init_command) == CommandResult {}
    expect run_command(init_command) == refused("the state folder has a model already")
  })
}

test "init refuses a tree that another state has aged" with scenarios {
  on_machine(() => {
    age_linked_file()
    expect run_command("init other tree --profile p.json --seed 1")
      == refused("the tree must be an empty folder, or a new one")
  })
}

test "init refuses a state folder that has someone's file named progress" with scenarios {
  on_machine(() => {
    write_file("state/progress", "my notes\n")
    result = run_command(init_command)
    expect result.exit_code == 2 and result.stdout == ""
    expect result.stderr.contains("state/progress")
    expect state_files("state") == [("progress", copy "my notes\n".bytes)]
  })
}

type Belonging = file(List<u8>) | folder | link_to_notes | dangling_link | aged_progress

test "init changes nothing that's in the state folder, and refuses just if it needs the name" (
  belonging: Belonging,
) with scenarios {
  on_machine(() => {
    name = each("progress", "model", "progress.txt")
    write_file("state/notes.txt", "my notes\n")
    _ = succeeds_with("init aged aged-tree --profile small.json --seed 7")
    _ = succeeds_with("run aged aged-tree --ops 1")
    change_machine(here => match belonging {
      :file(contents) => here.save("state/{name}", contents)
      :folder => here.make_folders("state/{name}")
      :link_to_notes => file_details.make_symlink_below(here, "state/{name}", "notes.txt")
      :dangling_link => file_details.make_symlink_below(here, "state/{name}", "nothing")
      :aged_progress => here.copy_file("aged/progress", "state/{name}")
    })

    before = snapshot("state")
    result = run_command(init_command)
    if name == "progress.txt" {
      expect result == CommandResult {} and before.all(entry => snapshot("state").has(entry))
    } else {
      expect result.exit_code == 2 and result.stderr.contains(name) and snapshot("state") == before
    }
  })
}

test "an init that got as far as its progress can be repeated, beside other files" with scenarios {
  on_machine(() => {
    write_file("state/notes.txt", "my notes\n")
    _ = succeeds_with(init_command)
    whole = state_files("state")
    remove_file("state/model")
    expect run_command(init_command) == CommandResult {} and state_files("state") == whole
  })
}

test "an init that's cut short can be repeated" with scenarios {
  on_machine(() => check_all_or_nothing(init_command, reads: ["status state"]))
}

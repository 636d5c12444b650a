// These tests run the real main on a simulated machine.
import crc
import server/scenarios { CommandResult, check_all_or_nothing, run_command, write_file }
import ./fixtures { small_profile }

const init_command = "init state tree --profile small.json --seed 7"

fn on_machine(scene: fn()) {
  small = small_profile()
  scenarios.run(main, autostart: false, files: [("small.json", small)], scene)
}

fn refused(message: Str) -> CommandResult {
  CommandResult { exit_code: 2, stderr: "wear: {message}\n" }
}

test "sample prints a profile that init takes" with scenarios {
  on_machine(() => {
    write_file("sample.json", run_command("sample").stdout)
    expect run_command("init state tree --profile sample.json --seed 1") == CommandResult {}
    expect run_command("status state").stdout
      .starts_with("seed 1, operation 0, age 0y000d00:00:00, 0 of 12000 entries, 0 B of 2.0 GiB\n")
  })
}

test "init keeps away from anything that's there already" with scenarios {
  on_machine(() => {
    write_file("home/thesis", "years of work")
    expect run_command("init state home --profile small.json --seed 7")
      == refused("the tree must be an empty folder, or a new one")
    expect run_command("init tree/state tree --profile small.json --seed 7")
      == refused("the state can't be in the tree")
    expect run_command("status state") == refused(StateError.missing.message)
    expect run_command(init_command) == CommandResult {}
    expect run_command(init_command) == refused("the state folder has a model already")
  })
}

test "a bad profile is refused" with scenarios {
  on_machine(() => {
    write_file("small.json", small_profile().replace(`"files": 12`, `"files": 0`))
    expect run_command(init_command) == refused("bad profile: files must be at least 1")
  })
}

test "an init that's cut short can be repeated" with scenarios {
  on_machine(() => check_all_or_nothing(init_command, reads: ["status state"]))
}

// If this fails, trees that were aged by an earlier build no longer match their models.
test "a seed's operations never change" with scenarios {
  on_machine(() => {
    _ = run_command(init_command)
    expect run_command("log state") == CommandResult {}
    log = run_command("log state --ops 2000").stdout
    expect log.lines()[0] == "1 0y000d00:00:00 mkdir archive-1"
    expect crc.crc32(0, log) == 547_167_248
  })
}

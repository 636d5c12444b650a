// Where a run stops, the mix that it reaches, and what `status` shows of that.
import io
import server/scenarios { CommandResult, run_command, start_command, wait, write_file }
import ../fixtures { FakeCache, small_profile, with_rewrites }
import ../main { on_machine }
import ../page_cache { PageCache }
import ./machine { init_command, refused, snapshot, succeeds_with }
import ./trees {
  Classes, Stops, age_linked_file, init_with, lasting, one_block, one_busy_file, still_profile,
}

with PageCache = FakeCache {}

test "a run stops on target at the age that's asked for" with scenarios {
  on_machine(() => {
    _ = succeeds_with(init_command)
    _ = succeeds_with("run state tree --age 1m")
    done = succeeds_with("log state").lines().size
    log = succeeds_with("log state --ops {done + 1}")
    ages = log.lines().map(line => line.split(' ').get(1) else "")
    expect ages[done - 1] <= "0y000d00:01:00" < ages[done]
    expect snapshot().size == 12 + 6 + 3 + 2
  })
}

test "stopping and restarting gives the same tree as one run" (seed: u64, stops: Stops, skips: u8)
    with scenarios {
  on_machine(() => {
    if each(false, true) { write_file("small.json", with_rewrites(small_profile())) }
    _ = succeeds_with("init state tree --profile small.json --seed {seed}")
    _ = succeeds_with("init state2 tree2 --profile small.json --seed {seed}")
    for at, stop in stops {
      option = if skips >> at & 1 == 1 { " --skip-first-check" } else { "" }
      _ = succeeds_with("run state tree --ops {stop} --sync-every 7{option}")
    }

    _ = succeeds_with("run state tree --ops 150")
    _ = succeeds_with("run state2 tree2 --ops 150")
    expect snapshot("tree") == snapshot("tree2")
    expect succeeds_with("status state") == succeeds_with("status state2")
  })
}

test "Ctrl-C ends a run between operations, and leaves nothing to undo" with scenarios {
  on_machine(() => {
    _ = succeeds_with(init_command)
    process = start_command("run state tree")
    wait(300ms)
    process.signal(:int)
    expect process.wait_for_exit(1m) == 130 and process.stdout().contains("stopped at operation ")
    expect 0 < succeeds_with("log state").lines().size < 1000
    expect succeeds_with("check state tree").starts_with("intact")
  })
}

test "a run doesn't make a tree that isn't there" with scenarios {
  on_machine(() => {
    age_linked_file()
    expect run_command("run state nowhere --ops 20")
      == CommandResult { exit_code: 3, stderr: "wear: {io.error("nowhere", :missing)}\n" }
  })
}

// A quarter of these files are empty, and the rest take one block each.
fn blocks_profile(bytes: Str) -> Text {
  sizes: Classes = [("0", 1), ("4095", 0), ("4K", 3)]
  still_profile(100, sizes, lasting(1), [`"links": { "hard": 10 }`], bytes, entries: 1000)
}

test "a fifth of the room holds a fifth of everything, and status shows the whole target"
    with scenarios {
  on_machine(() => {
    init_with(blocks_profile("60K"))
    young = "operation 22, age 0y000d00:00:00, 22 of 1000 entries, 60.0 KiB of 60.0 KiB"
    aged = "operation 462, age 0y000d00:00:10, 22 of 1000 entries, 60.0 KiB of 60.0 KiB"
    expect succeeds_with("run state tree --age 0s")
      == "intact at operation 0, age 0y000d00:00:00, 0 of 1000 entries, 0 B of 60.0 KiB\n"
        + "intact at {young}\n"
    expect succeeds_with("run state tree --age 10s") == "intact at {young}\nintact at {aged}\n"
    expect succeeds_with("status state") == """
      seed 1, {aged}

                          present  target
      files                    20     100
      folders                   0       0
      files with holes          0       0
      hard links                2      10
      symbolic links            0       0
      size up to 0 B            5      25
      size up to 4.0 KiB        0       0
      size up to 4.0 KiB       15      75
      lifetime up to 1s        20     100
      depth 0                  20     100

      """
  })
}

test "an allowance that just holds the target is filled, and one that holds no block is refused"
    with scenarios {
  on_machine(() => {
    write_file("small.json", blocks_profile("4095"))
    expect run_command(init_command) == refused(
      "bad profile: the allowance must hold the folders and a file of the largest class: "
        + "1 entries and 4096 bytes"
    )

    init_with(blocks_profile("300K"))
    expect succeeds_with("run state tree --age 2s").lines() == [
      "intact at operation 0, age 0y000d00:00:00, 0 of 1000 entries, 0 B of 300.0 KiB",
      "intact at operation 550, age 0y000d00:00:02, 110 of 1000 entries, 300.0 KiB of 300.0 KiB",
    ]
  })
}

test "empty files, holes and links are intact when they're synced after each operation"
    with scenarios {
  on_machine(() => {
    holes = `"holes": { "files": 2, "piece": "4K", "percent": 100 }`
    links = `"links": { "hard": 1, "symbolic": 1 }`
    init_with(still_profile(4, [("0", 1), ("8191", 0), ("8K", 1)], lasting(1), [holes, links]))

    aged = "intact at operation 42, age 0y000d00:00:03, 6 of 100 entries, 20.0 KiB of 1.0 MiB\n"
    expect succeeds_with("run state tree --age 3s --sync-every 1")
      == "intact at operation 0, age 0y000d00:00:00, 0 of 100 entries, 0 B of 1.0 MiB\n" + aged
    expect succeeds_with("check state tree") == aged
  })
}

const empty_tree = "intact at operation 0, age 0y000d00:00:00, 0 of 100 entries, 0 B of 1.0 MiB\n"

test "a rewrite comes after its second's other operations, and is in its file's history"
    with scenarios {
  on_machine(() => {
    rewrites = `"rewrites": { "every": "5s", "files": 1 }`
    init_with(still_profile(1, one_block, lasting(10), [rewrites]))
    expect succeeds_with("run state tree --age 15s")
      == empty_tree
        + "intact at operation 6, age 0y000d00:00:15, 1 of 100 entries, 4.0 KiB of 1.0 MiB\n"
    write_file("tree/clip-4.mp4", "")
    stdout = """
      clip-4.mp4 has 0 bytes, and should have 4096
          4 0y000d00:00:10 create clip-4.mp4, 4096 bytes
          5 0y000d00:00:10 rewrite clip-4.mp4, 4096 bytes at offset 0
          6 0y000d00:00:15 rewrite clip-4.mp4, 4096 bytes at offset 0
      1 difference after operation 6

      """

    expect run_command("check state tree") == CommandResult { exit_code: 1, stdout }
  })
}

test "status counts the busy files" with scenarios {
  on_machine(() => {
    rewrites = `"rewrites": { "every": "10s", "files": 2, "piece": "4K" }`
    init_with(still_profile(3, [("4K", 0), ("7K", 1)], lasting(100), [rewrites]))
    aged = "operation 8, age 0y000d00:00:50, 3 of 100 entries, 24.0 KiB of 1.0 MiB"
    expect succeeds_with("run state tree --age 59s") == "{empty_tree}intact at {aged}\n"
    expect succeeds_with("status state") == """
      seed 1, {aged}

                           present  target
      files                      3       3
      folders                    0       0
      files with holes           0       0
      hard links                 0       0
      symbolic links             0       0
      busy files                 2       2
      size up to 4.0 KiB         0       0
      size up to 7.0 KiB         3       3
      lifetime up to 99s         0       0
      lifetime up to 100s        3       3
      depth 0                    3       3

      """
  })
}

test "a file with holes is never rewritten, and a skipped rewrite takes no number" with scenarios {
  on_machine(() => {
    holes = `"holes": { "files": 1, "piece": "4K", "percent": 0 }`
    init_with(still_profile(1, [("8191", 0), ("8K", 1)], lasting(10), [holes, one_busy_file]))
    expect succeeds_with("log state --ops 3").lines() == [
      "1 0y000d00:00:00 create budget-1.xlsx, 8192 bytes with holes",
      "2 0y000d00:00:10 delete budget-1.xlsx",
      "3 0y000d00:00:10 create clip-3.mp4, 8192 bytes with holes",
    ]
  })
}

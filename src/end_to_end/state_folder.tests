// A state that's lost, in use or swapped for another, and two commands at once.
import file_details
import io
import server/scenarios {
  check_concurrent, main_host, remove_file, run_command, start_command, wait, write_file,
}
import ../fixtures { FakeCache }
import ../main { on_machine }
import ../page_cache { PageCache }
import ../state { StateError }
import ./machine {
  change_machine, init_command, record_unfinished, refused, state_files, succeeds_with,
}

with PageCache = FakeCache {}

test "a state that has lost its progress is refused as damaged" with scenarios {
  on_machine(() => {
    _ = succeeds_with(init_command)
    remove_file("state/progress")
    expect run_command("check state tree") == refused(StateError.damaged.message)
  })
}

test "every command exits with 2, whichever part of the state is lost or is something else"
    with scenarios {
  on_machine(() => {
    _ = succeeds_with(init_command)
    part = each("state", "state/model", "state/progress")
    main_host()
      .run_function(() => io.Folder.open_to_edit(".").remove_tree(part) catch e { panic("{e}") })

    if each(none, part, "{part}/inside") is some(path) { write_file(path, "") }
    for command in ["run state tree", "check state tree", "status state", "log state"] {
      expect run_command(command).exit_code == 2
    }

    expect run_command("expected state store-9.db").exit_code == 2
  })
}

test "a run refuses a state that's in its tree" with scenarios {
  on_machine(() => {
    _ = succeeds_with("init home/state tree --profile small.json --seed 7")
    expect run_command(each("run home/state home", "run home/state home/state"))
      == refused("the state can't be in the tree")
  })
}

test "two commands at once act as if one ran after the other" with scenarios {
  on_machine(() => {
    _ = succeeds_with(init_command)
    _ = succeeds_with("run state tree --ops 8")
    second = each("run state tree --ops 12", "check state tree", "status state")
    check_concurrent("run state tree --ops 10", second, busy: [StateError.busy.message])
  })
}

const tree_is_busy = "another wear command is using the tree"

test "two commands on one tree act as if one ran after the other, whatever their states"
    with scenarios {
  on_machine(() => {
    _ = succeeds_with(init_command)
    _ = succeeds_with("init state2 tree --profile small.json --seed 7")
    second = each("run state2 tree --ops 3", "check state2 tree")
    check_concurrent("run state tree --ops 2", second, busy: [tree_is_busy])
  })
}

test "a tree that's being aged is refused to a command that has another state" with scenarios {
  on_machine(() => {
    _ = succeeds_with(init_command)
    _ = succeeds_with("init state2 tree --profile small.json --seed 8")
    process = start_command("run state tree --ops 200")
    wait(100ms)
    expect run_command(each("run state2 tree --ops 200", "check state2 tree"))
      == refused(tree_is_busy)
    expect process.wait_for_exit(1h) == 0
  })
}

// Makes the states a and b, with their trees, and the link `current`, which leads to a.
fn init_two_states() {
  _ = succeeds_with("init a tree-a --profile small.json --seed 1")
  _ = succeeds_with("init b tree-b --profile small.json --seed 2")
  _ = succeeds_with("run b tree-b --ops 9")
  change_machine(here => file_details.make_symlink_below(here, "current", "a"))
}

fn repoint_to_b(here: io.Folder) {
  file_details.make_symlink_below(here, "next", "b")
  here.rename("next", "current")
}

test "a run keeps to its state when the link that named it is repointed" with scenarios {
  on_machine(() => {
    init_two_states()
    other = state_files("b")
    process = start_command("run current tree-a --ops 200 --sync-every 50")
    wait(100ms)
    change_machine(repoint_to_b)
    expect process.wait_for_exit(1h) == 0 and state_files("b") == other
    expect succeeds_with("check a tree-a").starts_with("intact at operation 200, ")
    expect succeeds_with("check b tree-b").starts_with("intact at operation 9, ")
  })
}

type Swap = link_repointed | folder_replaced | folder_gone

test "a run writes only to the state that it began with, whenever its path comes to name another"
    with scenarios {
  set_time_limit(120s)
  on_machine(() => {
    init_two_states()
    other = state_files("b")
    if each(false, true) {
      change_machine(here => file_details.make_symlink_below(here, "state", "a"))
      record_unfinished(0, 3)
    }

    process = start_command("run current tree-a --ops 6 --sync-every 2 --check-every 4")
    wait(10ms * each(1..30))  // By then it has begun.
    swap = each(Swap.all)
    change_machine(here => {
      if swap is :link_repointed { return repoint_to_b(here) }
      here.rename("a", "moved")
      if swap is :folder_replaced { here.rename("b", "a") }
    })

    expect process.wait_for_exit(1h) == 0
    expect state_files(if swap is :folder_replaced { "a" } else { "b" }) == other
    own = if swap is :link_repointed { "a" } else { "moved" }
    expect succeeds_with("check {own} tree-a").starts_with("intact at operation 6, ")
  })
}

// These tests run the real main on a simulated machine.
import server/scenarios { run_command }

test "sample prints a valid profile" with scenarios {
  scenarios.run(main, autostart: false, () => {
    expect profile.parse(run_command("sample").stdout).files == 10000
  })
}

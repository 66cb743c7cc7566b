// These tests run the real main on a simulated machine.
import server/scenarios { run_command }

test "shows how the spiral winds" with scenarios {
  scenarios.run(main, autostart: false, () => {
    expect run_command("").stdout.contains("  18   5   4   3  12\n  19   6   1   2  11\n")
  })
}

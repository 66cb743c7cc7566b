// These tests run the real main on a simulated machine. In normal case 1, N is 4,677.
import server/scenarios { becomes_true, run_command, start_command }

fn with_tool(scene: fn()) { scenarios.run(main, autostart: false, scene) }

test "plays a case to its end, and reads no further" with scenarios {
  with_tool(() => {
    result = run_command("--case 1", input: "factor B2\r\n\n  \n4677\nhelp\n")
    expect result.exit_code == 0 and result.stderr == ""
    expect result.stdout.contains("B2's smallest factor is 3.")
    expect result.stdout.contains("Found! N is 4,677.")
    expect not result.stdout.contains("counting numbers")
      and not result.stdout.contains("don't know")
  })
}

test "answers each line as it arrives, and keeps the secret when the input ends" with scenarios {
  with_tool(() => {
    process = start_command("--case 1")
    expect becomes_true(1s, () => process.stdout().contains("Which is yours?"))
    process.type_text("diff A1\n")
    expect becomes_true(1s, () => process.stdout().contains("A1 - N = 560."))
    process.close_input()
    expect process.wait_for_exit(1s) == 0
    expect not process.stdout().contains("4,677")
  })
}

test "a random case prints the number that replays it" with scenarios {
  with_tool(() => {
    briefing = run_command("--level easy").stdout
    seed = briefing.words().get(6) else panic("the title has the case's number")
    expect run_command("--level easy --case {seed.trim_suffix(",")}").stdout == briefing
  })
}

test "refuses bad options" with scenarios {
  with_tool(() => {
    expect run_command("--level impossible").exit_code == 2
    expect run_command("--case -1").exit_code == 2
    expect run_command("--help").stdout.contains("usage")
  })
}

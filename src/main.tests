// The command line, and how lines are read and written. In normal case 1, N is 4,677.
import server/scenarios { becomes_true, read_file, run_command, start_command }

// Runs the scene on a simulated machine, where each command starts the real main.
pub fn with_tool(scene: fn()) { scenarios.run(main, autostart: false, scene) }

// Options

test "refuses bad options" with scenarios {
  with_tool(() => {
    expect run_command("--level impossible").exit_code == 2
    expect run_command("--case -1").exit_code == 2
    expect run_command("--help").stdout.contains("usage")
  })
}

test "a tour's bad options exit with 2, and touch no file" with scenarios {
  with_tool(() => {
    _ = run_command("--tour old --case 0", input: "hint\n")
    saved = read_file("old")
    result = run_command(
      each(
        "--tour new --level normal",
        "--tour old --level easy",
        "--tour new --case 1000000",
        "--tour new --case -1",
        "--tour old --case 1",
      ),
      input: "give up\n",
    )
    expect result.exit_code == 2 and result.stdout == "" and result.stderr != ""
    expect read_file("old") == saved and read_file("new") is none
  })
}

test "only a tour's number is limited to 999,999" with scenarios {
  with_tool(() => {
    expect run_command(each("--tour t --case 999999", "--level easy --case 1000000")).exit_code == 0
    far = run_command("--tour far.tour --case 1000000", input: "look\n")
    expect far.exit_code == 2 and far.stdout == "" and far.stderr.contains("999,999")
    expect read_file("far.tour") is none
  })
}

test "a random case prints the number that replays it" with scenarios {
  with_tool(() => {
    briefing = run_command("--level easy").stdout
    seed = briefing.words().get(6) else panic("the title has the case's number")
    expect run_command("--level easy --case {seed.trim_suffix(",")}").stdout == briefing
  })
}

test "a random tour prints the number that replays it" with scenarios {
  with_tool(() => {
    opening = run_command("--tour a").stdout
    number = opening.words().get(1) else panic("the first line has the tour's number")
    expect run_command("--tour b --case {number.trim_suffix(",")}").stdout == opening
  })
}

// Input and output

test "plays a case to its end, and reads no further" with scenarios {
  with_tool(() => {
    result = run_command("--case 1", input: "factor B2\r\n\n  \n4677\nhelp\n")
    expect result.exit_code == 0 and result.stderr == ""
    expect result.stdout.contains("B2's smallest factor is 3.")
    expect result.stdout.contains("Found! N is 4,677.")
    expect not result.stdout.contains("counting numbers")
      and not result.stdout.contains("don't know")
  })
}

test "answers each line as it arrives, and keeps the secret when the input ends" with scenarios {
  with_tool(() => {
    process = start_command("--case 1")
    expect becomes_true(1s, () => process.stdout().contains("Which is yours?"))
    process.type_text("diff A1\n")
    expect becomes_true(1s, () => process.stdout().contains("A1 - N = 560."))
    process.close_input()
    expect process.wait_for_exit(1s) == 0
    expect not process.stdout().contains("4,677")
  })
}

test "a tour whose reader has gone keeps the unseen move, and makes no other" with scenarios {
  with_tool(() => {
    process = start_command("--tour t --case 7")
    expect becomes_true(1s, () => process.stdout().contains("Which is yours?"))
    process.close_output()
    process.type_text("guess 500\nguess 501\n")
    expect process.wait_for_exit(1s) == 1 and process.stderr().contains("standard output")
    expect read_file("t")
      == `{"stet_version":2,"tour":7,"moves":[{"guess":500}],"old_moves":0}` + "\n"
  })
}

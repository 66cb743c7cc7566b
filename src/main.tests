// These tests run the real main on a simulated machine. In normal case 1, N is 4,677.
import tasks
import server/scenarios {
  CommandResult, becomes_true, main_host, read_file, run_command, start_command, write_file,
}

fn with_tool(scene: fn()) { scenarios.run(main, autostart: false, scene) }

test "plays a case to its end, and reads no further" with scenarios {
  with_tool(() => {
    result = run_command("--case 1", input: "factor B2\r\n\n  \n4677\nhelp\n")
    expect result.exit_code == 0 and result.stderr == ""
    expect result.stdout.contains("B2's smallest factor is 3.")
    expect result.stdout.contains("Found! N is 4,677.")
    expect not result.stdout.contains("counting numbers")
      and not result.stdout.contains("don't know")
  })
}

test "answers each line as it arrives, and keeps the secret when the input ends" with scenarios {
  with_tool(() => {
    process = start_command("--case 1")
    expect becomes_true(1s, () => process.stdout().contains("Which is yours?"))
    process.type_text("diff A1\n")
    expect becomes_true(1s, () => process.stdout().contains("A1 - N = 560."))
    process.close_input()
    expect process.wait_for_exit(1s) == 0
    expect not process.stdout().contains("4,677")
  })
}

test "a random case prints the number that replays it" with scenarios {
  with_tool(() => {
    briefing = run_command("--level easy").stdout
    seed = briefing.words().get(6) else panic("the title has the case's number")
    expect run_command("--level easy --case {seed.trim_suffix(",")}").stdout == briefing
  })
}

test "refuses bad options" with scenarios {
  with_tool(() => {
    expect run_command("--level impossible").exit_code == 2
    expect run_command("--case -1").exit_code == 2
    expect run_command("--help").stdout.contains("usage")
  })
}

test "a tour is saved as it's played, and resumed" with scenarios {
  with_tool(() => {
    opening = run_command("--tour t --case 12").stdout
    expect opening.starts_with("TOUR 12, case 1 of 5, purse 11\nLOST ON THE SPIRAL")
    expect read_file("t") == `{"stet_version":2,"tour":12,"moves":[],"old_moves":0}` + "\n"

    played = run_command("--tour t", input: "hint\nf b1\n\nd a1\n4700\nlook\nquit\nnames\n")
    expect played.exit_code == 0 and played.stdout.ends_with("The case stays open.\n\n")
    expect read_file("t")
      == `{"stet_version":2,"tour":12,"moves":["hint",{"buy":{"factor":1}},`
        + `{"buy":{"difference":[0,12]}},{"guess":4700}],"old_moves":0}`
        + "\n"
    expect run_command("--tour t --case 12").stdout
      .starts_with(opening.replace("purse 11", "purse 3") + "EVIDENCE")
  })
}

test "a random tour prints the number that replays it" with scenarios {
  with_tool(() => {
    opening = run_command("--tour a").stdout
    number = opening.words().get(1) else panic("the first line has the tour's number")
    expect run_command("--tour b --case {number.trim_suffix(",")}").stdout == opening
  })
}

const tour_138: [u8] = embed "../test/transcripts/tour_138.out"

test "tour 138 has the same puzzle twice, so it's played only if it's chosen or saved"
    with scenarios {
  with_tool(() => {
    Random.below.answer_next(138)
    Random.below.answer_next(7)
    expect run_command("--tour random").stdout.starts_with("TOUR 7,")

    lines = "guess 4520, guess 4520, score, quit"
    expect_transcript("--tour twice.tour --case 138", lines, tour_138)
    expect run_command("--tour twice.tour").stdout.starts_with("TOUR 138, case 3 of 5,")
  })
}

test "a tour's bad options exit with 2, and touch no file" with scenarios {
  with_tool(() => {
    _ = run_command("--tour old --case 0", input: "hint\n")
    saved = read_file("old")
    result = run_command(
      each(
        "--tour new --level normal",
        "--tour old --level easy",
        "--tour new --case 1000000",
        "--tour new --case -1",
        "--tour old --case 1",
      ),
      input: "give up\n",
    )
    expect result.exit_code == 2 and result.stdout == "" and result.stderr != ""
    expect read_file("old") == saved and read_file("new") is none
  })
}

test "only a tour's number is limited to 999,999" with scenarios {
  with_tool(() => {
    expect run_command(each("--tour t --case 999999", "--level easy --case 1000000")).exit_code == 0
    far = run_command("--tour far.tour --case 1000000", input: "look\n")
    expect far.exit_code == 2 and far.stdout == "" and far.stderr.contains("999,999")
    expect read_file("far.tour") is none
  })
}

test "a file that isn't a tour is named, and left as it was" with scenarios {
  contents = each(
    "",
    "eggs\nflour\n",
    "\{}",
    `{"tour":12}`,
    `{"tour":12,"moves":["hint"`,
    `{"tour":12,"moves":[]}x`,
    `{"tour":12,"moves":[],"purse":99}`,
    `{"tour":1000000,"moves":[]}`,
    `{"tour":12,"moves":["hint","hint"]}`,
    `{"tour":12,"moves":[{"buy":{"factor":25}}]}`,
    `{"tour":12,"moves":["hint"],"old_moves":0}`,
    `{"stet_version":2,"tour":12,"moves":["hint"],"old_moves":2}`,
    `{"stet_version":2,"tour":12,"moves":["hint"],"old_moves":-1}`,
    `{"stet_version":2,"tour":12,"moves":[],"old_moves":0,"purse":99}`,
    `{"stet_version":2,"tour":12,"moves":[]}`,
    `{"stet_version":3,"tour":12,"moves":[],"old_moves":0}`,
  )
  with_tool(() => {
    write_file("t", contents)
    expect run_command("--tour t --case 13", input: "hint\n")
      == CommandResult { exit_code: 1, stderr: "spiral: \"t\": this isn't a saved tour\n" }
    expect read_file("t") == contents
  })
}

test "a tour that can't be started shows nothing" with scenarios {
  with_tool(() => {
    expect run_command("--tour nowhere/t")
      == CommandResult { exit_code: 1, stderr: "spiral: \"nowhere/t\": no such file or folder\n" }
  })
}

// Plays the lines, which have commas between them, and expects exactly this output.
fn expect_transcript(arguments: Str, lines: Str, output: [u8]) {
  expect run_command(arguments, input: "{lines.replace(", ", "\n")}\n")
    == CommandResult { stdout: output.utf8_lossy() }
}

const tour_7: [u8] = embed "../test/transcripts/tour_7.out"
const tour_12_start: [u8] = embed "../test/transcripts/tour_12_start.out"
const tour_12_middle: [u8] = embed "../test/transcripts/tour_12_middle.out"
const tour_12_empty_purse: [u8] = embed "../test/transcripts/tour_12_empty_purse.out"

test "tour 7 is played to its end, and then shows just its score" with scenarios {
  set_time_limit(120s)
  with_tool(() => {
    lines = "factor D1, hint, factor B3, score, guess 488, factor A2, give up, factor E2, "
      + "guess 93316, diff A1, guess 92647, factor B1, guess 829842, look"
    expect_transcript("--tour seven.tour --case 7", lines, tour_7)
    score = """
      TOUR 7
      1. easy: solved, spent 2, par 6
      2. easy: lost, spent 1, par 5
      3. normal: solved, spent 1, par 5
      4. normal: solved, spent 3, par 6
      5. hard: solved, spent 1, par 7
      Solved 4 of 5, purse 13.
      """
    expect_transcript("--tour seven.tour", "look", "{score}\n\n")
  })
}

test "tour 12 is put down and picked up, until its purse is empty" with scenarios {
  set_time_limit(120s)
  with_tool(() => {
    expect_transcript("--tour twelve.tour --case 12", "hint, diff A1, names, quit", tour_12_start)
    other = run_command("--tour twelve.tour --case 13", input: "give up\n")
    expect other.exit_code == 2 and other.stdout == ""

    lines = "diff N A1, names, guess 4700, factor B1, guess 4700, guess 99, guess 4938, diff A1, "
      + "factor D5, names, guess 4900, hint, diff A1, diff B1, names, score"
    expect_transcript("--tour twelve.tour --case 12", lines, tour_12_middle)
    expect_transcript("--tour twelve.tour", "hint, factor E1, score", tour_12_empty_purse)
  })
}

const easy_71_even: [u8] = embed "../test/transcripts/easy_71_even.out"
const easy_121_even: [u8] = embed "../test/transcripts/easy_121_even.out"
const normal_1_even: [u8] = embed "../test/transcripts/normal_1_even.out"
const hard_75_even: [u8] = embed "../test/transcripts/hard_75_even.out"
const tour_12_even: [u8] = embed "../test/transcripts/tour_12_even.out"

test "even cells are free at every level, and nothing else is cheaper" with scenarios {
  set_time_limit(120s)
  with_tool(() => {
    expect_transcript(
      "--level easy --case 71",
      "factor B2, f b2, factor N, factor B3, look, notebook, guess 488",
      easy_71_even,
    )
    expect_transcript(
      "--level easy --case 121",
      "help, factor B2, hint, diff A1, factor A2, factor A3, factor B1, guess 4938",
      easy_121_even,
    )
    expect_transcript(
      "--level normal --case 1",
      "factor C2, factor N, diff C2 B3, factor B1, factor A1, factor D1, look, quit",
      normal_1_even,
    )
    expect_transcript(
      "--level hard --case 75",
      "factor N, hint, factor A1, factor E5, hint, factor B1, guess 829842",
      hard_75_even,
    )
  })
}

test "a tour's even cells are free on an empty purse, and are there on resuming" with scenarios {
  with_tool(() => {
    lines = "factor B2, diff A1, names, guess 4700, factor B1, factor D3, factor C3, factor B2, "
      + "factor A2, look, score, quit"
    expect_transcript("--tour even.tour --case 12", lines, tour_12_even)

    resumed = run_command("--tour even.tour", input: "factor C3\n").stdout
    expect resumed.starts_with("TOUR 12, case 1 of 5, purse 0\n")
    expect resumed.ends_with("N's smallest factor is 2. You knew that already, so it's free.\n\n")
  })
}

const tour_7_help: [u8] = embed "../test/transcripts/tour_7_help.out"

test "a tour's help warns of what empties the purse" with scenarios {
  with_tool(() => {
    expect_transcript("--tour seven.tour --case 7", "help, give up, help, score, quit", tour_7_help)
  })
}

const normal_19483: [u8] = embed "../test/transcripts/normal_19483.out"
const easy_2_hints: [u8] = embed "../test/transcripts/easy_2_hints.out"
const tour_748_start: [u8] = embed "../test/transcripts/tour_748_start.out"
const tour_748_end: [u8] = embed "../test/transcripts/tour_748_end.out"

test "a hint says that guessing is cheaper than a prime's factor, but not than another's"
    with scenarios {
  with_tool(() => {
    lines = "factor E2, factor E4, factor D1, hint, diff A1, hint, hint, names, hint, "
      + "guess 47966, hint, help, guess 48176"
    expect_transcript("--case 19483", lines, normal_19483)
    expect_transcript(
      "--level easy --case 2",
      "factor C3, hint, names, hint, guess 6251",
      easy_2_hints,
    )
  })
}

test "a tour's hint says that guessing is cheaper, and again on resuming" with scenarios {
  set_time_limit(120s)
  with_tool(() => {
    lines = "guess 7174, guess 1148, guess 33837, guess 66762, factor A4, factor B3, factor D5, "
      + "diff A1, hint, quit"
    expect_transcript("--tour long.tour --case 748", lines, tour_748_start)
    expect_transcript(
      "--tour long.tour",
      "hint, names, hint, factor D1, hint, guess 939686",
      tour_748_end,
    )
  })
}

const tour_444: [u8] = embed "../test/transcripts/tour_444.out"
const tour_444_score: [u8] = embed "../test/transcripts/tour_444_score.out"

test "tour 444, whose hard case takes many tries to deal, is won and resumed" with scenarios {
  set_time_limit(120s)
  with_tool(() => {
    lines = "guess 336, guess 9550, guess 8610, guess 90620, guess 496965"
    expect_transcript("--tour slow.tour --case 444", lines, tour_444)
    expect_transcript("--tour slow.tour", "", tour_444_score)
  })
}

test "a move that can't be saved isn't answered, though those that change nothing are"
    with scenarios {
  with_tool(() => {
    _ = run_command("--tour t --case 12", input: "hint\n")
    saved = read_file("t")
    free = run_command("--tour t", input: "hint\nfactor c2\nscore\n").stdout

    main_host().edit_disk(disk => disk.free_bytes = 0)
    move = each("factor b1", "factor b2", "names", "4700", "4938", "give up")
    result = run_command("--tour t", input: "hint\nfactor c2\nscore\n{move}\nlook\n")
    expect result
      == CommandResult { exit_code: 1, stdout: free, stderr: "spiral: \"t\": the disk is full\n" }
    expect read_file("t") == saved
  })
}

test "a tour whose reader has gone keeps the unseen move, and makes no other" with scenarios {
  with_tool(() => {
    process = start_command("--tour t --case 7")
    expect becomes_true(1s, () => process.stdout().contains("Which is yours?"))
    process.close_output()
    process.type_text("guess 500\nguess 501\n")
    expect process.wait_for_exit(1s) == 1 and process.stderr().contains("standard output")
    expect read_file("t")
      == `{"stet_version":2,"tour":7,"moves":[{"guess":500}],"old_moves":0}` + "\n"
  })
}

test "of two games on one file, the second to move stops, and erases nothing" with scenarios {
  with_tool(() => {
    _ = run_command("--tour t --case 12")
    slow = start_command("--tour t")
    expect becomes_true(1s, () => slow.stdout().contains("ALL TOGETHER"))
    _ = run_command("--tour t", input: "give up\n")
    saved = read_file("t")

    slow.type_text("4938\n")
    expect slow.wait_for_exit(1s) == 1 and slow.stderr().contains(`"t"`)
    expect not slow.stdout().contains("Found!") and read_file("t") == saved
  })
}

test "whatever the order, two games at once keep just the moves that they answered" with scenarios {
  set_time_limit(120s)
  with_tool(() => {
    if each(false, true) { _ = run_command("--tour t --case 12") }
    guesses = [4700, 4701]
    results = simulate(
      only: [],
      () => tasks.map(guesses, guess => run_command("--tour t --case 12", input: "{guess}\n")),
    )
    recap = run_command("--tour t").stdout
    expect results.any(result => result.exit_code == 0)
    for index, result in results {
      answer = "N is not {guesses[index].with_commas()}"
      expect result.stdout.contains(answer) == (result.exit_code == 0)
      expect recap.contains(answer) == (result.exit_code == 0)
    }
  })
}

test "after a kill, a power cut or a bad disk, every move that was answered is kept"
    with scenarios {
  set_time_limit(120s)
  with_tool(() => {
    lines: [Str] = ["hint\n", "give up\n"]
    signs: [Str] = ["case 1 of 5", "Try factor", "N was"]  // that each change has been shown

    // What resuming shows after none of the moves, after one and after both.
    recaps = List.filled_by(lines.size + 1, count => {
      _ = run_command("--tour clean{count} --case 12", input: lines[..count].join(""))
      run_command("--tour clean{count}").stdout
    })

    result = simulate(() => run_command("--tour t --case 12", input: lines.join("")))
    shown = signs.count(sign => result.stdout.contains(sign))
    saved = if read_file("t") is none {
      0
    } else {
      1 + (recaps.find(run_command("--tour t").stdout) else panic("it's a state that play reached"))
    }

    expect saved >= shown
    if result.exit_code == 0 { expect shown == signs.size }
    if result.exit_code == 1 and result.stderr.contains(`"standard output"`) {
      expect saved == shown + 1  // just the change whose own reply was lost
    } else if result.exit_code == 1 {
      expect saved == shown or (saved == shown + 1 and result.stderr.contains("may or may not"))
      expect result.stderr.contains(`"t"`) or result.stderr.contains(`"standard input"`)
    }
  })
}

test "a save that fails in its last sync is finished, and its move is answered" with scenarios {
  with_tool(() => {
    result = simulate(
      replay: "error(Disk.sync_yielding, 4, failed(other))",
      () => run_command("--tour t --case 12", input: "hint\n"),
    )
    expect result.exit_code == 0 and result.stdout.contains("Try factor B1")
    expect run_command("--tour t").stdout.starts_with("TOUR 12, case 1 of 5, purse 10\n")
  })
}

// Plays the lines in a tour that was saved when an even cell's factor cost a coin.
fn resume_old_tour(moves: Str, lines: Str) -> CommandResult {
  write_file("t", "\{\"tour\":12,\"moves\":[{moves}]}\n")
  run_command("--tour t", input: lines)
}

test "an old tour gets no refund, and its even cells are free from then on" with scenarios {
  with_tool(() => {
    lines = "score\nf b2\nf n\nf b1\n"
    played = resume_old_tour(`{"buy":{"factor":6}},"hint",{"buy":{"factor":0}}`, lines).stdout
    expect played.starts_with("TOUR 12, case 1 of 5, purse 8\n")
    expect played.contains("""
      1. easy: open, spent 3, par 6
      Solved 0 of 5, purse 8.

      B2's smallest factor is 2. You knew that already, so it's free.

      N's smallest factor is 2. That's an even cell, so it's free.
      """)
    expect played.ends_with("[Paid 1 coin. Spent 4, par 6, purse 7.]\n\n")

    // The file now has moves at both prices.
    expect run_command("--tour t", input: "4938\n").stdout
      .contains("4 coins, 2 under par.\n\nTOUR 12, case 2 of 5, purse 13\n")
  })
}

test "a case that an old tour lost for want of a coin stays lost" with scenarios {
  with_tool(() => {
    moves = `{"buy":{"factor":6}},{"guess":100},{"guess":101},{"buy":{"factor":5}},`
      + `{"buy":{"factor":15}},{"guess":4700},{"buy":{"factor":12}}`
    expect resume_old_tour(moves, "score\n").stdout.ends_with(
      """
        1. easy: lost, spent 9, par 6
        2. easy: open, spent 1, par 6
        Solved 0 of 5, purse 5.
        """
        + "\n\n"
    )

    // Resuming alone doesn't rewrite the file.
    expect read_file("t") == "\{\"tour\":12,\"moves\":[{moves}]}\n"
  })
}

test "an old tour could spend its last coin on an even cell, but no more" with scenarios {
  with_tool(() => {
    moves = `{"guess":100},{"guess":101},{"guess":102},{"buy":{"factor":0}},{"buy":{"factor":2}}`
    expect resume_old_tour(moves, "").stdout.starts_with("TOUR 12, case 1 of 5, purse 0\n")

    overspent = moves + `,{"buy":{"factor":4}}`
    expect resume_old_tour(overspent, "look\n")
      == CommandResult { exit_code: 1, stderr: "spiral: \"t\": this isn't a saved tour\n" }
    expect read_file("t") == "\{\"tour\":12,\"moves\":[{overspent}]}\n"
  })
}

const transcripts = embed "../test/transcripts/"

fn transcript(name: Str) -> [u8] {
  (transcripts.first_where(((file, _)) => file == "{name}.out") else panic("it's in the folder")).1
}

test "mistyped lines are free, and commands have short forms" with scenarios {
  with_tool(() => {
    lines = "dance, score, factor, f F1, diff, d a1 A1, guess, g 12,34, , guess 99, 100,001, "
      + "names, F e3, D a1 - n, l, n, q, look"
    expect_transcript("--case 1", lines, transcript("normal_1_slips"))
  })
}

test "each wrong guess is given its reason" with scenarios {
  with_tool(() => {
    lines = "guess 5000, 5,000, g 1081, diff A1, guess 1643, factor B2, hint, notebook, 6,251"
    expect_transcript("-l easy -c 2", lines, transcript("easy_2_wrong_guesses"))
  })
}

test "a case is won at par, by buying the last name" with scenarios {
  with_tool(() => {
    lines = "factor E3, diff A1, names, hint, guess 4677"
    expect_transcript("--case 1", lines, transcript("normal_1_at_par"))
  })
}

test "giving up reveals the position, and ends the case" with scenarios {
  set_time_limit(120s)
  with_tool(() => {
    lines = "hint, give up, look"
    expect_transcript("--level hard --case 4445", lines, transcript("hard_4445_give_up"))
  })
}

test "an old tour is saved in today's format, with its old moves counted" with scenarios {
  with_tool(() => {
    moves = `{"buy":{"factor":6}},"hint",{"buy":{"factor":0}}`
    write_file("old.tour", "\{\"tour\":12,\"moves\":[{moves}]}\n")
    lines = "score, factor B2, factor N, factor B1, quit"
    expect_transcript("--tour old.tour", lines, transcript("old_tour_12_start"))
    expect read_file("old.tour")
      == `{"stet_version":2,"tour":12,"moves":[{"buy":{"factor":6}},"hint",{"buy":{"factor":0}},`
        + `{"buy":{"factor":12}},{"buy":{"factor":1}}],"old_moves":3}`
        + "\n"
    expect_transcript("--tour old.tour", "look, guess 4938, score", transcript("old_tour_12_win"))
  })
}

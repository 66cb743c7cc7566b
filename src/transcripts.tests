// Whole games, compared byte for byte with the files in test/transcripts/ and with README.md.
import server/scenarios { CommandResult, run_command }
import ./main { with_tool }

const transcripts = embed "../test/transcripts/"

// Plays the lines, which have commas between them, and expects just what's in NAME.out.
pub fn expect_transcript(arguments: Str, lines: Str, name: Str) {
  (_, output) = transcripts.first_where(((file, _)) => file == "{name}.out")
    else panic("there's no transcript {name}")
  expect run_command(arguments, input: "{lines.replace(", ", "\n")}\n")
    == CommandResult { stdout: output.utf8_lossy() }
}

// Single cases

const readme: [u8] = embed "../README.md"

test "the example in README.md runs as it's shown" with scenarios {
  (_, rest) = readme.utf8_lossy().cut_text("    $ tmp/main --case 1\n")
  typed: [Str] = ["factor E3", "diff A1"]
  var shown = ""
  for line in (rest else panic("the example begins with its command")).lines() {
    if not line.is_empty() and not line.starts_with("    ") { break }
    text = line.trim_prefix("    ")
    if not typed.has(text) { shown.add("{text}\n") }
  }

  with_tool(() => {
    expect run_command("--case 1", input: typed.join("\n")) == CommandResult { stdout: shown }
  })
}

test "a case is won at par, by buying the last name" with scenarios {
  with_tool(() => {
    lines = "factor E3, diff A1, names, hint, guess 4677"
    expect_transcript("--case 1", lines, "normal_1_at_par")
  })
}

test "giving up reveals the position, and ends the case" with scenarios {
  set_time_limit(120s)
  with_tool(() => {
    lines = "hint, give up, look"
    expect_transcript("--level hard --case 4445", lines, "hard_4445_give_up")
  })
}

test "each wrong guess is given its reason" with scenarios {
  with_tool(() => {
    lines = "guess 5000, 5,000, g 1081, diff A1, guess 1643, factor B2, hint, notebook, 6,251"
    expect_transcript("-l easy -c 2", lines, "easy_2_wrong_guesses")
  })
}

test "mistyped lines are free, and commands have short forms" with scenarios {
  with_tool(() => {
    lines = "dance, score, factor, f F1, diff, d a1 A1, guess, g 12,34, , guess 99, 100,001, "
      + "names, F e3, D a1 - n, l, n, q, look"
    expect_transcript("--case 1", lines, "normal_1_slips")
  })
}

test "even cells are free at every level, and nothing else is cheaper" with scenarios {
  set_time_limit(120s)
  with_tool(() => {
    expect_transcript(
      "--level easy --case 71",
      "factor B2, f b2, factor N, factor B3, look, notebook, guess 488",
      "easy_71_even",
    )
    expect_transcript(
      "--level easy --case 121",
      "help, factor B2, hint, diff A1, factor A2, factor A3, factor B1, guess 4938",
      "easy_121_even",
    )
    expect_transcript(
      "--level normal --case 1",
      "factor C2, factor N, diff C2 B3, factor B1, factor A1, factor D1, look, quit",
      "normal_1_even",
    )
    expect_transcript(
      "--level hard --case 75",
      "factor N, hint, factor A1, factor E5, hint, factor B1, guess 829842",
      "hard_75_even",
    )
  })
}

test "a hint says that guessing is cheaper than a prime's factor, but not than another's"
    with scenarios {
  with_tool(() => {
    lines = "factor E2, factor E4, factor D1, hint, diff A1, hint, hint, names, hint, "
      + "guess 47966, hint, help, guess 48176"
    expect_transcript("--case 19483", lines, "normal_19483")
    expect_transcript(
      "--level easy --case 2",
      "factor C3, hint, names, hint, guess 6251",
      "easy_2_hints",
    )
  })
}

// Tours

test "tour 7 is played to its end, and then shows just its score" with scenarios {
  set_time_limit(120s)
  with_tool(() => {
    lines = "factor D1, hint, factor B3, score, guess 488, factor A2, give up, factor E2, "
      + "guess 93316, diff A1, guess 92647, factor B1, guess 829842, look"
    expect_transcript("--tour seven.tour --case 7", lines, "tour_7")
    score = """
      TOUR 7
      1. easy: solved, spent 2, par 6
      2. easy: lost, spent 1, par 5
      3. normal: solved, spent 1, par 5
      4. normal: solved, spent 3, par 6
      5. hard: solved, spent 1, par 7
      Solved 4 of 5, purse 13.
      """
    expect run_command("--tour seven.tour", input: "look\n")
      == CommandResult { stdout: "{score}\n\n" }
  })
}

test "tour 12 is put down and picked up, until its purse is empty" with scenarios {
  set_time_limit(120s)
  with_tool(() => {
    expect_transcript("--tour twelve.tour --case 12", "hint, diff A1, names, quit", "tour_12_start")
    other = run_command("--tour twelve.tour --case 13", input: "give up\n")
    expect other.exit_code == 2 and other.stdout == ""

    lines = "diff N A1, names, guess 4700, factor B1, guess 4700, guess 99, guess 4938, diff A1, "
      + "factor D5, names, guess 4900, hint, diff A1, diff B1, names, score"
    expect_transcript("--tour twelve.tour --case 12", lines, "tour_12_middle")
    expect_transcript("--tour twelve.tour", "hint, factor E1, score", "tour_12_empty_purse")
  })
}

test "tour 444, whose hard case takes many tries to deal, is won and resumed" with scenarios {
  set_time_limit(120s)
  with_tool(() => {
    lines = "guess 336, guess 9550, guess 8610, guess 90620, guess 496965"
    expect_transcript("--tour slow.tour --case 444", lines, "tour_444")
    expect_transcript("--tour slow.tour", "", "tour_444_score")
  })
}

test "tour 138 has the same puzzle twice, so it's played only if it's chosen or saved"
    with scenarios {
  with_tool(() => {
    Random.below.answer_next(138)
    Random.below.answer_next(7)
    expect run_command("--tour random").stdout.starts_with("TOUR 7,")

    lines = "guess 4520, guess 4520, score, quit"
    expect_transcript("--tour twice.tour --case 138", lines, "tour_138")
    expect run_command("--tour twice.tour").stdout.starts_with("TOUR 138, case 3 of 5,")
  })
}

test "a tour's help warns of what empties the purse" with scenarios {
  with_tool(() => {
    expect_transcript(
      "--tour seven.tour --case 7",
      "help, give up, help, score, quit",
      "tour_7_help",
    )
  })
}

test "a tour's even cells are free on an empty purse, and are there on resuming" with scenarios {
  with_tool(() => {
    lines = "factor B2, diff A1, names, guess 4700, factor B1, factor D3, factor C3, factor B2, "
      + "factor A2, look, score, quit"
    expect_transcript("--tour even.tour --case 12", lines, "tour_12_even")

    resumed = run_command("--tour even.tour", input: "factor C3\n").stdout
    expect resumed.starts_with("TOUR 12, case 1 of 5, purse 0\n")
    expect resumed.ends_with("N's smallest factor is 2. You knew that already, so it's free.\n\n")
  })
}

test "a tour's hint says that guessing is cheaper, and again on resuming" with scenarios {
  set_time_limit(120s)
  with_tool(() => {
    lines = "guess 7174, guess 1148, guess 33837, guess 66762, factor A4, factor B3, factor D5, "
      + "diff A1, hint, quit"
    expect_transcript("--tour long.tour --case 748", lines, "tour_748_start")
    expect_transcript(
      "--tour long.tour",
      "hint, names, hint, factor D1, hint, guess 939686",
      "tour_748_end",
    )
  })
}

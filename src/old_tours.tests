// Resuming a tour that was saved as version 1, whose moves keep their old price (tour_record.stet).
import server/scenarios { CommandResult, read_file, run_command, write_file }
import ./main { with_tool }
import ./transcripts { expect_transcript }

fn old_file(moves: Str) -> Text { "\{\"tour\":12,\"moves\":[{moves}]}\n" }

fn resume_old_tour(moves: Str, lines: Str) -> CommandResult {
  write_file("t", old_file(moves))
  run_command("--tour t", input: lines)
}

test "an old tour gets no refund, and its even cells are free from then on" with scenarios {
  with_tool(() => {
    lines = "score\nf b2\nf n\nf b1\n"
    played = resume_old_tour(`{"buy":{"factor":6}},"hint",{"buy":{"factor":0}}`, lines).stdout
    expect played.starts_with("TOUR 12, case 1 of 5, purse 8\n")
    expect played.contains("""
      1. easy: open, spent 3, par 6
      Solved 0 of 5, purse 8.

      B2's smallest factor is 2. You knew that already, so it's free.

      N's smallest factor is 2. That's an even cell, so it's free.
      """)
    expect played.ends_with("[Paid 1 coin. Spent 4, par 6, purse 7.]\n\n")

    // The file now has moves at both prices.
    expect run_command("--tour t", input: "4938\n").stdout
      .contains("4 coins, 2 under par.\n\nTOUR 12, case 2 of 5, purse 13\n")
  })
}

test "an old tour is saved in today's format, with its old moves counted" with scenarios {
  with_tool(() => {
    moves = `{"buy":{"factor":6}},"hint",{"buy":{"factor":0}}`
    write_file("old.tour", old_file(moves))
    lines = "score, factor B2, factor N, factor B1, quit"
    expect_transcript("--tour old.tour", lines, "old_tour_12_start")
    expect read_file("old.tour")
      == `{"stet_version":2,"tour":12,"moves":[{"buy":{"factor":6}},"hint",{"buy":{"factor":0}},`
        + `{"buy":{"factor":12}},{"buy":{"factor":1}}],"old_moves":3}`
        + "\n"
    expect_transcript("--tour old.tour", "look, guess 4938, score", "old_tour_12_win")
  })
}

test "a case that an old tour lost for want of a coin stays lost" with scenarios {
  with_tool(() => {
    moves = `{"buy":{"factor":6}},{"guess":100},{"guess":101},{"buy":{"factor":5}},`
      + `{"buy":{"factor":15}},{"guess":4700},{"buy":{"factor":12}}`
    expect resume_old_tour(moves, "score\n").stdout.ends_with(
      """
        1. easy: lost, spent 9, par 6
        2. easy: open, spent 1, par 6
        Solved 0 of 5, purse 5.
        """
        + "\n\n"
    )

    // Resuming alone doesn't rewrite the file.
    expect read_file("t") == old_file(moves)
  })
}

test "an old tour could spend its last coin on an even cell, but no more" with scenarios {
  with_tool(() => {
    moves = `{"guess":100},{"guess":101},{"guess":102},{"buy":{"factor":0}},{"buy":{"factor":2}}`
    expect resume_old_tour(moves, "").stdout.starts_with("TOUR 12, case 1 of 5, purse 0\n")

    overspent = moves + `,{"buy":{"factor":4}}`
    expect resume_old_tour(overspent, "look\n")
      == CommandResult { exit_code: 1, stderr: "spiral: \"t\": this isn't a saved tour\n" }
    expect read_file("t") == old_file(overspent)
  })
}

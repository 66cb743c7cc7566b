// Saving and resuming a tour, through the real main. Version 1's files are in old_tours.tests.
import tasks
import server/scenarios {
  CommandResult, becomes_true, main_host, read_file, run_command, start_command, write_file,
}
import ./main { with_tool }

// The file

test "a tour is saved as it's played, and resumed" with scenarios {
  with_tool(() => {
    opening = run_command("--tour t --case 12").stdout
    expect opening.starts_with("TOUR 12, case 1 of 5, purse 11\nLOST ON THE SPIRAL")
    expect read_file("t") == `{"stet_version":2,"tour":12,"moves":[],"old_moves":0}` + "\n"

    played = run_command("--tour t", input: "hint\nf b1\n\nd a1\n4700\nlook\nquit\nnames\n")
    expect played.exit_code == 0 and played.stdout.ends_with("The case stays open.\n\n")
    expect read_file("t")
      == `{"stet_version":2,"tour":12,"moves":["hint",{"buy":{"factor":1}},`
        + `{"buy":{"difference":[0,12]}},{"guess":4700}],"old_moves":0}`
        + "\n"
    expect run_command("--tour t --case 12").stdout
      .starts_with(opening.replace("purse 11", "purse 3") + "EVIDENCE")
  })
}

test "a file that isn't a tour is named, and left as it was" with scenarios {
  contents = each(
    "",
    "eggs\nflour\n",
    "\{}",
    `{"tour":12}`,
    `{"tour":12,"moves":["hint"`,
    `{"tour":12,"moves":[]}x`,
    `{"tour":12,"moves":[],"purse":99}`,
    `{"tour":1000000,"moves":[]}`,
    `{"tour":12,"moves":["hint","hint"]}`,
    `{"tour":12,"moves":[{"buy":{"factor":25}}]}`,
    `{"tour":12,"moves":["hint"],"old_moves":0}`,
    `{"stet_version":2,"tour":12,"moves":["hint"],"old_moves":2}`,
    `{"stet_version":2,"tour":12,"moves":["hint"],"old_moves":-1}`,
    `{"stet_version":2,"tour":12,"moves":[],"old_moves":0,"purse":99}`,
    `{"stet_version":2,"tour":12,"moves":[]}`,
    `{"stet_version":3,"tour":12,"moves":[],"old_moves":0}`,
  )
  with_tool(() => {
    write_file("t", contents)
    expect run_command("--tour t --case 13", input: "hint\n")
      == CommandResult { exit_code: 1, stderr: "spiral: \"t\": this isn't a saved tour\n" }
    expect read_file("t") == contents
  })
}

// Saves that fail

test "a tour that can't be started shows nothing" with scenarios {
  with_tool(() => {
    expect run_command("--tour nowhere/t")
      == CommandResult { exit_code: 1, stderr: "spiral: \"nowhere/t\": no such file or folder\n" }
  })
}

test "a move that can't be saved isn't answered, though those that change nothing are"
    with scenarios {
  with_tool(() => {
    _ = run_command("--tour t --case 12", input: "hint\n")
    saved = read_file("t")
    free = run_command("--tour t", input: "hint\nfactor c2\nscore\n").stdout

    main_host().edit_disk(disk => disk.free_bytes = 0)
    move = each("factor b1", "factor b2", "names", "4700", "4938", "give up")
    result = run_command("--tour t", input: "hint\nfactor c2\nscore\n{move}\nlook\n")
    expect result
      == CommandResult { exit_code: 1, stdout: free, stderr: "spiral: \"t\": the disk is full\n" }
    expect read_file("t") == saved
  })
}

test "a save that fails in its last sync is finished, and its move is answered" with scenarios {
  with_tool(() => {
    result = simulate(
      replay: "error(Disk.sync_yielding, 4, failed(other))",
      () => run_command("--tour t --case 12", input: "hint\n"),
    )
    expect result.exit_code == 0 and result.stdout.contains("Try factor B1")
    expect run_command("--tour t").stdout.starts_with("TOUR 12, case 1 of 5, purse 10\n")
  })
}

test "after a kill, a power cut or a bad disk, every move that was answered is kept"
    with scenarios {
  set_time_limit(120s)
  with_tool(() => {
    lines: [Str] = ["hint\n", "give up\n"]
    signs: [Str] = ["case 1 of 5", "Try factor", "N was"]  // that each change has been shown

    // What resuming shows after none of the moves, after one and after both.
    recaps = List.filled_by(lines.size + 1, count => {
      _ = run_command("--tour clean{count} --case 12", input: lines[..count].join(""))
      run_command("--tour clean{count}").stdout
    })

    result = simulate(() => run_command("--tour t --case 12", input: lines.join("")))
    shown = signs.count(sign => result.stdout.contains(sign))
    saved = if read_file("t") is none {
      0
    } else {
      1 + (recaps.find(run_command("--tour t").stdout) else panic("it's a state that play reached"))
    }

    expect saved >= shown
    if result.exit_code == 0 { expect shown == signs.size }
    if result.exit_code == 1 and result.stderr.contains(`"standard output"`) {
      expect saved == shown + 1  // just the change whose own reply was lost
    } else if result.exit_code == 1 {
      expect saved == shown or (saved == shown + 1 and result.stderr.contains("may or may not"))
      expect result.stderr.contains(`"t"`) or result.stderr.contains(`"standard input"`)
    }
  })
}

// Two games on one file

test "of two games on one file, the second to move stops, and erases nothing" with scenarios {
  with_tool(() => {
    _ = run_command("--tour t --case 12")
    slow = start_command("--tour t")
    expect becomes_true(1s, () => slow.stdout().contains("ALL TOGETHER"))
    _ = run_command("--tour t", input: "give up\n")
    saved = read_file("t")

    slow.type_text("4938\n")
    expect slow.wait_for_exit(1s) == 1 and slow.stderr().contains(`"t"`)
    expect not slow.stdout().contains("Found!") and read_file("t") == saved
  })
}

test "whatever the order, two games at once keep just the moves that they answered" with scenarios {
  set_time_limit(120s)
  with_tool(() => {
    if each(false, true) { _ = run_command("--tour t --case 12") }
    guesses = [4700, 4701]
    results = simulate(
      only: [],
      () => tasks.map(guesses, guess => run_command("--tour t --case 12", input: "{guess}\n")),
    )
    recap = run_command("--tour t").stdout
    expect results.any(result => result.exit_code == 0)
    for index, result in results {
      answer = "N is not {guesses[index].with_commas()}"
      expect result.stdout.contains(answer) == (result.exit_code == 0)
      expect recap.contains(answer) == (result.exit_code == 0)
    }
  })
}

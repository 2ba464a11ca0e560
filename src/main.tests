import server/scenarios { CommandResult, read_file, run_command, write_file }

fn with_tool(scene: fn()) { scenarios.run(main, autostart: false, scene) }

test "prints the chronicle, or saves the same one" with scenarios {
  with_tool(() => {
    printed = run_command("-7 Mabel Dot")
    expect printed.exit_code == 0 and printed.stderr == ""
    expect printed.stdout.contains("Mabel laid drizzle, Dot sunshine,")
    expect run_command("-7 Mabel Dot --out annals.txt") == CommandResult {}
    expect read_file("annals.txt") == printed.stdout
  })
}

test "says what's wrong, and prints no chronicle" with scenarios {
  with_tool(() => {
    for arguments in ["", "barley", "99999999999999999999", "1 a b c d e f g"] {
      expect run_command(arguments) is CommandResult { exit_code: 2, stdout: "", .. }
    }

    expect run_command("1 Dot dot") == CommandResult {
      exit_code: 2,
      stderr: "annals: no two of the first hens can have the same name\n",
    }

    expect run_command("1 --out missing/annals.txt")
      is CommandResult { exit_code: 1, stdout: "", .. }
  })
}

test "refuses a name that's too long, and gives the limits" with scenarios {
  arguments = each("1 Dot 'The Very Old Hen Of The Yard'", "1 {"A".repeat(61)}")
  with_tool(() => {
    expect run_command(arguments) == CommandResult {
      exit_code: 2,
      stderr: "annals: a hen's name is too long: give at most six words and 60 characters\n",
    }
  })
}

test "takes a name that's just within both limits" with scenarios {
  with_tool(() => {
    printed = run_command("3 'Her Most Serene Highness Wilhelmina Featherstonehaugh-Smythe'")
    expect printed.exit_code == 0 and printed.stdout.contains("Featherstonehaugh-Smythe")
  })
}

test "prints lives in place of the chronicle, or saves the same ones" with scenarios {
  with_tool(() => {
    printed = run_command("1 Mabel --life Peg --life mabel")
    expect printed == CommandResult { stdout: biography.write(1, ["Mabel"], ["Peg", "Mabel"]) }
    expect run_command("1 --life Peg Mabel --out lives.txt --life mabel") == CommandResult {}
    expect read_file("lives.txt") == printed.stdout
  })
}

test "prints and saves no life if any bird is unknown" with scenarios {
  out = each("", "--out old.txt", "--out new.txt")
  with_tool(() => {
    write_file("old.txt", "kept")
    expect run_command("1 Mabel --life Mabel --life Griselda {out}")
      == CommandResult { exit_code: 2, stderr: "annals: no bird is called \"Griselda\"\n" }
    expect read_file("old.txt") == "kept" and read_file("new.txt") is none
  })
}

test "names every unknown bird, and sends no control character to the terminal" with scenarios {
  with_tool(() => {
    expect run_command("1 --life 'Old Zoë' --life Peg --life 'a\u{1b}[2J'") == CommandResult {
      exit_code: 2,
      stderr: "annals: no bird is called \"Old Zoë\"\nannals: no bird is called \"a\\x1b[2J\"\n",
    }
  })
}

test "the first hens' names are checked for a life too" with scenarios {
  with_tool(() => {
    expect run_command("1 Dot dot --life Dot") == run_command("1 Dot dot")
  })
}

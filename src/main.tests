import server/scenarios { CommandResult, read_file, run_command, write_file }

fn with_tool(scene: fn()) { scenarios.run(main, autostart: false, scene) }

test "prints the chronicle, or saves the same one" with scenarios {
  with_tool(() => {
    printed = run_command("-7 Mabel Dot")
    expect printed.exit_code == 0 and printed.stderr == ""
    expect printed.stdout.contains("Mabel laid drizzle, Dot sunshine,")
    expect run_command("-7 Mabel Dot --out annals.txt") == CommandResult {}
    expect read_file("annals.txt") == printed.stdout
  })
}

test "says what's wrong, and prints no chronicle" with scenarios {
  with_tool(() => {
    for arguments in ["", "barley", "99999999999999999999", "1 a b c d e f g"] {
      expect run_command(arguments) is CommandResult { exit_code: 2, stdout: "", .. }
    }

    expect run_command("1 Dot dot") == CommandResult {
      exit_code: 2,
      stderr: "annals: no two of the first hens can have the same name\n",
    }

    expect run_command("1 Mabel Dot Gusty Boudicca Mildew Blanche Peg") == CommandResult {
      exit_code: 2,
      stderr: "annals: the valley begins with six hens, so give at most six names\n",
    }

    expect run_command("1 'MEI LI' --child 'Mei Li'") == CommandResult {
      exit_code: 2,
      stderr: "annals: the child's name can't be one that's given to a hen\n",
    }
  })
}

test "names the file that it can't save, and prints no chronicle" with scenarios {
  arguments = each("1", "-7 Mabel")
  with_tool(() => {
    expect run_command("{arguments} --out missing/annals.txt") == CommandResult {
      exit_code: 1,
      stderr: "annals: \"missing/annals.txt\": no such file or folder\n",
    }

    expect read_file("missing/annals.txt") is none
  })
}

test "refuses a name that's too long, and gives the limits" with scenarios {
  arguments = each("1 Dot 'The Very Old Hen Of The Yard'", "1 {"A".repeat(61)}")
  with_tool(() => {
    expect run_command(arguments) == CommandResult {
      exit_code: 2,
      stderr: "annals: a hen's name is too long: give at most six words and 60 characters\n",
    }
  })
}

test "takes a name that's just within both limits" with scenarios {
  with_tool(() => {
    printed = run_command("3 'Her Most Serene Highness Wilhelmina Featherstonehaugh-Smythe'")
    expect printed.exit_code == 0 and printed.stdout.contains("Featherstonehaugh-Smythe")
  })
}

test "prints lives in place of the chronicle, or saves the same ones" with scenarios {
  with_tool(() => {
    printed = run_command("1 Mabel --life Peg --life mabel")
    expect printed
      == CommandResult { stdout: biography.write(Story.new(1, ["Mabel"]), ["Peg", "Mabel"]) }
    expect run_command("1 --life Peg Mabel --out lives.txt --life mabel") == CommandResult {}
    expect read_file("lives.txt") == printed.stdout
  })
}

test "prints and saves no life if any bird is unknown" with scenarios {
  out = each("", "--out old.txt", "--out new.txt")
  with_tool(() => {
    write_file("old.txt", "kept")
    expect run_command("1 Mabel --life Mabel --life Griselda {out}")
      == CommandResult { exit_code: 2, stderr: "annals: no bird is called \"Griselda\"\n" }
    expect read_file("old.txt") == "kept" and read_file("new.txt") is none
  })
}

test "names every unknown bird, and sends no control character to the terminal" with scenarios {
  with_tool(() => {
    expect run_command("1 --life 'Old Zoë' --life Peg --life 'a\u{1b}[2J'") == CommandResult {
      exit_code: 2,
      stderr: "annals: no bird is called \"Old Zoë\"\nannals: no bird is called \"a\\x1b[2J\"\n",
    }
  })
}

test "the first hens' names are checked for a life too" with scenarios {
  with_tool(() => {
    expect run_command("1 Dot dot --life Dot") == run_command("1 Dot dot")
  })
}

test "names the child when the snow is lost and when it returns, and wraps the lines"
    with scenarios {
  (arguments, loss, recovery) = each(
    (
      "590 --child Amelia",
      "\nanother. The Keeper's niece Amelia, aged six, had been saving a carrot\n",
      "\nsnow; it had been in the family all along. Amelia, who was eighty-seven,\n",
    ),
    (
      "387 Mabel Dot --child '  Zoë   de Vere '",
      "\nlay another. A goose-girl named Zoë de Vere, aged six, had been left a\nsledge,",
      "\nIt lay longest on the grave of Zoë de Vere, who had been the child. My\nremarks",
    ),
  )

  with_tool(() => {
    printed = run_command(arguments)
    expect printed.exit_code == 0 and printed.stderr == ""
    expect printed.stdout.contains(loss) and printed.stdout.contains(recovery)
    expect run_command("{arguments} --out annals.txt") == CommandResult {}
    expect read_file("annals.txt") == printed.stdout
  })
}

test "only the last name for the child counts" with scenarios {
  first = each("Amelia", "' '", "Mabel")
  last = "'Her Most Serene Highness Wilhelmina Featherstonehaugh-Smythe'"
  with_tool(() => {
    printed = run_command("449 Mabel --child {first} --child {last}")
    expect printed == run_command("449 Mabel --child {last}")
    expect printed.stdout.contains(
      "daughter Her Most Serene Highness Wilhelmina\nFeatherstonehaugh-Smythe, aged six,"
    )
  })
}

test "the child keeps a name that differs from a hen's by a word like Liv or Li" with scenarios {
  (hen, child) = each(("Princess Di", "Princess Liv"), ("Mei", "Mei Li"), ("Anna", "Anna Dix"))
  with_tool(() => {
    text = run_command("1 '{hen}' --child '{child}'").stdout.words().list().join(" ")
    expect text.contains("{hen} laid drizzle")
    expect text.contains("{child}, aged six,") and text.contains("{child}, who was seventy-nine,")
  })
}

test "a bird keeps a name that differs from the child's by a word like Li or Vi" with scenarios {
  (arguments, child) =
    each(("1 --life Olive", "Olive Li"), ("1 'Mabel V' --life 'Mabel VI'", "Mabel Vi"))
  with_tool(() => {
    expect run_command("{arguments} --child '{child}'")
      == CommandResult { stdout: run_command(arguments).stdout }
  })
}

test "a later child stays unnamed" with scenarios {
  with_tool(() => {
    text = run_command("0 --child Amelia").stdout.words().list().join(" ")
    expect text.contains("was spent to please a child.") and text.count("Amelia") == 2
  })
}

test "the child isn't named in a life, or invented in a valley that has none" with scenarios {
  arguments =
    each("501", "1 Mabel Dot Gusty Boudicca Mildew Blanche --life Blanche", "47 --life 'Sybil III'")

  with_tool(() => {
    expect run_command("{arguments} --child Amelia")
      == CommandResult { stdout: run_command(arguments).stdout }
  })
}

test "refuses a bad name for the child, even if it wouldn't be printed" with scenarios {
  arguments = each("590", "501", "1 Mabel --life Mabel", "590 --out old.txt", "590 --out new.txt")
  too_long = "is too long: give at most six words and 60 characters"
  (name, complaint) = each(
    ("", "can't be blank"),
    ("   ", "can't be blank"),
    ("Amelia\t", "can't have control characters in it"),
    ("The Very Small Girl Of The Mill", too_long),
    ("Her Most Serene Highness Wilhelmina Featherstonehaugh-Smythes", too_long),
  )

  with_tool(() => {
    write_file("old.txt", "kept")
    expect run_command("{arguments} --child '{name}'")
      == CommandResult { exit_code: 2, stderr: "annals: the child's name {complaint}\n" }
    expect read_file("old.txt") == "kept" and read_file("new.txt") is none
  })
}

test "refuses a hen's name for the child, even if it wouldn't be printed" with scenarios {
  arguments = each("1", "501", "1 --life Dot", "1 --out old.txt", "501 --life Dot --out new.txt")
  (hen, child) = each(
    ("Mabel", "Mabel"),
    ("Mabel II", "mabel"),
    ("Old Meg", " old  meg 2"),
    ("MEI LI", "Mei Li"),
    ("Mabel Vi", "Mabel VI"),
  )

  with_tool(() => {
    write_file("old.txt", "kept")
    expect run_command("{arguments} Dot '{hen}' --child '{child}'") == CommandResult {
      exit_code: 2,
      stderr: "annals: the child's name can't be one that's given to a hen\n",
    }

    expect read_file("old.txt") == "kept" and read_file("new.txt") is none
  })
}

test "the help shows how to name the child" with scenarios {
  with_tool(() => { expect run_command("--help").stdout.contains("--child NAME") })
}

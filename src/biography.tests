const hens: List<Text> = ["Mabel", "Zoë", "Old Meg"]

test "a name is found whatever its case and its spaces" {
  (typed, name) = each(
    ("mABEL", "Mabel"),
    (" mabel \t ii\u{a0}", "Mabel II"),
    ("ZOE\u{308}", "Zoë"),
    ("old   meg", "Old Meg"),
    ("hannibal", "Hannibal"),
  )

  expect write(1, hens, [typed]).lines()[..2].map(line => line.trim()) == ["THE LIFE OF", name]
}

// Griselda is a Keeper's name.
test "nothing less than a bird's whole name is found" {
  name = each("", " ", "Mab", "Meg", "OldMeg", "Zoe", "Mabel I", "Mabel XX", "Griselda")
  expect write(1, hens, ["Mabel", name]) fails UnknownBirds { names: [_] }
}

test "lives come in the order asked, two blank lines apart" {
  (mabel, peg) = (write(1, hens, ["Mabel"]), write(1, hens, ["Peg"]))
  expect write(1, hens, ["Peg", "Mabel", "peg"]) == "{peg}\n\n{mabel}\n\n{peg}"
}

test "an heiress is found though her numeral takes her past the limits on given names" {
  name = "Her Most Serene Highness Wilhelmina Featherstonehaugh-Smythe"
  expect write(3, [name], ["{name} II"]).lines()[1].trim() == "{name} II"
}

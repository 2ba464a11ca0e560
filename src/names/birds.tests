import /src/history { History }
import /src/names { Names }
import /src/words

test "every bird has a name of its own, even if the given names look like the program's" (
  seed: Int,
) {
  given: List<Text> = ["Agnes", "agnes II", "Horace"]
  names = Names.new(History.new(seed), seed, Given.new(given))
  expect names.birds[..3] == given
  expect Set.of(names.birds.map(name => name.lower_ascii())).size == names.birds.size
}

test "a first hen's name passes to her eldest daughter" (seed: Int) {
  history = History.new(seed)
  book = history.book
  eldest = book.birds.find_where(bird => {
    bird.sex == :hen and bird.egg is some(egg) and book.eggs[egg].dam == BirdId(0)
  })

  expect Names.new(history, seed, Given.new(["Mabel"])).birds.find("Mabel II") == eldest
}

test "a first hen's name goes on from eldest daughter to eldest daughter, and to no other bird" (
  seed: Int,
) {
  history = History.new(seed)
  book = history.book
  given: List<Text> = ["Alpha", "Beta", "Gamma", "Delta", "Epsilon", "Zeta"]
  names = Names.new(history, seed, Given.new(given))
  for founder, name in given {
    var heiress: Int? = founder, generations = 0
    while heiress is some(hen) {
      generations += 1
      expect names.birds[hen]
        == if generations == 1 { name } else { "{name} {words.roman(generations)}" }
      heiress = eldest_daughter(book, hen)
    }

    expect names.birds.count(bird => bird.starts_with(name)) == generations
  }
}

// Given names, each with what its heiresses are called and the number that they count on from.
const dynasties: List<(Text, Text, Int)> = [
  ("Elizabeth", "Elizabeth", 1),
  ("Elizabeth I", "Elizabeth", 1),
  ("Elizabeth II", "Elizabeth", 2),
  ("ELIZABETH IV", "ELIZABETH", 4),
  ("Elizabeth XIX", "Elizabeth", 19),
  ("Elizabeth XX", "Elizabeth", 20),
  ("Elizabeth XXI", "Elizabeth XXI", 1),
  ("Elizabeth iii", "Elizabeth iii", 1),
  ("Elizabeth IIII", "Elizabeth IIII", 1),
  ("Agnes II", "Agnes", 2),
  ("Old Meg IX", "Old Meg", 9),
  ("Anne V Again", "Anne V Again", 1),
  ("V", "V", 1),
]

test "an heiress has the next number after her mother's that no elder bird has" (seed: Int) {
  var rng = random.new(seed)
  given = rng.sample(dynasties, 6)
  history = History.new(seed)
  birds = Names.new(history, seed, Given.new(given.map(dynasty => dynasty.0))).birds
  for founder, (name, stem, first) in given {
    expect birds[founder] == name

    var hen = founder, number = first
    while eldest_daughter(history.book, hen) is some(heiress) {
      elders = birds[..heiress].map(bird => bird.lower_ascii())
      number += 1
      while elders.has("{stem} {words.roman(number)}".lower_ascii()) { number += 1 }
      expect birds[heiress] == "{stem} {words.roman(number)}"
      hen = heiress
    }
  }
}

fn eldest_daughter(book: Register, hen: Int) -> Int? {
  book.birds.find_where(bird => {
    bird.sex == :hen and bird.egg is some(egg) and Int(book.eggs[egg].dam) == hen
  })
}

// A regnal number is a word, and the number of words decides which events there's room for.
test "names of one word don't change any bird's regnal number" (seed: Int) {
  var rng = random.new(seed)
  candidates = "Mabel Dot Gusty Zoë {hen_names} {cock_names}".words().map(name => "{name}")
  given = rng.sample(candidates, rng.between(1, 6))
  history = History.new(seed)
  expect regnal_numbers(Names.new(history, seed, Given.new(given)))
    == regnal_numbers(Names.new(history, seed, Given.new()))
}

fn regnal_numbers(names: Names) -> List<Text> {
  names.birds.map(name => "{name.cut(' ').1 else ""}")
}

test "the spare names don't run out, even if some of them are given" {
  given = each(
    "Agnes Beryl Clothilde Dorcas Enid Freda",
    "Horace Clovis Gerald Pepin Nigel Tarquin",
    "Agnes Beryl Clothilde Drusilla Euphemia Fenella",
  )
    .words()
    .map(name => "{name}")

  history = History.new(1)
  names = Names.new(history, 1, Given.new(given))
  expect names.birds[..6] == given
  expect regnal_numbers(names) == regnal_numbers(Names.new(history, 1, Given.new()))
}

test "there's still a spare for the bird who'd have the child's name" {
  (hens, child) = each(
    ("Agnes Beryl Clothilde Dorcas Enid Freda", "Peg"),
    ("Agnes Beryl Clothilde Dorcas Enid Freda", "Fenella"),
    ("Horace Clovis Gerald Pepin Nigel Tarquin", "Norman"),
    ("Agnes Beryl Clothilde Drusilla Euphemia Fenella", "Cordelia"),
  )

  given = hens.words().map(name => "{name}")
  history = History.new(1)
  names = Names.new(history, 1, Given.new(given, child))
  expect names.birds[..6] == given and names.child("Tib") == child
  expect names.find_bird(child) is none
  expect regnal_numbers(names) == regnal_numbers(Names.new(history, 1, Given.new()))
}

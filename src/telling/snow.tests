import /src/register { BirdId }

test "a speckled bird descends from the first snow hen, parent by parent" (seed: Int) {
  book = Story.new(seed, []).history.book
  for id: BirdId, bird in book.birds {
    if not bird.traits.is_speckled() { continue }
    line = pedigree.descent(book, id, :snow)
    founder = book.birds[line[line.size - 1]]
    expect line[0] == id and founder.lays(:snow) and founder.born == 0
    for at in 1..line.size {
      egg = book.eggs[book.birds[line[at - 1]].egg else panic("only the last is a founder")]
      expect line[at] == egg.dam or line[at] == egg.sire
    }
  }
}

test "the egg that pleases a child really is the last" (seed: Int) {
  history = Story.new(seed, []).history
  book = history.book
  for spent in book.storms.filter(storm => storm.occasion == :child) {
    expect spent.weather == :snow
    for egg in book.eggs.filter(egg => egg.weather == :snow and egg.laid <= spent.year) {
      expect history.deaths[egg.dam] < spent.year
      expect match egg.fate {
        :shelved => false
        :cracked(storm) => book.storms[storm].year <= spent.year
        :hatched(bird) => book.birds[bird].born <= spent.year
      }
    }
  }
}

test "the snow's return is traced to the hen that the user named" {
  all = List
    .filled_by(10, seed => {
      var speaker = Voice.new(seed)
      passages(Story.new(seed, ["A", "B", "C", "D", "E", "Blanche"]), edit speaker)
    })
    .join([])

  returns = all.filter(entry => entry.text.contains("it snowed"))
  expect not returns.is_empty()
  expect returns.all(entry => entry.text.contains("of Blanche, who laid the first snow"))
}

fn return_of_snow(seed: Int) -> Passage {
  var speaker = Voice.new(seed)
  passages(Story.new(seed, []), edit speaker)[1]
}

test "the first snow after the loss is its return, even if it misbehaves" {
  (seed, year, telling) = each(
    (20, 242, "was opened, and after eighty-eight years it snowed, some months late."),
    (66, 133, "it snowed, in the scullery."),
    (180, 155, "it snowed, on Nether Sopping."),
    (57, 91, "went off by itself, and after"),
  )

  entry = return_of_snow(seed)
  expect entry.year == year
  expect entry.text.contains(telling)
}

// Both of Horace's parents were speckled, but his mother gave him her gale.
test "the pedigree follows the parent who passed the snow on" {
  expect return_of_snow(58).text.contains("daughter of Horace, son of Xerxes,")
}

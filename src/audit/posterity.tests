// What each life says of its bird's death and descendants. The descendants are worked out from the
// other printed lives, and not from the record.
import /src/register { Bird }
import /src/words
import ./reader { Life, Valley }

test "every bird's posterity agrees with the record and the other lives" (seed: Int) {
  audit(Valley.new(seed))
}

test "an unusual posterity agrees with the record and the other lives" {
  (seed, phrase) = each(
    // Hannibal died in 80.
    (1, "Rodney in 80, Xerxes posthumously in 81,"),
    (1, "No living bird traces a strain to her."),
    (1, "No living bird traces a strain to him."),
    (3, "He is living still. From him came"),
    (3, "She is living still. From her came"),
    (3, "She is living still. One could have wished for drizzle."),
  )

  audit(Valley.saying(seed, phrase))
}

// What a life's first paragraph says of its bird's descent.
data Descent { name: Text, year: Int, parents: List<Text>, ancestors: List<Text>, is_living: Bool }

fn read_descent(life: Life) -> Descent? {
  sentences = life.birth.trim_suffix(".").split_text(". ")
  [hatching, from_dam, from_sire] = sentences else return none
  year = try (try hatching.cut_text(" was hatched in ").1).cut(',').0.to_int()
  lines = [from_dam, from_sire].map(sentence => {
    line = sentence.cut_text(", ").1 else panic("no parent in: {sentence}")
    line.split_text(", who had it from ").map(name => "{name}")
  })

  Descent {
    name: life.name,
    year,
    parents: lines.map(line => line[0]),
    ancestors: lines.join([]),
    is_living: life.posterity.contains(" is living still."),
  }
}

fn audit(valley: Valley) {
  descents = valley.lives.filter_map(life => read_descent(life)).sorted_by(one => one.year)
  expect descents.size == valley.lives.size - 7
  for life in valley.lives { audit_posterity(valley, life, descents) }
}

fn audit_posterity(valley: Valley, life: Life, descents: [Descent]) {
  history = valley.annals.history
  bird = history.book.birds[life.id]
  (they, them, their) = if bird.sex == :hen { ("She", "her", "Her") } else { ("He", "him", "His") }
  died = history.deaths.get(life.id)
  expect (died is none) == history.flock.living(history.book, _ => true).has(life.id)

  var sentences: List<Text> = match died {
    some(year) => ["{they} died in {year}, under {valley.annals.keeper_in(year)}."]
    none => ["{they} is living still."]
  }

  chicks = descents.filter(one => one.parents.has(life.name)).map(chick => {
    if chick.year <= (died else 300) {
      "{chick.name} in {chick.year}"
    } else {
      "{chick.name} posthumously in {chick.year}"
    }
  })

  heirs = descents.filter(one => one.is_living and one.ancestors.has(life.name))
  if not chicks.is_empty() { sentences.push("From {them} came {words.listed(chicks)}.") }
  if not heirs.is_empty() {
    sentences.push("{their} strain lives on in {words.listed(heirs.map(heir => heir.name))}.")
  } else if not chicks.is_empty() {
    sentences.push("No living bird traces a strain to {them}.")
  }

  sentences.push(verdict(bird))
  expect life.posterity == sentences.join(" ")
}

fn verdict(bird: Bird) -> Text {
  match (bird.sex, bird.traits.from_dam, bird.traits.from_sire) {
    (_, :snow, _) | (_, _, :snow) => "I note the speckles, and say no more."
    (:cock, _, _) => "He took the credit."
    (:hen, :drizzle, :drizzle) => "I have her portrait."
    else => "One could have wished for drizzle."
  }
}

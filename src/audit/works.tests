// What each life says of its bird's works.
import /src/register { EggId, Sex }
import /src/words
import ./reader { Annals, Life, Valley, says }

test "every bird's works are told as the record has them" (seed: Int) { audit(Valley.new(seed)) }

test "so are the unusual ones" {
  (seed, phrase) = each(
    (1, "one spent on a child"),
    (1, "burst unaided"),
    (18, "lost with the shelf"),
    (3, "She has laid one egg of cloudburst: one still waiting."),
    (3, "She laid no eggs."),
    (3, "He has fathered no eggs."),
  )

  audit(Valley.saying(seed, phrase))
}

fn audit(valley: Valley) {
  fates = fates_of_eggs(valley.annals)
  for life in valley.lives { expect life.works == eggs_of(valley.annals, life, fates) }
  for sex in Sex.all { audit_sums(valley, sex) }
}

const fates_in_order: List<Text> = [
  "cracked for the fields",
  "cracked for ceremony",
  "spent on a child",
  "lost with the shelf",
  "burst unaided",
  "hatched",
  "still waiting",
]

// This goes by the storms and the birds that came out of the eggs, where the program goes by the
// eggs' own entries.
fn fates_of_eggs(annals: Annals) -> List<Str> {
  book = annals.history.book
  var fates = List<Str>.filled(book.eggs.size, "still waiting")
  for egg in book.birds.filter_map(bird => bird.egg) { fates[Int(egg)] = "hatched" }
  for storm in book.storms {
    fates[Int(storm.egg)] = match storm.occasion {
      :fields => "cracked for the fields"
      :ceremony(_) => "cracked for ceremony"
      :child => "spent on a child"
      :shelf_fell => "lost with the shelf"
      :by_itself => "burst unaided"
    }
  }

  fates
}

fn eggs_of(annals: Annals, life: Life, fates: [Str]) -> Text {
  book = annals.history.book
  is_hen = book.birds[life.id].sex == :hen
  var own = List<EggId>()
  for id: EggId, egg in book.eggs {
    if life.id == (if is_hen { egg.dam } else { egg.sire }) { own.push(id) }
  }

  opening = match (is_hen, annals.history.flock.living(book, _ => true).has(life.id)) {
    (true, false) => "She laid"
    (true, true) => "She has laid"
    (false, false) => "He fathered"
    (false, true) => "He has fathered"
  }

  first = own.first() else return "{opening} no eggs."
  kind = if is_hen { " of {book.eggs[first].weather.noun}" } else { "" }
  parts = fates_in_order.filter_map(fate => {
    count = own.count(id => fates[Int(id)] == fate)
    if count > 0 { some("{words.number(count)} {fate}") } else { none }
  })

  "{opening} {words.counted(own.size, "egg")}{kind}: {words.listed(parts)}."
}

// The printed lives of the hens add up to the printed reckoning, and so do those of the cocks.
fn audit_sums(valley: Valley, sex: Sex) {
  var cracked = 0, hatched = 0, waiting = 0
  for life in valley.lives.filter(life => life.works.starts_with("She ") == (sex == :hen)) {
    (_, some(list)) = life.works.cut('.').0.cut_text(": ") else continue
    for part in list.replace(" and ", ", ").split_text(", ") {
      (amount, some(fate)) = part.cut(' ') else panic("no fate in: {life.works}")
      match fate {
        "hatched" => hatched += read_number(amount)
        "still waiting" => waiting += read_number(amount)
        else => cracked += read_number(amount)
      }
    }
  }

  expect says(
    valley.annals.reckoning,
    "there were laid {words.number(cracked + hatched + waiting)} eggs, of which "
      + "{words.number(cracked)} were cracked and {words.number(hatched)} hatched, leaving "
      + "{words.counted(waiting, "egg")} on the shelf.",
  )
}

const numbers_in_words: List<Text> = List.filled_by(100, n => words.number(n))

fn read_number(text: Str) -> Int {
  numbers_in_words.find(text) else text.replace(",", "").to_int() else panic("no number: {text}")
}

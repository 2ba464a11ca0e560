// What each life says of its bird's works.
import /src/register { EggId, Sex }
import /src/words
import ./breeds { first_seen_breach }
import ./reader { Annals, Entry, Life, Valley, says }

test "every bird's works are told as the record has them" (seed: Int) { audit(Valley.new(seed)) }

test "so are the unusual ones" {
  (seed, phrase) = each(
    (1, "one spent on a child"),
    (1, "burst unaided"),
    (18, "lost with the shelf"),
    (3, "She has laid one egg of cloudburst: one still waiting."),
    (3, "She laid no eggs."),
    (3, "He has fathered no eggs."),
    (
      195,
      "Her breed is the Covenant Bantam, and she founded it. Her egg broke its promise in 122.",
    ),
  )

  audit(Valley.saying(seed, phrase))
}

test "a promise that's broken only in a falling hoard is held against no hen" {
  audit(Valley.new(each(10, 60, 77, 97)))
}

test "a broken promise counts though the chronicle had no room for it" {
  valley = Valley.new(12270, "A B C D E F".words().map(letter => "{letter} ".repeat(6)))
  expect valley.lives.count(life => life.works.contains("broke its promise"))
    > valley.annals.entries().count(entry => entry.kind() == :disproof)
  audit(valley)
}

fn audit(valley: Valley) {
  fates = fates_of_eggs(valley.annals)
  births = valley.annals.entries().filter(entry => entry.kind() == :birth)
  for life in valley.lives {
    sentences = [eggs_of(valley.annals, life, fates)] + breed_of(valley.annals, life, births)
    expect life.works == sentences.join(" ")
  }

  for sex in Sex.all { audit_sums(valley, sex) }
}

const fates_in_order: List<Text> = [
  "cracked for the fields",
  "cracked for ceremony",
  "spent on a child",
  "lost with the shelf",
  "burst unaided",
  "hatched",
  "still waiting",
]

// This goes by the storms and the birds that came out of the eggs, where the program goes by the
// eggs' own entries.
fn fates_of_eggs(annals: Annals) -> List<Str> {
  book = annals.history.book
  var fates = List<Str>.filled(book.eggs.size, "still waiting")
  for egg in book.birds.filter_map(bird => bird.egg) { fates[Int(egg)] = "hatched" }
  for storm in book.storms {
    fates[Int(storm.egg)] = match storm.occasion {
      :fields => "cracked for the fields"
      :ceremony(_) => "cracked for ceremony"
      :child => "spent on a child"
      :shelf_fell => "lost with the shelf"
      :by_itself => "burst unaided"
    }
  }

  fates
}

fn eggs_of(annals: Annals, life: Life, fates: [Str]) -> Text {
  book = annals.history.book
  is_hen = book.birds[life.id].sex == :hen
  var own = List<EggId>()
  for id: EggId, egg in book.eggs {
    if life.id == (if is_hen { egg.dam } else { egg.sire }) { own.push(id) }
  }

  opening = match (is_hen, annals.history.flock.living(book, _ => true).has(life.id)) {
    (true, false) => "She laid"
    (true, true) => "She has laid"
    (false, false) => "He fathered"
    (false, true) => "He has fathered"
  }

  first = own.first() else return "{opening} no eggs."
  kind = if is_hen { " of {book.eggs[first].weather.noun}" } else { "" }
  parts = fates_in_order.filter_map(fate => {
    count = own.count(id => fates[Int(id)] == fate)
    if count > 0 { some("{words.number(count)} {fate}") } else { none }
  })

  "{opening} {words.counted(own.size, "egg")}{kind}: {words.listed(parts)}."
}

// The title and the promise are read from the printed notice.
fn breed_of(annals: Annals, life: Life, births: [Entry]) -> List<Text> {
  book = annals.history.book
  bird = book.birds[life.id]
  weather = bird.traits.weather()
  if bird.sex == :cock { return [] }
  birth = births.first_where(entry => entry.notice.contains("Lays {weather.noun}.")) else return []

  title = in_title_case(birth.notice.cut_text(" Lays ").0.trim_prefix("THE "))
  founding = if bird.born == birth.year { ", and she founded it" } else { "" }
  var sentences: List<Text> = ["Her breed is the {title}{founding}."]
  if first_seen_breach(annals, weather, birth.notice) is some(storm)
      and annals.layer(storm) == life.name {
    sentences.push("Her egg broke its promise in {storm.year}.")
  }

  sentences
}

fn in_title_case(capitals: Str) -> Text {
  capitals.lower_ascii()
    .words()
    .map(word => word.split('-').map(part => words.capitalized(part)).join("-"))
    .join(" ")
}

// The printed lives of the hens add up to the printed reckoning, and so do those of the cocks.
fn audit_sums(valley: Valley, sex: Sex) {
  var cracked = 0, hatched = 0, waiting = 0
  for life in valley.lives.filter(life => life.works.starts_with("She ") == (sex == :hen)) {
    (_, some(list)) = life.works.cut('.').0.cut_text(": ") else continue
    for part in list.replace(" and ", ", ").split_text(", ") {
      (amount, some(fate)) = part.cut(' ') else panic("no fate in: {life.works}")
      match fate {
        "hatched" => hatched += read_number(amount)
        "still waiting" => waiting += read_number(amount)
        else => cracked += read_number(amount)
      }
    }
  }

  expect says(
    valley.annals.reckoning,
    "there were laid {words.number(cracked + hatched + waiting)} eggs, of which "
      + "{words.number(cracked)} were cracked and {words.number(hatched)} hatched, leaving "
      + "{words.counted(waiting, "egg")} on the shelf.",
  )
}

const numbers_in_words: List<Text> = List.filled_by(100, n => words.number(n))

fn read_number(text: Str) -> Int {
  numbers_in_words.find(text) else text.replace(",", "").to_int() else panic("no number: {text}")
}

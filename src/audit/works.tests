// What each life says of its bird's works.
import /src/register { EggId, Sex }
import /src/weather { Weather }
import /src/words
import ./breeds { first_seen_breach }
import ./reader { Annals, Entry, Life, Valley, says, wordy_hens }

test "every bird's works are told as the record has them" (seed: Int) { audit(Valley.new(seed)) }

test "a bird's unusual works are told as the record has them" {
  (seed, phrase) = each(
    (1, "one spent on a child"),
    (1, "burst unaided"),
    (18, "lost with the shelf"),
    (3, "She has laid one egg of cloudburst: one still waiting."),
    (3, "She laid no eggs."),
    (3, "He has fathered no eggs."),
    (1, "She is blamed for the famine of 166. She brought down Wystan."),
    (195, "the famines of 122, 130 and 153. She brought down Griselda and Bertha."),
    (
      195,
      "Her breed is the Covenant Bantam, and she founded it. Her egg broke its promise in 122.",
    ),
  )

  audit(Valley.saying(seed, phrase))
}

test "a promise that's broken only in a falling hoard is held against no hen" {
  audit(Valley.new(each(10, 60, 77, 97)))
}

test "a broken promise counts though the chronicle had no room for it" {
  valley = Valley.new(12270, wordy_hens())
  expect valley.lives.count(life => life.works.contains("broke its promise"))
    > valley.annals.entries().count(entry => entry.kind() == :disproof)
  audit(valley)
}

// An egg missed the fields in the first of these famines, and had its mother's temper in the
// second.
test "no hen is blamed in a year when the shelf fell" {
  (seed, year) = each((120, 140), (124, 125))
  valley = Valley.new(seed)
  expect valley.annals.is_famine(year)
  expect not valley.lives.any(life => says(charge_against(life), " {year}"))
  audit(valley)
}

// The eggs of two hens missed the fields in the first, and had their tempers in the second.
test "a famine is blamed on one hen, even if two had a part in it" {
  (seed, year) = each((124, 212), (125, 204))
  valley = Valley.new(seed)
  expect valley.lives.count(life => says(charge_against(life), " {year}")) == 1
  audit(valley)
}

test "a hen didn't bring down a Keeper who merely died in the year of her famine" {
  valley =
    Valley.saying(47, "Her breed is the Bishop's Ribbon. She is blamed for the famine of 145.")
  expect says(valley.annals.text, "Hawise died in 145")
  expect not valley.lives.any(life => says(life.works, "Hawise"))
  audit(valley)
}

fn audit(valley: Valley) {
  fates = fates_of_eggs(valley.annals)
  births = valley.annals.entries().filter(entry => entry.kind() == :birth)
  blamed = blamed_hens(valley.annals)
  for life in valley.lives {
    sentences = [eggs_of(valley.annals, life, fates)]
      + breed_of(valley.annals, life, births)
      + guilt_of(valley.annals, life, blamed)
    expect life.works == sentences.join(" ")
  }

  for sex in Sex.all { audit_sums(valley, sex) }
  for entry in valley.annals.entries().filter(entry => entry.kind() is :famine | :fallen_hoard) {
    audit_account(valley, entry)
  }
}

const fates_in_order: List<Text> = [
  "cracked for the fields",
  "cracked for ceremony",
  "spent on a child",
  "lost with the shelf",
  "burst unaided",
  "hatched",
  "still waiting",
]

// This goes by the storms and the birds that came out of the eggs, where the program goes by the
// eggs' own entries.
fn fates_of_eggs(annals: Annals) -> List<Str> {
  book = annals.history.book
  var fates = List<Str>.filled(book.eggs.size, "still waiting")
  for egg in book.birds.filter_map(bird => bird.egg) { fates[Int(egg)] = "hatched" }
  for storm in book.storms {
    fates[Int(storm.egg)] = match storm.occasion {
      :fields => "cracked for the fields"
      :ceremony(_) => "cracked for ceremony"
      :child => "spent on a child"
      :shelf_fell => "lost with the shelf"
      :by_itself => "burst unaided"
    }
  }

  fates
}

fn eggs_of(annals: Annals, life: Life, fates: [Str]) -> Text {
  book = annals.history.book
  is_hen = book.birds[life.id].sex == :hen
  var own = List<EggId>()
  for id: EggId, egg in book.eggs {
    if life.id == (if is_hen { egg.dam } else { egg.sire }) { own.push(id) }
  }

  opening = match (is_hen, annals.history.flock.living(book, _ => true).has(life.id)) {
    (true, false) => "She laid"
    (true, true) => "She has laid"
    (false, false) => "He fathered"
    (false, true) => "He has fathered"
  }

  first = own.first() else return "{opening} no eggs."
  kind = if is_hen { " of {book.eggs[first].weather.noun}" } else { "" }
  parts = fates_in_order.filter_map(fate => {
    count = own.count(id => fates[Int(id)] == fate)
    if count > 0 { some("{words.number(count)} {fate}") } else { none }
  })

  "{opening} {words.counted(own.size, "egg")}{kind}: {words.listed(parts)}."
}

// The title and the promise are read from the printed notice.
fn breed_of(annals: Annals, life: Life, births: [Entry]) -> List<Text> {
  book = annals.history.book
  bird = book.birds[life.id]
  weather = bird.traits.weather()
  if bird.sex == :cock { return [] }
  birth = births.first_where(entry => entry.notice.contains("Lays {weather.noun}.")) else return []

  title = in_title_case(birth.notice.cut_text(" Lays ").0.trim_prefix("THE "))
  founding = if bird.born == birth.year { ", and she founded it" } else { "" }
  var sentences: List<Text> = ["Her breed is the {title}{founding}."]
  if first_seen_breach(annals, weather, birth.notice) is some(storm)
      and annals.layer(storm) == life.name {
    sentences.push("Her egg broke its promise in {storm.year}.")
  }

  sentences
}

fn in_title_case(capitals: Str) -> Text {
  capitals.lower_ascii()
    .words()
    .map(word => word.split('-').map(part => words.capitalized(part)).join("-"))
    .join(" ")
}

// The name of the hen who's to blame, by the year of the famine.
fn blamed_hens(annals: Annals) -> Map<Int, Text> {
  var blamed = Map<Int, Text>()
  storms = annals.history.book.storms
  falls = Set.of(storms.filter(storm => storm.occasion == :shelf_fell).map(storm => storm.year))
  for storm in storms {
    if not annals.is_famine(storm.year) or falls.has(storm.year) { continue }
    has_missed = storm.habit is :tardy | :wandering | :intrusive
    blight = annals.history.outcomes[storm.year - 1].harvest.blight
    if (blight == :drought and has_missed and storm.weather.water > 0)
        or (blight == :gloom and has_missed and storm.weather.warmth > 0)
        or (blight == :flattening and storm.habit == :violent) {
      if not blamed.has(storm.year) { blamed[storm.year] = annals.layer(storm) }
    }
  }

  blamed
}

fn guilt_of(annals: Annals, life: Life, blamed: Map<Int, Text>) -> List<Text> {
  years = blamed.keys().filter(year => blamed[year] == life.name).sorted()
  var sentences: List<Text> = match years {
    [] => []
    [year] => ["She is blamed for the famine of {year}."]
    else => ["She is blamed for the famines of {words.listed(years.map(year => "{year}"))}."]
  }

  // Every overthrow is printed, so the Keepers are read from the chronicle.
  fallen = years.filter_map(year => {
    rest = try annals.text.cut_text("In the famine of {year} ").1
    some("{rest.cut_text(" was overthrown").0}")
  })

  if not fallen.is_empty() { sentences.push("She brought down {words.listed(fallen)}.") }
  sentences
}

// Where the chronicle tells of a calamity, the hen that it names is the one whose life has it.
fn audit_account(valley: Valley, entry: Entry) {
  opening = Weather.all.filter_map(one => entry.text.strip_prefix("the {one.noun} of ")).first()
  for life in valley.lives {
    is_named = says(entry.text, "its mother, {life.name}.")
      or (opening is some(rest)
        and says("of {rest}", "of {life.name}")
        and rest.starts_with(life.name))
    expect says(charge_against(life), " {entry.year}") == is_named
  }
}

fn charge_against(life: Life) -> Str {
  (life.works.cut_text("She is blamed for ").1 else "").cut('.').0
}

// The printed lives of the hens add up to the printed reckoning, and so do those of the cocks.
fn audit_sums(valley: Valley, sex: Sex) {
  var cracked = 0, hatched = 0, waiting = 0
  for life in valley.lives.filter(life => life.works.starts_with("She ") == (sex == :hen)) {
    (_, some(list)) = life.works.cut('.').0.cut_text(": ") else continue
    for part in list.replace(" and ", ", ").split_text(", ") {
      (amount, some(fate)) = part.cut(' ') else panic("no fate in: {life.works}")
      match fate {
        "hatched" => hatched += read_number(amount)
        "still waiting" => waiting += read_number(amount)
        else => cracked += read_number(amount)
      }
    }
  }

  expect says(
    valley.annals.reckoning,
    "there were laid {words.number(cracked + hatched + waiting)} eggs, of which "
      + "{words.number(cracked)} were cracked and {words.number(hatched)} hatched, leaving "
      + "{words.counted(waiting, "egg")} on the shelf.",
  )
}

const numbers_in_words: List<Text> = List.filled_by(100, n => words.number(n))

fn read_number(text: Str) -> Int {
  numbers_in_words.find(text) else text.replace(",", "").to_int() else panic("no number: {text}")
}

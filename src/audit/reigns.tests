// What the chronicle says of each Keeper.
import /src/history { Reign }
import /src/keeper { Temper }
import /src/weather { Weather }
import ./reader { Annals, Chapter, says, says_any }

test "each chapter tells its reign as the record has it" (seed: Int) { audit(Annals.new(seed)) }

test "the chapter of an unusual reign tells it as the record has it" {
  (seed, phrase) = each(
    (69, "In the famine of 300"),
    (55, "Keeper in"),
    (4, "THE SIMILAR"),
    (20, "THE RECENT"),
    (97, "THE BRIEF"),
  )

  audit(Annals.saying(seed, phrase))
}

test "houses have different names, even when there are more houses than surnames" {
  annals = Annals.new(each(5820, 8628))
  expect annals.names.houses.size > 13
  audit(annals)
}

test "a house with no thunder is said to hoard what it had" {
  (seed, remark) = each(
    (12, "The Cleggs were a cautious house, and put all gale by on a high shelf, in case."),
    (52, "The Snells saved string, candle ends and gale."),
    (1791, "The Furzes held that hail was capital, and should never be spent. They had a shelf"),
  )

  expect says(Annals.new(seed).text, remark)
}

test "a house with no rough weather at all is said to hoard nothing" {
  expect Annals.new(449).chapters.last()?.accession
    == "Godfrey Yarrow was elected, being everyone's third choice."
}

test "a later house keeps its wording when an earlier one's remark is left out" {
  (seed, omitted, remark) = each(
    (2382, "The Wimbles", "The Mudges held that thunder was capital"),
    (2677, "The Snells", "The Mudges saved string, candle ends and hail."),
  )

  expect not says(Annals.saying(seed, remark).text, omitted)
}

// One house had thunder only under an heir, one only in its first year and one only in its last.
// Then come one that just missed its predecessor's rough weather, and two its successor's.
test "a hoard counts all of the house's years, and no others" {
  audit(Annals.new(each(182, 69, 129, 72, 117, 168)))
}

fn audit(annals: Annals) {
  expect annals.chapters.size == annals.history.reigns.size
  for at, chapter in annals.chapters {
    reign = annals.history.reigns[at]
    years = chapter.entries.map(entry => entry.year)
    expect years.is_sorted() and years.all(year => reign.first <= year <= reign.last)

    audit_heading(annals, at, chapter.heading)
    audit_accession(annals, at, chapter.accession)
    audit_hoard(annals, at, chapter.accession)
    audit_ending(annals, at, chapter.ending)
  }

  // The chronicler's own family is the first to have been overthrown, and only it is excused.
  kin = annals.history.reigns.first_where(reign => reign.ending == :overthrown)?.house else 0
  expect says(annals.prologue, "my descent from the House of {annals.names.houses[kin]},")
  for at, chapter in annals.chapters {
    if is_excused(chapter) { expect annals.history.reigns[at].house == kin }
  }
}

fn is_excused(chapter: Chapter) -> Bool {
  says(chapter.ending, "In the family") or chapter.entries.any(entry => {
    says_any(entry.text, ["hostile writers", "was slight", "in no sense the Keeper's fault"])
  })
}

fn was_fed(annals: Annals, reign: Reign) -> Bool {
  every year in reign.first..=reign.last { not annals.is_famine(year) }
}

fn audit_heading(annals: Annals, at: Int, heading: Str) {
  reign = annals.history.reigns[at]
  rest = heading.strip_prefix("{annals.names.keepers[at].name.upper_ascii()} THE ")
    else panic("the heading names another Keeper")
  (epithet, some(span)) = rest.cut(' ') else panic("the heading has no dates")
  expect span
    == if reign.first == reign.last {
      "Keeper in {reign.first}"
    } else {
      "Keeper from {reign.first} to {reign.last}"
    }

  expect is_earned(annals, reign, epithet)
}

fn is_earned(annals: Annals, reign: Reign, epithet: Str) -> Bool {
  storms = annals.history.book.storms.filter(storm => reign.first <= storm.year <= reign.last)
  ruin = if reign.ending == :overthrown {
    annals.history.outcomes[reign.last - 1].harvest.blight
  } else {
    none
  }

  match epithet {
    "DEAF" | "STARTLED" => storms.any(storm => storm.occasion == :shelf_fell)
    "TENDER" | "PERSUADABLE" => storms.any(storm => storm.occasion == :child)
    "DRY" | "DUSTY" => ruin == :drought
    "DIM" | "OVERCAST" => ruin == :gloom
    "SUBMERGED" | "DAMP" => ruin == :flood
    "LEVELLER" | "WINDSWEPT" => ruin == :flattening
    "BRIEF" => reign.last - reign.first < 8 and reign.ending != :reigning
    "RECENT" => reign.last - reign.first < 8 and reign.ending == :reigning
    "WELL-FED" => was_fed(annals, reign)
    "UNHURRIED" | "RETENTIVE" | "PREPARED" => reign.temper == :cautious
    "MATCHMAKER" | "IMPROVER" | "INQUISITIVE" => reign.temper == :curious
    "MAGNIFICENT" | "EXPENSIVE" | "OVERDRESSED" => reign.temper == :lavish
    "MILD" | "HENPECKED" | "BROODY" => reign.temper == :fond
    "SIMILAR" =>
      annals.history.reigns.any(one => one.last < reign.first and one.temper == reign.temper)
    else => false
  }
}

table signs_of(temper: Temper) -> List<Text> {
  :cautious => ["cautious house", "was capital", "shelf put up", "candle ends"]
  :curious  => ["introduce them", "people of ideas", "novelty"]
  :lavish   => ["cracking of another", "vulgar", "spent weather"]
  :fond     => ["speckled", "affection"]
}

fn audit_accession(annals: Annals, at: Int, text: Str) {
  reign = annals.history.reigns[at]
  keeper = annals.names.keepers[at]
  house = annals.names.houses[reign.house]
  before = annals.history.reigns.get(at - 1)?.ending
  expect says(text, "{keeper.name} {house}")
  expect says(text, "The first to bear") == (at == 0)
  expect says_any(text, ["the crowd", "raised up", "seized", "Order was restored"])
    == (before == :overthrown)
  expect says_any(text, ["the election", "by a will", "The elders chose", "was elected"])
    == (before == :died_without_heir)
  expect says(text, "The Spoon passed") == (before == :died)

  if before == :died {
    child = if keeper.is_woman { "daughter" } else { "son" }
    expect says(text, "passed to {annals.names.keepers[at - 1].name}'s {child}, {keeper.name}")
    expect annals.history.reigns[at - 1].house == reign.house
  } else {
    expect annals.history.reigns[..at].all(earlier => annals.names.houses[earlier.house] != house)
  }

  for temper in Temper.all.filter(temper => says_any(text, signs_of(temper))) {
    expect temper == reign.temper and says(text, "The {house}s")
  }

  expect not says(text, if keeper.is_woman { " he" } else { " she" })
}

// The first three cautious houses have a remark each, on coming to office, if they had a hoard.
fn audit_hoard(annals: Annals, at: Int, text: Str) {
  reigns = annals.history.reigns
  house = reigns.filter(reign => reign.house == reigns[at].house)
  cautious = Set.of(reigns[..at].filter(one => one.temper == :cautious).map(one => one.house))
  has_turn = reigns[at] == house[0] and house[0].temper == :cautious and cautious.size < 3
  rough: List<Weather> = [:thunder, :gale, :hail]
  had = rough.filter(kind => stock(annals, kind, house[0].first, house[house.size - 1].last) > 0)
  hoard = if has_turn { had.first_items(1) } else { had.first_items(0) }
  expect Weather.all.filter(weather => says(text, " {weather.noun}")) == hoard
  expect says_any(text, signs_of(:cautious)) == not hoard.is_empty()
}

// How many eggs of a weather were laid by the last of these years, less those spent before the
// first.
fn stock(annals: Annals, weather: Weather, first: Int, last: Int) -> Int {
  book = annals.history.book
  hatched = book.birds.filter(bird => bird.born < first).filter_map(bird => bird.egg)
  book.eggs.count(egg => egg.weather == weather and egg.laid <= last)
    - book.storms.count(storm => storm.weather == weather and storm.year < first)
    - hatched.count(egg => book.eggs[egg].weather == weather)
}

fn audit_ending(annals: Annals, at: Int, text: Str) {
  reign = annals.history.reigns[at]
  keeper = annals.names.keepers[at]
  expect says(text, match reign.ending {
    :reigning => "{keeper.name} is Keeper still"
    :overthrown => "In the famine of {reign.last} {keeper.name} was overthrown"
    :died | :died_without_heir => "{keeper.name} died in {reign.last}"
  })

  expect annals.text.contains("In the famine of {reign.last} ") == (reign.ending == :overthrown)
  expect says(text, "There was no heir") == (reign.ending == :died_without_heir)
  expect not says(text, if keeper.is_woman { " he" } else { " she" })
  if says_any(text, ["Nobody had starved", "bread every year"]) { expect was_fed(annals, reign) }
}

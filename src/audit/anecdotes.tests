// What the chronicle says of eminent birds and state occasions.
import /src/register { BirdId, Ceremony, Egg }
import /src/weather { Weather }
import /src/words
import ./reader { Annals, Entry, Kind, says, says_any }

test "each anecdote happened as it's told" (seed: Int) { audit(Annals.new(seed)) }

test "each anecdote happened as it's told, even if it's cut for length" (seed: Int) {
  audit(Annals.uncut(seed))
}

test "each unusual anecdote happened as it's told" {
  (seed, phrase) = each((64, "Nobody had asked her to"), (19, "I have her portrait"))
  audit(Annals.saying(seed, phrase))
}

// A chronicler who left things out would never be caught in a lie.
test "every kind of entry gets told" {
  entries = List.filled_by(10, seed => Annals.new(seed).entries()).join([])
  for kind in Kind.all { expect entries.any(entry => entry.kind() == kind) }
}

fn audit(annals: Annals) {
  for entry in annals.entries() {
    match entry.kind() {
      :last_founder => audit_last_founder(annals, entry)
      :best_gamble => audit_gamble(annals, entry)
      :oldest_egg => audit_old_egg(annals, entry)
      :ceremony => audit_ceremony(annals, entry)
      // Each of these has its own file. A new kind needs an audit before it's listed here.
      :birth | :disproof | :snow_lost | :snow_found | :snow_lost_again | :fallen_hoard
        | :famine => {}
    }
  }
}

fn eggs_of(annals: Annals, hen: BirdId) -> List<Egg> {
  annals.history.book.eggs.filter(egg => egg.dam == hen)
}

fn audit_last_founder(annals: Annals, entry: Entry) {
  deaths = annals.history.deaths
  hens = List.filled_by(6, at => BirdId(at))
  [hen] = hens.filter(one => entry.text.starts_with("died {annals.bird(one)},"))
    else panic("not a first hen: {entry.text}")
  expect deaths.get(hen) == entry.year
  expect hens.all(other => deaths.get(other) is some(year) and year <= entry.year)

  eggs = eggs_of(annals, hen)
  expect says(
    entry.text,
    "the state {words.counted(eggs.size, "egg")} of {eggs[0].weather.noun} and",
  )
}

fn audit_gamble(annals: Annals, entry: Entry) {
  (hen, egg) = annals.hatching_in(entry.year)
  repaid = eggs_of(annals, hen)
  weather = repaid[0].weather
  expect says(entry.text, "an egg of {egg.weather.noun}, and hatched from it {annals.bird(hen)},")
  expect says(entry.text, "repaid it with {words.number(repaid.size)} of {weather.noun}.")
  if says(entry.text, "She was speckled") { expect egg.chick.traits.carries(:snow) }
  if says(entry.text, "her portrait") { expect weather == :drizzle }
  if says(entry.text, "not devoted to drizzle") { expect weather != :drizzle }
}

fn audit_old_egg(annals: Annals, entry: Entry) {
  (bird, egg) = annals.hatching_in(entry.year)
  wait = words.counted(entry.year - egg.laid, "year")
  expect entry.text.starts_with("an egg of {egg.weather.noun} was hatched after {wait} at")
  expect says(entry.text, "Out came {annals.bird(bird)},")
  expect says(entry.text, "a cockerel") == (egg.chick.sex == :cock)
}

// The words for the occasion, and for what comes of harmful weather at it.
table signs_of(ceremony: Ceremony) -> (Text, Text) {
  :wedding       => ("wedding", "more of the same")
  :funeral       => ("funeral", "buried again")
  :bishop        => ("the Bishop", "by letter")
  :tax_collector => ("tax collector", "as sea")
  :invasion      => ("the army", "fled")
  :wager         => ("a bet", "consciousness")
  :feast         => ("the Feast", "involuntary")
}

// What the crowd would remember of each weather. Snow isn't told of at ceremonies.
table sight_of(weather: Weather) -> Str? {
  :snow          => none
  :drizzle       => "grey, even"
  :sunshine      => "showy"
  :gale          => "hats"
  :thunder       => "the milk"
  :fog           => "believed to have taken place"
  :rainbow       => "colour"
  :sideways_rain => "soaked on the left"
  :cloudburst    => "pike"
  :dew           => "pointed out"
  :hot_wind      => "toast"
  :swelter       => "candles"
  :mirage        => "camels"
  :hail          => "stone"
  :galloping_fog => "two laps"
  :muttering_fog => "heard to say"
}

fn audit_ceremony(annals: Annals, entry: Entry) {
  [storm] = annals.storms_in(entry.year).filter(one => one.occasion is :ceremony(_))
    else panic("no ceremony was held in {entry.year}")
  :ceremony(ceremony) = storm.occasion else panic("it was just found to be one")
  (purpose, mishap) = signs_of(ceremony)
  expect entry.text.starts_with("an egg of {storm.weather.noun} was cracked")
  expect says(entry.text, purpose)
  expect sight_of(storm.weather) is some(sight) and says(entry.text, sight)
  expect says(entry.text, mishap) == (storm.weather.harm > 0)

  // The crowd saw it there and then, and nobody was starving.
  expect storm.habit == :steady and not annals.is_famine(entry.year)
}

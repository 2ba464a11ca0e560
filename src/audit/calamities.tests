// What the chronicle says of famines and fallen hoards.
import /src/harvest { Blight, Exposure }
import /src/register { Storm }
import /src/weather { Habit, Weather }
import /src/words
import ./reader { Annals, Entry, says, says_any }

test "famines and fallen hoards are told as the record has them" (seed: Int) {
  audit(Annals.new(seed))
}

test "every overthrow has a calamity, and each is true even if it's cut for length" (seed: Int) {
  audit(Annals.uncut(seed))
}

test "unusual famines and fallen hoards are told as the record has them" {
  (seed, phrase) = each(
    (116, "The granary stood"),
    (1488, "The granary stood"),
    (80, "the fields endured"),
    (31, "the fields had only"),
    (7, "nothing was cracked to wet"),
    (3, "nothing was cracked to warm"),
  )

  audit(Annals.saying(seed, phrase))
}

test "a hen who never laid isn't said to have laid" {
  audit(Annals.saying(each(11, 18, 59), "The hen has not been known to lay."))
}

// These valleys starved with an egg like the hatched one to spare.
test "a hatching is blamed only if it took the last egg of its kind" {
  audit(Annals.new(each(13, 158, 286, 359)))
}

test "all didn't depend on an egg that couldn't have fed the valley" {
  audit(Annals.new(each(7, 15, 30, 41)))
}

// The rough weather of that year cost one sheaf of four, and the water cost all four.
test "barley that drowned isn't said to have been flattened" {
  expect says(Annals.new(283).text, "In 196 the fields were given")
}

// A cloudburst was hatched that year, but three more stayed on the shelf.
test "a famine isn't blamed on hatching an egg that could be spared" {
  entries = Annals.new(13).entries()
  expect entries.any(entry => entry.year == 195 and entry.text.starts_with("the fields had only"))
}

test "a hoard that fell in the last year hasn't been talked of for a generation" {
  annals = Annals.new(725)
  expect annals.entries().any(entry => entry.kind() == :fallen_hoard and entry.year == 300)
  expect says(annals.text, "The common greeting of the valley is still \"What?\"")
}

fn audit(annals: Annals) {
  entries = annals.entries()
  bumps = entries.filter(entry => entry.kind() == :fallen_hoard)
  famines = entries.filter(entry => entry.kind() == :famine)
  for entry in bumps { audit_hoard(annals, entry) }
  for entry in famines { audit_famine(annals, entry) }
  if annals.may_be_abridged() { return }

  fallen = annals.history.book.storms.filter(storm => storm.occasion == :shelf_fell)
  expect Set.of(bumps.map(entry => entry.year)) == Set.of(fallen.map(storm => storm.year))
  for reign in annals.history.reigns.filter(reign => reign.ending == :overthrown) {
    expect (bumps + famines).count(entry => entry.year == reign.last) == 1
  }
}

fn audit_hoard(annals: Annals, entry: Entry) {
  fallen = annals.storms_in(entry.year).filter(storm => storm.occasion == :shelf_fell)
  audit_tally(entry.text, "the high shelf held ", ".", fallen)
  outcome = annals.history.outcomes[entry.year - 1]
  expect says(entry.text, "The granary stood") == not outcome.is_granary_wrecked
  expect says(entry.text, "The barley was not found, nor was the granary")
    == outcome.is_granary_wrecked
  if outcome.is_granary_wrecked { expect outcome.harvest.sheaves == 0 }
}

// The text between `opening` and `close` lists just these storms, as in "two eggs of gale and one
// of hail".
fn audit_tally(text: Str, opening: Str, close: Str, storms: [Storm]) {
  rest = text.strip_prefix(opening) else panic("expected \"{opening}\" in: {text}")
  (list, some(_)) = rest.cut_text(close) else panic("expected \"{close}\" in: {text}")
  plain = list.replace(" eggs of", " of").replace(" egg of", " of").replace(" and ", ", ")
  expected = Weather.all.filter_map(weather => {
    count = storms.count(storm => storm.weather == weather)
    if count > 0 { some("{words.number(count)} of {weather.noun}") } else { none }
  })

  expect plain.split_text(", ").map(part => "{part}").sorted() == expected.sorted()
}

table signs_of_blight(blight: Blight) -> List<Text> {
  :drought    => ["of thirst", "the dust", "withered"]
  :gloom      => ["never ripened", "still green", "in the cold"]
  :flood      => ["the river", "by boat", "drowned"]
  :flattening => ["laid flat", "as matting", "did not get up"]
}

// These are empty for weather that reaches the fields.
table signs_of_lapse(habit: Habit) -> List<Text> {
  :tardy                          => ["after the harvest", "overslept", "until Advent", "came too late"]
  :wandering                      => ["wandered off", "see the sea", "emigrated", "left the valley"]
  :intrusive                      => ["the kitchen", "the cellar", "the school", "stayed indoors"]
  :steady or :violent or :brittle => []
}

fn audit_famine(annals: Annals, entry: Entry) {
  expect annals.is_famine(entry.year)
  [blight] = Blight.all.filter(one => says_any(entry.text, signs_of_blight(one)))
    else panic("the barley fails in exactly one way")
  expect annals.history.outcomes[entry.year - 1].harvest.blight == blight
  if says(entry.text, "cockerel") { expect annals.hatching_in(entry.year).1.chick.sex == :cock }

  felt = annals.storms_in(entry.year).filter(storm => signs_of_lapse(storm.habit).is_empty())
  match blight {
    :drought => audit_shortage(annals, entry, "wet", weather => weather.water)
    :gloom => audit_shortage(annals, entry, "warm", weather => weather.warmth)
    :flood => {
      wet = felt.filter(storm => storm.weather.water > 0)
      audit_tally(entry.text, "the fields were given ", ".", wet)
    }
    :flattening => if felt.any(storm => storm.habit == :violent) {
      expect felt.filter(storm => storm.habit == :violent).any(storm => {
        entry.text.starts_with("an egg of {storm.weather.noun} proved")
          and says(entry.text, "the temper of its mother, {annals.layer(storm)}.")
      })
    } else {
      rough = felt.filter(storm => storm.weather.harm > 0)
      audit_tally(entry.text, "the fields endured ", ".", rough)
    }
  }
}

// The fields lacked something, and `amount` says how much of it each weather has. Only that
// lack can be blamed.
fn audit_shortage(annals: Annals, entry: Entry, verb: Str, amount: fn(Weather) -> Int) {
  useful = annals.storms_in(entry.year).filter(storm => amount(storm.weather) > 0)
  if useful.any(storm => not signs_of_lapse(storm.habit).is_empty()) {
    culprit = useful.first_where(storm => {
      says(entry.text, "the {storm.weather.noun} of {annals.layer(storm)}")
        and says_any(entry.text, signs_of_lapse(storm.habit))
    }) else panic("no egg that missed the fields is blamed in: {entry.text}")

    expect says(entry.text, "on which all depended") == would_have_fed(annals, culprit)
  } else if says(entry.text, "staked") {
    audit_stake(annals, entry, amount)
  } else if useful.is_empty() {
    expect entry.text.starts_with("nothing was cracked to {verb} the fields.")
  } else {
    audit_tally(entry.text, "the fields had only ", " to {verb} them.", useful)
  }
}

// Plays the year again, with this storm on the fields.
fn would_have_fed(annals: Annals, storm: Storm) -> Bool {
  had = harvest.exposure_to(annals.storms_in(storm.year))
  stores = annals.history.outcomes.get(storm.year - 2)?.stores else 4
  exposure = Exposure {
    water: had.water + storm.weather.water,
    warmth: had.warmth + storm.weather.warmth,
    harm: had.harm + storm.weather.harm,
  }

  not harvest.outcome(stores, exposure).is_famine
}

fn audit_stake(annals: Annals, entry: Entry, amount: fn(Weather) -> Int) {
  book = annals.history.book
  (chick, stake) = annals.hatching_in(entry.year)
  staked = stake.weather
  expect amount(staked) >= 2
  expect entry.text.starts_with("{annals.keeper_in(entry.year)} staked the {staked.noun} that")

  // The fields weren't waiting for this egg if another like it was left over.
  for egg in book.eggs.filter(egg => egg.weather == staked and egg.laid <= entry.year) {
    expect match egg.fate {
      :shelved => false
      :cracked(storm) => book.storms[storm].year <= entry.year
      :hatched(bird) => book.birds[bird].born <= entry.year
    }
  }

  first_egg = book.eggs.first_where(egg => egg.dam == chick)
  expect says(entry.text, match first_egg {
    none if book.birds[chick].sex == :cock => "It was a cockerel."
    none => "The hen has not been known to lay."
    some(egg) if egg.weather == staked => "The hen was excellent"
    some(egg) => "The hen laid {egg.weather.noun},"
  })
}

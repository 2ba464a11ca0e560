// What the chronicle says in its opening and in its reckoning.
import /src/register { BirdId }
import /src/words
import ./reader { Annals, Entry, Kind, says, wordy_hens }

test "the opening and the reckoning agree with the record" (seed: Int) {
  annals = Annals.new(seed)
  expect says(annals.prologue, "raised from seed {seed}")
  audit(annals)
}

test "each given name goes to the hen in its place" (seed: Int) {
  annals = Annals.new(seed, ["Old Meg", "Agnes II", "Agnes", "Horace", "Zoë", "Blanche"])
  expect says(
    annals.prologue,
    "Old Meg laid drizzle, Agnes II sunshine, Agnes gale, Horace thunder, Zoë fog and Blanche snow.",
  )
  audit(annals)
}

test "each account of the snow's prospects is true" {
  (seed, phrase) = each(
    (0, "lays snow, and I am civil"),
    (2, "There is snow on the shelf"),
    (3, "not a speckled bird left"),
    (81, "The yard contains one speckled bird"),
  )

  audit(Annals.saying(seed, phrase))
}

test "the reckoning dates a turn of the snow that no entry tells" {
  (seed, reckoning) = each(
    (52, "of famine. Snow came back into the flock in 288. Edna II lays snow,"),
    (8, "of famine. Snow came back into the flock in 248. There is snow on the shelf,"),
    (1077, "of famine. The last snow fell in 82. There is no snow,"),
  )

  expect says(Annals.new(seed).reckoning, reckoning)
}

test "the reckoning follows on from whichever word on the snow was the last" {
  (seed, last_word): (Int, Kind?) = each(
    (6, none),
    (1077, none),
    (3, :snow_lost),
    (52, :snow_lost),
    (1, :snow_found),
    (2625, :snow_found),
    (8, :snow_lost_again),
    (11, :snow_lost_again),
  )

  annals = Annals.new(seed)
  expect last_word_on_snow(annals)?.kind() == last_word
  audit(annals)
}

test "a loss of the snow that there was no room to print isn't the last word" {
  expect last_word_on_snow(Annals.new(12270))?.kind() == :snow_lost_again
  annals = Annals.new(12270, wordy_hens())
  expect last_word_on_snow(annals)?.kind() == :snow_found
  audit(annals)
}

fn audit(annals: Annals) {
  audit_founders(annals)
  audit_counts(annals)
  audit_prospects(annals)
  audit_hindsight(annals)
}

// The chronicler writes in 300, and can't know what came later.
fn audit_hindsight(annals: Annals) {
  for entry in annals.entries() {
    expect entry.year <= 300
    if entry.text.contains("generation") { expect entry.year + 25 <= 300 }
  }
}

fn audit_founders(annals: Annals) {
  birds = annals.history.book.birds
  names = List.filled_by(7, at => annals.bird(BirdId(at)))
  expect says(
    annals.prologue,
    "there were six hens. {names[0]} laid drizzle, {names[1]} sunshine, {names[2]} gale, "
      + "{names[3]} thunder, {names[4]} fog and {names[5]} snow. There was also a cock, {names[6]},",
  )

  expect birds.count(bird => bird.egg is none) == 7 and birds[6].sex == :cock
  expect birds[..6].all(bird => bird.sex == :hen)
  expect birds[..6].map(bird => bird.traits.weather())
    == [:drizzle, :sunshine, :gale, :thunder, :fog, :snow]
}

fn audit_counts(annals: Annals) {
  eggs = annals.history.book.eggs
  cracked = words.number(eggs.count(egg => egg.fate is :cracked(_)))
  hatched = words.number(eggs.count(egg => egg.fate is :hatched(_)))
  waiting = words.counted(eggs.count(egg => egg.fate is :shelved), "egg")
  famines =
    words.counted(List.filled_by(300, at => at + 1).count(year => annals.is_famine(year)), "year")
  expect says(
    annals.reckoning,
    "In 300 years there were laid {words.number(eggs.size)} eggs, of which {cracked} were cracked "
      + "and {hatched} hatched, leaving {waiting} on the shelf. We have had {famines} of famine.",
  )
}

fn audit_prospects(annals: Annals) {
  book = annals.history.book
  living = List
    .filled_by(book.birds.size, at => BirdId(at))
    .filter(id => not annals.history.deaths.has(id))
  layers = living.filter(id => book.birds[id].lays(:snow))
  speckled = living.count(id => book.birds[id].traits.carries(:snow))
  is_shelved = book.eggs.any(egg => egg.weather == :snow and egg.fate is :shelved)
  lead = "of famine. {missing_turn(annals, has_snow: is_shelved or not layers.is_empty())}"
  text = annals.reckoning
  if not layers.is_empty() {
    expect layers.any(hen => says(text, "{lead}{annals.bird(hen)} lays snow,"))
  } else if is_shelved {
    expect says(text, "{lead}There is snow on the shelf")
  } else if speckled == 0 {
    expect says(text, "{lead}There is no snow, and not a speckled bird left.")
  } else {
    expect says(
      text,
      "{lead}There is no snow. The yard contains {words.counted(speckled, "speckled bird")},",
    )
  }
}

fn last_word_on_snow(annals: Annals) -> Entry? {
  annals.entries().last_where(entry => entry.kind() is :snow_lost | :snow_found | :snow_lost_again)
}

// What a reader has to be told, to get from the last word on the snow to the reckoning.
fn missing_turn(annals: Annals, has_snow: Bool) -> Text {
  last = last_word_on_snow(annals)
  is_believed_lost = last?.kind() is some(:snow_lost | :snow_lost_again)
  if has_snow != is_believed_lost { return "" }

  if not has_snow {
    for year in reverse 1..=300 {
      if annals.storms_in(year).any(storm => storm.weather == :snow) {
        return "The last snow fell in {year}. "
      }
    }
  } else if last is some(loss) {
    for year in loss.year..=300 {
      if annals.history.book.birds.any(bird => bird.born == year and bird.lays(:snow)) {
        return "Snow came back into the flock in {year}. "
      }
    }
  }

  panic("the record has no such turn")
}

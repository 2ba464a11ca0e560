// The life of one bird.
import /src/page { Block }
import /src/register { Bird, BirdId, Sex, Storm }
import /src/weather { Strain }
import /src/words
import ./clutch { Lot }
import ./pedigree
import ./story { Story }

pub fn tell(story: Story, culprits: [Storm], id: BirdId) -> List<Block> {
  [
    :heading(["THE LIFE OF", story.bird(id)]),
    :paragraph(birth(story, id)),
    :paragraph("{eggs(story, id)} {breeding(story, id)} {guilt(story, culprits, id)}"),
    :paragraph("{death(story, id)} {posterity(story, id)} {verdict(story.history.book.birds[id])}"),
  ]
}

fn birth(story: Story, id: BirdId) -> Text {
  book = story.history.book
  bird = book.birds[id]
  egg = book.eggs[bird.egg else return "{story.bird(id)} was there in the beginning."]
  "{story.bird(id)} was hatched in {dated(story, bird.born)}, from an egg laid in {egg.laid}. "
    + "{origin(story, bird.sex, bird.traits.from_dam, "mother", egg.dam)} "
    + origin(story, bird.sex, bird.traits.from_sire, "father", egg.sire)
}

fn origin(story: Story, sex: Sex, strain: Strain, kinship: Str, parent: BirdId) -> Text {
  line = pedigree.descent(story.history.book, parent, strain).map(id => story.bird(id))
  "{words.capitalized(sex.their)} {strain.name} came from {sex.their} {kinship}, "
    + "{line.join(", who had it from ")}."
}

fn eggs(story: Story, id: BirdId) -> Text {
  bird = story.history.book.birds[id]
  var total = 0, fates = List<Text>()
  for lot in Lot.all {
    count = clutch.count(story.history.book, id, lot)
    total += count
    if count > 0 { fates.push("{words.number(count)} {lot.wording}") }
  }

  tense = if story.history.deaths.has(id) { "" } else { "has " }
  (deed, kind) = match bird.sex {
    :hen => ("laid", " of {bird.traits.weather().noun}")
    :cock => ("fathered", "")
  }

  opening = "{words.capitalized(bird.sex.they)} {tense}{deed} {words.counted(total, "egg")}"
  if total == 0 { "{opening}." } else { "{opening}{kind}: {words.listed(fates)}." }
}

fn breeding(story: Story, id: BirdId) -> Text {
  book = story.history.book
  notice = story.notices.first_where(one => book.birds[id].lays(one.breed.weather)) else return ""
  founding = if notice.breed.first_hen == id { ", and she founded it" } else { "" }
  var text = "Her breed is the {notice.title}{founding}."
  if notice.breed.verdict is :disproved(storm) and book.eggs[storm.egg].dam == id {
    text.add(" Her egg broke its promise in {storm.year}.")
  }

  text
}

fn guilt(story: Story, culprits: [Storm], id: BirdId) -> Text {
  hers = culprits.filter(storm => story.history.book.eggs[storm.egg].dam == id)
  years = hers.map(storm => storm.year)
  if years.is_empty() { return "" }

  famines = if years.size == 1 { "famine" } else { "famines" }
  var text = "She is blamed for the {famines} of {words.listed(years.map(year => "{year}"))}."
  fallen = story.history.reigns
    .filter(reign => reign.ending == :overthrown and years.has(reign.last))
    .map(reign => story.keeper_in(reign.last).name)
  if not fallen.is_empty() { text.add(" She brought down {words.listed(fallen)}.") }
  text
}

fn death(story: Story, id: BirdId) -> Text {
  they = words.capitalized(story.history.book.birds[id].sex.they)
  year = story.history.deaths.get(id) else return "{they} is living still."
  "{they} died in {dated(story, year)}."
}

fn posterity(story: Story, id: BirdId) -> Text {
  book = story.history.book
  chicks = pedigree.chicks(book, id).map(chick => {
    year = book.birds[chick].born
    is_posthumous = story.history.deaths.get(id) is some(died) and year > died
    "{story.bird(chick)} {if is_posthumous { "posthumously " } else { "" }}in {year}"
  })

  if chicks.is_empty() { return "" }

  sex = book.birds[id].sex
  heirs = pedigree.heirs(story.history, id).map(heir => "{story.bird(heir)}")
  legacy = if heirs.is_empty() {
    "No living bird traces a strain to {sex.them}."
  } else {
    "{words.capitalized(sex.their)} strain lives on in {words.listed(heirs)}."
  }

  "From {sex.them} came {words.listed(chicks)}. {legacy}"
}

fn verdict(bird: Bird) -> Str {
  if bird.traits.is_speckled() {
    "I note the speckles, and say no more."
  } else if bird.sex == :cock {
    "He took the credit."
  } else if bird.lays(:drizzle) {
    "I have her portrait."
  } else {
    "One could have wished for drizzle."
  }
}

fn dated(story: Story, year: Int) -> Text { "{year}, under {story.keeper_in(year).name}" }

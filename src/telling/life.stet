// The life of one bird.
import /src/page { Block }
import /src/register { BirdId, Sex }
import /src/weather { Strain }
import /src/words
import ./clutch { Lot }
import ./pedigree
import ./story { Story }

pub fn tell(story: Story, id: BirdId) -> List<Block> {
  [
    :heading(["THE LIFE OF", story.bird(id)]),
    :paragraph(birth(story, id)),
    :paragraph(eggs(story, id)),
  ]
}

fn birth(story: Story, id: BirdId) -> Text {
  book = story.history.book
  bird = book.birds[id]
  egg = book.eggs[bird.egg else return "{story.bird(id)} was there in the beginning."]
  "{story.bird(id)} was hatched in {dated(story, bird.born)}, from an egg laid in {egg.laid}. "
    + "{origin(story, bird.sex, bird.traits.from_dam, "mother", egg.dam)} "
    + origin(story, bird.sex, bird.traits.from_sire, "father", egg.sire)
}

fn origin(story: Story, sex: Sex, strain: Strain, kinship: Str, parent: BirdId) -> Text {
  line = pedigree.descent(story.history.book, parent, strain).map(id => story.bird(id))
  "{words.capitalized(sex.their)} {strain.name} came from {sex.their} {kinship}, "
    + "{line.join(", who had it from ")}."
}

fn eggs(story: Story, id: BirdId) -> Text {
  bird = story.history.book.birds[id]
  var total = 0, fates = List<Text>()
  for lot in Lot.all {
    count = clutch.count(story.history.book, id, lot)
    total += count
    if count > 0 { fates.push("{words.number(count)} {lot.wording}") }
  }

  tense = if story.history.deaths.has(id) { "" } else { "has " }
  (deed, kind) = match bird.sex {
    :hen => ("laid", " of {bird.traits.weather().noun}")
    :cock => ("fathered", "")
  }

  opening = "{words.capitalized(bird.sex.they)} {tense}{deed} {words.counted(total, "egg")}"
  if total == 0 { "{opening}." } else { "{opening}{kind}: {words.listed(fates)}." }
}

fn dated(story: Story, year: Int) -> Text { "{year}, under {story.keeper_in(year).name}" }

// The chronicle's opening and its close.
import /src/flock
import /src/history
import /src/page { Block }
import /src/register { BirdId }
import /src/words
import ./snow
import ./story { Story, neighbours }
import ./voice { Voice }

pub fn prologue(story: Story, edit voice: Voice) -> List<Block> {
  valley = voice.phrase("valley", [
    "Ombersley Bottom",
    "Great Clutching",
    "Addle",
    "Upper Brooding",
    "Saint Swithin's Hollow",
    "Long Wattle",
  ])
  sky = voice.phrase("sky", [
    "The sky over the valley of {valley} has never done anything of its own accord.",
    "It pleased Providence, in making the valley of {valley}, to leave the sky unfurnished.",
    "No cloud has ever entered the valley of {valley} except by way of a hen.",
  ])

  scorn = voice.phrase("scorn", [
    "At {neighbours}, over the hill, they take whatever falls on them, and it shows.",
    "The people of {neighbours}, over the hill, get theirs for nothing, and it is "
      + "worth what they pay.",
    "I am told that at {neighbours}, over the hill, it rains without anyone's permission.",
  ])

  [
    :heading([
      "ANNALS OF THE WEATHER HENS",
      "Three centuries, faithfully raised from seed {story.seed}",
    ]),
    :paragraph(
      "{sky} All our weather comes out of eggs. An egg may be cracked for what is in it, or "
        + "hatched in hope of a hen who lays more; it cannot be both, and each year the Keeper "
        + "must choose. {scorn}"
    ),
    :paragraph(founders(story, edit voice)),
    :paragraph(
      "I write without prejudice. That drizzle is the only serious weather, and that no good ever "
        + "came of a speckled hen, are matters of fact; and my descent from the House of "
        + "{story.names.houses[story.kindred_house()]}, through an aunt, will be found to have "
        + "made no difference."
    ),
  ]
}

fn founders(story: Story, edit voice: Voice) -> Text {
  hens = List.filled_by(flock.first_hens.size, at => {
    weather = story.history.book.birds[at].traits.weather()
    "{story.bird(BirdId(at))} {if at == 0 { "laid " } else { "" }}{weather.noun}"
  })

  cock = story.bird(BirdId(flock.first_hens.size))
  slight = voice.phrase("first cock", [
    "who took the credit",
    "of whom no saying is preserved",
    "who believed that it was all his doing",
  ])

  "In the beginning there were {words.counted(hens.size, "hen")}. {words.listed(hens)}. There "
    + "was also a cock, {cock}, {slight}."
}

pub fn epilogue(story: Story, snow_turn: Text?, edit voice: Voice) -> List<Block> {
  book = story.history.book
  cracked = words.number(book.storms.size)
  hatched = words.number(book.birds.size - book.founder_count)
  waiting = words.counted(book.shelved(_ => true).size, "egg")
  famines = words.counted(story.history.outcomes.count(year => year.is_famine), "year")
  farewell = voice.phrase("farewell", [
    "Here I lay down my pen, which the hen it came from has been watching for some time.",
    "Scholars ask which came first, the weather or the egg. It was the egg. I have "
      + "shown my working.",
    "Let whoever reads this pray for the chronicler, and shut the coop.",
    "Thus pass houses and dominions. Somebody must still get up and see to the hens.",
  ])

  [
    :heading(["THE RECKONING"]),
    :paragraph(
      "In {history.last_year} years there were laid "
        + "{words.counted(book.eggs.size, "egg")}, of which "
        + "{cracked} were cracked and {hatched} hatched, leaving {waiting} on the shelf. We "
        + "have had {famines} of famine. {snow_turn else ""} {snow.prospects(story)}"
    ),
    :paragraph(farewell),
  ]
}

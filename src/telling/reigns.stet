// How each Keeper is styled, comes to office and leaves it.
import /src/epithets
import /src/history { History, Reign }
import /src/keeper { Temper }
import /src/page { Block }
import /src/weather { Weather }
import ./story { Story, neighbours }
import ./voice { Voice }

pub fn headings(story: Story) -> List<Block> {
  var blocks = List<Block>()
  for at, epithet in epithets.award(story.history) {
    reign = story.history.reigns[at]
    blocks.push(:heading([
      "{story.names.keepers[at].name} the {epithet}".upper_ascii(),
      if reign.first == reign.last {
        "Keeper in {reign.first}"
      } else {
        "Keeper from {reign.first} to {reign.last}"
      },
    ]))
  }

  blocks
}

pub fn accession(story: Story, at: Int, edit voice: Voice) -> Text {
  reign = story.history.reigns[at]
  keeper = story.names.keepers[at]
  house = story.names.houses[reign.house]
  name = "{keeper.name} {house}"
  if at > 0 and story.history.reigns[at - 1].house == reign.house {
    child = if keeper.is_woman { "daughter" } else { "son" }
    return "The Spoon passed to {story.names.keepers[at - 1].name}'s {child}, {name}. "
      + voice.remark("heir", [
        "Much was expected, chiefly by the family.",
        "There was no change of policy, or of hat.",
        "Having been raised in the coop, {keeper.they()} never wholly lost the walk.",
        "The hens did not notice.",
        "It is agreed that {keeper.they()} was tall.",
      ])
  }

  arrival = if at == 0 {
    "The first to bear the Spoon of office was {name}."
  } else if story.history.reigns[at - 1].ending == :overthrown {
    voice.phrase("usurper", [
      "{name}, who had been at the front of the crowd, was found to be holding the Spoon.",
      "{name} was raised up by the people, on a promise of lunch.",
      "{name} seized the Spoon, with every appearance of reluctance.",
      "Order was restored by {name}, who had done most to disturb it.",
    ])
  } else {
    voice.phrase("new house", [
      "The Spoon fell to {name}, upon whom a hen had sat during the election.",
      "{name} succeeded, by a will in which the ink was nearly dry.",
      "The elders chose {name}, who was out of the room.",
      "{name} was elected, being everyone's third choice.",
    ])
  }

  "{arrival} {character(story.history, reign, "The {house}s", edit voice)}"
}

// The rough weather that was on the shelf under any Keeper of this house. Thunder comes first,
// being what a cautious house breeds for.
fn hoard(history: History, house: Int) -> Weather? {
  rough =
    Weather.all.filter(weather => weather.is_rough()).sorted_by(weather => weather != :thunder)
  rough.first_where(weather => history.reigns.any(reign => {
    reign.house == house
      and history.book.had_egg(weather, laid_by: reign.last, unspent_before: reign.first)
  }))
}

fn character(history: History, reign: Reign, family: Str, edit voice: Voice) -> Text {
  kept = if reign.temper.hoards { hoard(history, reign.house) } else { none }
  remark = voice.remark(reign.temper.name, characters(reign.temper, family, kept?.noun else ""))

  // A house with nothing to hoard has still used up a wording, so no later house is given it.
  if reign.temper.hoards and kept is none { "" } else { remark }
}

fn characters(temper: Temper, family: Str, kept: Str) -> List<Text> {
  match temper {
    :cautious => [
      "{family} were a cautious house, and put all {kept} by on a high shelf, in case.",
      "{family} held that {kept} was capital, and should never be spent. They had a shelf put up.",
      "{family} saved string, candle ends and {kept}.",
    ]
    :curious => [
      "{family} could not see two kinds of weather without wishing to introduce them.",
      "{family} were people of ideas, from which the valley has not yet recovered.",
      "{family} bred for novelty, under the motto Let Us See.",
    ]
    :lavish => [
      "{family} would crack an egg to mark the cracking of another.",
      "{family} thought a full shelf vulgar, and had weather even on weekdays.",
      "{family} spent weather as though it fell from the sky.",
    ]
    :fond => [
      "{family} were a soft house, and allowed speckled hens on the furniture.",
      "{family} could refuse nothing to a child or a speckled hen.",
      "{family} governed by affection, a method since discredited.",
    ]
  }
}

pub fn ending(story: Story, at: Int, edit voice: Voice) -> Text {
  reign = story.history.reigns[at]
  keeper = story.names.keepers[at]
  match reign.ending {
    :reigning => "{keeper.name} is Keeper still, and pays my wages, and is the wisest of them all."
    :overthrown => {
      fate = voice.remark("downfall", [
        ", and sent to {neighbours}, though {keeper.they()} pleaded for the pond",
        ", and carried from office in the small wheelbarrow",
        ", and made to explain it to the hens",
        ", having been found in the coop, disguised",
        ", and feathered, there being no tar",
        " in the middle of a speech on the benefits of fasting",
      ])

      excuse = if story.is_kin_ruling(reign.last) {
        voice.remark("kin's downfall", ["In the family we call it the retirement."])
      } else {
        ""
      }

      "In the famine of {reign.last} {keeper.name} was overthrown{fate}. {excuse}"
    }
    :died => obituary(story, at, edit voice)
    :died_without_heir => "{obituary(story, at, edit voice)} There was no heir."
  }
}

fn obituary(story: Story, at: Int, edit voice: Voice) -> Text {
  reign = story.history.reigns[at]
  keeper = story.names.keepers[at]
  manner = voice.remark("death", [
    ", of a ladder",
    ", with the words \"Mind the shelf\"",
    ", in council, where it was not noticed until the vote",
    ", and the hens were put into black, with difficulty",
    ", having felt for some time under the weather",
    ", of a peck long neglected",
    ", while counting chickens",
    ", and was buried, by custom, pointed end down",
  ])

  praise = if story.history.famine_count(reign) == 0 {
    voice.remark("no famine", [
      "Nobody had starved, and so {keeper.they()} is little remembered.",
      "There had been bread every year, and complaints about the crust.",
    ])
  } else {
    ""
  }

  "{keeper.name} died in {reign.last}{manner}. {praise}"
}

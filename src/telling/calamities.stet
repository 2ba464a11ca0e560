// Famines and fallen hoards, each traced to the eggs that caused it.
import /src/flock { Need }
import /src/harvest { Blight, Exposure }
import /src/history
import /src/register { BirdId, EggId, Storm }
import ./blame
import ./passage { Importance, Passage }
import ./story { Story, neighbours, tally }
import ./voice { Voice }

const generation = 25  // In years.

// Tells of every fallen hoard, any famine that ends a reign, and each reign's first famine unless
// the fatal one follows on its heels.
pub fn passages(story: Story, edit voice: Voice) -> List<Passage> {
  var told = List<Passage>()
  for reign in story.history.reigns {
    var has_starved = false
    for year in reign.first..=reign.last {
      fallen = story.history.book.storms_in(year).filter(storm => storm.occasion == :shelf_fell)
      is_famine = story.history.outcome_in(year).is_famine
      if not fallen.is_empty() {
        text = bump(story, year, fallen, edit voice)
        told.push(Passage {
          year,
          subject: :calamity,
          importance: :great,
          text,
          eggs: eggs_of(fallen),
        })
      } else if year == reign.last and reign.ending == :overthrown {
        told.push(famine(story, year, :great, edit voice))
      } else if is_famine
          and not has_starved
          and not (reign.ending == :overthrown and reign.last - year < 5) {
        told.push(famine(story, year, :minor, edit voice))
      }

      if is_famine { has_starved = true }
    }
  }

  told
}

fn bump(story: Story, year: Int, fallen: [Storm], edit voice: Voice) -> Text {
  culprit = voice.remark(
    "bump",
    [
      "A maid, who had been told never to dust it, saw that it needed dusting.",
      "The Inspector of Shelves, having pronounced it sound, gave it a pat.",
      "An under-keeper, backing respectfully out of the room, missed the door.",
      "It was resolved to nail a warning to it.",
    ],
    otherwise: "Somebody bumped it.",
  )

  aftermath = voice.remark("din", [
    "The noise is thought to be still going on somewhere.",
    "{neighbours} sent to ask if we had knocked.",
    if year + generation <= history.last_year {
      "For a generation the common greeting of the valley was \"What?\""
    } else {
      "The common greeting of the valley is still \"What?\""
    },
  ])

  outcome = story.history.outcome_in(year)
  damage = if outcome.is_granary_wrecked {
    "The barley was not found, nor was the granary."
  } else {
    "The granary stood."
  }

  "the high shelf held {tally(fallen)}. {culprit} All went off together. {damage} {aftermath}"
}

fn famine(story: Story, year: Int, importance: Importance, edit voice: Voice) -> Passage {
  hunger = if story.is_kin_ruling(year) {
    voice.remark(
      "kin's famine",
      [
        "There followed what hostile writers call a famine.",
        "The famine was slight, and many looked the better for it.",
        "The famine was in no sense the Keeper's fault.",
      ],
      otherwise: "There was famine.",
    )
  } else {
    voice.remark(
      "famine",
      [
        "In that famine they ate the thatch.",
        "There was famine, and the hens were looked at in a new way.",
        "There was famine, and the mice left the granary in a body.",
        "There was famine. A committee was formed, and ate the minutes.",
        "There was famine, and grace was said from memory.",
        "There was famine, and {neighbours} sent turnips, with a note.",
      ],
      otherwise: "There was famine.",
    )
  }

  blight = story.history.outcome_in(year).harvest.blight else panic("every famine has a blight")
  Cause { text, eggs } = cause(story, year, blight, edit voice)
  Passage {
    year,
    subject: :calamity,
    importance,
    text: "{text} {ruin(blight, edit voice)} {hunger}",
    eggs,
  }
}

fn ruin(blight: Blight, edit voice: Voice) -> Text {
  "The barley {voice.phrase(blight.name, ruins(blight))}."
}

table ruins(blight: Blight) -> List<Text> {
  :drought    => ["died of thirst", "came up, looked at the dust and went back", "withered where it stood"]
  :gloom      => ["never ripened", "was still green at Christmas", "sulked in the cold"]
  :flood      => ["left by the river", "was visited by boat", "drowned"]
  :flattening => ["was laid flat", "was afterwards sold as matting", "did not get up"]
}

// The sentence that says why a harvest failed, and the eggs that it speaks of.
data Cause { text: Text, eggs: List<EggId> }

fn cause(story: Story, year: Int, blight: Blight, edit voice: Voice) -> Cause {
  felt = story.history.book.storms_in(year).filter(harvest.reaches_fields)
  match blight {
    :drought => shortage(story, year, :water, edit voice)
    :gloom => shortage(story, year, :warmth, edit voice)
    :flood => {
      wet = felt.filter(storm => storm.weather.water > 0)
      Cause { text: "the fields were given {tally(wet)}.", eggs: eggs_of(wet) }
    }
    :flattening => if blame.culprit(story.history, year) is some(storm) {
      mother = layer(story, storm)
      text = "an egg of {storm.weather.noun} proved to have the temper of its mother, {mother}."
      Cause { text, eggs: [storm.egg] }
    } else {
      harmful = felt.filter(storm => storm.weather.harm > 0)
      Cause { text: "the fields endured {tally(harmful)}.", eggs: eggs_of(harmful) }
    }
  }
}

// Why the fields didn't get what they needed.
fn shortage(story: Story, year: Int, need: Need, edit voice: Voice) -> Cause {
  book = story.history.book
  if blame.culprit(story.history, year) is some(storm) {
    failing = lapse(storm, edit voice) else panic("a shortage is blamed on a storm that missed")
    stakes = if would_have_fed(story, storm) { ", on which all depended," } else { "" }
    text = "the {storm.weather.noun} of {layer(story, storm)}{stakes} {failing}."
    return Cause { text, eggs: [storm.egg] }
  }

  // Every egg did its duty, so there were too few.
  for id: BirdId, bird in book.birds {
    if bird.born != year { continue }
    staked = bird.egg else continue
    weather = book.eggs[staked].weather
    if need.is_well_met_by(weather)
        and not book.had_egg(weather, laid_by: year, unspent_before: year + 1) {
      prize = if bird.sex == :cock {
        "It was a cockerel."
      } else if not book.eggs.any(egg => egg.dam == id) {
        "The hen has not been known to lay."
      } else if bird.lays(weather) {
        "The hen was excellent, and a year too late."
      } else {
        "The hen laid {bird.traits.weather().noun}, in her own good time."
      }

      text = "{story.keeper_in(year).name} staked the {weather.noun} that the fields were "
        + "waiting for, and hatched it. {prize}"
      return Cause { text, eggs: [staked] }
    }
  }

  useful = book.storms_in(year).filter(storm => need.met_by(storm.weather) > 0)
  wanted = if need == :water { "wet" } else { "warm" }
  if useful.is_empty() {
    return Cause { text: "nothing was cracked to {wanted} the fields.", eggs: [] }
  }

  Cause { text: "the fields had only {tally(useful)} to {wanted} them.", eggs: eggs_of(useful) }
}

// How a storm missed the fields, if it did.
fn lapse(storm: Storm, edit voice: Voice) -> Text? {
  (plain, colourful): (Text, List<Text>) = match storm.habit {
    :tardy =>
      ("came too late", ["came after the harvest", "overslept", "did not appear until Advent"])
    :wandering =>
      ("left the valley", ["wandered off over the hill", "went to see the sea", "emigrated"])
    :intrusive => (
      "stayed indoors",
      [
        "preferred the kitchen",
        "would not come out of the cellar",
        "spent the summer in the school",
      ],
    )
    :steady | :violent | :brittle => return none
  }

  if voice.has_described(storm) { plain } else { voice.phrase(storm.habit.name, colourful) }
}

// Whether there would have been no famine, had this storm reached the fields.
fn would_have_fed(story: Story, missed: Storm) -> Bool {
  had = harvest.exposure_to(story.history.book.storms_in(missed.year))
  exposure = Exposure {
    water: had.water + missed.weather.water,
    warmth: had.warmth + missed.weather.warmth,
    harm: had.harm + missed.weather.harm,
  }

  not harvest.outcome(story.history.stores_before(missed.year), exposure).is_famine
}

fn eggs_of(storms: [Storm]) -> List<EggId> { storms.map(storm => storm.egg) }

fn layer(story: Story, storm: Storm) -> Str { story.bird(story.history.book.eggs[storm.egg].dam) }

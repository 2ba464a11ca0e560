// New breeds: the notice that announces each, and what became of its promise.
import random
import /src/page { Block }
import /src/register { BirdId, Egg, Register, Storm }
import /src/weather { Weather }
import ./catalogue { Entry, Promise }
import ./passage { Passage }
import ./story { Story, neighbours }
import ./voice { Voice }

pub data Breed {
  weather: Weather,
  first_hen: BirdId,
  title: Text,
  disproved_by: Storm?,
  passages: List<Passage>,
}

// Each new breed, with the title that it has in the chronicle. The titles are the voice's choice,
// so this relies on the breeds being the first thing that the chronicle's voice tells.
pub fn all(story: Story) -> List<Breed> {
  var voice = Voice.new(story.seed)
  announce(story, edit voice)
}

pub fn passages(story: Story, edit voice: Voice) -> List<Passage> {
  announce(story, edit voice).flat_map(breed => breed.passages)
}

fn announce(story: Story, edit voice: Voice) -> List<Breed> {
  book = story.history.book
  var rng = random.stream(story.seed, 3), seen = Set<Weather>(), breeds = List<Breed>()
  var promised = List<Promise>()
  for id: BirdId, hen in book.birds {
    weather = hen.traits.weather()
    if hen.sex != :hen or seen.has(weather) { continue }
    seen.add(weather)
    entry = catalogue.entry(weather) else continue

    promise = choose_promise(book, weather, promised, edit rng)
    promised.push(promise)
    title = voice.phrase("{weather.name} title", entry.titles)
    var after: List<Block> = [notice(weather, title, entry, promise, edit voice)]
    var told = List<Passage>()
    disproved_by = disproof(book, weather, promise)
    if disproved_by is some(storm) {
      told.push(Passage {
        year: storm.year,
        subject: :breed,
        importance: :great,
        text: disgrace(storm, title, promise, edit voice),
        eggs: [storm.egg],
      })
    } else if has_held(book, weather, promise) {
      after += vindication(edit voice)
    }

    egg = hen.egg else panic("no founder is of a new breed")
    told.push(Passage {
      year: hen.born,
      subject: :breed,
      importance: :essential,
      text: birth(story, id, book.eggs[egg], edit voice),
      eggs: [egg],
      after,
    })

    breeds.push(Breed { weather, first_hen: id, title, disproved_by, passages: told })
  }

  breeds
}

// The seedsman has a gift for denying the very fault that a breed turns out to have. But he varies
// his promises, and makes none more than twice.
fn choose_promise(
  book: Register,
  weather: Weather,
  promised: [Promise],
  edit rng: random.Rng,
) -> Promise {
  rng.sample(Promise.all, Promise.all.size).min_by(promise => {
    times = promised.count(earlier => earlier == promise)
    is_safe =
      not book.birds.any(bird => bird.lays(weather) and bird.traits.habit == promise.broken_by)
    (times >= 2, is_safe, times)
  }) else panic("there are promises to choose from")
}

fn birth(story: Story, id: BirdId, egg: Egg, edit voice: Voice) -> Text {
  hen = story.history.book.birds[id]
  name = story.bird(id)
  hers = "the {hen.traits.from_dam.name} of {story.bird(egg.dam)}"
  his = "the {hen.traits.from_sire.name} of {story.bird(egg.sire)}"
  voice.phrase("birth", [
    "there was hatched {name}, in whom {hers} was crossed with {his}.",
    "{hers} and {his} were united in the person of {name}.",
    "the Keeper spared an egg of {egg.weather.noun}, and got {name}, heiress to {hers} and {his}.",
    "{name} came forth, bearing {hers} and {his}, and the seedsman was sent for.",
    "the bells were rung for {name}, who joined {hers} to {his}.",
  ])
}

fn notice(
  weather: Weather,
  title: Str,
  entry: Entry,
  promise: Promise,
  edit voice: Voice,
) -> Block {
  :notice(
    ["THE {title.upper_ascii()}"],
    [
      "Lays {weather.noun}. {voice.phrase("{weather.name} boast", entry.boasts)}",
      "HABIT: {promise.word}. "
        + "{voice.remark("{promise.name} flourish", catalogue.flourishes(promise))}",
      "TO USE: {voice.phrase("{weather.name} directions", entry.directions)}",
    ],
  )
}

// A brittle egg has kept well enough if it lasted until something else cracked it.
fn breaks(storm: Storm, promise: Promise) -> Bool {
  storm.habit == promise.broken_by and (promise != :keeping or storm.occasion == :by_itself)
}

// The claims' own account of a broken promise, which the code doesn't share.
spec fn is_breach(storm: Storm, weather: Weather, promise: Promise) -> Bool {
  storm.weather == weather and match promise {
    :punctual => storm.habit == :tardy
    :gentle => storm.habit == :violent
    :keeping => storm.habit == :brittle and storm.occasion == :by_itself
    :loyal => storm.habit == :wandering
    :outdoor => storm.habit == :intrusive
  }
}

// The first storm that was seen to break the promise. In a falling hoard, nobody could tell.
fn disproof(book: Register, weather: Weather, promise: Promise) -> Storm? {
  claim if result is some(storm) {
    book.storms.has(storm) and is_breach(storm, weather, promise)
  }

  claim (result is none) == every storm in book.storms {
    not is_breach(storm, weather, promise) or storm.occasion == :shelf_fell
  }

  book.storms.first_where(storm => {
    storm.weather == weather and breaks(storm, promise) and storm.occasion != :shelf_fell
  })
}

// The breed has been tried, and has never broken the promise, even unseen.
fn has_held(book: Register, weather: Weather, promise: Promise) -> Bool {
  claim if result {
    every storm in book.storms { not is_breach(storm, weather, promise) }
  }

  trials = book.storms.filter(storm => storm.weather == weather)
  not trials.is_empty() and not trials.any(storm => breaks(storm, promise))
}

fn disgrace(storm: Storm, title: Str, promise: Promise, edit voice: Voice) -> Text {
  voice.note_described(storm)
  weather = "the {storm.weather.noun} of the {title}"
  deed = voice.phrase("{promise.name} broken", match promise {
    :punctual => [
      "{weather}, cracked in April, arrived in November and offered no explanation.",
      "{weather} missed the harvest altogether, and came during the carols.",
      "the valley stood a week in its best clothes awaiting {weather}. It came at Christmas.",
    ]
    :gentle => [
      "{weather} took the door off the church.",
      "{weather} knocked down a bullock, and waited for it to get up.",
      "it took six men to get {weather} off the sexton.",
    ]
    :keeping => [
      "{weather} went off on the shelf, untouched, at four in the morning.",
      "{weather} broke out of its shell on being looked at.",
      "somebody coughed in the next room, and released {weather}.",
    ]
    :loyal => [
      "{weather} went straight over the hill to {neighbours}, where it was not appreciated.",
      "{weather} was last seen on the coast road.",
      "{weather} followed a pedlar out of the valley.",
    ]
    :outdoor => [
      "{weather} ignored the fields and settled in the Keeper's bedroom.",
      "{weather} attended evensong.",
      "{weather} got into the dairy, and could not be coaxed out.",
    ]
  })

  comment = voice.remark("seedsman", [
    "The seedsman blamed the soil.",
    "I have it before me.",
    "The seedsman was not at home.",
    "No money was returned.",
    "It has since been reprinted, unaltered.",
  ])

  "{deed} \"{promise.word},\" says the notice. {comment}"
}

fn vindication(edit voice: Voice) -> List<Block> {
  text = voice.remark("vindication", [
    "The promise has held to this day, and the seedsman cannot account for it.",
    "I have searched the rolls for a breach of this promise, and resent the time.",
    "Its habit proved to be as stated. There was an inquiry.",
  ])

  if text.is_empty() { [] } else { [:paragraph(text)] }
}

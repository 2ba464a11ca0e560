// What the chronicle says of each new breed: its first hen's birth, its boxed notice and the
// sequel.
//
// The wording is drawn once, when the Story is made, since a life uses the notice's title too. Only
// the chronicle goes on to write it out.
import /src/page { Block }
import /src/register { Storm }
import ./breeds { Breed }
import ./catalogue { Promise }
import ./passage { Passage }
import ./story { Story, neighbours }
import ./voice { Voice }

pub type Notice {
  pub readonly breed: Breed,
  pub readonly title: Text,
  boast: Text,
  flourish: Text,
  directions: Text,
  sequel: Sequel?,
  birth: Birth,
}

type Sequel = disgrace(Storm, deed: Text, excuse: Text) | vindication(Text)

// The ways to tell of the first hen's birth.
type Birth = hatched | united | spared | came_forth | bells

// The draws are made in the order written here, and another order would reword every chronicle.
pub fn Notice.draw(breed: Breed, edit voice: Voice) -> Notice {
  (weather, promise) = (breed.weather, breed.promise)
  entry = catalogue.entry(weather) else panic("every new breed is in the catalogue")
  Notice {
    breed,
    title: voice.phrase("{weather.name} title", entry.titles),
    boast: voice.phrase("{weather.name} boast", entry.boasts),
    flourish: voice.remark("{promise.name} flourish", catalogue.flourishes(promise)),
    directions: voice.phrase("{weather.name} directions", entry.directions),
    sequel: draw_sequel(breed, edit voice),
    birth: Birth.all[voice.pick("birth", Birth.all.size)],
  }
}

fn draw_sequel(breed: Breed, edit voice: Voice) -> Sequel? {
  match breed.verdict {
    :disproved(storm) => {
      voice.note_described(storm)
      deed = voice.phrase("{breed.promise.name} broken", deeds(breed.promise))
      :disgrace(storm, deed, voice.remark("seedsman", excuses))
    }
    :held => {
      remark = voice.remark("vindication", vindications)
      if remark.is_empty() { none } else { :vindication(remark) }
    }
    :undecided => none
  }
}

// WEATHER stands for a phrase such as "the hail of the Pelting Game".
fn deeds(promise: Promise) -> List<Text> {
  match promise {
    :punctual => [
      "WEATHER, cracked in April, arrived in November and offered no explanation.",
      "WEATHER missed the harvest altogether, and came during the carols.",
      "the valley stood a week in its best clothes awaiting WEATHER. It came at Christmas.",
    ]
    :gentle => [
      "WEATHER took the door off the church.",
      "WEATHER knocked down a bullock, and waited for it to get up.",
      "it took six men to get WEATHER off the sexton.",
    ]
    :keeping => [
      "WEATHER went off on the shelf, untouched, at four in the morning.",
      "WEATHER broke out of its shell on being looked at.",
      "somebody coughed in the next room, and released WEATHER.",
    ]
    :loyal => [
      "WEATHER went straight over the hill to {neighbours}, where it was not appreciated.",
      "WEATHER was last seen on the coast road.",
      "WEATHER followed a pedlar out of the valley.",
    ]
    :outdoor => [
      "WEATHER ignored the fields and settled in the Keeper's bedroom.",
      "WEATHER attended evensong.",
      "WEATHER got into the dairy, and could not be coaxed out.",
    ]
  }
}

const excuses: List<Text> = [
  "The seedsman blamed the soil.",
  "I have it before me.",
  "The seedsman was not at home.",
  "No money was returned.",
  "It has since been reprinted, unaltered.",
]

const vindications: List<Text> = [
  "The promise has held to this day, and the seedsman cannot account for it.",
  "I have searched the rolls for a breach of this promise, and resent the time.",
  "Its habit proved to be as stated. There was an inquiry.",
]

pub fn passages(story: Story) -> List<Passage> {
  var told = List<Passage>()
  for notice in story.notices {
    if notice.disgrace() is some(entry) { told.push(entry) }
    told.push(notice.announcement(story))
  }

  told
}

fn Notice.announcement(self, story: Story) -> Passage {
  book = story.history.book
  hen = book.birds[@breed.first_hen]
  egg_id = hen.egg else panic("no founder is of a new breed")
  egg = book.eggs[egg_id]
  name = story.bird(@breed.first_hen)
  hers = "the {hen.traits.from_dam.name} of {story.bird(egg.dam)}"
  his = "the {hen.traits.from_sire.name} of {story.bird(egg.sire)}"
  text = match @birth {
    :hatched => "there was hatched {name}, in whom {hers} was crossed with {his}."
    :united => "{hers} and {his} were united in the person of {name}."
    :spared =>
      "the Keeper spared an egg of {egg.weather.noun}, and got {name}, heiress to {hers} and {his}."
    :came_forth => "{name} came forth, bearing {hers} and {his}, and the seedsman was sent for."
    :bells => "the bells were rung for {name}, who joined {hers} to {his}."
  }

  var after: List<Block> = [@box()]
  if @sequel is some(:vindication(remark)) { after.push(:paragraph(remark)) }
  Passage { year: hen.born, subject: :breed, importance: :essential, text, eggs: [egg_id], after }
}

fn Notice.box(self) -> Block {
  :notice(
    ["THE {@title.upper_ascii()}"],
    [
      "Lays {@breed.weather.noun}. {@boast}",
      "HABIT: {@breed.promise.word}. {@flourish}",
      "TO USE: {@directions}",
    ],
  )
}

fn Notice.disgrace(self) -> Passage? {
  :disgrace(storm, deed, excuse) = try @sequel else return none
  account = deed.replace("WEATHER", "the {storm.weather.noun} of the {@title}")
  text = "{account} \"{@breed.promise.word},\" says the notice. {excuse}"
  Passage { year: storm.year, subject: :breed, importance: :great, text, eggs: [storm.egg] }
}

// What the chronicler works from.
import /src/history { History }
import /src/names { Names }
import /src/names/given { Given }
import /src/names/people { Person }
import /src/register { BirdId, Storm }
import /src/weather { Weather }
import /src/words
import ./breeds
import ./notices { Notice }
import ./voice { Voice }

// The next village, which gets its weather from the sky and the blame for most things.
pub const neighbours = "Nether Sopping"

pub data Story {
  seed: Int,
  history: History,
  names: Names,
  notices: List<Notice>,  // One for each new breed.
  voice: Voice,           // It has worded the notices, and the chronicle carries on from there.
}

// All that the user chooses about a valley comes in here. It fails if a name is refused.
pub fn Story.new(seed: Int, hens: [Text] = [], child: Str? = none) -> Story uses nothing {
  given = Given.new(hens, child)
  played = History.new(seed)
  names = Names.new(played, seed, given)
  var voice = Voice.new(seed)
  notices = breeds.all(played.book, seed).map(breed => Notice.draw(breed, edit voice))
  Story { seed, history: played, names, notices, voice }
}

pub fn Story.bird(self, id: BirdId) -> Str { @names.bird(id) }

pub fn Story.keeper_in(self, year: Int) -> Person { @names.keepers[@history.reign_in(year)] }

// The chronicler is related to the first house that was overthrown, and won't hear a word against
// it.
pub fn Story.kindred_house(self) -> Int {
  @history.reigns.first_where(reign => reign.ending == :overthrown)?.house else 0
}

pub fn Story.is_kin_ruling(self, year: Int) -> Bool {
  @history.reigns[@history.reign_in(year)].house == @kindred_house()
}

// As in "twelve eggs of thunder and one of hail".
pub fn tally(storms: [Storm]) -> Text {
  var counts = Map<Weather, Int>()
  for storm in storms { counts.increment(storm.weather) }

  var parts = List<Text>()
  for at, entry in counts.entry_list().sorted_by(entry => -entry.value) {
    amount = if at == 0 { words.counted(entry.value, "egg") } else { words.number(entry.value) }
    parts.push("{amount} of {entry.key.noun}")
  }

  words.listed(parts)
}

// How the snow was lost, and how it came back if it did.
import /src/history { History }
import /src/names/people
import /src/register { BirdId, Register, Storm }
import /src/words
import ./passage { Passage }
import ./pedigree
import ./story { Story, neighbours }
import ./voice { Voice }

const childs_age = 6
const childs_lifespan = 96

pub fn passages(story: Story, edit voice: Voice) -> List<Passage> {
  snows = story.history.book.storms.filter(storm => storm.weather == :snow)
  lost = snows.first_where(storm => storm.occasion == :child) else return []

  // A name is drawn even if the user has chosen one, so that the voice words the rest as before.
  child = story.names.child(voice.phrase("child", people.children))
  var told: List<Passage> = [
    Passage {
      year: lost.year,
      subject: :snow_lost,
      importance: :essential,
      text: loss(story, lost, child, edit voice),
      eggs: [lost.egg],
    },
  ]

  found = first_snow_after(story.history, lost.year) else return told
  told.push(Passage {
    year: found.year,
    subject: :snow_found,
    importance: :essential,
    text: recovery(story, lost, found, child, edit voice),
    eggs: [found.egg],
  })

  if snows.first_where(storm => storm.year > found.year and storm.occasion == :child)
      is some(again) {
    text = "the last snow egg was spent to please a child. I have checked, and am not copying "
      + "the same page twice."
    told.push(Passage {
      year: again.year,
      subject: :snow_lost,
      importance: :great,
      text,
      eggs: [again.egg],
    })
  }

  told
}

fn first_snow_after(history: History, year: Int) -> Storm? {
  claim if result is some(found) {
    history.book.storms.has(found) and found.weather == :snow and found.year > year
  }

  // No snow of any kind fell in the years that are said to have had none.
  claim every storm in history.book.storms {
    if storm.weather == :snow and storm.year > year {
      result is some(found) and found.year <= storm.year
    }
  }

  history.book.storms.first_where(storm => storm.weather == :snow and storm.year > year)
}

fn loss(story: Story, storm: Storm, child: Str, edit voice: Voice) -> Text {
  voice.note_described(storm)
  keeper = story.keeper_in(storm.year)
  age = words.number(childs_age)
  plea = voice.phrase("plea", [
    "The miller's daughter {child}, aged {age}, was getting over a fever, and asked "
      + "for nothing else.",
    "A goose-girl named {child}, aged {age}, had been left a sledge, and brought it daily to "
      + "the Keeper's door.",
    "The Keeper's niece {child}, aged {age}, had been saving a carrot and two pieces of coal.",
  ])

  fall = match storm.habit {
    :steady | :brittle => voice.phrase("last snow", [
      "It lay until Thursday. She said that it was colder than she had wanted.",
      "It fell all night without a sound. I have tried to disapprove of this.",
      "It was the worst act of policy in these annals, and she was perfectly happy.",
    ])
    :tardy => "It came eight months late, and she was still at the window."
    :violent => "They dug her out on the third day, delighted."
    :wandering => "It fell on {neighbours}. She was held up to see."
    :intrusive => "It fell in her bedroom, and nobody else had any."
  }

  "there was one snow egg left in the world, and no hen to lay another. {plea} {keeper.name} "
    + "heard the council's excellent reasons for hatching it, and cracked it. {fall}"
}

fn recovery(story: Story, lost: Storm, found: Storm, child: Str, edit voice: Voice) -> Text {
  voice.note_described(found)
  book = story.history.book
  line = pedigree.descent(book, book.eggs[found.egg].dam, :snow)
  var links = List<Text>()
  for at in 1..line.size {
    links.push(
      "{if book.birds[line[at - 1]].sex == :hen { "daughter" } else { "son" }} of "
        + "{story.bird(line[at])}"
    )
  }

  opening = if found.occasion == :by_itself { "went off by itself" } else { "was opened" }
  mishap = match found.habit {
    :steady | :violent | :brittle => ""
    :tardy => ", some months late"
    :wandering => ", on {neighbours}"
    :intrusive => ", in the scullery"
  }

  years = found.year - lost.year
  "an egg of {story.bird(line[0])}, a speckled hen of no reputation, {opening}, and after "
    + "{words.counted(years, "year")} it snowed{mishap}. She was the {links.join(", ")}, who laid "
    + "the first snow; it had been in the family all along. "
    + "{witness(child, childs_age + years, found)} My remarks on speckled hens have been taken out "
    + "of context."
}

// What the snow's return meant to the child for whom it was spent.
fn witness(child: Str, age: Int, snow: Storm) -> Text {
  is_underfoot = snow.habit is not :wandering | :intrusive
  if age <= childs_lifespan {
    outing = if is_underfoot { "went out in it" } else { "went to see it" }
    "{child}, who was {words.number(age)}, {outing} without her coat."
  } else {
    tribute = if is_underfoot { "It lay longest on" } else { "Some was carried to" }
    "{tribute} the grave of {child}, who had been the child."
  }
}

// Where more snow could come from, at the end of the chronicle.
type Source = hen(BirdId) | shelf

fn source_of_snow(history: History) -> Source? {
  book = history.book
  if history.flock.living(book, bird => bird.lays(:snow)).first() is some(hen) { return :hen(hen) }
  if book.shelved(egg => egg.weather == :snow).is_empty() { none } else { :shelf }
}

// If the snow's prospects differ from the last word on it among the `printed` passages, which are
// in order, this is a sentence that dates the change.
pub fn untold_turn(story: Story, printed: [Passage]) -> Text? {
  book = story.history.book
  has_snow = source_of_snow(story.history) is not none
  last_word = printed.last_where(entry => entry.subject is :snow_lost | :snow_found)
  if last_word is some(entry) and entry.subject == :snow_lost {
    if not has_snow { return none }
    year = first_snow_hen_after(book, entry.year) else panic("a loss leaves no hen and no egg")
    return "Snow came back into the flock in {year}."
  }

  if has_snow { none } else { "The last snow fell in {try last_snow(story.history)}." }
}

// The year that she was hatched.
fn first_snow_hen_after(book: Register, year: Int) -> Int? {
  claim if result is some(found) {
    found > year and book.birds.any(bird => bird.lays(:snow) and bird.born == found)
  }

  claim every bird in book.birds {
    if bird.lays(:snow) and bird.born > year { result is some(found) and found <= bird.born }
  }

  book.birds.filter(bird => bird.lays(:snow) and bird.born > year).min_by(bird => bird.born)?.born
}

// The year that it fell.
fn last_snow(history: History) -> Int? {
  claim if result is some(found) {
    history.book.storms.any(storm => storm.weather == :snow and storm.year == found)
  }

  claim every storm in history.book.storms {
    if storm.weather == :snow { result is some(found) and storm.year <= found }
  }

  history.book.storms.last_where(storm => storm.weather == :snow)?.year
}

// Where the snow stands at the end of the chronicle.
pub fn prospects(story: Story) -> Text {
  speckled = story.history.flock.living(story.history.book, bird => bird.traits.is_speckled()).size
  match source_of_snow(story.history) {
    some(:hen(hen)) => "{story.bird(hen)} lays snow, and I am civil to her."
    some(:shelf) => "There is snow on the shelf, and a child has been asking about it."
    none if speckled == 0 =>
      "There is no snow, and not a speckled bird left. I had expected to be more pleased."
    none =>
      "There is no snow. The yard contains {words.counted(speckled, "speckled bird")}, to which I "
        + "attach no importance."
  }
}

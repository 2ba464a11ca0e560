// Lesser matters: weather at state occasions, and the lives of eminent birds.
import /src/flock
import /src/register { BirdId, Ceremony, Register }
import /src/weather { Weather }
import /src/words
import ./passage { Passage }
import ./story { Story, neighbours }

pub fn passages(story: Story) -> List<Passage> {
  [last_founder(story), best_gamble(story), oldest_egg(story)].filter_map(found => found)
    + ceremonies(story)
}

fn eggs_laid(book: Register, hen: BirdId) -> Int { book.eggs.count(egg => egg.dam == hen) }

fn last_founder(story: Story) -> Passage? {
  deaths = story.history.deaths
  hens = List.filled_by(flock.first_hens.size, at => BirdId(at))
  if not hens.all(hen => deaths.has(hen)) { return none }

  last = try hens.max_by(hen => deaths[hen])
  book = story.history.book
  text = "died {story.bird(last)}, the last of the first hens, having given the state "
    + "{words.counted(eggs_laid(book, last), "egg")} of "
    + "{book.birds[last].traits.weather().noun} and never a civil look."
  Passage { year: deaths[last], subject: :last_founder, importance: :notable, text, eggs: [] }
}

fn best_gamble(story: Story) -> Passage? {
  book = story.history.book
  hatched =
    List.filled_by(book.birds.size - book.founder_count, at => BirdId(book.founder_count + at))

  // The first of a breed has a passage already.
  unsung = hatched.filter(
    id => book.birds[..Int(id)].any(elder => elder.lays(book.birds[id].traits.weather()))
  )
  best = try unsung.max_by(id => eggs_laid(book, id))
  hen = book.birds[best]
  weather = hen.traits.weather()
  moral = if weather.is_rough() {
    "Nobody had asked her to."
  } else if hen.traits.is_speckled() {
    "She was speckled, and did it for attention."
  } else if weather == :drizzle {
    "I have her portrait."
  } else {
    "It is a pity that such gifts were not devoted to drizzle."
  }

  text =
    "the Keeper went without an egg of {book.eggs[try hen.egg].weather.noun}, and hatched from it "
      + "{story.bird(best)}, who repaid it with {words.number(eggs_laid(book, best))} of "
      + "{weather.noun}. {moral}"
  Passage { year: hen.born, subject: :best_gamble, importance: :notable, text, eggs: [try hen.egg] }
}

fn oldest_egg(story: Story) -> Passage? {
  book = story.history.book
  waits = book.eggs.filter_map(egg => if egg.fate is :hatched(at) {
    (book.birds[at].born - egg.laid, BirdId(at))
  } else {
    none
  })

  (years, id) = try waits.max_by(((wait, _)) => wait)
  if years < 20 { return none }

  bird = book.birds[id]
  verdict = if bird.sex == :cock {
    "a cockerel, with the opinions of an earlier age"
  } else {
    "who found everything much gone down"
  }

  text = "an egg of {book.eggs[try bird.egg].weather.noun} was hatched after "
    + "{words.counted(years, "year")} "
    + "at the back of the shelf. Out came {story.bird(id)}, {verdict}."
  Passage { year: bird.born, subject: :oldest_egg, importance: :minor, text, eggs: [try bird.egg] }
}

// At most one for each reign, and never the same ceremony or weather twice. Rare weather comes
// first.
fn ceremonies(story: Story) -> List<Passage> {
  var told = List<Passage>(), held = Set<Ceremony>(), seen = Set<Weather>()
  for reign in story.history.reigns {
    candidates = story.history.book.storms.filter(storm => {
      reign.includes(storm.year)
        and storm.habit == :steady
        and not story.history.outcome_in(storm.year).is_famine
    })

    for storm in candidates.sorted_by(
      storm => candidates.count(other => other.weather == storm.weather)
    ) {
      :ceremony(ceremony) = storm.occasion else continue
      if held.has(ceremony) or seen.has(storm.weather) { continue }
      sight = spectacle(storm.weather) else continue

      held.add(ceremony)
      seen.add(storm.weather)
      text = "an egg of {storm.weather.noun} was cracked {purpose(ceremony)}. {sight} "
        + "{upshot(ceremony, storm.weather.harm > 0)}"
      told.push(Passage {
        year: storm.year,
        subject: :ceremony,
        importance: :notable,
        text,
        eggs: [storm.egg],
      })

      break
    }
  }

  told
}

table purpose(ceremony: Ceremony) -> Text {
  :wedding       => "for a state wedding"
  :funeral       => "for the funeral of the Lord High Sitter"
  :bishop        => "in honour of the Bishop"
  :tax_collector => "upon the King's tax collector"
  :invasion      => "against the army of {neighbours}"
  :wager         => "to settle a bet"
  :feast         => "for the Feast of Saint Swithin"
}

// Snow has a story of its own.
table spectacle(weather: Weather) -> Text? {
  :snow          => none
  :drizzle       => "It was grey, even and prolonged; I would give much to have been there."
  :sunshine      => "It was the usual showy stuff."
  :gale          => "Several of the hats were later reported from abroad."
  :thunder       => "It turned the milk in three parishes."
  :fog           => "The proceedings are believed to have taken place."
  :rainbow       => "I consider one colour sufficient."
  :sideways_rain => "All present were soaked on the left."
  :cloudburst    => "A pike was taken in the vestry."
  :dew           => "It had to be pointed out."
  :hot_wind      => "The bread came to table as toast."
  :swelter       => "The candles lay down."
  :mirage        => "It was attended by several camels and Constantinople."
  :hail          => "The largest stone was kept for a time, and named."
  :galloping_fog => "It did two laps and jumped the wall."
  :muttering_fog => "It was heard to say that it had known better days."
}

table upshot(ceremony: Ceremony, is_harmful: Bool) -> Str {
  :wedding       | true  => "The marriage was more of the same."
  :wedding       | false => "The bride's mother had wanted thunder."
  :funeral       | true  => "He had to be buried again."
  :funeral       | false => "It was not what he would have wanted."
  :bishop        | true  => "He has since blessed us by letter."
  :bishop        | false => "He said that it was not in Scripture, and asked for a dozen."
  :tax_collector | true  => "The valley was entered in his book as sea."
  :tax_collector | false => "He assessed it at fourpence."
  :invasion      | true  => "Both men fled."
  :invasion      | false => "The enemy stopped to watch, and married locally."
  :wager         | true  => "The winner was informed on regaining consciousness."
  :wager         | false => "Both parties claimed the pig."
  :feast         | true  => "The dancing was involuntary."
  :feast         | false => "The saint expressed no view."
}

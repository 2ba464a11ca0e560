// The facts about each new breed: who founded it, what was promised of it, and whether that held.
import random
import /src/register { BirdId, Register, Storm }
import /src/weather { Weather }
import ./catalogue { Promise }

pub data Breed { weather: Weather, first_hen: BirdId, promise: Promise, verdict: Verdict }

// A promise is undecided if it was never tried, or was broken only where nobody could see.
pub type Verdict = disproved(Storm) | held | undecided

// The breeds that no founder belongs to, in the order that they arose.
pub fn all(book: Register, seed: Int) -> List<Breed> {
  var rng = random.stream(seed, 3), seen = Set<Weather>(), breeds = List<Breed>()
  for id: BirdId, hen in book.birds {
    weather = hen.traits.weather()
    if hen.sex != :hen or seen.has(weather) { continue }
    seen.add(weather)
    if hen.egg is none { continue }

    promise = choose_promise(book, weather, breeds, edit rng)
    breeds.push(Breed { weather, first_hen: id, promise, verdict: judge(book, weather, promise) })
  }

  breeds
}

// The seedsman has a gift for denying the very fault that a breed turns out to have. But he varies
// his promises, and makes none more than twice.
fn choose_promise(
  book: Register,
  weather: Weather,
  earlier: [Breed],
  edit rng: random.Rng,
) -> Promise {
  rng.sample(Promise.all, Promise.all.size).min_by(promise => {
    times = earlier.count(breed => breed.promise == promise)
    is_safe =
      not book.birds.any(bird => bird.lays(weather) and bird.traits.habit == promise.broken_by)
    (times >= 2, is_safe, times)
  }) else panic("there are promises to choose from")
}

fn judge(book: Register, weather: Weather, promise: Promise) -> Verdict {
  if disproof(book, weather, promise) is some(storm) { return :disproved(storm) }
  if has_held(book, weather, promise) { :held } else { :undecided }
}

// A brittle egg has kept well enough if it lasted until something else cracked it.
fn breaks(storm: Storm, promise: Promise) -> Bool {
  storm.habit == promise.broken_by and (promise != :keeping or storm.occasion == :by_itself)
}

// The claims' own account of a broken promise, which the code doesn't share.
spec fn is_breach(storm: Storm, weather: Weather, promise: Promise) -> Bool {
  storm.weather == weather and match promise {
    :punctual => storm.habit == :tardy
    :gentle => storm.habit == :violent
    :keeping => storm.habit == :brittle and storm.occasion == :by_itself
    :loyal => storm.habit == :wandering
    :outdoor => storm.habit == :intrusive
  }
}

// The first storm that was seen to break the promise. In a falling hoard, nobody could tell.
fn disproof(book: Register, weather: Weather, promise: Promise) -> Storm? {
  claim if result is some(storm) {
    book.storms.has(storm) and is_breach(storm, weather, promise)
  }

  claim (result is none) == every storm in book.storms {
    not is_breach(storm, weather, promise) or storm.occasion == :shelf_fell
  }

  book.storms.first_where(storm => {
    storm.weather == weather and breaks(storm, promise) and storm.occasion != :shelf_fell
  })
}

// The breed has been tried, and has never broken the promise, even unseen.
fn has_held(book: Register, weather: Weather, promise: Promise) -> Bool {
  claim if result {
    every storm in book.storms { not is_breach(storm, weather, promise) }
  }

  trials = book.storms.filter(storm => storm.weather == weather)
  not trials.is_empty() and not trials.any(storm => breaks(storm, promise))
}

// Plays out three centuries. The chronicle is written afterward, from this record alone.
import random
import ./flock { Flock }
import ./harvest { Outcome }
import ./keeper { Temper }
import ./register { BirdId, Ceremony, Register, Storm }

pub const last_year = 300
const first_stores = 4

// A shelf with this many rough eggs on it is a hoard, and may be bumped.
const hoard_size = 14

pub type Ending = died | died_without_heir | overthrown | reigning

// Houses are numbered from 0, in the order that they ruled.
pub data Reign { house: Int, temper: Temper, first: Int, last: Int, ending: Ending }

pub fn Reign.includes(self, year: Int) -> Bool { @first <= year <= @last }

pub type History {
  pub readonly book: Register,
  pub readonly flock: Flock,
  pub readonly deaths: Map<BirdId, Int> = Map(),
  pub readonly outcomes: List<Outcome> = [],
  pub readonly reigns: List<Reign> = [],
}
  // Every storm belongs to a year that has been played, and no egg is spent before it's laid.
  claim @book.is_kept_up_to(@outcomes.size)
  // Each year's harvest and famine follow from its own storms, and from last year's granary.
  claim every at in 0..@outcomes.size {
    is_accounted_for(@outcomes, at, register.of_year(@book.storms, at + 1))
  }
  // Each reign begins the year after the last one ends.
  claim every at, reign in @reigns { reign.first == years_ruled(@reigns[..at]) + 1 }
  // A Keeper is overthrown in the first year whose famines call for it, and in no other case.
  claim every reign in @reigns { ends_as_deserved(@outcomes, reign) }

spec fn years_ruled(reigns: [Reign]) -> Int { reigns.last()?.last else 0 }

spec fn ends_as_deserved(outcomes: [Outcome], reign: Reign) -> Bool {
  1 <= reign.first <= reign.last <= outcomes.size and every year in reign.first..=reign.last {
    harvest.ends_in_overthrow(outcomes[reign.first - 1..year])
      == (year == reign.last and reign.ending == :overthrown)
  }
}

spec fn is_accounted_for(outcomes: [Outcome], at: Int, storms: [Storm]) -> Bool {
  outcome = outcomes.get(at) else return false
  harvest.follows_from(
    outcome,
    stores: outcomes.get(at - 1)?.stores else 4,
    water: storms.sum(storm => harvest.water_of(storm)),
    warmth: storms.sum(storm => harvest.warmth_of(storm)),
    harm: storms.sum(storm => harvest.harm_of(storm)),
  )
}

pub fn History.new(seed: Int) -> History uses nothing {
  claim result.outcomes.size == 300 and years_ruled(result.reigns) == 300

  var rng = random.stream(seed, 0)
  book = Register.new(flock.founders(edit rng))
  var history = History { flock: Flock.new(book, edit rng), book }
  tempers = rng.sample(Temper.all, Temper.all.size)
  var house = 0
  while history.outcomes.size < last_year {
    invariant years_ruled(history.reigns) == history.outcomes.size <= last_year

    reign = history.play_reign(house, tempers[house % tempers.size], edit rng)
    if reign.ending != :died { house += 1 }
    history.reigns.push(reign)
  }

  history
}

pub fn History.outcome_in(self, year: Int) -> Outcome { @outcomes[year - 1] }

pub fn History.famine_count(self, reign: Reign) -> Int {
  @outcomes[reign.first - 1..reign.last].count(year => year.is_famine)
}

// What was in the granary as the year began.
pub fn History.stores_before(self, year: Int) -> Int {
  if year == 1 { first_stores } else { @outcome_in(year - 1).stores }
}

// The position of the reign that includes this year.
pub fn History.reign_in(self, year: Int) -> Int {
  @reigns.find_where(reign => reign.includes(year)) else panic("the reigns cover every year")
}

fn History.play_reign(edit self, house: Int, temper: Temper, edit rng: random.Rng) -> Reign {
  proved require @outcomes.size < last_year
  claim result.first == old @outcomes.size + 1 and result.last == @outcomes.size <= last_year
  claim ends_as_deserved(@outcomes, result)
  claim @reigns == old @reigns

  first = @outcomes.size + 1
  last = min(first + rng.between(26, 48), last_year)
  for year in first..=last {
    invariant every past in first..year {
      not harvest.ends_in_overthrow(@outcomes[first - 1..past])
    }

    @play_year(year, temper, edit rng)
    if harvest.is_overthrown(@outcomes[first - 1..]) {
      return Reign { house, temper, first, last: year, ending: :overthrown }
    }
  }

  forebears = @reigns.count(reign => reign.house == house)
  ending: Ending = if last == last_year {
    :reigning
  } else if rng.below(4) <= 2 * forebears {
    :died_without_heir
  } else {
    :died
  }

  Reign { house, temper, first, last, ending }
}

fn History.play_year(edit self, year: Int, temper: Temper, edit rng: random.Rng) {
  proved require year == @outcomes.size + 1
  claim @outcomes.size == year and @outcomes[..year - 1] == old @outcomes

  stores = @stores_before(year)
  prove @book.is_kept_up_to(year)
  sires = keeper.choose_sires(temper, @book, @flock)
  @flock.lay(edit @book, sires, temper.hoards, year, edit rng)

  // Hatching comes first, so it can take the very egg that the fields needed.
  if keeper.choose_to_hatch(temper, @book, @flock, edit rng) is some(egg) {
    @flock.add(@book.hatch(egg, year), year, edit rng)
  }

  for egg in keeper.choose_for_fields(temper, @book, stores) {
    invariant @book.is_kept_up_to(year)
    invariant register.differ_only_in(year, old @book.storms, @book.storms)

    @book.crack(egg, year, :fields)
  }

  if keeper.choose_for_ceremony(temper, @book, year) is some(egg) {
    @book.crack(egg, year, :ceremony(Ceremony.all[rng.below(Ceremony.all.size)]))
  }

  if keeper.last_snow_egg(@book, @flock) is some(egg)
      and rng.below(100) < temper.indulgence_percent {
    @book.crack(egg, year, :child)
  }

  suffer_accidents(edit @book, year, edit rng)
  @outcomes.push(harvest.outcome(stores, harvest.exposure_to(@book.storms_in(year))))
  for bird in @flock.bury(@book, year) { @deaths[bird] = year }
}

fn suffer_accidents(edit book: Register, year: Int, edit rng: random.Rng) {
  claim register.differ_only_in(year, old book.storms, book.storms)
  claim if (old book).is_kept_up_to(year) { book.is_kept_up_to(year) }

  for egg in book.shelved(egg => egg.habit == :brittle) {
    if rng.below(3) == 0 { book.crack(egg, year, :by_itself) }
  }

  hoard = book.shelved(egg => egg.weather.is_rough())
  if hoard.size >= hoard_size and rng.below(12) == 0 {
    for egg in hoard { book.crack(egg, year, :shelf_fell) }
  }
}

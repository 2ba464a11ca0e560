// The birds that are alive: where they start, when they lay and when they die.
import random
import ./register { Bird, BirdId, Chick, Register }
import ./weather { Habit, Strain, Traits, Weather }

// The first hens are purebred, and come first in the register. The first cock follows them.
pub const first_hens: List<Strain> = [:drizzle, :sun, :gale, :thunder, :fog, :snow]

const laying_percent = 75

// A hen who sees this many eggs of her kind unspent takes offence, and stops laying.
const glut = 4

// What barley can't do without. Keepers see to warmth first, since some warm weather is wet too.
pub type Need = warmth | water

pub fn Need.met_by(self, weather: Weather) -> Int {
  match self {
    :water => weather.water
    :warmth => weather.warmth
  }
}

// Fog and snow are damp, but no valley could live on them.
pub fn Need.is_well_met_by(self, weather: Weather) -> Bool { @met_by(weather) >= 2 }

data Perch { bird: BirdId, last_year: Int }
pub type Flock { perches: List<Perch> }

pub fn founders(edit rng: random.Rng) -> List<Chick> {
  habits = rng.sample(Habit.all, first_hens.size)
  var chicks = List<Chick>()
  for at, strain in first_hens {
    chicks.push(Chick { sex: :hen, traits: purebred(strain, habits[at]) })
  }

  // The cock is of drizzle, sun or gale. His habit isn't that of the drizzle or the sunshine hen,
  // since theirs will be common enough without him.
  cock = purebred(first_hens[rng.below(3)], habits[rng.between(2, habits.size - 1)])
  chicks + [Chick { sex: :cock, traits: cock }]
}

fn purebred(strain: Strain, habit: Habit) -> Traits {
  Traits { from_dam: strain, from_sire: strain, habit }
}

// As in any royal history, the founders live longer than those who come after.
pub fn Flock.new(book: Register, edit rng: random.Rng) -> Flock {
  var perches = List<Perch>()
  for bird: BirdId, _ in book.birds { perches.push(Perch { bird, last_year: rng.between(30, 90) }) }
  Flock { perches }
}

pub fn Flock.add(edit self, bird: BirdId, year: Int, edit rng: random.Rng) {
  @perches.push(Perch { bird, last_year: year + rng.between(25, 55) })
}

pub fn Flock.living(self, book: Register, is_wanted: fn(Bird) -> Bool) -> List<BirdId> {
  @perches.map(perch => perch.bird).filter(id => is_wanted(book.birds[id]))
}

// How many hens lay for a need.
pub fn Flock.supply(self, book: Register, need: Need) -> Int {
  @living(book, bird => bird.sex == :hen and need.is_well_met_by(bird.traits.weather())).size
}

// Each hen may lay one egg, fathered by one of `sires`. A Keeper who is hoarding hides the rough
// eggs from the hens.
pub fn Flock.lay(
  self,
  edit book: Register,
  sires: [BirdId],
  is_hoarding: Bool,
  year: Int,
  edit rng: random.Rng,
) {
  claim book.storms == old book.storms
  claim if (old book).is_kept_up_to(year) { book.is_kept_up_to(year) }

  for dam in @living(book, bird => bird.sex == :hen) {
    weather = book.birds[dam].traits.weather()
    is_hidden = is_hoarding and weather.is_rough()
    is_offended = not is_hidden and book.shelved(egg => egg.weather == weather).size >= glut
    if is_offended or rng.below(100) >= laying_percent { continue }
    sire = rng.choice(sires) else panic("the last cock never dies")
    _ = book.lay(dam, sire, year, edit rng)
  }
}

// Removes the birds whose time has come, and returns them.
pub fn Flock.bury(edit self, book: Register, year: Int) -> List<BirdId> {
  var dead = List<BirdId>()
  for due in @perches.filter(perch => perch.last_year <= year) {
    if @is_indispensable(book, due.bird) { continue }
    @perches.retain(perch => perch.bird != due.bird)
    dead.push(due.bird)
  }

  dead
}

// The last cock, and the last hen to lay water or warmth, live until they're replaced. Otherwise
// many valleys would have nothing to record after their first century.
fn Flock.is_indispensable(self, book: Register, id: BirdId) -> Bool {
  if book.birds[id].sex == :cock { return @living(book, bird => bird.sex == :cock).size == 1 }

  Need.all.any(
    need => need.is_well_met_by(book.birds[id].traits.weather()) and @supply(book, need) == 1
  )
}

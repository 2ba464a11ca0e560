// The birds that are alive: where they start, when they lay and when they die.
import random
import ./register { Bird, BirdId, Chick, Register }
import ./weather { Habit, Strain, Traits, Weather }

// The first hens are purebred, and come first in the register. The first cock follows them.
pub const first_hens: List<Strain> = [:drizzle, :sun, :gale, :thunder, :fog, :snow]

const laying_percent = 42

// What barley can't do without.
pub type Need = water | warmth

pub fn Need.met_by(self, weather: Weather) -> Int {
  match self {
    :water => weather.water
    :warmth => weather.warmth
  }
}

data Perch { bird: BirdId, last_year: Int }
pub type Flock { perches: List<Perch> }

pub fn founders(edit rng: random.Rng) -> List<Chick> {
  habits = rng.sample(Habit.all, first_hens.size)
  var chicks = List<Chick>()
  for at, strain in first_hens {
    chicks.push(Chick { sex: :hen, traits: purebred(strain, habits[at]) })
  }

  strain: Strain = if rng.below(3) == 0 { :sun } else { :drizzle }
  chicks + [Chick { sex: :cock, traits: purebred(strain, habits[2 + rng.below(4)]) }]
}

fn purebred(strain: Strain, habit: Habit) -> Traits {
  Traits { from_dam: strain, from_sire: strain, habit }
}

// As in any royal history, the founders live longer than those who come after.
pub fn Flock.new(book: Register, edit rng: random.Rng) -> Flock {
  var perches = List<Perch>()
  for bird: BirdId, _ in book.birds { perches.push(Perch { bird, last_year: rng.between(30, 90) }) }
  Flock { perches }
}

pub fn Flock.add(edit self, bird: BirdId, year: Int, edit rng: random.Rng) {
  @perches.push(Perch { bird, last_year: year + rng.between(20, 45) })
}

pub fn Flock.living(self, book: Register, is_wanted: fn(Bird) -> Bool) -> List<BirdId> {
  @perches.map(perch => perch.bird).filter(id => is_wanted(book.birds[id]))
}

// How much of a need one egg from each hen would meet.
pub fn Flock.supply(self, book: Register, need: Need) -> Int {
  @living(book, bird => bird.sex == :hen).sum(hen => need.met_by(book.birds[hen].traits.weather()))
}

// Each hen may lay one egg, fathered by one of `sires`.
pub fn Flock.lay(self, edit book: Register, sires: [BirdId], year: Int, edit rng: random.Rng) {
  for dam in @living(book, bird => bird.sex == :hen) {
    if rng.below(100) >= laying_percent { continue }
    sire = rng.choice(sires) else panic("the last cock never dies")
    _ = book.lay(dam, sire, year, edit rng)
  }
}

// Removes the birds whose time has come, and returns them.
pub fn Flock.bury(edit self, book: Register, year: Int) -> List<BirdId> {
  var dead = List<BirdId>()
  for due in @perches.filter(perch => perch.last_year <= year) {
    if @is_indispensable(book, due.bird) { continue }
    @perches.retain(perch => perch.bird != due.bird)
    dead.push(due.bird)
  }

  dead
}

// The last cock, and the last hen to lay water or warmth, live until they're replaced. Otherwise
// many valleys would have nothing to record after their first century.
fn Flock.is_indispensable(self, book: Register, id: BirdId) -> Bool {
  if book.birds[id].sex == :cock { return @living(book, bird => bird.sex == :cock).size == 1 }

  Need.all.any(need => {
    share = need.met_by(book.birds[id].traits.weather())
    share > 0 and share == @supply(book, need)
  })
}

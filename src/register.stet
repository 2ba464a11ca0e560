// The record of every bird, egg and storm. Only this module can make any of the three, so its
// claims hold of the whole history.
import random
import ./weather { Habit, Strain, Traits, Weather }

pub type BirdId = index of Register.birds
pub type EggId = index of Register.eggs

pub table Sex | they: Str | them: Str | their: Str {
  hen         | "she"     | "her"     | "her"
  cock        | "he"      | "him"     | "his"
}

pub data Chick { sex: Sex, traits: Traits }

pub type Bird {
  pub readonly sex: Sex,
  pub readonly traits: Traits,
  pub readonly born: Int,
  pub readonly egg: EggId?,  // A founder has none.
}

// A spent egg holds the position of the one storm or bird that came out of it.
pub type Fate = shelved | cracked(Int) | hatched(Int)

pub type Egg {
  pub readonly dam: BirdId,
  pub readonly sire: BirdId,
  pub readonly laid: Int,
  pub readonly weather: Weather,
  pub readonly habit: Habit,  // Only some of a hen's eggs show her habit, and the rest are steady.
  pub readonly chick: Chick,
  pub readonly fate: Fate,
}

pub type Ceremony = wedding | funeral | bishop | tax_collector | invasion | wager | feast

// Why an egg was cracked.
pub type Occasion = fields | ceremony(Ceremony) | child | shelf_fell | by_itself

pub type Storm {
  pub readonly egg: EggId,
  pub readonly year: Int,
  pub readonly weather: Weather,
  pub readonly habit: Habit,
  pub readonly occasion: Occasion,
}

pub type Register {
  pub readonly founder_count: Size,
  pub readonly birds: List<Bird>,
  pub readonly eggs: List<Egg> = [],
  pub readonly storms: List<Storm> = [],
}
  // Every storm is what was in an egg, and that egg was used for nothing else.
  claim every at, storm in @storms { came_out_of_egg(@eggs, storm, at) }
  // So is every bird but the founders.
  claim @founder_count <= @birds.size
  claim every at, bird in @birds {
    if at < @founder_count { bird.egg is none } else { hatched_from_egg(@eggs, bird, at) }
  }
  // No egg goes missing: one that has left the shelf became a storm or a bird.
  claim every at, egg in @eggs {
    match egg.fate {
      :shelved => true
      :cracked(storm) => 0 <= storm < @storms.size and Int(@storms[storm].egg) == at
      :hatched(bird) => 0 <= bird < @birds.size and @birds[bird].egg is some(id) and Int(id) == at
    }
  }
  // Every egg has a real mother and father, and holds only what they could give it.
  claim every egg in @eggs { takes_after_parents(@birds, egg) }
  // Nothing is struck from the record, so a spent egg can't find its way back to the shelf.
  claim every method {
    @eggs.size >= old @eggs.size
      and every at, egg in old @eggs { egg.fate is :shelved or @eggs[at] == egg }
  }

spec fn came_out_of_egg(eggs: [Egg], storm: Storm, at: Int) -> Bool {
  egg = eggs.get(Int(storm.egg)) else return false
  egg.fate is :cracked(only)
    and only == at
    and egg.weather == storm.weather
    and egg.habit == storm.habit
}

spec fn hatched_from_egg(eggs: [Egg], bird: Bird, at: Int) -> Bool {
  id = bird.egg else return false
  egg = eggs.get(Int(id)) else return false
  egg.fate is :hatched(only)
    and only == at
    and egg.chick.traits == bird.traits
    and egg.chick.sex == bird.sex
    and Int(egg.dam) < at
    and Int(egg.sire) < at
}

spec fn takes_after_parents(birds: [Bird], egg: Egg) -> Bool {
  dam = birds.get(Int(egg.dam)) else return false
  sire = birds.get(Int(egg.sire)) else return false
  dam.sex == :hen
    and sire.sex == :cock
    and egg.weather == dam.traits.weather()
    and (egg.habit == :steady or egg.habit == dam.traits.habit)
    and egg.chick.traits.could_come_from(dam.traits, sire.traits)
}

// Nothing has been laid or cracked after this year, the storms are in order, and no egg was spent
// before it was laid.
pub spec fn Register.is_kept_up_to(self, year: Int) -> Bool {
  (every egg in @eggs { egg.laid <= year })
    and is_in_order(@storms)
    and (every storm in @storms { @was_laid_by(storm.egg, storm.year) and storm.year <= year })
    and every bird in @birds {
      if bird.egg is some(id) { @was_laid_by(id, bird.born) }
    }
}

pub spec fn is_in_order(storms: [Storm]) -> Bool {
  every later, storm in storms {
    every at in 0..later { storms[at].year <= storm.year }
  }
}

spec fn Register.was_laid_by(self, id: EggId, year: Int) -> Bool {
  @eggs.get(Int(id)) is some(egg) and egg.laid <= year
}

pub spec fn of_year(storms: [Storm], year: Int) -> [Storm] {
  storms.filter(storm => storm.year == year)
}

// Only this year's weather has changed, so the past can't have been rewritten.
pub spec fn differ_only_in(year: Int, before: [Storm], after: [Storm]) -> Bool {
  every other: Int {
    if other != year { of_year(after, other) == of_year(before, other) }
  }
}

pub fn Register.new(founders: [Chick]) -> Register {
  claim result.is_kept_up_to(0)

  birds = founders.map(chick => Bird { sex: chick.sex, traits: chick.traits, born: 0, egg: none })
  Register { founder_count: birds.size, birds }
}

pub fn Register.lay(
  edit self,
  dam: BirdId,
  sire: BirdId,
  year: Int,
  edit rng: random.Rng,
) -> EggId {
  require Int(dam) < @birds.size and @birds[dam].sex == :hen
  require Int(sire) < @birds.size and @birds[sire].sex == :cock
  claim @eggs.size == old @eggs.size + 1 and @eggs[..old @eggs.size] == old @eggs
  claim if (old self).is_kept_up_to(year) { @is_kept_up_to(year) }

  mother = @birds[dam].traits
  chick = conceive(mother, @birds[sire].traits, edit rng)
  habit = if rng.below(9) == 0 { mother.habit } else { Habit.steady }
  @eggs.push(Egg { dam, sire, laid: year, weather: mother.weather(), habit, chick, fate: :shelved })
  EggId.at(@eggs, @eggs.size - 1)
}

fn conceive(dam: Traits, sire: Traits, edit rng: random.Rng) -> Chick {
  claim result.traits.could_come_from(dam, sire)

  traits = Traits {
    from_dam: if rng.below(2) == 0 { dam.from_dam } else { dam.from_sire },
    from_sire: if rng.below(2) == 0 { sire.from_dam } else { sire.from_sire },
    // One cock fathers many chicks, so at even odds his habit would soon be the only one.
    habit: if rng.below(5) == 0 { sire.habit } else { dam.habit },
  }

  Chick { sex: if rng.below(4) == 0 { :cock } else { :hen }, traits }
}

pub fn Register.crack(edit self, id: EggId, year: Int, occasion: Occasion) {
  require @is_shelved(id)
  claim @storms.size == old @storms.size + 1 and @eggs.size == old @eggs.size
  claim if (old self).is_kept_up_to(year) { @is_kept_up_to(year) }
  claim differ_only_in(year, old @storms, @storms)

  storm = Storm { egg: id, year, weather: @eggs[id].weather, habit: @eggs[id].habit, occasion }
  @eggs[id].fate = :cracked(@storms.size)
  @storms.push(storm)
}

pub fn Register.hatch(edit self, id: EggId, year: Int) -> BirdId {
  require @is_shelved(id)
  claim @birds.size == old @birds.size + 1 and @eggs.size == old @eggs.size
  claim if (old self).is_kept_up_to(year) { @is_kept_up_to(year) }

  chick = @eggs[id].chick
  @eggs[id].fate = :hatched(@birds.size)
  @birds.push(Bird { sex: chick.sex, traits: chick.traits, born: year, egg: id })
  BirdId.at(@birds, @birds.size - 1)
}

pub fn Register.is_shelved(self, id: EggId) -> Bool {
  Int(id) < @eggs.size and @eggs[id].fate is :shelved
}

// The eggs that are still waiting, oldest first.
pub fn Register.shelved(self, is_wanted: fn(Egg) -> Bool) -> List<EggId> {
  var found = List<EggId>()
  for id: EggId, egg in @eggs {
    if egg.fate is :shelved and is_wanted(egg) { found.push(id) }
  }

  found
}

// Whether any egg of this weather was laid by the end of one year, and wasn't spent before the
// start of another.
pub fn Register.had_egg(self, weather: Weather, laid_by: Int, unspent_before: Int) -> Bool {
  claim result == any at, egg in @eggs {
    egg.weather == weather
      and egg.laid <= laid_by
      and (every storm in @storms { Int(storm.egg) != at or storm.year >= unspent_before })
      and every bird in @birds {
        if bird.egg is some(id) and Int(id) == at { bird.born >= unspent_before }
      }
  }

  @eggs.any(
    egg => egg.weather == weather and egg.laid <= laid_by and @outlasted(egg, unspent_before - 1)
  )
}

// Whether an egg was still unspent when that year ended.
fn Register.outlasted(self, egg: Egg, year: Int) -> Bool {
  match egg.fate {
    :shelved => true
    :cracked(storm) => @storms[storm].year > year
    :hatched(bird) => @birds[bird].born > year
  }
}

pub fn Register.storms_in(self, year: Int) -> List<Storm> {
  @storms.filter(storm => storm.year == year)
}

pub fn Bird.lays(self, weather: Weather) -> Bool { @sex == :hen and @traits.weather() == weather }

pub proof fn no_egg_is_used_twice(register: Register) {
  claim every i, one in register.storms {
    every j, other in register.storms {
      if one.egg == other.egg { i == j }
    }
  }

  claim every i, one in register.birds {
    every j, other in register.birds {
      if one.egg is not none and one.egg == other.egg { i == j }
    }
  }

  claim every storm in register.storms {
    every bird in register.birds { bird.egg != storm.egg }
  }
}

// However long a strain has been hidden, it never comes from nowhere.
pub proof fn every_strain_comes_from_a_founder(register: Register, at: Size, strain: Strain) {
  require at < register.birds.size and register.birds[at].traits.carries(strain)
  claim any founder in 0..register.founder_count { register.birds[founder].traits.carries(strain) }
  decreases at

  if register.birds[at].egg is some(id) {
    egg = register.eggs[id]
    parent = if egg.chick.traits.from_dam == strain { egg.dam } else { egg.sire }
    every_strain_comes_from_a_founder(register, Int(parent), strain)
  }
}

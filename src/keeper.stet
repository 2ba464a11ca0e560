// The Keeper's choices: which eggs to hatch, which to crack and which to leave on the shelf.
import random
import ./flock { Flock, Need }
import ./harvest
import ./register { BirdId, Egg, EggId, Register }
import ./weather { Strain, Weather }

const coop_size = 8

// Every Keeper of a house has its temper. A cautious house breeds thunder and hoards it, a curious
// one tries crosses, a lavish one spends, and a fond one dotes on children and speckled birds.
// `shelf_size` is how many eggs it keeps before it spends them on ceremonies.
pub table Temper | shelf_size: Int | indulgence_percent: Int {
  cautious       | 16              | 2
  curious        | 12              | 4
  lavish         | 5               | 10
  fond           | 12              | 25
}

// The cocks that are let in with the hens.
pub fn choose_sires(temper: Temper, book: Register, flock: Flock) -> List<BirdId> {
  cocks = flock.living(book, bird => bird.sex == :cock)
  favourite: Strain = match temper {
    :cautious => :thunder
    :fond | :lavish => :snow
    :curious => return cocks
  }

  favoured = cocks.filter(cock => book.birds[cock].traits.carries(favourite))
  if favoured.is_empty() { cocks } else { favoured }
}

// At most one egg is hatched in a year. The Keeper knows its weather and its parents, but can't see
// the chick.
pub fn choose_to_hatch(
  temper: Temper,
  book: Register,
  flock: Flock,
  edit rng: random.Rng,
) -> EggId? {
  hens = flock.living(book, bird => bird.sex == :hen).size
  need: Need = if flock.supply(book, :water) < flock.supply(book, :warmth) {
    :water
  } else {
    :warmth
  }

  is_short = flock.supply(book, need) < 5
  if hens >= coop_size + (if is_short { 2 } else { 0 }) { return none }

  if not is_short and rng.below(3) > 0 {
    if rng.choice(fancied(temper, book, flock)) is some(egg) { return egg }
  }

  rng.choice(book.shelved(egg => need.met_by(egg.weather) > 0 and egg.weather != :snow))
}

// The eggs that a Keeper would like to hatch, when the barley is provided for.
fn fancied(temper: Temper, book: Register, flock: Flock) -> List<EggId> {
  snow = book.shelved(egg => egg.weather == :snow)
  if snow.size > 1 and flock.living(book, bird => bird.traits.is_speckled()).size < 3 {
    return snow
  }

  match temper {
    :cautious => book.shelved(egg => book.birds[egg.dam].traits.carries(:thunder))
    :curious => book.shelved(egg => {
      dam = book.birds[egg.dam].traits
      dam.carries(:gale) or dam.carries(:fog)
    })
    :fond | :lavish =>
      book.shelved(egg => egg.weather != :snow and book.birds[egg.dam].traits.is_speckled())
  }
}

// Enough eggs for the harvest that the Keeper wants, if the shelf has them and they all behave.
pub fn choose_for_fields(temper: Temper, book: Register, stores: Int) -> List<EggId> {
  wanted = harvest.sheaves_eaten
    + if stores < harvest.sheaves_eaten or temper == :lavish { 1 } else { 0 }
  mildest_first =
    book.shelved(egg => egg.weather != :snow).sorted_by(id => book.eggs[id].weather.harm)
  var chosen = List<EggId>()
  for need in Need.all {
    for id in mildest_first {
      if chosen.sum(egg => need.met_by(book.eggs[egg].weather)) >= wanted { break }
      if need.met_by(book.eggs[id].weather) > 0 { chosen.push_unique(id) }
    }
  }

  chosen
}

// An egg of the kind that the shelf has most of, if there's one to spare.
pub fn choose_for_ceremony(temper: Temper, book: Register) -> EggId? {
  spendable = book.shelved(egg => not (temper == :cautious and egg.weather.is_rough()))
  if spendable.size <= temper.shelf_size { return none }

  var counts = Map<Weather, Int>()
  for id in spendable { counts.increment(book.eggs[id].weather) }
  spendable
    .filter(id => counts[book.eggs[id].weather] > 1)
    .max_by(id => counts[book.eggs[id].weather])
}

// The last snow egg, if there's just one and no hen to lay another.
pub fn last_snow_egg(book: Register, flock: Flock) -> EggId? {
  if not flock.living(book, bird => bird.lays(:snow)).is_empty() { return none }
  [only] = book.shelved(egg => egg.weather == :snow) else return none
  only
}

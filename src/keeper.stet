// The Keeper's choices: which eggs to hatch, which to crack and which to leave on the shelf.
import random
import ./flock { Flock, Need }
import ./harvest
import ./register { BirdId, Egg, EggId, Register }
import ./weather { Strain, Weather }

const coop_size = 10

// With fewer hens than this laying water, or warmth, the Keeper hatches for that alone, and will
// crowd the coop to do it.
const hens_per_need = 3
const crowded_coop_size = 14

// Every Keeper of a house has its temper. A cautious house breeds thunder and hoards it, a curious
// one crosses gale with everything, a lavish one spends, and a fond one dotes on children and
// speckled birds. `reserve` is how many eggs of each kind it holds back from ceremonies.
pub table Temper | favourite: Strain | hoards: Bool | reserve: Int | indulgence_percent: Int {
  cautious       | :thunder          | true         | 4            | 5
  curious        | :gale             | false        | 3            | 10
  lavish         | :fog              | false        | 2            | 20
  fond           | :snow             | false        | 3            | 30
}

// Once the snow is gone, every house but a cautious one wants it back.
fn favourite(temper: Temper, book: Register) -> Strain {
  is_snow_gone = book.shelved(egg => egg.weather == :snow).is_empty()
  if is_snow_gone and temper != :cautious { :snow } else { temper.favourite }
}

// The strain that the Keeper is breeding for: the house's favourite until there's plenty of it, and
// then whichever of those on the shelf is nearest to dying out.
fn fancy(temper: Temper, book: Register, flock: Flock) -> Strain? {
  on_shelf = Strain.all.filter(strain => not eggs_with(strain, book).is_empty())
  on_shelf.min_by(strain => {
    carriers = flock.living(book, bird => bird.traits.carries(strain)).size
    if strain == favourite(temper, book) { carriers - 4 } else { carriers }
  })
}

// The eggs whose mothers carry a strain. Nobody dares to hatch the last of the snow.
fn eggs_with(strain: Strain, book: Register) -> List<EggId> {
  has_spare_snow = book.shelved(egg => egg.weather == :snow).size > 1
  book.shelved(egg => {
    book.birds[egg.dam].traits.carries(strain) and (egg.weather != :snow or has_spare_snow)
  })
}

// The cocks that are let in with the hens.
pub fn choose_sires(temper: Temper, book: Register, flock: Flock) -> List<BirdId> {
  cocks = flock.living(book, bird => bird.sex == :cock)
  favoured = cocks.filter(cock => book.birds[cock].traits.carries(favourite(temper, book)))
  if favoured.is_empty() { cocks } else { favoured }
}

// At most one egg is hatched in a year. The Keeper knows its weather and its parents, but can't see
// the chick.
pub fn choose_to_hatch(
  temper: Temper,
  book: Register,
  flock: Flock,
  edit rng: random.Rng,
) -> EggId? {
  hens = flock.living(book, bird => bird.sex == :hen).size
  need: Need = if flock.supply(book, :water) < flock.supply(book, :warmth) {
    :water
  } else {
    :warmth
  }

  is_short = flock.supply(book, need) < hens_per_need
  if hens >= (if is_short { crowded_coop_size } else { coop_size }) { return none }

  if not is_short and fancy(temper, book, flock) is some(strain) {
    return rng.choice(eggs_with(strain, book))
  }

  rng.choice(book.shelved(egg => need.is_well_met_by(egg.weather)))
}

// Enough eggs for the harvest that the Keeper wants, if the shelf has them and they all behave.
pub fn choose_for_fields(temper: Temper, book: Register, stores: Int) -> List<EggId> {
  wanted = harvest.sheaves_eaten
    + if stores < harvest.sheaves_eaten or temper == :lavish { 1 } else { 0 }
  mildest_first =
    book.shelved(egg => egg.weather != :snow).sorted_by(id => book.eggs[id].weather.harm)
  var chosen = List<EggId>()
  for need in Need.all {
    for id in mildest_first {
      if chosen.sum(egg => need.met_by(book.eggs[egg].weather)) >= wanted { break }
      weather = book.eggs[id].weather
      harm = chosen.sum(egg => book.eggs[egg].weather.harm) + weather.harm
      if need.met_by(weather) > 0 and harm <= harvest.harm_withstood { chosen.push_unique(id) }
    }
  }

  chosen
}

// An egg of the kind that the shelf has most of, if there's one to spare and the barley can stand
// it. Snow is so popular that it's spent down to the last egg.
pub fn choose_for_ceremony(temper: Temper, book: Register, year: Int) -> EggId? {
  var counts = Map<Weather, Int>()
  for id in book.shelved(_ => true) { counts.increment(book.eggs[id].weather) }

  harm_so_far = harvest.exposure_to(book.storms_in(year)).harm
  spare = book.shelved(egg => {
    counts[egg.weather] > (if egg.weather == :snow { 1 } else { temper.reserve })
      and not (temper.hoards and egg.weather.is_rough())
      and harm_so_far + egg.weather.harm <= harvest.harm_withstood
  })

  spare.max_by(id => counts[book.eggs[id].weather])
}

// The last snow egg, if there's just one and no hen to lay another.
pub fn last_snow_egg(book: Register, flock: Flock) -> EggId? {
  if not flock.living(book, bird => bird.lays(:snow)).is_empty() { return none }
  [only] = book.shelved(egg => egg.weather == :snow) else return none
  only
}

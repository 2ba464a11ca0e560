// Counts a bird's eggs by what became of them.
import /src/register { BirdId, Egg, Register, Sex }

// A life lists these in this order.
pub table Lot | wording: Str {
  fields      | "cracked for the fields"
  ceremony    | "cracked for ceremony"
  child       | "spent on a child"
  shelf_fell  | "lost with the shelf"
  by_itself   | "burst unaided"
  hatched     | "hatched"
  waiting     | "still waiting"
}

// How many of the eggs that a hen laid, or a cock fathered, met this lot.
pub fn count(book: Register, parent: BirdId, lot: Lot) -> Int {
  claim result == share(book, Int(parent), lot)

  book.eggs.count(egg => (egg.dam == parent or egg.sire == parent) and lot_of(book, egg) == lot)
}

fn lot_of(book: Register, egg: Egg) -> Lot {
  claim every lot: Lot { has_met(book, egg, lot) == (lot == result) }

  match egg.fate {
    :shelved => :waiting
    :hatched(_) => :hatched
    :cracked(storm) => match book.storms[storm].occasion {
      :fields => :fields
      :ceremony(_) => :ceremony
      :child => :child
      :shelf_fell => :shelf_fell
      :by_itself => :by_itself
    }
  }
}

// The claims' own account of an egg's fate, which the code doesn't share.
spec fn has_met(book: Register, egg: Egg, lot: Lot) -> Bool {
  occasion = if egg.fate is :cracked(at) { book.storms.get(at)?.occasion } else { none }
  match lot {
    :fields => occasion is some(:fields)
    :ceremony => occasion is some(:ceremony(_))
    :child => occasion is some(:child)
    :shelf_fell => occasion is some(:shelf_fell)
    :by_itself => occasion is some(:by_itself)
    :hatched => egg.fate is :hatched(_)
    :waiting => egg.fate is :shelved
  }
}

spec fn share(book: Register, bird: Int, lot: Lot) -> Int {
  book.eggs.count(
    egg => (Int(egg.dam) == bird or Int(egg.sire) == bird) and has_met(book, egg, lot)
  )
}

// The shares of all the hens, or all the cocks, among the first `birds` of the register.
spec fn shares(book: Register, birds: Int, sex: Sex, lot: Lot) -> Int {
  bird = book.birds.get(birds - 1) else return 0
  own = if bird.sex == sex { share(book, birds - 1, lot) } else { 0 }
  shares(book, birds - 1, sex, lot) + own
}

// No egg is left out or counted twice, among the hens or among the cocks.
pub proof fn lives_add_up(book: Register, sex: Sex, lot: Lot) {
  claim shares(book, book.birds.size, sex, lot) == book.eggs.count(egg => has_met(book, egg, lot))

  first_birds_add_up(book, book.birds.size, sex, lot)
}

proof fn first_birds_add_up(book: Register, birds: Size, sex: Sex, lot: Lot) {
  require birds <= book.birds.size
  claim shares(book, birds, sex, lot) == book.eggs.count(egg => {
    Int(if sex == :hen { egg.dam } else { egg.sire }) < birds and has_met(book, egg, lot)
  })

  decreases birds

  if birds > 0 { first_birds_add_up(book, birds - 1, sex, lot) }
}

// Every egg has met exactly one lot.
pub proof fn every_egg_has_one_lot(book: Register) {
  claim every egg in book.eggs { Lot.all.count(lot => has_met(book, egg, lot)) == 1 }
}

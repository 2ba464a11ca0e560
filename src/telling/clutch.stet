// Counts a bird's eggs by what became of them.
import /src/register { BirdId, Egg, Register }

// A life lists these in this order.
pub table Lot | wording: Str {
  fields      | "cracked for the fields"
  ceremony    | "cracked for ceremony"
  child       | "spent on a child"
  shelf_fell  | "lost with the shelf"
  by_itself   | "burst unaided"
  hatched     | "hatched"
  waiting     | "still waiting"
}

// How many of the eggs that a hen laid, or a cock fathered, met this lot.
pub fn count(book: Register, parent: BirdId, lot: Lot) -> Int {
  book.eggs.count(egg => (egg.dam == parent or egg.sire == parent) and lot_of(book, egg) == lot)
}

fn lot_of(book: Register, egg: Egg) -> Lot {
  match egg.fate {
    :shelved => :waiting
    :hatched(_) => :hatched
    :cracked(storm) => match book.storms[storm].occasion {
      :fields => :fields
      :ceremony(_) => :ceremony
      :child => :child
      :shelf_fell => :shelf_fell
      :by_itself => :by_itself
    }
  }
}

// Traces a strain up the family tree.
import /src/register { BirdId, Register }
import /src/weather { Strain }

// The line by which a strain came down to a bird, from that bird back to a founder.
pub fn descent(book: Register, bird: BirdId, strain: Strain) -> List<BirdId> {
  require Int(bird) < book.birds.size and book.birds[bird].traits.carries(strain)
  claim result.first() == bird
  claim result.last() is some(founder) and Int(founder) < book.founder_count
  claim every id in result {
    Int(id) < book.birds.size and book.birds[id].traits.carries(strain)
  }

  claim every at in 1..result.size { gave(book, strain, result[at], child: result[at - 1]) }

  egg = book.eggs[book.birds[bird].egg else return [bird]]
  giver = match (egg.chick.traits.from_dam == strain, egg.chick.traits.from_sire == strain) {
    // If both gave it, follow the elder. The register has the birds in order of hatching, and the
    // first hens before the first cock.
    (true, true) => if Int(egg.dam) < Int(egg.sire) { egg.dam } else { egg.sire }
    (true, false) => egg.dam
    else => egg.sire
  }

  [bird] + descent(book, giver, strain)
}

// A parent who carries a strain may have handed down its other one instead.
spec fn gave(book: Register, strain: Strain, parent: BirdId, child: BirdId) -> Bool {
  bird = book.birds.get(Int(child)) else return false
  id = bird.egg else return false
  egg = book.eggs.get(Int(id)) else return false
  (egg.dam == parent and bird.traits.from_dam == strain)
    or (egg.sire == parent and bird.traits.from_sire == strain)
}

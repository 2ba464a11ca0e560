// Follows the family tree, up to the founders and down to the living.
import /src/history { History }
import /src/register { BirdId, Register }
import /src/weather { Strain }

// The line by which a strain came down to a bird, from that bird back to a founder.
pub fn descent(book: Register, bird: BirdId, strain: Strain) -> List<BirdId> {
  require Int(bird) < book.birds.size and book.birds[bird].traits.carries(strain)
  claim result.first() == bird
  claim result.last() is some(founder) and Int(founder) < book.founder_count
  claim every id in result {
    Int(id) < book.birds.size and book.birds[id].traits.carries(strain)
  }

  claim every at in 1..result.size { gave(book, strain, result[at], child: result[at - 1]) }

  // If both parents gave it, the line follows the one who was registered first.
  claim every at in 1..result.size {
    every other: BirdId {
      if gave(book, strain, other, child: result[at - 1]) { Int(result[at]) <= Int(other) }
    }
  }

  egg = book.eggs[book.birds[bird].egg else return [bird]]
  giver = match (egg.chick.traits.from_dam == strain, egg.chick.traits.from_sire == strain) {
    // If both gave it, follow the elder. The register has the birds in order of hatching, and the
    // first hens before the first cock.
    (true, true) => if Int(egg.dam) < Int(egg.sire) { egg.dam } else { egg.sire }
    (true, false) => egg.dam
    else => egg.sire
  }

  [bird] + descent(book, giver, strain)
}

// A bird's chicks, in order of hatching.
pub fn chicks(book: Register, parent: BirdId) -> List<BirdId> {
  claim every id: BirdId { result.has(id) == is_chick(book, id, parent) }
  claim every at in 1..result.size { Int(result[at - 1]) < Int(result[at]) }

  var found = List<BirdId>()
  for id: BirdId, bird in book.birds {
    egg = book.eggs[bird.egg else continue]
    if egg.dam == parent or egg.sire == parent { found.push(id) }
  }

  found
}

// The living birds who trace a strain to or through this one, in order of hatching.
pub fn heirs(history: History, ancestor: BirdId) -> List<BirdId> {
  var found = List<BirdId>()
  for id: BirdId, _ in history.book.birds {
    if not history.deaths.has(id) and traces_to(history.book, id, ancestor) { found.push(id) }
  }

  found
}

// A bird's own strains are each followed through the parent who gave it, even if they're the same.
fn traces_to(book: Register, id: BirdId, ancestor: BirdId) -> Bool {
  bird = book.birds[id]
  egg = book.eggs[bird.egg else return false]
  descent(book, egg.dam, bird.traits.from_dam).has(ancestor)
    or descent(book, egg.sire, bird.traits.from_sire).has(ancestor)
}

// A parent who carries a strain may have handed down its other one instead.
spec fn gave(book: Register, strain: Strain, parent: BirdId, child: BirdId) -> Bool {
  bird = book.birds.get(Int(child)) else return false
  id = bird.egg else return false
  egg = book.eggs.get(Int(id)) else return false
  (egg.dam == parent and bird.traits.from_dam == strain)
    or (egg.sire == parent and bird.traits.from_sire == strain)
}

spec fn is_chick(book: Register, child: BirdId, parent: BirdId) -> Bool {
  bird = book.birds.get(Int(child)) else return false
  id = bird.egg else return false
  egg = book.eggs.get(Int(id)) else return false
  egg.dam == parent or egg.sire == parent
}

// Names for the birds and the people. They're given after the history is played, and can't alter
// it.
import random
import ./history { History }
import ./names/birds { name_birds }
import ./names/given { Given }
import ./names/likeness
import ./names/people { Person, Rulers, name_child, name_rulers }
import ./register { BirdId }

pub type Names {
  given: Given,
  pub readonly birds: List<Text>,      // In the order of the register.
  pub readonly keepers: List<Person>,  // One for each reign.
  pub readonly houses: List<Text>,
}

pub fn Names.new(history: History, seed: Int, asked: Given) -> Names {
  // Nobody gives way to the child in a valley that has none.
  has_child = history.book.storms.any(storm => storm.occasion == :child)
  given = if has_child { asked } else { asked.without_child() }

  var rng = random.stream(seed, 1)
  Rulers { keepers, houses } = name_rulers(history, given, edit rng)
  Names { birds: name_birds(history.book, given, edit rng), keepers, houses, given }
}

pub fn Names.bird(self, id: BirdId) -> Str { @birds[Int(id)] }

// The limits on given names don't apply, since a numeral can take an heiress past them.
pub fn Names.find_bird(self, name: Str) -> BirdId? {
  key = likeness.key(likeness.tidied(name))
  BirdId(try @birds.find_where(bird => likeness.key(bird) == key))
}

// What to call the child whom the seed would call `own`.
pub fn Names.child(self, own: Str) -> Text { name_child(own, @given) }

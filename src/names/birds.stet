// What the birds are called.
import random
import /src/register { BirdId, Register }
import ./given { Given }
import ./likeness
import ./pool { Pool, stand_in }
import ./regnal { numbered }

const hen_names = """
  Agnes Beryl Clothilde Dorcas Enid Freda Gertrude Hester Ida Jemima Lettice Marjorie Nesta Olive
  Phyllis Queenie Rhoda Sybil Tabitha Ursula Vera Winifred Bunty Dumpling Eudoxia Gladys Hilda Mavis
  Muriel Pudding Thomasina Zenobia Boadicea Doris Philippa Berengaria Myrtle Nutmeg Edna Peg
  """

const cock_names = """
  Horace Clovis Gerald Pepin Nigel Tarquin Bertram Xerxes Dennis Lothar Cuthbert Hannibal Rodney
  Alaric Clive Pompey Norman Canute Keith Ethelred
  """

const spare_hen_names = "Fenella Euphemia Drusilla Cordelia Bathsheba Araminta Georgiana"
const spare_cock_names = "Fabian Eustace Dunstan Cedric Barnaby Ambrose Gervase"

// A name for each bird in the register. A first hen's passes to her eldest daughter, and so on
// down, as a crown would.
pub fn name_birds(book: Register, given: Given, edit rng: random.Rng) -> List<Text> {
  var hens = pool_without(given, hen_names, spare_hen_names, edit rng)
  var cocks = pool_without(given, cock_names, spare_cock_names, edit rng)
  var names = List<Text>(), taken = Set<Text>(), titles = Map<BirdId, Text>()
  for id: BirdId, bird in book.birds {
    var title: Text? = none
    if bird.sex == :hen {
      title = match bird.egg {
        some(egg) => titles.swap_remove(book.eggs[egg].dam)
        none => {
          own = hens.retire()
          if Int(id) < given.hens.size { given.hens[Int(id)] } else { own }
        }
      }
    }

    name = title else if bird.sex == :hen { hens.draw() } else { cocks.draw() }
    if title is not none { titles[id] = name }
    names.push(numbered(name, edit taken))
  }

  names
}

// A pool with stand-ins in the places of the given names, so that it's the same size whatever is
// given. Otherwise names would come round again at other times, and the regnal numbers would change
// how much of the history there's room to tell.
fn pool_without(given: Given, names: Str, spares: Str, edit rng: random.Rng) -> Pool {
  var pool = Pool.new(names, edit rng)
  hens = Set.of(given.hens.map(likeness.key))
  for at in 0..pool.names.size {
    if not hens.has(likeness.key(pool.names[at])) { continue }
    pool.names[at] =
      stand_in(spares, spare => not pool.names.has(spare) and not hens.has(likeness.key(spare)))
  }

  // This comes second, so that the child's name doesn't change which spares the other birds get.
  if given.child is some(child)
      and pool.names.find_where(name => likeness.clash(name, child)) is some(at) {
    pool.names[at] =
      stand_in(spares, spare => not pool.names.has(spare) and not given.clashes_with(spare))
  }

  pool
}

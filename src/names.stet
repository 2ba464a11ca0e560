// Names for the birds and the people. They're given after the history is played, and can't alter
// it.
import random
import ./epithets
import ./history { History }
import ./names/given { Given }
import ./names/likeness
import ./register { BirdId, Register }
import ./words

const hen_names = """
  Agnes Beryl Clothilde Dorcas Enid Freda Gertrude Hester Ida Jemima Lettice Marjorie Nesta Olive
  Phyllis Queenie Rhoda Sybil Tabitha Ursula Vera Winifred Bunty Dumpling Eudoxia Gladys Hilda Mavis
  Muriel Pudding Thomasina Zenobia Boadicea Doris Philippa Berengaria Myrtle Nutmeg Edna Peg
  """

const cock_names = """
  Horace Clovis Gerald Pepin Nigel Tarquin Bertram Xerxes Dennis Lothar Cuthbert Hannibal Rodney
  Alaric Clive Pompey Norman Canute Keith Ethelred
  """

// These stand in for any of the above that the user gives to a first hen or the child, and are
// taken from the end. Seven of each are enough.
const spare_hen_names = "Georgiana Araminta Bathsheba Cordelia Drusilla Euphemia Fenella"
const spare_cock_names = "Gervase Ambrose Barnaby Cedric Dunstan Eustace Fabian"

const women =
  "Maud Edith Griselda Avice Joan Mildred Isolde Hawise Ermengarde Bertha Sidony Matilda"

const men = "Osric Aldous Godfrey Hob Wystan Baldwin Odo Leofric Giles Ranulf Egbert Crispin"

const surnames =
  "Thrupp Mudge Oakum Pellow Grice Quill Tarn Wimble Snell Furze Dimmock Clegg Yarrow"

// These stand in for a person's name that has been given, and are taken in order. A given name
// rules out only one name of each kind, so seven are enough for six hens and the child. Six are
// enough for her, since she needs one only if she wasn't given a name.
const spare_women = "Cecily Alys Ellen Margery Rohese Sabeth Petronel"
const spare_men = "Hugh Anselm Piers Roger Walter Wulfric Jocelyn"
const spare_children = "Nan Bess Kit Moll Sukey Tilly"
const spare_surnames = "Arkle Bunce Crake Dabney Gosse Hackett Inchbald"

pub data Person { name: Text, is_woman: Bool }

pub fn Person.they(self) -> Str {
  if @is_woman { "she" } else { "he" }
}

pub type Names {
  birds: List<Text>,
  given: Given,
  pub readonly keepers: List<Person>,  // One for each reign.
  pub readonly houses: List<Text>,
}

pub fn Names.new(history: History, seed: Int, asked: Given) -> Names {
  // Nobody gives way to the child in a valley that has none.
  has_child = history.book.storms.any(storm => storm.occasion == :child)
  given = if has_child { asked } else { asked.without_child() }

  var rng = random.stream(seed, 1)
  var female = Pool.new(women, edit rng), male = Pool.new(men, edit rng)
  var families = Pool.new(surnames, edit rng)
  var keepers = List<Person>(), houses = List<Text>()
  for reign in history.reigns {
    is_woman = rng.below(2) == 0
    name = if is_woman { female.draw() } else { male.draw() }
    keepers.push(Person { name, is_woman })
    if reign.house == houses.size { houses.push(surname(edit families)) }
  }

  houses = name_houses(houses, given)
  Names {
    birds: name_birds(history.book, given.hens, given.child, edit rng),
    keepers: name_keepers(history, keepers, houses, given),
    houses,
    given,
  }
}

pub fn Names.bird(self, id: BirdId) -> Str { @birds[Int(id)] }

// The limits on given names don't apply, since a numeral can take an heiress past them.
pub fn Names.find_bird(self, name: Str) -> BirdId? {
  key = likeness.key(likeness.tidied(name))
  BirdId(try @birds.find_where(bird => likeness.key(bird) == key))
}

// What to call the child whom the seed would call `own`.
pub fn Names.child(self, own: Str) -> Text {
  @given.child else first_free(own, spare_children, name => not @given.clashes_with(name))
}

fn first_free(own: Str, spares: Str, is_free: fn(Str) -> Bool) -> Text {
  if is_free(own) { return own }
  spares.words().first_where(is_free) else panic("there's a spare for each given name")
}

fn name_houses(drawn: [Text], given: Given) -> List<Text> {
  var houses = List<Text>()
  for own in drawn {
    houses.push(
      first_free(own, spare_surnames, name => not given.clashes_with(name) and not houses.has(name))
    )
  }

  houses
}

// A Keeper is also spoken of as "Mildred Snell" and "Mildred the Tender", and either may have been
// given. Keepers of one name share its stand-in, and so keep their regnal numbers.
fn name_keepers(history: History, drawn: [Person], houses: [Text], given: Given) -> List<Person> {
  awarded = epithets.award(history)
  var endings = Map<Text, List<Text>>()
  for at, own in drawn {
    house = houses[history.reigns[at].house]
    endings.get_or_insert(own.name, [""]) += [" {house}", " the {awarded[at]}"]
  }

  var keepers = List<Person>(), called = Map<Text, Text>(), taken = Set<Text>()
  for own in drawn {
    if not called.has(own.name) {
      spares = if own.is_woman { spare_women } else { spare_men }
      called[own.name] = first_free(own.name, spares, name => {
        not called.values().has(name)
          and not endings[own.name].any(ending => given.clashes_with("{name}{ending}"))
      })
    }

    keepers.push(Person { ..own, name: numbered(called[own.name], edit taken) })
  }

  keepers
}

// A first hen's name passes to her eldest daughter, and so on down, as a crown would.
//
// The pools are the same size whatever is given. Otherwise names would come round again at other
// times, and the regnal numbers would change how much of the history there's room to tell.
fn name_birds(book: Register, given: [Text], child: Str?, edit rng: random.Rng) -> List<Text> {
  var hens = Pool.new(hen_names, edit rng), cocks = Pool.new(cock_names, edit rng)
  hens.replace(given, spare_hen_names)
  cocks.replace(given, spare_cock_names)

  // This comes second, so that the child's name doesn't change which spares the other birds get.
  if child is some(name) {
    hens.leave_to_child(name, given, spare_hen_names)
    cocks.leave_to_child(name, given, spare_cock_names)
  }

  var names = List<Text>(), taken = Set<Text>(), titles = Map<BirdId, Text>()
  for id: BirdId, bird in book.birds {
    var title: Text? = none
    if bird.sex == :hen {
      title = match bird.egg {
        some(egg) => titles.swap_remove(book.eggs[egg].dam)
        none => {
          own = hens.retire()
          if Int(id) < given.size { given[Int(id)] } else { own }
        }
      }
    }

    name = title else if bird.sex == :hen { hens.draw() } else { cocks.draw() }
    if title is not none { titles[id] = name }
    names.push(numbered(name, edit taken))
  }

  names
}

// Two houses mustn't be mistaken for one, so a surname gains a prefix each time it comes round.
fn surname(edit families: Pool) -> Text {
  rounds = families.drawn / families.names.size
  "Fitz".repeat(rounds) + families.draw()
}

// Gives a name the next free regnal number, if it has been used before.
fn numbered(name: Str, edit taken: Set<Text>) -> Text {
  (stem, first) = regnal_parts(name)
  var full = "{name}", number = first
  while taken.has(likeness.key(full)) {
    number += 1
    full = "{stem} {words.roman(number)}"
  }

  taken.add(likeness.key(full))
  full
}

// "Elizabeth II" is the second Elizabeth. A name that doesn't end in I to XX is the first of its
// kind.
fn regnal_parts(name: Str) -> (Str, Int) {
  (stem, some(numeral)) = name.cut_last(' ') else return (name, 1)
  if words.from_roman(numeral) is some(number) and number <= 20 {
    (stem, number)
  } else {
    (name, 1)
  }
}

// Shuffled names, which come round again when they run out.
type Pool { names: List<Text>, drawn: Int = 0 }

fn Pool.new(names: Str, edit rng: random.Rng) -> Pool {
  var pool = Pool { names: names.words().map(name => "{name}") }
  rng.shuffle(edit pool.names)
  pool
}

fn Pool.draw(edit self) -> Text {
  @drawn += 1
  @names[(@drawn - 1) % @names.size]
}

// Draws a name that won't come round again.
fn Pool.retire(edit self) -> Text {
  @names.pop() else panic("there are more names than first hens")
}

// Puts a spare in the place of each name that has been given.
fn Pool.replace(edit self, given: [Text], spares: Str) {
  keys = Set.of(given.map(name => likeness.key(name)))
  var free = spares.words().filter(spare => not keys.has(likeness.key(spare)))
  for edit name in @names {
    if keys.has(likeness.key(name)) {
      name = free.pop() else panic("there's a spare for each first hen")
    }
  }
}

// Puts a spare in the place of the child's name, which no bird may have with any numeral.
fn Pool.leave_to_child(edit self, child: Str, given: [Text], spares: Str) {
  at = @names.find_where(name => likeness.clash(name, child)) else return
  in_use = @names + given
  @names[at] = spares.words()
      .list()
      .last_where(spare => not in_use.any(name => likeness.clash(name, spare)))
    else panic("there's a spare for each first hen, and one for the child")
}

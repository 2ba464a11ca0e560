// What the Keepers, their houses and the child are called.
import random
import /src/epithets
import /src/history { History }
import ./given { Given }
import ./pool { Pool, stand_in }
import ./regnal { numbered }

const women =
  "Maud Edith Griselda Avice Joan Mildred Isolde Hawise Ermengarde Bertha Sidony Matilda"

const men = "Osric Aldous Godfrey Hob Wystan Baldwin Odo Leofric Giles Ranulf Egbert Crispin"

const surnames =
  "Thrupp Mudge Oakum Pellow Grice Quill Tarn Wimble Snell Furze Dimmock Clegg Yarrow"

// The chronicler picks one of these, when he comes to the loss of the snow.
pub const children: List<Text> = ["Tib", "Wenna", "Posy", "Linnet", "Emmot", "Annis"]

const spare_women = "Cecily Alys Ellen Margery Rohese Sabeth Petronel"
const spare_men = "Hugh Anselm Piers Roger Walter Wulfric Jocelyn"
const spare_surnames = "Arkle Bunce Crake Dabney Gosse Hackett Inchbald"

// Six are enough, since the child needs one only if she wasn't given a name.
const spare_children = "Nan Bess Kit Moll Sukey Tilly"

pub data Person { name: Text, is_woman: Bool }

pub fn Person.they(self) -> Str {
  if @is_woman { "she" } else { "he" }
}

// A Keeper for each reign, and a surname for each house.
pub data Rulers { keepers: List<Person>, houses: List<Text> }

pub fn name_rulers(history: History, given: Given, edit rng: random.Rng) -> Rulers {
  var female = Pool.new(women, edit rng), male = Pool.new(men, edit rng)
  var families = Pool.new(surnames, edit rng)
  var keepers = List<Person>(), houses = List<Text>()
  for reign in history.reigns {
    is_woman = rng.below(2) == 0
    name = if is_woman { female.draw() } else { male.draw() }
    keepers.push(Person { name, is_woman })
    if reign.house == houses.size { houses.push(surname(edit families)) }
  }

  houses = name_houses(houses, given)
  Rulers { keepers: name_keepers(history, keepers, houses, given), houses }
}

// What to call the child whom the seed would call `own`.
pub fn name_child(own: Str, given: Given) -> Text {
  given.child else own_or_stand_in(own, spare_children, name => not given.clashes_with(name))
}

fn own_or_stand_in(own: Str, spares: Str, is_free: fn(Str) -> Bool) -> Text {
  if is_free(own) { own } else { stand_in(spares, is_free) }
}

// Two houses mustn't be mistaken for one, so a surname gains a prefix each time it comes round.
fn surname(edit families: Pool) -> Text {
  prefix = "Fitz".repeat(families.rounds())
  prefix + families.draw()
}

fn name_houses(drawn: [Text], given: Given) -> List<Text> {
  var houses = List<Text>()
  for own in drawn {
    houses.push(
      own_or_stand_in(
        own,
        spare_surnames,
        name => not given.clashes_with(name) and not houses.has(name),
      )
    )
  }

  houses
}

// A Keeper is also spoken of as "Mildred Snell" and "Mildred the Tender", and either may have been
// given. Keepers of one name share its stand-in, and so keep their regnal numbers.
fn name_keepers(history: History, drawn: [Person], houses: [Text], given: Given) -> List<Person> {
  awarded = epithets.award(history)
  var endings = Map<Text, List<Text>>()
  for at, own in drawn {
    house = houses[history.reigns[at].house]
    endings.get_or_insert(own.name, [""]) += [" {house}", " the {awarded[at]}"]
  }

  var keepers = List<Person>(), called = Map<Text, Text>(), taken = Set<Text>()
  for own in drawn {
    if not called.has(own.name) {
      spares = if own.is_woman { spare_women } else { spare_men }
      called[own.name] = own_or_stand_in(own.name, spares, name => {
        not called.values().has(name)
          and not endings[own.name].any(ending => given.clashes_with("{name}{ending}"))
      })
    }

    keepers.push(Person { ..own, name: numbered(called[own.name], edit taken) })
  }

  keepers
}

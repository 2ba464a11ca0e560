// What the birds are called, and that a listener can tell every bird from every person.
import random
import /src/register { BirdId }
import /src/words
import ./reader { Annals, Valley, says }

// Giving a name changes only names.

test "the hens' names change nothing but the names" (seed: Int) {
  one = Annals.new(seed, ["Xanthe", "Zoë"]).text
  other = Annals.new(seed, ["Wilhelmina", "小雨"]).text
  expect one != other
  expect one.replace("Xanthe", "Wilhelmina").replace("Zoë", "小雨") == other
}

test "naming the hens doesn't change which events are told" {
  named = Annals.new(11, ["Mabel", "Dot", "Gusty", "Boudicca", "Mildew", "Blanche"])
  expect named.entries().map(entry => entry.year)
    == Annals.new(11).entries().map(entry => entry.year)
}

test "the child's name replaces the seed's wherever she's named, and changes nothing else" (
  seed: Int,
) {
  plain = Annals.new(seed)
  expect Annals.new(seed, [], "Amelia").text == match plain.child() {
    some(own) => plain.text.replace(" {own},", " Amelia,")
    none => plain.text
  }
}

test "the child's name is refused if a hen was given it, and is otherwise hers" (seed: Int) {
  var rng = random.new(seed)
  candidates: List<Text> = ["Mabel", "Old Meg", "Zoë", "Agnes", "Horace", "Tib", "Nan", "Maud"]
  hens = rng.sample(candidates, rng.between(1, 6))
  wanted = candidates[rng.below(candidates.size)]
  child = disguised(wanted, edit rng)
  annals = Annals.new(
    seed,
    hens.map(name => disguised(name, edit rng)),
    child,
  ) catch :shared_by_child {
    expect hens.has(wanted)
    return
  }

  for entry in annals.entries() {
    if entry.kind() == :snow_lost { expect says(entry.text, " {child}, aged six,") }
    if entry.kind() == :snow_found { expect says(entry.text, " {child}, who") }
  }

  expect not hens.has(wanted)
}

test "the heiress of Elizabeth II is Elizabeth III" {
  text = Annals.new(35, ["Elizabeth II"]).text
  expect says(text, "the bells were rung for Elizabeth III, who")
  expect says(text, "hatched from it Elizabeth IV, who")
}

test "a name that only resembles a person's renames nobody" {
  hen = each(
    "Old Mildred",
    "Mildred Mild",
    "Mildreda",
    "Snells",
    "Mildred Thrupp",
    "Mildred the Dim",
  )
  expect says(Annals.new(18, [hen]).text, "Mildred Snell was elected")
}

test "a word of mixed case makes another name, so nobody is renamed" (seed: Int, number: Numeral) {
  letters = words.roman(number)
  if letters.size == 1 { return }

  var rng = random.new(seed)
  word = mixed_case(letters, edit rng)
  plain = Annals.new(seed, ["Mabel", "Dot"], "Amelia")
  own = people(plain)
  birds = plain.names.birds
  hen = "{own[rng.below(own.size)]} {word}"
  for stem in ["Mabel", birds[rng.below(birds.size)]] {
    child = "{stem} {word}"
    annals = Annals.new(seed, ["Mabel", hen], child)
    expect annals.names.birds == birds.map(name => name.replace("Dot", hen))
    expect annals.names.keepers == plain.names.keepers and annals.names.houses == plain.names.houses
    expect says(annals.text, "{child}, aged six,") == says(plain.text, "Amelia, aged six,")
  }
}

// People give way to the hens.

test "a Keeper who would share a hen's name takes a stand-in" {
  text = Annals.new(18, ["Mildred"]).text
  for phrase in [
    "In 87 died Mildred,",
    "CECILY THE TENDER",
    "Cecily Snell was elected",
    "Cecily heard the council's",
    "Cecily died in 122",
  ] {
    expect says(text, phrase)
  }
}

test "a child who would share a hen's name takes a stand-in" {
  text = Annals.new(8, ["Posy"]).text
  expect says(text, "Posy laid drizzle") and says(text, "The miller's daughter Nan, aged six,")
  expect says(text, "Nan, who was thirty-four,")
}

test "the child takes her last stand-in if the hens have the other five" {
  text = Annals.new(8, ["Nan", "Bess", "Kit", "Moll", "Sukey", "Posy"]).text
  expect says(text, "The miller's daughter Tilly, aged six,")
}

test "a man and a house who would share hens' names take stand-ins" {
  text = Annals.new(3, ["Thrupp", "Osric"]).text
  expect says(text, "Thrupp laid drizzle, Osric sunshine,") and says(text, "HUGH THE DEAF")
  expect says(text, "Bertha Arkle seized the Spoon") and says(text, "The Arkles were people")
}

test "a house that comes round again with Fitz is another name" {
  expect says(Annals.new(8628, ["Thrupp"]).text, "Ranulf FitzThrupp seized")
  expect says(Annals.new(8628, ["FitzThrupp"]).text, "Ranulf Arkle seized")
}

test "Keepers of one name keep their regnal numbers" {
  text = Annals.new(4003359, ["Odo"]).text
  expect says(text, "Hugh died in 60") and says(text, "Hugh II is Keeper still")
}

test "whoever would share a hen's name is renamed, and nobody else is" (seed: Int) {
  var rng = random.new(seed)
  own = people(Annals.new(seed))
  candidates = Set.of(own + ["Cecily", "Hugh", "Nan", "Arkle", "Mildred", "Thrupp"]).keys()
  borrowed = rng.sample(candidates, rng.between(1, 6))
  given = borrowed.map(name => disguised(name, edit rng))
  annals = Annals.new(seed, given)
  for at, name in given { expect annals.bird(BirdId(at)) == name }

  birds = annals.names.birds.map(name => name.cut(' ').0.lower_ascii())
  called = people(annals)
  for at, name in called {
    expect not birds.has(name.lower_ascii())
    expect (name != own[at]) == borrowed.has(own[at])
    for other in 0..at { expect (name == called[other]) == (own[at] == own[other]) }
  }
}

test "a Keeper gives way to a hen who has their full name or title" (seed: Int) {
  var rng = random.new(seed)
  plain = Annals.new(seed)
  at = rng.below(plain.chapters.size)
  hen = styles(plain, at)[rng.below(2)]
  annals = Annals.new(seed, [hen])
  expect not styles(annals, at).has(hen)

  own = people(plain)
  for other, name in people(annals) { expect (name != own[other]) == (own[other] == own[at]) }
}

test "a stand-in never gives a Keeper a full name or title that a hen has" {
  text = Annals.new(18, ["Snell", "Mildred Arkle", "Cecily the Tender"]).text
  expect says(text, "Alys Arkle was elected")
}

// Birds give way to the child.

test "birds who would share the child's name are renamed, and nothing else changes" (seed: Int) {
  var rng = random.new(seed)
  hens: List<Text> = ["Agnes", "Horace", "Euphemia II"]
  plain = Annals.new(seed, hens, "Amelia")
  own = plain.names.birds
  candidates =
    own.map(name => "{name.cut(' ').0}").filter(stem => not hens.any(hen => hen.starts_with(stem)))
  borrowed = candidates[rng.below(candidates.size)]
  disguise = Disguise.all[rng.below(Disguise.all.size)]
  child = disguise.of_name(borrowed)
  annals = Annals.new(seed, hens, child)
  called = annals.names.birds
  if not says(plain.text, "Amelia") {
    expect annals.text == plain.text and called == own
    return
  }

  stand_in = called[own.find(borrowed) else panic("the first of a name has no numeral")]
  expect not own.any(name => name.cut(' ').0 == stand_in)
  expect called == own.map(name => name.replace(borrowed, stand_in))
  expect says(annals.text, " {child}, aged six,")

  // A name that's as long as hers, and that no bird has, gives the same chronicle.
  stranger = disguise.of_name("Amelia")
  expect annals.text.replace(stand_in, borrowed)
    == Annals.new(seed, hens, stranger).text.replace(stranger, child)
}

test "a bird who gives way to the child has one stand-in, in the chronicle and in lives" {
  valley = Valley.new(1, ["Mabel"], "Peg")
  life = valley.lives[Annals.new(1, ["Mabel"]).names.birds.find("Peg") else panic("no Peg")]
  expect says(valley.annals.text, "Peg, aged six,") and says(valley.annals.text, "Fenella")
  expect life.name == "Fenella" and says(life.works, "She brought down Wystan.")
  expect not valley.lives.any(
    other => "{other.birth} {other.works} {other.posterity}".contains("Peg")
  )
}

test "no bird gives up a name in a valley that has no child" {
  plain = Annals.new(501)
  expect Annals.new(501, [], plain.bird(BirdId(0))).text == plain.text
}

// Keepers and houses give way to the child.

test "a Keeper or a house gives way to the child" {
  (seed, child, phrase) = each(
    (1, "Matilda", "Cecily died in 98"),
    (18, "Mildred", "Cecily Snell was elected"),
    (18, "Mildred Snell", "Cecily Snell was elected"),
    (18, "Mildred the Tender", "CECILY THE TENDER"),
    (18, "Snell", "Mildred Arkle was elected"),
    (1791, "Furze", "The Arkles"),
  )

  text = Annals.new(seed, [], child).text
  expect says(text, phrase) and says(text, "{child}, aged six,")
}

test "a Keeper gives way to the child in a life too" {
  olive = Valley.new(1, [], "Matilda").lives[2]
  expect olive.name == "Olive" and says(olive.posterity, "She died in 86, under Cecily.")
}

test "a stand-in is never the child's name" {
  expect says(Annals.new(18, ["Mildred"], "Cecily").text, "Alys Snell was elected")
  expect says(Annals.new(18, ["Snell"], "Arkle").text, "Mildred Bunce was elected")
}

test "no Keeper or house gives way in a valley that has no child" {
  for name in people(Annals.new(501)) {
    expect Annals.new(501, [], name).text == Annals.new(501).text
    for stand_in in ["Cecily", "Hugh", "Arkle"] {
      expect Annals.new(501, [name], stand_in).text == Annals.new(501, [name]).text
    }
  }
}

test "no Keeper or house has the child's name or a hen's, and no other is renamed" (seed: Int) {
  var rng = random.new(seed)
  plain = Annals.new(seed)
  own = rulers(plain)
  borrowed = rng.sample(Set.of(own + stand_ins).keys(), rng.between(1, 7))
  given = borrowed.map(name => disguised(name, edit rng))
  annals = Annals.new(seed, given[1..], given[0])
  in_use = if plain.child() is not none { borrowed[..] } else { borrowed[1..] }
  called = rulers(annals)
  for at, name in called {
    expect not in_use.has(name) and (name != own[at]) == in_use.has(own[at])
    for other in 0..at { expect (name == called[other]) == (own[at] == own[other]) }
  }
}

test "Keepers and houses give way to the child just as they would to a hen" (seed: Int) {
  var rng = random.new(seed)
  plain = Annals.new(seed)
  at = rng.below(plain.chapters.size)
  candidates = styles(plain, at) + [plain.names.keepers[at].name] + plain.names.houses
  name = disguised(candidates[rng.below(candidates.size)], edit rng)
  hens = rng.sample(stand_ins, rng.between(0, 5))
  as_hen = if plain.child() is not none { hens + [name] } else { hens }
  expect rulers(Annals.new(seed, hens, name)) == rulers(Annals.new(seed, as_hen))
}

// Helpers for the tests above.

const stand_ins: List<Text> = ["Cecily", "Alys", "Hugh", "Anselm", "Arkle", "Bunce"]

type Numeral = Int where 1 <= it < 4000

// The ways to give a person's name to a hen without making it another name.
type Disguise = plain | small | capitals | numeral | small_numeral | large_numeral | figures

fn Disguise.of_name(self, name: Str) -> Text {
  match self {
    :plain => name
    :small => name.lower_ascii()
    :capitals => name.upper_ascii()
    :numeral => "{name} II"
    :small_numeral => "{name} xiv"
    :large_numeral => "{name} MCMXL"
    :figures => "{name} 2"
  }
}

fn disguised(name: Str, edit rng: random.Rng) -> Text {
  Disguise.all[rng.below(Disguise.all.size)].of_name(name)
}

// One letter is a capital and the rest are small, or the other way round.
fn mixed_case(capitals: Str, edit rng: random.Rng) -> Text {
  at = rng.below(capitals.size)
  small = capitals.lower_ascii()
  if rng.below(2) == 0 {
    "{small[..at]}{capitals[at..at + 1]}{small[at + 1..]}"
  } else {
    "{capitals[..at]}{small[at..at + 1]}{capitals[at + 1..]}"
  }
}

// As in "Mildred Snell" and "MILDRED THE TENDER".
fn styles(annals: Annals, reign: Int) -> List<Text> {
  house = annals.names.houses[annals.history.reigns[reign].house]
  title = annals.chapters[reign].heading.cut_text(" Keeper ").0
  ["{annals.names.keepers[reign].name} {house}", title]
}

// The names of the Keepers and the houses, without regnal numbers.
fn rulers(annals: Annals) -> List<Text> {
  annals.names.keepers.map(keeper => "{keeper.name.cut(' ').0}") + annals.names.houses
}

// The same, with the child's.
fn people(annals: Annals) -> List<Text> {
  var names = rulers(annals)
  if annals.child() is some(child) { names.push(child) }
  names
}

// What each life says of its bird's birth and pedigree.
import /src/register { BirdId, Register }
import /src/weather { Strain }
import ./reader { Annals, Life, Valley, says }

test "every birth and pedigree is told as the record has it" (seed: Int) { audit(Valley.new(seed)) }

// Cecily stands in for the Keeper Mildred.
test "a life calls the birds and the Keepers what the chronicle does" {
  valley = Valley.new(18, ["Mildred", "Old Meg", "Agnes II", "Horace", "Zoë", "Blanche"])
  expect valley.lives.any(life => says(life.birth, "under Cecily,"))
  audit(valley)
}

test "the pedigree of the hen who brought the snow back is the chronicle's" {
  valley = Valley.new(each(1, 20, 58))
  expect says(valley.annals.text, "it snowed")
  audit(valley)
}

fn audit(valley: Valley) {
  for life in valley.lives { audit_birth(valley.annals, life) }
  audit_return_of_snow(valley)
}

fn audit_birth(annals: Annals, life: Life) {
  book = annals.history.book
  bird = book.birds[life.id]
  if Int(life.id) < 7 {
    expect life.birth == "{life.name} was there in the beginning."
    return
  }

  egg = book.eggs.first_where(egg => egg.fate == :hatched(Int(life.id))) else panic("no egg")
  (opening, their) = if bird.sex == :hen { ("Her", "her") } else { ("His", "his") }
  (hers, his) = (egg.chick.traits.from_dam, egg.chick.traits.from_sire)
  expect life.birth
    == "{life.name} was hatched in {bird.born}, under {annals.keeper_in(bird.born)}, from an egg "
      + "laid in {egg.laid}. "
      + "{opening} {hers.name} came from {their} mother, {traced(annals, egg.dam, hers)}. "
      + "{opening} {his.name} came from {their} father, {traced(annals, egg.sire, his)}."
}

fn traced(annals: Annals, bird: BirdId, strain: Strain) -> Text {
  parent = giver(annals.history.book, bird, strain) else return annals.bird(bird)
  "{annals.bird(bird)}, who had it from {traced(annals, parent, strain)}"
}

// This goes by the years of their births, where the program goes by their places in the register.
fn giver(book: Register, id: BirdId, strain: Strain) -> BirdId? {
  bird = book.birds[id]
  egg = book.eggs[try bird.egg]
  if bird.traits.from_dam != strain { return egg.sire }
  if bird.traits.from_sire != strain { return egg.dam }
  if book.birds[egg.sire].born < book.birds[egg.dam].born { egg.sire } else { egg.dam }
}

// The chronicle gives one line of her snow, and her life gives both.
fn audit_return_of_snow(valley: Valley) {
  entry = valley.annals.entries().first_where(entry => entry.kind() == :snow_found) else return
  [life] = valley.lives.filter(life => entry.text.starts_with("an egg of {life.name}, a speckled"))
    else panic("one hen brought the snow back")
  (_, some(rest)) = entry.text.cut_text("She was the daughter of ") else panic("no pedigree")
  line = rest.cut_text(", who laid the first snow").0
    .replace(", daughter of ", ", who had it from ")
    .replace(", son of ", ", who had it from ")
  expect ["mother", "father"].any(
    parent => says(life.birth, "snow came from her {parent}, {line}.")
  )
}

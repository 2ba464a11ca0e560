// What the chronicle says of the snow: its loss, its return and its pedigree.
import /src/register { BirdId, Storm }
import /src/weather { Habit }
import /src/words
import ./reader { Annals, Entry, says, says_any }

test "the snow is lost and found as the record has it" (seed: Int) { audit(Annals.new(seed)) }

test "the snow's story is true when the snow misbehaves, or the child is very old" {
  (seed, phrase) = each(
    (100, "Some was carried to the grave"),
    (658, "who was ninety-six"),
    (387, "after ninety-one years it snowed"),
    (42, "eight months late"),
    (4, "dug her out"),
    (16, "It fell on Nether Sopping"),
    (35, "in her bedroom"),
    (0, "the same page twice"),
  )

  audit(Annals.saying(seed, phrase))
}

test "the first snow after the loss is its return, even if it misbehaves" {
  (seed, year, telling) = each(
    (20, 242, "was opened, and after eighty-eight years it snowed, some months late."),
    (66, 133, "it snowed, in the scullery."),
    (180, 155, "it snowed, on Nether Sopping."),
    (57, 91, "went off by itself, and after"),
  )

  annals = Annals.new(seed)
  [back] = returns_in(annals) else panic("the snow comes back once")
  expect back.year == year and back.text.contains(telling)
  audit(annals)
}

test "the snow's return is traced to the hen that the user named" {
  hens: List<Text> = ["A", "B", "C", "D", "E", "Blanche"]
  returns = List.filled_by(10, seed => returns_in(Annals.new(seed, hens))).join([])
  expect not returns.is_empty()
  expect returns.all(entry => entry.text.contains("of Blanche, who laid the first snow"))
}

// Both of Horace's parents were speckled, but his mother gave him her gale.
test "the pedigree follows the parent who passed the snow on" {
  expect returns_in(Annals.new(58))[0].text.contains("daughter of Horace, son of Xerxes,")
}

fn returns_in(annals: Annals) -> List<Entry> {
  annals.entries().filter(entry => entry.kind() == :snow_found)
}

const first_snow_hen = BirdId(5)

fn audit(annals: Annals) {
  entries = annals.entries()
  losses = entries.filter(entry => entry.kind() == :snow_lost)
  returns = returns_in(annals)
  relapses = entries.filter(entry => entry.kind() == :snow_lost_again)

  // The last egg, and all the snow that there has been since.
  snows = annals.history.book.storms.filter(storm => storm.weather == :snow)
  since = snows[(snows.find_where(storm => storm.occasion == :child) else snows.size)..]
  expect losses.map(entry => entry.year) == since.first_items(1).map(storm => storm.year)
  expect returns.map(entry => entry.year)
    == since.first_items(2)[losses.size..].map(storm => storm.year)
  if losses is [loss] { audit_loss(annals, loss, since[0]) }
  if returns is [back] {
    audit_return(annals, back, since[0], since[1])
    audit_witness(annals, losses[0], back, since[1])
  }

  again = since[min(2, since.size)..].filter(storm => storm.occasion == :child).first_items(1)
  if not (relapses.is_empty() and annals.may_be_abridged()) {
    expect relapses.map(entry => entry.year) == again.map(storm => storm.year)
  }
}

table signs_of_loss(habit: Habit) -> List<Text> {
  :steady or :brittle => ["until Thursday", "without a sound", "perfectly happy"]
  :tardy              => ["months late"]
  :violent            => ["dug her out"]
  :wandering          => ["fell on Nether Sopping"]
  :intrusive          => ["in her bedroom"]
}

fn audit_loss(annals: Annals, loss: Entry, lost: Storm) {
  expect says(loss.text, ". {annals.keeper_in(lost.year)} heard the council")
  expect says_any(loss.text, signs_of_loss(lost.habit))
}

fn audit_return(annals: Annals, back: Entry, lost: Storm, found: Storm) {
  hen = annals.history.book.eggs[found.egg].dam
  expect back.text.starts_with("an egg of {annals.bird(hen)}, a speckled hen")
  expect says(back.text, "was opened") == (found.occasion != :by_itself)
  expect says(back.text, "after {words.counted(found.year - lost.year, "year")} it snowed")
  expect says(back.text, "months late") == (found.habit == :tardy)
  expect says(back.text, "on Nether Sopping") == (found.habit == :wandering)
  expect says(back.text, "in the scullery") == (found.habit == :intrusive)

  (_, some(rest)) = back.text.cut_text("She was the ") else panic("no pedigree")
  (pedigree, some(_)) = rest.cut_text(", who laid the first snow") else panic("no founder")
  audit_pedigree(annals, hen, pedigree)
}

// Follows "daughter of Norman, son of Blanche" up the register, a parent at a time.
fn audit_pedigree(annals: Annals, hen: BirdId, pedigree: Str) {
  book = annals.history.book
  var bird = hen
  for link in pedigree.split_text(", ") {
    (relation, some(name)) = link.cut_text(" of ") else panic("not a link in a pedigree")
    expect relation == if book.birds[bird].sex == :hen { "daughter" } else { "son" }

    egg = book.eggs[book.birds[bird].egg else panic("a founder has no parents")]
    bird = [egg.dam, egg.sire].first_where(parent => annals.bird(parent) == name)
      else panic("{name} isn't a parent")
    gift = if bird == egg.dam { egg.chick.traits.from_dam } else { egg.chick.traits.from_sire }
    expect gift == :snow
    expect book.birds[bird].traits.carries(:snow)
  }

  expect bird == first_snow_hen
  expect book.eggs.first_where(egg => egg.weather == :snow)?.dam == bird
}

// The child is the same child, and has aged with the calendar.
fn audit_witness(annals: Annals, loss: Entry, back: Entry, found: Storm) {
  child = annals.child() else panic("no child")
  expect says(loss.text, " {child}, aged six,")
  age = 6 + back.year - loss.year
  expect says(back.text, "{child}, who was {words.number(age)},") == (age <= 96)
  expect says(back.text, "the grave of {child},") == (age > 96)
  expect says_any(back.text, ["went out in it", "It lay longest"])
    == (found.habit is not :wandering | :intrusive)
}

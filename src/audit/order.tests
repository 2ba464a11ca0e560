// The order of one year's entries, which mustn't make it seem that a snow egg was used twice.
import /src/harvest
import /src/history { History }
import ./reader { Annals, Entry, Kind, says }

test "no snow egg follows the last, and no other entry is out of place" (seed: Int) {
  audit(Annals.new(seed))
}

test "entries are in order when another snow egg was spent in the year of a loss" (start: i32) {
  set_time_limit(120s)
  var seed = Int(start)
  while not has_crowded_loss(History.new(seed)) { seed += 1 }
  audit(Annals.new(seed))
}

test "entries are in order when the year of the snow's loss has three" {
  audit(Annals.new(each(1366, 2471, 3952, 9842, 15085, 19646, 35362)))
}

// Two of each: snow that flooded the fields, was too little, was violent, and missed them.
test "entries are in order when a famine speaks of snow in the year of its loss" {
  audit(Annals.new(each(655, 10360, 3169, 12023, 2134, 1568, 6605, 34987)))
}

test "another snow egg of the same year is told before the last is cracked" {
  (seed, earlier, loss) = each(
    (119, "In 47 an egg of snow was hatched", "gone down. That same year there was one snow egg"),
    (20006, "Two years later the Keeper went without", "attention. That same year there was one"),
    (1332, "In 259 the fields were given two eggs of snow", "a body. That same year there was one"),
    (34987, "In 78 the snow of Edna,", "in a new way. That same year there was one snow egg"),
    (327, "In 197 an egg of snow was hatched", "an earlier age. That same year the last snow egg"),
  )

  text = Annals.new(seed).text
  expect says(text, earlier) and says(text, loss)
}

test "a famine that speaks only of the child's own egg follows the loss" {
  expect says(Annals.new(57).text, "the same page twice. That same year the fields were given")
}

// The year of a loss also hatched a very old snow egg, or had a famine and other snow.
fn has_crowded_loss(history: History) -> Bool {
  book = history.book
  book.storms.filter(storm => storm.occasion == :child).any(last => {
    snowfalls = book.storms_in(last.year).count(storm => storm.weather == :snow)
    hatched = book.birds.filter(bird => bird.born == last.year).filter_map(bird => bird.egg)
    hatched.any(egg => book.eggs[egg].weather == :snow and book.eggs[egg].laid <= last.year - 20)
      or (snowfalls > 1 and history.outcome_in(last.year).is_famine)
  })
}

fn is_loss(entry: Entry) -> Bool { entry.kind() is :snow_lost | :snow_lost_again }

table usual_place(kind: Kind) -> Int {
  :birth or :disproof                           => 0
  :snow_lost or :snow_found or :snow_lost_again => 1
  :last_founder                                 => 2
  :best_gamble                                  => 3
  :oldest_egg                                   => 4
  :ceremony                                     => 5
  :fallen_hoard or :famine                      => 6
}

fn audit(annals: Annals) {
  entries = annals.entries()
  var unmoved = List<Entry>()
  for at, entry in entries {
    if is_loss(entry) { audit_sequel(annals, entry, entries[at + 1..]) }

    may_have_moved = is_loss(entry)
      and entries.get(at - 1) is some(before)
      and before.year == entry.year
      and tells_of_other_snow(annals, before)
    if not may_have_moved { unmoved.push(entry) }
  }

  expect unmoved.map(entry => (entry.year, usual_place(entry.kind()))).is_sorted()
}

fn audit_sequel(annals: Annals, loss: Entry, later: [Entry]) {
  for entry in later {
    if entry.year == loss.year {
      expect not tells_of_other_snow(annals, entry)
    } else if entry.text.contains("snow") {
      expect annals.history.book.eggs.any(egg => {
        egg.weather == :snow and loss.year < egg.laid <= entry.year
      }) or is_new_snow_hen(annals, entry)
    }
  }
}

// This entry looks ahead, to all the eggs that its hen went on to lay.
fn is_new_snow_hen(annals: Annals, entry: Entry) -> Bool {
  entry.kind() == :best_gamble
    and not says(entry.text, "an egg of snow")
    and annals.history.book.birds.any(bird => bird.born == entry.year and bird.lays(:snow))
}

// Whether an entry in the year of a loss speaks of a snow egg that isn't the child's.
fn tells_of_other_snow(annals: Annals, entry: Entry) -> Bool {
  if not entry.text.contains("snow") { return false }
  if entry.kind() != :famine { return true }

  annals.storms_in(entry.year).any(storm => {
    fits = if says(entry.text, "were given") {
      harvest.reaches_fields(storm)
    } else if says(entry.text, "the snow of") {
      not harvest.reaches_fields(storm)
    } else if says(entry.text, "the temper of") {
      storm.habit == :violent
    } else {
      true
    }

    fits and storm.weather == :snow and storm.occasion != :child
  })
}

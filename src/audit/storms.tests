// What the chronicle says of a storm that comes into more than one entry.
import /src/weather { Habit, Weather }
import ./reader { Annals, Entry, says, says_any }

test "a storm that misses the fields is followed to one place at most" (seed: Int) {
  audit(Annals.new(seed))
}

// Late, straying and indoor weather that disproved a notice, and a snow that came back late.
test "a storm that's also blamed for a famine is followed to one place at most" {
  audit(Annals.new(each(69, 224, 258, 3250)))
}

// The one swelter that came indoors in 77 disproved its notice, and caused a famine.
test "a storm that's stuck in the dairy doesn't spend the summer in the school" {
  annals = Annals.saying(299, "got into the dairy, and could not be coaxed out")
  expect annals.storms_in(77).count(storm => storm.habit == :intrusive) == 1
  expect says(annals.text, "the swelter of Philippa III, on which all depended, stayed indoors.")
}

// The words that say where such a storm went, or when it came.
table whereabouts(habit: Habit) -> List<Text> {
  :tardy                          => ["November", "the carols", "came at Christmas", "months late", "after the harvest", "overslept", "until Advent"]
  :wandering                      => ["over the hill", "coast road", "a pedlar", "on Nether Sopping", "see the sea", "emigrated"]
  :intrusive                      => ["bedroom", "evensong", "the dairy", "the scullery", "the kitchen", "the cellar", "the school"]
  :steady or :violent or :brittle => []
}

fn is_about(entry: Entry, weather: Weather) -> Bool {
  says(entry.text, "the {weather.noun} of")
    or (weather == :snow and entry.kind() is :snow_lost | :snow_found)
}

// No year has more such accounts than it had storms to give them of.
fn audit(annals: Annals) {
  entries = annals.entries()
  for habit in Habit.all {
    accounts = entries.filter(entry => says_any(entry.text, whereabouts(habit)))
    for account in accounts {
      for weather in Weather.all.filter(weather => is_about(account, weather)) {
        told = accounts.count(entry => entry.year == account.year and is_about(entry, weather))
        storms = annals.storms_in(account.year)
        expect told <= storms.count(storm => storm.weather == weather and storm.habit == habit)
      }
    }
  }
}

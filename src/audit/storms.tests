// What the chronicle says of a storm that comes into more than one entry.
import ./reader { Annals, says }

// The one swelter that came indoors in 77 disproved its notice, and caused a famine.
test "a storm that's stuck in the dairy doesn't spend the summer in the school" {
  annals = Annals.saying(299, "got into the dairy, and could not be coaxed out")
  expect annals.storms_in(77).count(storm => storm.habit == :intrusive) == 1
  expect says(annals.text, "the swelter of Philippa III, on which all depended, stayed indoors.")
}

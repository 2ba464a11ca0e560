// Which hen's egg a famine is blamed on. The chronicle and the lives both ask here.
import /src/harvest { Blight }
import /src/history { History }
import /src/register { Storm }

// One for each famine that's blamed on a hen, in order of year.
pub fn culprits(history: History) -> List<Storm> {
  List.filled_by(history.outcomes.size, at => culprit(history, at + 1)).filter_map(found => found)
}

// The storm whose hen is named in the account of this year's famine: the first that had what the
// fields lacked and missed them, or the first that had her temper.
pub fn culprit(history: History, year: Int) -> Storm? {
  // No hen is blamed for a year that fed the valley, for the shelf, or for an egg that behaved.
  claim if result is some(storm) {
    history.book.storms.has(storm)
      and storm.year == year
      and history.outcome_in(year).is_famine
      and storm.habit is not :steady | :brittle
      and every other in history.book.storms { other.year != year or other.occasion != :shelf_fell }
  }

  claim if result is some(storm) { is_at_fault(storm, history.outcome_in(year).harvest.blight) }

  // Nor is a famine left unblamed if an egg was at fault.
  claim if result is none and history.outcome_in(year).is_famine {
    (every storm in history.book.storms {
      storm.year != year or not is_at_fault(storm, history.outcome_in(year).harvest.blight)
    }) or any storm in history.book.storms { storm.year == year and storm.occasion == :shelf_fell }
  }

  outcome = history.outcome_in(year)
  if not outcome.is_famine { return none }
  storms = history.book.storms_in(year)
  if storms.any(storm => storm.occasion == :shelf_fell) { return none }

  blight = outcome.harvest.blight else panic("every famine has a blight")
  storms.first_where(storm => match blight {
    :drought => storm.weather.water > 0 and not harvest.reaches_fields(storm)
    :gloom => storm.weather.warmth > 0 and not harvest.reaches_fields(storm)
    :flattening => storm.habit == :violent
    :flood => false
  })
}

// The claims' own account of an egg's fault, which the code doesn't share.
spec fn is_at_fault(storm: Storm, blight: Blight?) -> Bool {
  match storm.habit {
    :violent => blight == :flattening
    :tardy | :wandering | :intrusive => (blight == :drought and storm.weather.water > 0)
      or (blight == :gloom and storm.weather.warmth > 0)
    :steady | :brittle => false
  }
}

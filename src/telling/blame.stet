// Which hen's egg a famine is blamed on. The chronicle and the lives both ask here.
import /src/harvest
import /src/history { History }
import /src/register { Storm }

// One for each famine that's blamed on a hen, in order of year.
pub fn culprits(history: History) -> List<Storm> {
  List.filled_by(history.outcomes.size, at => culprit(history, at + 1)).filter_map(found => found)
}

// The storm whose hen is named in the account of this year's famine: the first that had what the
// fields lacked and missed them, or the first that had her temper.
pub fn culprit(history: History, year: Int) -> Storm? {
  outcome = history.outcome_in(year)
  if not outcome.is_famine { return none }
  storms = history.book.storms_in(year)
  if storms.any(storm => storm.occasion == :shelf_fell) { return none }

  blight = outcome.harvest.blight else panic("every famine has a blight")
  storms.first_where(storm => match blight {
    :drought => storm.weather.water > 0 and not harvest.reaches_fields(storm)
    :gloom => storm.weather.warmth > 0 and not harvest.reaches_fields(storm)
    :flattening => storm.habit == :violent
    :flood => false
  })
}

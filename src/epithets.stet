// What each Keeper is remembered as.
import ./harvest { Blight }
import ./history { History, Reign }

// One for each reign.
pub fn award(history: History) -> List<Text> {
  var awarded = List<Text>()
  for reign in history.reigns {
    epithet =
      earned_in(history, reign).first_where(earned => not awarded.has(earned)) else "Similar"
    awarded.push(epithet)
  }

  awarded
}

// Every epithet that a Keeper has earned, with the most memorable first.
fn earned_in(history: History, reign: Reign) -> List<Text> {
  storms = history.book.storms.filter(storm => reign.includes(storm.year))
  var earned = List<Text>()
  if storms.any(storm => storm.occasion == :shelf_fell) { earned += ["Deaf", "Startled"] }
  if storms.any(storm => storm.occasion == :child) { earned += ["Tender", "Persuadable"] }
  if reign.ending == :overthrown and history.outcome_in(reign.last).harvest.blight is some(blight) {
    earned += for_ruin(blight)
  }

  if reign.last - reign.first < 8 {
    earned.push(if reign.ending == :reigning { "Recent" } else { "Brief" })
  }

  if history.famine_count(reign) == 0 { earned.push("Well-Fed") }
  earned + match reign.temper {
    :cautious => ["Unhurried", "Retentive", "Prepared"]
    :curious => ["Matchmaker", "Improver", "Inquisitive"]
    :lavish => ["Magnificent", "Expensive", "Overdressed"]
    :fond => ["Mild", "Henpecked", "Broody"]
  }
}

table for_ruin(blight: Blight) -> List<Text> {
  :drought    => ["Dry", "Dusty"]
  :gloom      => ["Dim", "Overcast"]
  :flood      => ["Submerged", "Damp"]
  :flattening => ["Leveller", "Windswept"]
}

// The order in which the chronicle tells its entries.
import /src/register { Register }
import ./passage { Passage }

// By year, and then by subject. Only the breeds can have two entries on one subject in a year, and
// those stay as they come, with the elder breed's first.
pub fn arranged(book: Register, entries: [Passage]) -> List<Passage> {
  claim result.size == entries.size and every entry in entries { result.has(entry) }

  entries.sorted_by(entry => {
    is_loss = entry.subject == :snow_lost
    place = if is_loss { place_of_loss(book, entries, entry) } else { Int(entry.subject) }
    (entry.year, place, is_loss)
  })
}

// The child's egg is the last only once the year's other snow eggs are gone. So a loss shares the
// place of the last entry that tells of one, and is sorted just after it.
fn place_of_loss(book: Register, entries: [Passage], loss: Passage) -> Int {
  var place = Int(loss.subject)
  for entry in entries {
    if entry.year == loss.year
        and entry.eggs.any(egg => book.eggs[egg].weather == :snow and not loss.eggs.has(egg)) {
      place = max(place, Int(entry.subject))
    }
  }

  place
}

import /src/page { Block }
import /src/register { EggId }
import /src/words

// When there isn't room for everything, the later of these are left out first.
pub type Importance = essential | great | notable | minor

// The entries of one year are told in this order, except that order.stet may delay a loss.
pub type Subject =
  | breed
  | snow_lost
  | snow_found
  | last_founder
  | best_gamble
  | oldest_egg
  | ceremony
  | calamity

// One dated entry. Its text follows a date such as "In 45", and `after` follows its paragraph.
pub data Passage {
  year: Int,
  subject: Subject,
  importance: Importance,
  text: Text,
  eggs: List<EggId>,  // Those whose cracking or hatching it tells of.
  after: List<Block> = [],
}

// Lays out passages that are in order of year.
pub fn dated(passages: [Passage]) -> List<Block> {
  var blocks = List<Block>(), previous: Int? = none
  for passage in passages {
    blocks.push(:paragraph("{date(passage.year, previous)} {passage.text}"))
    blocks += passage.after
    previous = passage.year
  }

  blocks
}

fn date(year: Int, previous: Int?) -> Text {
  in_full = if year < 10 { "In the year {year}" } else { "In {year}" }
  gap = year - (previous else return in_full)
  match gap {
    0 => "That same year"
    1 => "The next year"
    2..=4 => "{words.capitalized(words.number(gap))} years later"
    else => in_full
  }
}

expect date(9, none) == "In the year 9" and date(10, 5) == "In 10"
expect date(9, 9) == "That same year" and date(9, 6) == "Three years later"

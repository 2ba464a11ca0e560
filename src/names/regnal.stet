// Regnal numbers, which tell apart birds or Keepers of one name.
import /src/words
import ./likeness

// Gives a name the next free regnal number, if it has been used before.
pub fn numbered(name: Str, edit taken: Set<Text>) -> Text {
  (stem, first) = regnal_parts(name)
  var full = "{name}", number = first
  while taken.has(likeness.key(full)) {
    number += 1
    full = "{stem} {words.roman(number)}"
  }

  taken.add(likeness.key(full))
  full
}

// "Elizabeth II" is the second Elizabeth. A name that doesn't end in I to XX is the first of its
// kind.
fn regnal_parts(name: Str) -> (Str, Int) {
  (stem, some(numeral)) = name.cut_last(' ') else return (name, 1)
  if words.from_roman(numeral) is some(number) and number <= 20 {
    (stem, number)
  } else {
    (name, 1)
  }
}

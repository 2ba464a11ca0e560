// When two names are the same. There are two senses, and the difference is meant.
//
// Birds are told apart by their numerals, so two birds have the same name only if their `key`s are
// equal: Peg and Peg II are two hens. But a numeral wouldn't tell a listener a person from a hen,
// so wherever one of the two is a person or a house, their names mustn't even `clash`.
import unicode
import /src/words

// A name without its case.
pub fn key(name: Str) -> Text { unicode.name_key(name) }

// Case decides what's a numeral, so "MEI LI" and "Mei Li" match only when they're compared whole.
pub fn clash(one: Str, other: Str) -> Bool {
  key(without_numerals(one)) == key(without_numerals(other)) or key(one) == key(other)
}

// A name as it's printed, however its spaces were typed.
pub fn tidied(name: Str) -> Text { unicode.words(name).join(" ") }

fn without_numerals(name: Str) -> Text {
  parts = name.words().list()
  (parts[..1] + parts[1..].filter(word => not is_numeral(word))).join(" ")
}

// "II", "ii" and "2" are numerals, but a word of mixed case, such as "Liv", is a name.
fn is_numeral(word: Str) -> Bool {
  capitals = word.upper_ascii()
  if word != capitals and word != word.lower_ascii() { return false }
  words.from_roman(capitals) is not none or word.bytes.all(byte => byte.is_digit())
}

expect key("PEG") == key("Peg") and key("Peg II") != key("Peg") and clash("Peg II", "peg")
expect clash("MEI LI", "Mei") and clash("MEI LI", "Mei Li")
expect not clash("Mei Li", "Mei") and not clash("MEI LI", "Mei Li II")

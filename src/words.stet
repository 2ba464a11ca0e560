// Numbers and lists as a person would read them aloud.

const units: List<Text> = [
  "no", "one", "two", "three", "four", "five", "six", "seven", "eight", "nine", "ten", "eleven",
  "twelve", "thirteen", "fourteen", "fifteen", "sixteen", "seventeen", "eighteen", "nineteen",
]

const tens: List<Text> = [
  "twenty", "thirty", "forty", "fifty", "sixty", "seventy", "eighty", "ninety",
]

// Zero is "no", as in "no eggs". From a hundred up, figures are easier to read.
pub fn number(n: Int) -> Text {
  require n >= 0

  if n < 20 { return units[n] }
  if n >= 100 { return n.with_commas() }
  if n % 10 == 0 { tens[n / 10 - 2] } else { "{tens[n / 10 - 2]}-{units[n % 10]}" }
}

pub fn counted(n: Int, noun: Str) -> Text {
  if n == 1 { "one {noun}" } else { "{number(n)} {noun}s" }
}

const numerals: List<(Int, Text)> = [
  (1000, "M"),
  (900, "CM"),
  (500, "D"),
  (400, "CD"),
  (100, "C"),
  (90, "XC"),
  (50, "L"),
  (40, "XL"),
  (10, "X"),
  (9, "IX"),
  (5, "V"),
  (4, "IV"),
  (1, "I"),
]

pub fn roman(n: Int) -> Text {
  require 1 <= n < 4000

  var text = "", left = n
  for (value, letters) in numerals {
    text.add(letters.repeat(left / value))
    left %= value
  }

  text
}

// Reads only what `roman` writes, so not "iv" or "IIII".
pub fn from_roman(text: Str) -> Int? {
  var n = 0, rest = text
  for (value, letters) in numerals {
    while rest.strip_prefix(letters) is some(after) {
      n += value
      rest = after
    }
  }

  if 1 <= n < 4000 and roman(n) == text { n } else { none }
}

pub fn listed(items: [Text]) -> Text {
  if items.size < 2 { return items.join("") }
  "{items[..items.size - 1].join(", ")} and {items[items.size - 1]}"
}

// For the program's own words, which begin with an ASCII letter.
pub fn capitalized(text: Str) -> Text { text[..1].upper_ascii() + text[1..] }

expect [0, 19, 20, 99, 1204].map(n => number(n))
  == ["no", "nineteen", "twenty", "ninety-nine", "1,204"]

expect [0, 1, 2].map(n => counted(n, "egg")) == ["no eggs", "one egg", "two eggs"]
expect [1, 4, 19, 48, 399].map(n => roman(n)) == ["I", "IV", "XIX", "XLVIII", "CCCXCIX"]
expect every n in 1..4000 { from_roman(roman(n)) == n }
expect ["", "iv", "IIII", "VX", "MMMM", "MILD"].all(text => from_roman(text) is none)
expect listed(["fog"]) == "fog" and listed(["fog", "dew", "hail"]) == "fog, dew and hail"
expect capitalized("hot wind") == "Hot wind"

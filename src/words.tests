// The tests in audit/ spell their numbers with this module, so these read the spellings back.

const small = "no one two three four five six seven eight nine ten eleven twelve thirteen fourteen "
  + "fifteen sixteen seventeen eighteen nineteen"

table value_of_tens(word: Str) -> Int? {
  "twenty"  => 20
  "thirty"  => 30
  "forty"   => 40
  "fifty"   => 50
  "sixty"   => 60
  "seventy" => 70
  "eighty"  => 80
  "ninety"  => 90
  else      => none
}

fn value_of(word: Str) -> Int {
  value_of_tens(word)
    else small.words().list().find(word)
    else word.replace(",", "").to_int()
    else panic("{word} isn't a number")
}

test "every number reads back as itself" {
  for n in 0..3000 {
    expect number(n).split('-').map(word => value_of(word)).sum() == n
  }
}

test "every numeral reads back as itself" {
  for n in 1..400 {
    values = roman(n).bytes.map(letter => [1, 5, 10, 50, 100]["IVXLC".find(letter) else 5])
    var total = 0
    for at, value in values {
      total += if values.get(at + 1) is some(next) and next > value { -value } else { value }
    }

    expect total == n
  }
}

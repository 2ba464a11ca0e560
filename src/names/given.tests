test "a name may have six words and 60 code points, however it's spaced or encoded" {
  word_count = each(1, 6, 7)
  length = each(13, 60, 61)
  letter = each("a", "é", "雨", "🐔", "\u{301}")
  gap = each(" ", "   ", "\u{a0}")
  parts = List.filled(word_count - 1, "x") + ["x" + letter.repeat(length - 2 * word_count + 1)]
  name = "{gap}{parts.join(gap)}{gap}"
  if word_count <= 6 and length <= 60 {
    expect Given.new(["Dot", name]).hens == ["Dot", parts.join(" ")]
    expect Given.new([], name).child == parts.join(" ")
  } else {
    expect Given.new(["Dot", name]) fails :flawed(:hen, :too_long)
    expect Given.new([], name) fails :flawed(:child, :too_long)
  }
}

expect Given.new(["  Old   Meg "]).hens == ["Old Meg"]
expect Given.new(["a", "b", "c", "d", "e", "f"]).hens.size == 6
expect Given.new(["a", "b", "c", "d", "e", "f", "g"]) fails :too_many_hens
expect Given.new([" "]) fails :flawed(:hen, :blank)
expect Given.new(["a\u{1b}[2J"]) fails :flawed(:hen, :unprintable)
expect Given.new(["Zoë", "ZOË "]) fails :repeated_hen

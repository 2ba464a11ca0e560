test "a notice is boxed, with its title centered and its body wrapped" {
  notice: Block =
    :notice(["THE HENS"], ["Lays a fine soft rain, suitable for barley and funerals."])
  expect word_count([notice]) == 12
  expect render([notice]).lines().map(line => line.trim()) == [
    "+----------------------------------------------------+",
    "|                      THE HENS                      |",
    "|                                                    |",
    "|  Lays a fine soft rain, suitable for barley and    |",
    "|  funerals.                                         |",
    "+----------------------------------------------------+",
  ]
}

// A remark that's left out leaves spare spaces behind.
expect render([:paragraph(" One.  Two. "), :paragraph("Three.")]) == "One. Two.\n\nThree.\n"

test "lines are wrapped by their width on screen" {
  lines = render([:paragraph("小雨 ".repeat(15))])
  expect lines.lines().map(line => unicode.display_width(line)) == [69, 4]
}

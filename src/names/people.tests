import /src/names { Names }

test "the stand-ins don't run out, even if some of them are given" {
  (own, spares) = each(
    (women, spare_women),
    (men, spare_men),
    (surnames, spare_surnames),
    (children.join(" "), spare_children),
  )

  count = each(1..=6)
  given = (own.words().list()[..count] + spares.words().list()[..6 - count]).map(name => "{name}")
  names = Names.new(History.new(5820), 5820, Given.new(given))
  people = names.keepers.map(keeper => keeper.name) + names.houses + [names.child("Tib")]
  expect not people.any(name => given.has(name))
  expect Set.of(people).size == people.size
}

test "the stand-ins don't run out when the child has a seventh name of the same kind" {
  history = History.new(5820)
  plain = Names.new(history, 5820, Given.new())
  (own, spares) = each(
    (plain.keepers.filter(keeper => keeper.is_woman).map(keeper => keeper.name), spare_women),
    (plain.keepers.filter(keeper => not keeper.is_woman).map(keeper => keeper.name), spare_men),
    (plain.houses, spare_surnames),
  )

  count = each(1..=min(own.size, 7))
  var given = own[..count] + spares.words().map(name => "{name}")[..7 - count]
  child = given.remove(each(0, 6))
  names = Names.new(history, 5820, Given.new(given, child))
  people = names.keepers.map(keeper => keeper.name) + names.houses
  expect not people.any(name => given.has(name) or name == child)
  expect Set.of(people).size == people.size
}

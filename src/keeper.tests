// The founders, with one egg on the shelf from each of these hens.
fn valley_with(layers: [Strain]) -> (Register, Flock) {
  var rng = random.new(1)
  var book = Register.new(flock.founders(edit rng))
  for strain in layers {
    dam = flock.first_hens.find(strain) else panic("every strain has a founder")
    _ = book.lay(BirdId(dam), BirdId(flock.first_hens.size), 1, edit rng)
  }

  (book, Flock.new(book, edit rng))
}

test "the fields get rain and sun, and more of them when the granary is low" {
  (book, _) = valley_with([:snow, :thunder, :drizzle, :drizzle, :sun, :sun])
  expect choose_for_fields(:fond, book, 4) == [EggId(4), EggId(2)]
  expect choose_for_fields(:fond, book, 0) == [EggId(4), EggId(5), EggId(2), EggId(3)]
}

test "a cautious house hoards the thunder that a lavish one spends" {
  (book, _) = valley_with(List.filled(40, Strain.thunder))
  expect choose_for_ceremony(:cautious, book, 1) is none
  expect choose_for_ceremony(:lavish, book, 1) is not none
}

test "an empty shelf leaves nothing to choose" (temper: Temper, seed: Int) {
  (book, birds) = valley_with([])
  var rng = random.new(seed)
  expect choose_to_hatch(temper, book, birds, edit rng) is none
  expect choose_for_fields(temper, book, 0).is_empty()
  expect choose_for_ceremony(temper, book, 1) is none
}

test "a snow egg isn't the last while its hen lives" {
  (book, birds) = valley_with([:snow])
  expect last_snow_egg(book, birds) is none
}

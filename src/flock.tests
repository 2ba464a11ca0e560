test "only the indispensable outlive their time" (seed: Int) {
  var rng = random.new(seed)
  book = Register.new(founders(edit rng))
  var flock = Flock.new(book, edit rng)

  expect flock.bury(book, 1).is_empty()
  expect flock.bury(book, 1000).size == 4
  expect flock.living(book, bird => bird.sex == :cock).size == 1
  expect Need.all.all(need => flock.supply(book, need) > 0)
}

test "only living hens lay" (seed: Int) {
  var rng = random.new(seed)
  var book = Register.new(founders(edit rng))
  var flock = Flock.new(book, edit rng)
  dead = flock.bury(book, 100)
  sires = flock.living(book, bird => bird.sex == :cock)
  for year in 101..150 { flock.lay(edit book, sires, false, year, edit rng) }

  expect not book.eggs.is_empty()
  expect book.eggs.all(egg => not dead.has(egg.dam))
}

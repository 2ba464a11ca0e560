import sim
import tasks

const hen = BirdId(0)
const cock = BirdId(1)

fn pair(dam: Strain, sire: Strain) -> Register {
  Register.new([
    Chick { sex: :hen, traits: Traits { from_dam: dam, from_sire: dam, habit: :steady } },
    Chick { sex: :cock, traits: Traits { from_dam: sire, from_sire: sire, habit: :tardy } },
  ])
}

test "an egg holds its mother's weather, and a chick of both parents" (seed: Int) {
  var register = pair(:drizzle, :gale), rng = random.new(seed)
  first = register.lay(hen, cock, 1, edit rng)
  second = register.lay(hen, cock, 1, edit rng)
  third = register.lay(hen, cock, 2, edit rng)

  register.crack(first, 3, :fields)
  chick = register.hatch(second, 3)

  expect register.storms_in(3).map(storm => storm.weather) == [:drizzle]
  expect register.storms_in(1).is_empty()
  expect register.birds[chick].traits.weather() == :sideways_rain
  expect register.shelved(_ => true) == [third]
}

fn spend(edit register: Register, egg: EggId, is_hatched: Bool) {
  if is_hatched { _ = register.hatch(egg, 1) } else { register.crack(egg, 1, :fields) }
}

test "a spent egg can be neither cracked nor hatched" (first: Bool, second: Bool) {
  sim.allow_panics(1)
  expect tasks.isolated(() => {
    var register = pair(:snow, :sun), rng = random.new(1)
    egg = register.lay(hen, cock, 1, edit rng)
    spend(edit register, egg, first)
    spend(edit register, egg, second)
  }) fails tasks.StopReport { .. }
}

import random
import ./register { BirdId, Chick, Register }
import ./weather { Habit, Traits }

expect reap(Exposure { water: 2, warmth: 3, harm: 2 }) == Harvest { sheaves: 2 }
expect reap(Exposure { water: 9, warmth: 9 }) == Harvest { sheaves: 4 }
expect reap(Exposure {}) == Harvest { sheaves: 0, blight: :drought }
expect reap(Exposure { water: 2, warmth: 1 }) == Harvest { sheaves: 1, blight: :gloom }
expect reap(Exposure { water: 6, warmth: 2 }) == Harvest { sheaves: 1, blight: :flood }

expect reap(Exposure { water: 2, warmth: 2, harm: 3 })
  == Harvest { sheaves: 1, blight: :flattening }

test "stores carry the valley through a bad year, unless the granary is wrecked" {
  expect outcome(3, Exposure {}) is Outcome { stores: 1, is_famine: false, .. }
  expect outcome(1, Exposure {}).is_famine
  expect not outcome(4, Exposure { harm: 11 }).is_famine
  expect outcome(4, Exposure { harm: 12 }).is_famine
}

test "a Keeper falls at the second famine after the years of grace, or with the granary" {
  fed = outcome(4, Exposure {})
  starved = outcome(0, Exposure {})
  grace = List.filled(years_of_grace, starved)

  expect not is_overthrown(grace + [starved])
  expect is_overthrown(grace + [starved, fed, starved])
  expect is_overthrown([outcome(4, Exposure { harm: 12 })])
}

test "an egg's habit changes what the fields get" {
  habit = each(Habit.all)
  traits = Traits { from_dam: :drizzle, from_sire: :drizzle, habit }
  var book = Register.new([Chick { sex: :hen, traits }, Chick { sex: :cock, traits }])
  var rng = random.new(1)
  for _ in 0..100 { _ = book.lay(BirdId(0), BirdId(1), 1, edit rng) }
  book.crack(book.shelved(egg => egg.habit == habit)[0], 1, :fields)

  expect exposure_to(book.storms) == match habit {
    :steady | :brittle => Exposure { water: 2 }
    :violent => Exposure { water: 2, harm: 3 }
    :tardy | :wandering | :intrusive => Exposure {}
  }
}

test "the reigns cover three centuries, with no gap or overlap" (seed: Int) {
  history = History.new(seed)
  var next = 1
  for reign in history.reigns {
    expect reign.first == next and reign.first <= reign.last
    next = reign.last + 1
  }

  expect next == 301 and history.outcomes.size == 300
}

test "eggs are laid by the living, and spent only once they're laid" (seed: Int) {
  history = History.new(seed)
  book = history.book
  for egg in book.eggs {
    for parent in [egg.dam, egg.sire] {
      expect book.birds[parent].born < egg.laid <= (history.deaths.get(parent) else 300)
    }
  }

  for storm in book.storms { expect book.eggs[storm.egg].laid <= storm.year <= 300 }
  for bird in book.birds {
    if bird.egg is some(egg) { expect book.eggs[egg].laid <= bird.born }
  }
}

test "the storms alone account for every harvest, famine and overthrow" (seed: Int) {
  history = History.new(seed)
  var stores = first_stores
  for reign in history.reigns {
    var blamed = 0
    for year in reign.first..=reign.last {
      storms = history.book.storms.filter(storm => storm.year == year)
      outcome = harvest.outcome(stores, harvest.exposure_to(storms))
      expect history.outcome_in(year) == outcome
      stores = outcome.stores

      if outcome.is_famine and year >= reign.first + 10 { blamed += 1 }
      falls = outcome.is_famine and (blamed == 2 or outcome.is_granary_wrecked)
      expect falls == (year == reign.last and reign.ending == :overthrown)
    }
  }
}

test "the egg that pleases a child really is the last" (seed: Int) {
  history = History.new(seed)
  book = history.book
  for spent in book.storms.filter(storm => storm.occasion == :child) {
    expect spent.weather == :snow
    for egg in book.eggs.filter(egg => egg.weather == :snow and egg.laid <= spent.year) {
      expect history.deaths[egg.dam] < spent.year
      expect match egg.fate {
        :shelved => false
        :cracked(storm) => book.storms[storm].year <= spent.year
        :hatched(bird) => book.birds[bird].born <= spent.year
      }
    }
  }
}

fn has_snow_returned(history: History) -> Bool {
  storms = history.book.storms
  lost = storms.find_where(storm => storm.occasion == :child) else return false
  storms[lost + 1..].any(storm => storm.weather == :snow)
}

// Nothing is scripted, so a change to the odds could quietly make every valley dull, or doomed.
test "great events are common but not certain, and famine is rare" {
  valleys = List.filled_by(60, seed => History.new(seed))

  expect 15 <= valleys.count(has_snow_returned) <= 50
  expect valleys.count(one => one.book.storms.any(storm => storm.occasion == :shelf_fell)) >= 40
  expect 60 <= valleys.sum(one => one.reigns.count(reign => reign.ending == :overthrown)) <= 240
  expect valleys.sum(one => one.outcomes.count(year => year.is_famine)) <= 60 * 15
}

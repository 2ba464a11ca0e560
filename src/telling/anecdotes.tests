test "each ceremony was held in that year, with that weather" (seed: Int) {
  told = Story.new(seed, [])
  for entry in ceremonies(told) {
    expect told.history.book.storms_in(entry.year).any(storm => {
      storm.occasion is :ceremony(ceremony)
        and entry.text.contains("of {storm.weather.noun} was cracked {purpose(ceremony)}")
    })
  }
}

test "no first hen outlives the one who's called the last" (seed: Int) {
  told = Story.new(seed, [])
  entry = last_founder(told) else return
  for at in 0..6 { expect told.history.deaths[BirdId(at)] <= entry.year }
}

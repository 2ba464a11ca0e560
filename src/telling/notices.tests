import /src/weather { Weather }

test "a notice is contradicted only by a storm of its own breed, in a later year" (seed: Int) {
  told = Story.new(seed, [])
  all = passages(told)
  for verdict in all.filter(entry => entry.text.contains("says the notice")) {
    promise = Promise.all.first_where(one => verdict.text.contains("\"{one.word},\""))
      else panic("no promise")
    weather = Weather.all.first_where(one => verdict.text.contains("the {one.noun} of the"))
      else panic("no breed")

    expect told.history.book.storms_in(verdict.year).any(storm => {
      storm.weather == weather and storm.habit == promise.broken_by
    })

    expect all.any(entry => {
      box = page.render(entry.after)
      entry.year < verdict.year
        and box.contains("Lays {weather.noun}.")
        and box.contains("HABIT: {promise.word}.")
    })
  }
}

test "promises are often disproved, but not always" {
  all = List.filled_by(30, seed => passages(Story.new(seed))).join([])
  notices = all.count(entry => entry.importance == :essential)
  expect notices / 3 < all.size - notices < notices
}

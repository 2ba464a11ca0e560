import /src/weather { Weather }
import /src/words

test "a calamity is told as it happened, and every overthrow has one" (seed: Int) {
  told = Story.new(seed, [])
  book = told.history.book
  var speaker = Voice.new(seed)
  all = passages(told, edit speaker)

  for Passage { year, text, .. } in all {
    outcome = told.history.outcome_in(year)
    if text.contains("high shelf") {
      expect text.contains("nor was the granary") == outcome.is_granary_wrecked
      for weather in Weather.all {
        count = book.storms_in(year)
          .count(storm => storm.weather == weather and storm.occasion == :shelf_fell)
        plain = text.replace(" eggs of", " of").replace(" egg of", " of")
        expect plain.contains(" {words.number(count)} of {weather.noun}") == (count > 0)
      }
    } else {
      expect outcome.is_famine
      for blight in Blight.all {
        expect ruins(blight).any(wording => text.contains(wording))
          == (outcome.harvest.blight == blight)
      }

      if text.contains("cockerel") {
        expect book.birds.any(bird => bird.born == year and bird.sex == :cock)
      }
    }
  }

  for reign in told.history.reigns.filter(reign => reign.ending == :overthrown) {
    expect all.any(entry => entry.year == reign.last)
  }
}

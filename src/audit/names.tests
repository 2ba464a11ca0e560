// That a listener can tell every bird from every person.
import ./reader { Annals, says }

test "a Keeper who would share a hen's name takes a stand-in" {
  text = Annals.new(18, ["Mildred"]).text
  for phrase in [
    "In 87 died Mildred,",
    "CECILY THE TENDER",
    "Cecily Snell was elected",
    "Cecily heard the council's",
    "Cecily died in 122",
  ] {
    expect says(text, phrase)
  }
}

test "so does a child" {
  text = Annals.new(8, ["Posy"]).text
  expect says(text, "Posy laid drizzle") and says(text, "The miller's daughter Nan, aged six,")
  expect says(text, "Nan, who was thirty-four,")
}

test "so do a man and a house" {
  text = Annals.new(3, ["Thrupp", "Osric"]).text
  expect says(text, "Thrupp laid drizzle, Osric sunshine,") and says(text, "HUGH THE DEAF")
  expect says(text, "Bertha Arkle seized the Spoon") and says(text, "The Arkles were people")
}

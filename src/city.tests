import ./helpers { change, form }

const docks = 0
const market = 1
const hill = 2

fn rivertown() -> City {
  words =
    ["pata", "pada", "kiti"].map(spelling => Word { meaning: spelling, original: form(spelling) })
  City(words, ["Docks", "Market", "Hill"])
}

fn City.says(self, place: Place) -> Text {
  @speech(place).map(said => sounds.spell(said)).join(" ")
}

test "a launch changes its own neighborhood at once, and no other" {
  var city = rivertown()
  expect city.launch(docks, change("t", "softer")) == 0
  expect city.says(docks) == "pada pada kidi"
  expect city.says(market) == "pata pada kiti"
}

test "a neighborhood's changes apply in the order that it adopted them" {
  var city = rivertown()
  for step in [change("t", "d"), change("d", "r")] { _ = city.launch(market, step) }
  for step in [change("d", "r"), change("t", "d")] { _ = city.launch(hill, step) }
  expect city.says(market) == "para para kiri"
  expect city.says(hill) == "pada para kidi"
}

test "words that sound alike are listed once, in the order of the word list" {
  expect sound_alikes(["ta", "ka", "pa", "ka", "ta", "ta"].map(spelling => form(spelling)))
    == [[0, 4, 5], [1, 3]]
  expect sound_alikes(rivertown().speech(docks)).is_empty()
  expect sound_alikes([]).is_empty()
}

test "a city doesn't continue one whose history it has lost or changed" {
  var first = rivertown(), second = rivertown()
  _ = first.launch(docks, change("t", "d"))
  _ = second.launch(docks, change("t", "s"))
  expect first.continues(rivertown()) and first.continues(first)
  expect not rivertown().continues(first) and not second.continues(first)
}

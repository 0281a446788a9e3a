import ./city { Word }
import ./helpers { change, form }

fn rivertown() -> Game {
  town = City([Word { meaning: "river", original: form("pata") }], ["Docks", "Hill"], Map())
  Game { teacher: "tess", title: "Rivertown", code: "C", launches_each: 2, city: town }
}

test "a player launches once in a generation, until their launches are used" {
  var game = rivertown(), ann = Player { name: "ann", home: 1 }, bo = Player { name: "bo", home: 1 }
  expect game.launch(edit ann, change("t", "d")) == 0
  expect game.launch(edit ann, change("p", "b")) fails :already_launched
  expect game.launch(edit bo, change("a", "o")) == 1

  game.city.pass_night()
  expect game.launch(edit ann, change("p", "b")) == 2
  game.city.pass_night()
  expect game.launch(edit ann, change("b", "v")) fails :no_launches_left
  expect game.city.speech(1) == [form("bodo")] and game.city.speech(0) == [form("pata")]
}

test "a change has to alter a word as it's said today, or it costs nothing" {
  var game = rivertown(), ann = Player { name: "ann", home: 1 }, bo = Player { name: "bo", home: 1 }
  _ = game.launch(edit bo, change("t", "d"))
  expect game.launch(edit ann, change("t", "s")) fails :no_effect
  expect game.launch(edit ann, change("d", "r")) == 1
}

import ./city { Word }
import ./helpers { change, form }

fn game_of(spellings: [Str]) -> Game {
  words =
    List.filled_by(spellings.size, at => Word { meaning: "{at}", original: form(spellings[at]) })
  Game {
    teacher: "tess",
    title: "Rivertown",
    code: "C",
    launches_each: 3,
    nights: 3,
    time_zone: "UTC",
    city: City(words, ["Docks", "Market", "Hill"], Map()),
  }
}

test "the results are the same however far the city has come from its original words" {
  var near = game_of(["bada", "kidi", "lumos", "senad"])
  var far = game_of(["pata", "kiti", "lunos", "senat"])
  for place in 0..3 {
    for step in [change("p", "b"), change("t", "d"), change("n", "m", after: "u")] {
      _ = far.city.launch(place, step)
    }
  }

  for (place, step) in [(0, change("a", "o")), (1, change("i", "e"))] {
    _ = near.city.launch(place, step)
    _ = far.city.launch(place, step)
  }

  players = [
    Player { name: "di", home: 2, goal: Goal { rival: 1, audience: 0 } },
    Player { name: "bo", home: 1, goal: Goal { rival: 2, audience: 0 } },
    Player { name: "cy", home: 0, goal: Goal { rival: 2, audience: 1 } },
  ]

  expect ranking(far, players) == ranking(near, players)
  expect ranking(far, players).map(row => "{row.name} {row.goal.score}")
    == ["cy 100", "bo 50", "di 50"]
}

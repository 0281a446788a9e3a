import ./helpers { change, city_of, game_in }

test "the results are the same however far the city has come from its original words" {
  var near = game_in(city_of("bada kidi lumos senad", 3))
  var far = game_in(city_of("pata kiti lunos senat", 3))
  for place in 0..3 {
    for step in [change("p", "b"), change("t", "d"), change("n", "m", after: "u")] {
      _ = far.city.launch(place, step)
    }
  }

  for (place, step) in [(0, change("a", "o")), (1, change("i", "e"))] {
    _ = near.city.launch(place, step)
    _ = far.city.launch(place, step)
  }

  players = [
    Player { name: "di", home: 2, goal: Goal { rival: 1, audience: 0 } },
    Player { name: "bo", home: 1, goal: Goal { rival: 2, audience: 0 } },
    Player { name: "cy", home: 0, goal: Goal { rival: 2, audience: 1 } },
  ]

  expect ranking(far, players) == ranking(near, players)
  expect ranking(far, players).map(row => "{row.name} {row.goal.score}")
    == ["cy 100", "bo 50", "di 50"]
}

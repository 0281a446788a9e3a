import ./helpers { change, city_of, form, game_in, moment }

const monday = Moment.from_seconds(1_803_891_600)  // 2027-03-01 at 09:00 UTC

// They live in place 1.
fn player_named(name: Str) -> Player {
  Player { name, home: 1, goal: Goal { rival: 0, audience: 0 } }
}

test "a player launches once in a generation, until their launches are used" {
  var game = game_in(city_of("pata")), ann = player_named("ann"), bo = player_named("bo")
  expect game.launch(edit ann, change("t", "d"), monday) == 0
  expect game.launch(edit ann, change("p", "b"), monday) fails :already_launched
  expect game.launch(edit bo, change("a", "o"), monday) == 1

  game.city.pass_night(Set())
  expect game.launch(edit ann, change("p", "b"), monday) == 2
  game.city.pass_night(Set())
  expect game.launch(edit ann, change("b", "v"), monday) fails :no_launches_left
  expect game.city.speech(1) == [form("bodo")] and game.city.speech(0) == [form("pata")]
}

test "a change has to alter a word as it's said today, or it costs nothing" {
  var game = game_in(city_of("pata")), ann = player_named("ann"), bo = player_named("bo")
  _ = game.launch(edit bo, change("t", "d"), monday)
  expect game.launch(edit ann, change("t", "s"), monday) fails :no_effect
  expect game.launch(edit ann, change("d", "r"), monday) == 1
}

test "a launch after midnight waits for the night to pass" {
  var game = game_in(city_of("pata")), ann = player_named("ann")
  game.set_nightly(true, monday)
  tuesday = moment("2027-03-02T00:00:00Z")
  expect game.launch(edit ann, change("t", "d"), tuesday) fails :night_is_falling
  game.pass_midnight(Set(), tuesday)
  expect game.city.launched_in(game.launch(edit ann, change("t", "d"), tuesday)) == 2
}

test "nothing happens after the last night" {
  var game = game_in(city_of("pata")), ann = player_named("ann")
  game.set_nightly(true, monday)
  for _ in 0..3 { game.pass_midnight(Set(), monday + 72h) }
  expect game.is_over() and game.next_night is none
  expect game.end_generation(4, Set(), monday) fails :game_over
  expect game.set_nightly(true, monday) fails :game_over
  expect game.launch(edit ann, change("t", "d"), monday) fails :game_over
}

test "a leaver comes back with what they had used, and one who had used nothing leaves no record" {
  var game = game_in(city_of("pata"))
  launched: List<ChangeId> = each([], [0])
  leaver = Player { ..player_named("ann"), launched, resists_spent: each(0, 1) }
  game.remember_leaver("ann's id", leaver)
  expect game.new_player("ann's id", "ann", leaver.home, leaver.goal) == leaver
  expect (game == game_in(city_of("pata"))) == (leaver == player_named("ann"))
}

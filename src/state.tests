// These tests break each rule in `State.rules` on purpose. The routes never do, so nothing else
// would notice if a rule were weakened.
import ./city { Contact }
import ./helpers { change, city_of, game_in }

// ## States to begin from

fn State.add(edit self, id: Str, teacher: Str, words: Str = "pata") {
  @games.put(id, Game { ..game_in(city_of(words)), teacher, code: id, nights: 2 })
}

fn State.seat(edit self, game_id: Str, member: Str, home: Place = 0, rival: Place = 1) {
  @players.put((game_id, member), Player {
    name: member,
    home,
    goal: goals.Goal { rival, audience: 1 },
  })
}

fn State.edit_game(edit self, make_edit: fn(edit Game)) {
  _ = @games.update("g", game => make_edit(edit game))
}

// Tess teaches the game "g", and Ann plays it.
fn classroom() -> State {
  var state = State {}
  state.add("g", "tess")
  state.seat("g", "ann")
  state
}

// The classroom, with a midnight that's this long after the time of every change here.
fn due_in(wait: Duration) -> State {
  var state = classroom()
  state.edit_game(game => { game.next_night = Moment.epoch() + wait })
  state
}

// Ann lives in place 0 and has two resists. Place 1 has launched changes 0 to 2, which would reach
// her tonight, and her own place has launched 3.
fn under_pressure() -> State {
  var state = classroom()
  state.edit_game(game => {
    game.resists_each = 2
    game.city = city_of("pata", 2, [(0, 1, 100)])
  })

  for home in [1, 1, 1, 0] { state.force_launch(home, "someone who left") }
  state
}

// ## Changes to try

fn is_allowed(user_id: Str, make_edit: fn(edit State)) -> Bool {
  is_allowed_from(classroom(), user_id, make_edit)
}

fn is_allowed_from(before: State, user_id: Str, make_edit: fn(edit State)) -> Bool {
  var after = copy before, tx = saved_state.fake_tx(user_id, Moment.epoch())
  make_edit(edit after)
  saved_state.run_rules(before, after, edit tx)
  tx.broken_rule is none
}

// Launches without any of the checks in `Game.launch`.
fn State.force_launch(edit self, home: Place, charged_to: Str) {
  var id = 0
  _ = @games.update("g", game => { id = game.city.launch(home, change("t", "d")) })
  _ = @players.update(("g", charged_to), player => player.launched.push(id))
}

// Sets what Ann resists and has spent, without any of the checks in `Game.resist`.
fn State.force_stand(edit self, resisting: [ChangeId], spent: Size) {
  _ = @players.update(("g", "ann"), player => {
    player.resisting = Set.of(resisting)
    player.resists_spent = spent
  })
}

fn State.force_nights(edit self, count: Int) {
  _ = @games.update("g", game => for _ in 0..count { game.city.pass_night(Set()) })
}

// Sets the contact without any of the checks in `Game.set_contact`.
fn State.force_contact(edit self, amount: Contact) {
  @edit_game(game => game.city.set_contact(0, 1, amount))
}

// ## The city's history and its contacts

test "not even the teacher changes the contact of a day that has passed" {
  var before = classroom(), rewritten = classroom()
  rewritten.force_contact(50)
  before.force_nights(1)
  rewritten.force_nights(1)
  expect not is_allowed_from(before, "tess", state => { state = copy rewritten })
}

test "only its teacher changes a city's contacts, and only between its nights" {
  user = each("tess", "ann", "eve", "")
  expect is_allowed(user, state => state.force_contact(50)) == (user == "tess")
  expect not is_allowed("tess", state => {
    state.force_contact(50)
    state.force_nights(1)
  })

  wait = each(0ms, 1ms)
  expect is_allowed_from(due_in(wait), "tess", state => state.force_contact(50)) == (wait == 1ms)

  nights = each(1, 2)
  var before = classroom()
  before.force_nights(nights)
  expect is_allowed_from(before, "tess", state => state.force_contact(50)) == (nights == 1)
}

// ## Who owns a game, and who has a seat in it

test "only its teacher makes or deletes a game" {
  expect is_allowed("tess", state => state.erase_game("g"))
  expect not is_allowed("ann", state => state.erase_game("g"))
  expect is_allowed("ann", state => state.add("h", "ann"))
  expect not is_allowed("ann", state => state.add("h", "tess"))
  expect not is_allowed("ann", state => state.add("g", "ann"))
}

test "only a player changes their seat, though a teacher may remove it" {
  expect is_allowed("bo", state => state.seat("g", "bo"))
  expect not is_allowed(each("tess", "ann"), state => state.seat("g", "bo"))
  expect is_allowed(each("tess", "ann"), state => state.unseat(("g", "ann")))
  expect not is_allowed("bo", state => state.unseat(("g", "ann")))
}

test "only its player ends a resistance" {
  var before = under_pressure()
  before.seat("g", "bo")
  before.force_stand([1], 1)
  user = each("ann", "bo", "tess", "")
  expect is_allowed_from(before, user, state => state.force_stand([], 1)) == (user == "ann")
}

test "a seat is in a game that exists" {
  expect not is_allowed("bo", state => state.seat("h", "bo"))
  expect not is_allowed("tess", state => state.games.remove("g"))
}

test "a game gets a new code whenever a player leaves it" {
  expect not is_allowed(each("tess", "ann"), state => state.players.remove(("g", "ann")))
}

test "nobody gets a seat in a closed game" {
  var closed = classroom()
  closed.edit_game(game => { game.is_open = false })
  expect not is_allowed_from(closed, "bo", state => state.seat("g", "bo"))
  expect is_allowed_from(closed, "ann", state => state.force_launch(0, "ann"))
  expect is_allowed_from(closed, "ann", state => state.unseat(("g", "ann")))
}

test "only its teacher opens or closes a game" {
  (user, was_open) = (each("tess", "ann", ""), each(true, false))
  var before = classroom()
  before.edit_game(game => { game.is_open = was_open })
  expect is_allowed_from(before, user, state => state.edit_game(game => {
    game.is_open = not was_open
  })) == (user == "tess")
}

// ## Nights

test "one generation passes at a time, at midnight or by the teacher" {
  expect is_allowed("tess", state => state.force_nights(1))
  expect not is_allowed("tess", state => state.force_nights(2))
  expect not is_allowed(each("ann", ""), state => state.force_nights(1))

  wait = each(0ms, 1ms)
  var before = due_in(wait)
  expect is_allowed_from(
    before,
    "",
    state => state.edit_game(game => game.pass_midnight(Set(), Moment.epoch() + wait)),
  ) == (wait == 0ms)

  before.force_nights(2)
  before.edit_game(game => { game.next_night = none })
  expect not is_allowed_from(before, "tess", state => state.force_nights(1))
}

test "a midnight that has come passes exactly one generation" {
  nights = each(0, 1)
  next = each(none, some(Moment.epoch()), some(Moment.epoch() + 24h), some(Moment.epoch() + 48h))
  is_kept = is_allowed_from(due_in(0ms), each("tess", ""), state => {
    state.force_nights(nights)
    state.edit_game(game => { game.next_night = next })
  })

  expect is_kept == (next == Moment.epoch() + 24h * nights)
}

test "the last midnight leaves no other to come" {
  var before = due_in(0ms)
  before.force_nights(1)
  next = each(none, some(Moment.epoch() + 24h))
  is_kept = is_allowed_from(before, "", state => {
    state.force_nights(1)
    state.edit_game(game => { game.next_night = next })
  })

  expect is_kept == (next is none)
}

test "only the teacher starts or stops the nights, and they start at the next midnight" {
  user = each("tess", "ann")
  night = Moment.epoch() + each(0ms, 1h, 24h, 48h)
  is_midnight = night == Moment.epoch() + 24h
  expect is_allowed(user, state => state.edit_game(game => { game.next_night = night }))
    == (user == "tess" and is_midnight)
  expect is_allowed(user, state => {
    state.add("h", user)
    _ = state.games.update("h", game => { game.next_night = night })
  }) == is_midnight

  // A night that's coming can be called off, and can't be moved.
  next = each(some(night), none)
  is_kept =
    is_allowed_from(due_in(1h), user, state => state.edit_game(game => { game.next_night = next }))
  expect is_kept == (next == Moment.epoch() + 1h or (next is none and user == "tess"))
}

// ## Goals that are fair to deal

test "nobody is dealt a rival that catches their changes overnight, unless every place would" {
  (near, far) = (each(99, 100), each(0, 99, 100))
  var before = classroom()
  before.edit_game(game => { game.city = city_of("pata", 3, [(0, 1, near), (0, 2, far)]) })
  expect is_allowed_from(before, "bo", state => state.seat("g", "bo", rival: 1))
    == (near == 99 or far == 100)
  expect not is_allowed_from(before, "bo", state => state.seat("g", "bo", rival: each(0, 3)))

  // Ann already has that rival, and plays on.
  expect is_allowed_from(before, "ann", state => state.force_launch(0, "ann"))
}

test "a game begins with enough different words, though a saved one without them plays on" {
  nine = "pa pa ki lu se wi do ni bo"
  expect is_allowed("tess", state => state.add("h", "tess", "{nine} ga"))
  expect not is_allowed("tess", state => state.add("h", "tess", nine))

  var saved = classroom()
  saved.add("h", "tess", nine)
  expect is_allowed_from(saved, "tess", state => {
    _ = state.games.update("h", game => game.city.pass_night(Set()))
  })
}

// ## Launches and resists, and their allowances

test "a game's allowances, length and time zone never change" {
  expect is_allowed("tess", state => state.edit_game(game => { game.title = "Seatown" }))
  expect not is_allowed("tess", state => state.edit_game(game => { game.launches_each = 3 }))
  expect not is_allowed("tess", state => state.edit_game(game => { game.resists_each = 3 }))
  expect not is_allowed("tess", state => state.edit_game(game => { game.nights = 3 }))
  expect not is_allowed("tess", state => state.edit_game(game => { game.time_zone = "Asia/Tokyo" }))
}

test "a launch can't be undone or given back, and a player can't move or swap goals" {
  var before = classroom()
  before.force_launch(0, "ann")
  expect not is_allowed_from(before, "tess", state => state.add("g", "tess"))
  expect not is_allowed_from(before, "ann", state => state.seat("g", "ann"))
  expect not is_allowed("ann", state => state.seat("g", "ann", home: 1))
  expect not is_allowed("ann", state => state.seat("g", "ann", rival: 0))
}

test "a launch is made at home, and comes out of its player's allowance" {
  var before = classroom()
  before.edit_game(game => { game.nights = 5 })
  for used in 0..3 {
    expect is_allowed_from(before, "ann", state => state.force_launch(0, "ann")) == (used < 2)
    before.force_launch(0, "ann")
    before.force_nights(1)
  }

  expect not is_allowed("ann", state => for _ in 0..3 { state.force_launch(0, "ann") })
  expect not is_allowed("ann", state => state.force_launch(1, "ann"))
  expect not is_allowed(each("ann", "tess"), state => state.force_launch(0, "nobody"))
}

test "a player launches once in a generation" {
  expect not is_allowed("ann", state => for _ in 0..2 { state.force_launch(0, "ann") })

  var before = classroom()
  before.seat("g", "bo")
  before.force_launch(0, "ann")
  expect not is_allowed_from(before, "ann", state => state.force_launch(0, "ann"))
  expect is_allowed_from(before, "bo", state => state.force_launch(0, "bo"))
}

test "nobody launches after the last night, or while one is due" {
  nights = each(1, 2)
  var before = classroom()
  before.force_nights(nights)
  expect is_allowed_from(before, "ann", state => state.force_launch(0, "ann")) == (nights == 1)

  wait = each(0ms, 1ms)
  expect is_allowed_from(due_in(wait), "ann", state => state.force_launch(0, "ann"))
    == (wait == 1ms)
}

test "a resistance is to a change that could still arrive, and comes out of its player's allowance" {
  var before = under_pressure()
  expect is_allowed_from(before, "ann", state => state.force_stand([0], 1))
  expect not is_allowed_from(before, "ann", state => state.force_stand([0], each(0, 2)))
  expect not is_allowed_from(before, "ann", state => state.force_stand([0, 1], 1))
  expect not is_allowed_from(before, "ann", state => state.force_stand([each(3, 4)], 1))

  before.force_stand([0, 1], 2)
  expect not is_allowed_from(before, "ann", state => state.force_stand([0, 1, 2], 3))
  expect not is_allowed_from(before, "ann", state => state.force_stand([0, 2], 2))
  expect not is_allowed_from(before, "ann", state => state.force_stand([0], 1))
}

test "a neighborhood never adopts a change that's resisted there" {
  var before = under_pressure()
  before.force_stand([1], 1)
  (place, id) = (each(0, 1), each(0, 1))
  is_kept = is_allowed_from(before, "tess", state => state.edit_game(game => {
    game.city.pass_night(Set.of([(Place(place), ChangeId(id))]))
  }))

  expect is_kept == (place == 0 and id == 1)
}

test "a member's launches still count if they join again" {
  var seated = classroom()
  seated.force_launch(0, "ann")
  remembered: List<ChangeId> = each([], [0])
  var removed = copy seated
  removed.players.remove(("g", "ann"))
  removed.edit_game(game => {
    game.code = "new"
    game.leavers["ann"] = remembered
  })

  expect is_allowed_from(seated, "tess", state => { state = copy removed }) == (remembered == [0])
  expect is_allowed_from(removed, "ann", state => state.seat("g", "ann")) == remembered.is_empty()
  expect not is_allowed_from(removed, "tess", state => state.edit_game(game => {
    game.leavers = Map()
  }))
}

test "a member's resists still count if they join again, and their resistances don't" {
  var seated = under_pressure()
  seated.force_stand([0], 1)
  remembered = each(0, 1)
  var removed = copy seated
  removed.players.remove(("g", "ann"))
  removed.edit_game(game => {
    game.code = "new"
    game.leavers_resists["ann"] = remembered
  })

  expect is_allowed_from(seated, "tess", state => { state = copy removed }) == (remembered == 1)
  resisting: List<ChangeId> = each([], [0])
  is_seated = is_allowed_from(removed, "ann", state => {
    state.seat("g", "ann")
    state.force_stand(resisting, 1)
  })

  expect is_seated == (remembered == 1 and resisting.is_empty())
  expect not is_allowed_from(removed, "tess", state => state.edit_game(game => {
    game.leavers_resists = Map()
  }))
}

// ## Limits

test "a member is in at most 200 games" {
  expect is_allowed("ann", state => for i in 1..200 { state.add("{i}", "ann") })
  expect not is_allowed("ann", state => for i in 1..201 { state.add("{i}", "ann") })
}

test "a game has at most 60 players" {
  taken = each(59, 60)
  var before = classroom()
  for i in 1..taken { before.seat("g", "{i}") }
  expect is_allowed_from(before, "bo", state => state.seat("g", "bo")) == (taken == 59)
}

test "a game has at most 600 launches" {
  made = each(599, 600)
  var before = classroom()
  for _ in 0..made { before.force_launch(0, "someone who left") }
  expect is_allowed_from(before, "ann", state => state.force_launch(0, "ann")) == (made == 599)
}

// ## Leaving

test "a removed member's games and seats are deleted, and nobody else's are" {
  var state = classroom(), tx = saved_state.fake_tx("tess", Moment.epoch())
  state.add("h", "ann")
  for member in ["tess", "bo"] { state.seat("h", member) }
  state.remove_member(edit tx, "tess")
  expect state.games.all().keys() == ["h"] and state.players.all().keys() == [("h", "bo")]
}

// These tests break each rule in `State.rules` on purpose. The routes never do, so nothing else
// would notice if a rule were weakened.
import ./city { Word }
import ./helpers { form }

fn rivertown() -> City {
  City([Word { meaning: "river", original: form("pata") }], ["Docks", "Hill"], Map())
}

fn game_of(teacher: Str) -> Game { Game { teacher, title: "Rivertown", city: rivertown() } }

// Tess teaches the game "g".
fn classroom() -> State {
  var state = State {}
  state.games.insert("g", game_of("tess"))
  state
}

fn is_allowed(user_id: Str, make_edit: fn(edit State)) -> Bool {
  before = classroom()
  var after = copy before, tx = saved_state.fake_tx(user_id, Moment.epoch())
  make_edit(edit after)
  saved_state.run_rules(before, after, edit tx)
  tx.broken_rule is none
}

test "only its teacher makes or deletes a game" {
  expect is_allowed("tess", state => state.games.remove("g"))
  expect not is_allowed("ann", state => state.games.remove("g"))
  expect is_allowed("ann", state => state.games.put("h", game_of("ann")))
  expect not is_allowed("ann", state => state.games.put("h", game_of("tess")))
  expect not is_allowed("ann", state => state.games.put("g", game_of("ann")))
}

test "a teacher has at most 100 games" {
  total = each(100, 101)
  is_kept = is_allowed("tess", state => {
    for i in 1..total { state.games.put("{i}", game_of("tess")) }
  })

  expect is_kept == (total == 100)
}

test "a removed member's games are deleted, and nobody else's are" {
  var state = classroom(), tx = saved_state.fake_tx("tess", Moment.epoch())
  state.games.insert("h", game_of("ann"))
  state.remove_member(edit tx, "tess")
  expect state.games.all().keys() == ["h"]
}

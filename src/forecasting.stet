// The route that shows a player what the next night would bring.
import error
import json { Json }
import url
import server/http { Later, Request, Response, SignedIn }
import server/verbs { Verbs }
import ./city { City, Place, Resisted }
import ./game { Game, Player, Refusal }
import ./scoring { Alteration, ProgressView }
import ./sound_change { SoundChange }
import ./state { database, State, Viewer }
import ./watching

pub fn add_routes(edit router: http.Router<Text>) {
  router.with(
    scoring.whole_class_at_once,
    group => group.read("GET /games/:id/forecast", show_forecast),
  )
}

// The number is taken as text, so that anything but a change's gets 404, even if it's empty.
data WhatIf { resist: Text? }
WhatIf is http.Query { null_is_none = false }

// What a query asks. `:unknown` holds its first name that isn't `resist`.
pub type Question = tonight | if_resisting(Text) | unknown(Text)

pub data Incoming { number: Int, change: SoundChange, heard: Int, resisted: Bool, arrives: Bool }
pub data Forecast is Json { incoming: List<Incoming>, words: List<Alteration>, goal: ProgressView }

fn show_forecast(
  caller: SignedIn<Text>,
  request: Request,
  id: Str,
  what_if: Later<WhatIf>,
) -> Response {
  question = read_question(request, what_if)
  database.read(request, state => forecast_reply(state, caller, id, question))
}

// Reading a WhatIf skips the names that it doesn't know, so those are looked for first.
fn read_question(request: Request, what_if: Later<WhatIf>) -> Question {
  (_, query) = request.target().cut('?')
  params = url.parse_query(query else "")
  if params.first_where(param => param.name != "resist") is some(param) {
    return :unknown(param.name)
  }

  if what_if.read().resist is some(number) { :if_resisting(number) } else { :tonight }
}

pub fn forecast_reply(
  state: State,
  caller: SignedIn<Text>,
  id: Str,
  question: Question,
) -> Response {
  http.json_of(200, forecast_for(state, state.viewer(caller, id), question))
}

pub fn forecast_for(state: State, viewer: Viewer, question: Question) -> Forecast {
  claim if question is :tonight {
    succeeds == (viewer.role is :player and not state.game(viewer).is_over())
  }

  player = state.player(viewer.as_player())
  forecast_of(state.game(viewer), player, state.resisted(viewer), question)
}

fn forecast_of(game: Game, player: Player, standing: Resisted, question: Question) -> Forecast {
  if question is :unknown(name) {
    fail error.with_field(
      error.bad_request("isn't known, since a forecast only takes resist"),
      name,
    )
  }

  if game.is_over() { fail Refusal.game_over.to_error() }

  var resisted = copy standing
  if question is :if_resisting(number) {
    id = watching.find_change(game.city, number)
    if game.city.has_adopted(player.home, id) { fail Refusal.already_adopted.to_error() }
    resisted.add((player.home, id))
  }

  // This is a real night, in a copy of the city, so that the forecast can't drift from the game.
  var tomorrow = copy game.city
  tomorrow.pass_night(resisted)
  Forecast {
    incoming: incoming(game.city, tomorrow, player.home, resisted),
    words: scoring.alterations(game.city, tomorrow, player.home),
    goal: scoring.progress_view(tomorrow, player.goal, player.goal.progress(tomorrow, player.home)),
  }
}

fn incoming(today: City, tomorrow: City, home: Place, resisted: Resisted) -> List<Incoming> {
  claim every entry in result { entry.is_true_of(today, tomorrow, home, resisted) }
  claim every id in 0..today.launches.size {
    if is_incoming(today, home, id) { result.any(entry => entry.number == id + 1) }
  }

  claim every at in 1..result.size { result[at - 1].number < result[at].number }

  var entries = List<Incoming>()
  for id, launch in today.launches {
    if today.has_adopted(home, id) { continue }
    heard = today.heard(home, id)
    if heard == 0 { continue }
    entries.push(Incoming {
      number: watching.change_number(id),
      change: launch.change,
      heard,
      resisted: resisted.has((home, id)),
      arrives: tomorrow.has_adopted(home, id),
    })
  }

  entries
}

// ## What the claims compare with

spec fn is_incoming(today: City, home: Place, id: Int) -> Bool {
  0 <= id < today.launches.size
    and today.neighborhoods.get(home) is some(here)
    and not here.adopted.has(id)
    and today.total_heard(home, id) > 0
}

spec fn Incoming.is_true_of(
  self,
  today: City,
  tomorrow: City,
  home: Place,
  resisted: Resisted,
) -> Bool {
  id = @number - 1
  is_incoming(today, home, id)
    and @change == today.launches[id].change
    and @heard == today.total_heard(home, id)
    and @resisted == resisted.has((home, id))
    and @arrives == (tomorrow.neighborhoods.get(home)?.adopted.has(id) == true)
}

// The route that shows a player what the next night would bring.
import json { Json }
import server/http { Request, Response, SignedIn }
import server/verbs { Verbs }
import ./city { City, Resisted }
import ./game { Player, Refusal }
import ./scoring { Alteration, ProgressView }
import ./sound_change { SoundChange }
import ./state { database, State, Viewer }
import ./watching

pub fn add_routes(edit router: http.Router<Text>) {
  router.with(
    scoring.whole_class_at_once,
    group => group.read("GET /games/:id/forecast", show_forecast),
  )
}

// The number is taken as text, so that anything but a change's gets 404, even if it's empty.
data WhatIf { resist: Text? }
WhatIf is http.Query { null_is_none = false }

pub data Incoming { number: Int, change: SoundChange, heard: Int, resisted: Bool, arrives: Bool }
pub data Forecast is Json { incoming: List<Incoming>, words: List<Alteration>, goal: ProgressView }

fn show_forecast(caller: SignedIn<Text>, request: Request, id: Str, what_if: WhatIf) -> Response {
  database.read(request, state => forecast_reply(state, caller, id, what_if.resist))
}

pub fn forecast_reply(state: State, caller: SignedIn<Text>, id: Str, resist: Text?) -> Response {
  http.json_of(200, forecast_for(state, state.viewer(caller, id), resist))
}

// `resist` is the number of a change to treat as resisted too.
pub fn forecast_for(state: State, viewer: Viewer, resist: Text?) -> Forecast {
  player = state.player(viewer.as_player())
  game = state.game(viewer)
  if game.is_over() { fail Refusal.game_over.to_error() }

  var resisted = state.resisted(viewer)
  if resist is some(number) {
    id = watching.find_change(game.city, number)
    if game.city.has_adopted(player.home, id) { fail Refusal.already_adopted.to_error() }
    resisted.add((player.home, id))
  }

  forecast(game.city, player, resisted)
}

// Passes a real night in a copy of the city, so that the forecast can't drift from the game.
fn forecast(today: City, player: Player, resisted: Resisted) -> Forecast {
  var tomorrow = today
  tomorrow.pass_night(resisted)

  var incoming = List<Incoming>()
  for id, launch in today.launches {
    if today.has_adopted(player.home, id) { continue }
    heard = today.heard(player.home, id)
    if heard == 0 { continue }
    incoming.push(Incoming {
      number: watching.change_number(id),
      change: launch.change,
      heard,
      resisted: resisted.has((player.home, id)),
      arrives: tomorrow.has_adopted(player.home, id),
    })
  }

  Forecast {
    incoming,
    words: scoring.alterations(today, tomorrow, player.home),
    goal: scoring.progress_view(tomorrow, player.goal, player.goal.progress(tomorrow, player.home)),
  }
}

// The routes by which a player joins a game and plays it.
import json { Json }
import server/http { Created, Reply, Request, Response, SignedIn }
import server/saved_state { Tx }
import server/verbs { Verbs }
import ./scoring
import ./sound_change { SoundChange }
import ./state { database, State }
import ./watching

pub fn add_routes(edit router: http.Router<Text>) {
  router.write("POST /join", join)
  router.write("POST /games/:id/changes", launch)
  router.with(scoring.whole_class_at_once, group => {
    group.write("PUT /games/:id/resistances/:number", resist)
    group.write("DELETE /games/:id/resistances/:number", give_up)
  })
}

pub data JoinRequest is Json { code: Text, neighborhood: Text? }

fn join(caller: SignedIn<Text>, request: Request, sent: JoinRequest) -> Response {
  database.write(request, caller, (state, tx) => join_reply(edit state, tx, sent))
}

pub fn join_reply(edit state: State, tx: Tx, sent: JoinRequest) -> Response {
  id = state.join(tx, sent.code, sent.neighborhood)
  Created(watching.game_view(state, state.writer(tx, id))).respond()
}

fn launch(caller: SignedIn<Text>, request: Request, id: Str, change: SoundChange) -> Response {
  database.write(request, caller, (state, tx) => launch_reply(edit state, tx, id, change))
}

pub fn launch_reply(edit state: State, tx: Tx, id: Str, change: SoundChange) -> Response {
  viewer = state.writer(tx, id)
  launched = state.launch(viewer.as_player(), change, tx.now)
  Created(watching.change_view(state.game(viewer).city, launched)).respond()
}

// The number is taken as text, so that the caller is checked before it is.
fn resist(caller: SignedIn<Text>, request: Request, id: Str, number: Str) -> Response {
  database.write(request, caller, (state, tx) => resist_reply(edit state, tx, id, number))
}

pub fn resist_reply(edit state: State, tx: Tx, id: Str, number: Str) -> Response {
  viewer = state.writer(tx, id)
  seat = viewer.as_player()
  state.resist(seat, watching.find_change(state.game(viewer).city, number), tx.now)
  scoring.goal_page(state, viewer)
}

fn give_up(caller: SignedIn<Text>, request: Request, id: Str, number: Str) -> Response {
  database.write(request, caller, (state, tx) => give_up_reply(edit state, tx, id, number))
}

pub fn give_up_reply(edit state: State, tx: Tx, id: Str, number: Str) -> Response {
  viewer = state.writer(tx, id)
  seat = viewer.as_player()
  state.give_up(seat, watching.find_change(state.game(viewer).city, number), tx.now)
  scoring.goal_page(state, viewer)
}

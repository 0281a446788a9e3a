// The routes by which a player joins a game and plays it.
import json { Json }
import server/http { Created, Reply, Request, Response, SignedIn }
import server/saved_state { Tx }
import server/verbs { Verbs }
import ./sound_change { SoundChange }
import ./state { database, State }
import ./watching

pub fn add_routes(edit router: http.Router<Text>) {
  router.write("POST /join", join)
  router.write("POST /games/:id/changes", launch)
}

pub data Joining is Json { code: Text, neighborhood: Text? }

fn join(caller: SignedIn<Text>, request: Request, joining: Joining) -> Response {
  database.write(request, caller, (state, tx) => join_reply(edit state, tx, joining))
}

pub fn join_reply(edit state: State, tx: Tx, joining: Joining) -> Response {
  id = state.join(tx, joining.code, joining.neighborhood)
  Created(watching.game_view(state, state.writer(tx, id))).respond()
}

fn launch(caller: SignedIn<Text>, request: Request, id: Str, change: SoundChange) -> Response {
  database.write(request, caller, (state, tx) => launch_reply(edit state, tx, id, change))
}

pub fn launch_reply(edit state: State, tx: Tx, id: Str, change: SoundChange) -> Response {
  viewer = state.writer(tx, id)
  launched = state.launch(viewer.as_player(), change, tx.now)
  Created(watching.change_view(state.game(viewer).city, launched)).respond()
}

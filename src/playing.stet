// The routes by which a player joins a game and plays it.
import json { Json }
import server/http { Created, Reply, Request, Response, SignedIn }
import server/verbs { Verbs }
import ./sound_change { SoundChange }
import ./state { database }
import ./watching

pub fn add_routes(edit router: http.Router<Text>) {
  router.write("POST /join", join)
  router.write("POST /games/:id/changes", launch)
}

data Joining is Json { code: Text, neighborhood: Text? }

fn join(caller: SignedIn<Text>, request: Request, joining: Joining) -> Response {
  database.write(request, caller, (state, tx) => {
    id = state.join(tx, joining.code, joining.neighborhood)
    Created(watching.game_view(state, state.writer(tx, id))).respond()
  })
}

fn launch(caller: SignedIn<Text>, request: Request, id: Str, change: SoundChange) -> Response {
  database.write(request, caller, (state, tx) => {
    viewer = state.writer(tx, id)
    launched = state.launch(viewer.as_player(), change, tx.now)
    Created(watching.change_view(state.game(viewer).city, launched)).respond()
  })
}

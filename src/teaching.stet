// The routes by which a teacher sets up a game and runs it.
import json { Json }
import server/http { Created, Reply, Request, Response, SignedIn }
import server/verbs { Verbs }
import ./state { database, Game, Title }

pub fn add_routes(edit router: http.Router<Text>) { router.write("POST /games", create) }

data NewGame is Json { title: Title }
data GameView is Json { id: Text, title: Text }

fn create(caller: SignedIn<Text>, request: Request, new: NewGame) -> Response {
  database.write(request, caller, (state, tx) => {
    id = state.add_game(edit tx, Game { teacher: tx.user_id, title: new.title })
    Created(GameView { id, title: new.title }).respond()
  })
}

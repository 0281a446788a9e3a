// The routes by which a teacher sets up a game and runs it.
import json { Json }
import server/http { Created, Reply, Request, Response, SignedIn }
import server/verbs { Verbs }
import ./setup { ContactEntry, Name, Names, WordList }
import ./state { database, Game }
import ./watching

pub fn add_routes(edit router: http.Router<Text>) {
  router.with(http.Options { max_body: 1 << 20 }, group => group.write("POST /games", create))
}

data NewGame is Json {
  title: Name,
  words: WordList,
  neighborhoods: Names,
  contacts: List<ContactEntry>,
}

fn create(caller: SignedIn<Text>, request: Request, new: NewGame) -> Response {
  city = setup.build_city(new.words, new.neighborhoods, new.contacts)
  database.write(request, caller, (state, tx) => {
    id = state.add_game(edit tx, Game { teacher: tx.user_id, title: new.title, city })
    Created(watching.game_view(state, state.viewer(caller, id))).respond()
  })
}

// The routes by which a teacher sets up a game and runs it.
import json { Json }
import settings { Given }
import server/http { Created, Later, Reply, Request, Response, SignedIn }
import server/saved_state { Tx }
import server/verbs { Verbs }
import ./city { City }
import ./game { Allowance, Game, Nights, ResistAllowance }
import ./midnight { TimeZone }
import ./setup { ContactEntry, Name, Names, TooAlike, WordList }
import ./state { database, may_teach, MayTeach, new_join_code, State }
import ./teacher_key { TeacherKey }
import ./watching

pub fn add_routes(edit router: http.Router<Text>) {
  router.with(http.Options { max_body: 1 << 20 }, group => group.write("POST /games", create))
  router.write("POST /games/:id/nights", end_generation)
  router.write("PUT /games/:id/schedule", set_schedule)
  router.write("PUT /games/:id/joining", set_open)
  router.write("PUT /games/:id/contacts", set_contact)
  router.write("DELETE /games/:id", delete)
  router.write("DELETE /games/:id/players/:name", remove_player)
}

// ## Making a game

data NewGame is Json {
  title: Name,
  words: WordList,
  neighborhoods: Names,
  contacts: List<ContactEntry>,
  launches_each: Allowance = 1,
  resists_each: ResistAllowance = 2,
  nights: Nights = 10,
  nightly: Bool = true,
  time_zone: TimeZone = "UTC",
  teacher_key: json.RawJson?,  // any JSON, since a server with no key ignores it
}

fn NewGame.to_game(self, take city: City, teacher: Str, code: Str, now: Moment) -> Game {
  Game {
    teacher,
    title: @title,
    code,
    launches_each: @launches_each,
    resists_each: @resists_each,
    nights: @nights,
    time_zone: @time_zone,
    next_night: if @nightly { midnight.after(now, @time_zone) } else { none },
    city,
  }
}

// The body is taken twice, since its key has to be read even if the rest isn't a NewGame.
fn create(
  caller: SignedIn<Text>,
  request: Request,
  any_json: Later<json.Doc>,
  new_game: Later<NewGame>,
) -> Response {
  // The key comes first, so that whoever lacks it is refused whatever their setup is. It's checked
  // outside the write, so that a repeat needs it too.
  pass = check_key(caller, any_json, new_game)

  // These two find every mistake in the setup but words that sound alike, which `add_game` finds.
  new = new_game.read()
  city = setup.build_city(new.words, new.neighborhoods, new.contacts)

  // The write saves a hash of its request, and guesses at the key could be tried on that.
  keyless = json.encode(NewGame { ..new, teacher_key: none })
  saved_request = if new.teacher_key is none { request } else { request.with_body(keyless) }
  database.write(saved_request, caller, (state, tx) => {
    game = new.to_game(city, tx.user_id, new_join_code(), tx.now)
    id = state.add_game(edit tx, pass, game) catch TooAlike(alike) { return too_alike_reply(alike) }
    Created(watching.game_view(state, state.writer(tx, id))).respond()
  })
}

fn check_key(
  caller: SignedIn<Text>,
  any_json: Later<json.Doc>,
  new_game: Later<NewGame>,
) -> MayTeach {
  // An account with no tries gets 429 whatever it sends. `may_teach` counts again as it compares
  // the key, since another request may have used the last try by then.
  teacher_key.check_tries(caller.id)

  // A body that isn't JSON offers no key, so it uses no try.
  sent = any_json.read() catch unreadable {
    _ = new_game.read()  // Its failure says more, such as which field is at fault.
    fail unreadable
  }

  may_teach(Given<TeacherKey>.get(), caller, sent.at("teacher_key").as_text())
}

// This has the shape of any other error. It isn't one, since those can't quote what a client wrote.
fn too_alike_reply(alike: TooAlike) -> Response {
  examples = "\"{alike.meanings.0}\" and \"{alike.meanings.1}\""
  message =
    "words: {alike.count} words sound alike, such as {examples}, and at most {alike.most} may"
  http.json(
    400,
    json.object()
      .put("error", "bad_request")
      .put("message", message)
      .put("field", "words")
      .finish(),
  )
}

// ## Running it

data Ending is Json { generation: Int }

fn end_generation(caller: SignedIn<Text>, request: Request, id: Str, ending: Ending) -> Response {
  database.write(request, caller, (state, tx) => night_reply(edit state, tx, id, ending.generation))
}

pub fn night_reply(edit state: State, tx: Tx, id: Str, generation: Int) -> Response {
  viewer = state.writer(tx, id)
  state.end_generation(viewer.as_teacher(), generation, tx.now)
  http.json_of(200, watching.game_view(state, viewer))
}

data Schedule is Json { nightly: Bool }

fn set_schedule(caller: SignedIn<Text>, request: Request, id: Str, schedule: Schedule) -> Response {
  database.write(
    request,
    caller,
    (state, tx) => schedule_reply(edit state, tx, id, schedule.nightly),
  )
}

pub fn schedule_reply(edit state: State, tx: Tx, id: Str, is_nightly: Bool) -> Response {
  viewer = state.writer(tx, id)
  state.set_nightly(viewer.as_teacher(), is_nightly, tx.now)
  http.json_of(200, watching.game_view(state, viewer))
}

// Closes the game to new players, or opens it again.
data Openness is Json { open: Bool }

fn set_open(caller: SignedIn<Text>, request: Request, id: Str, openness: Openness) -> Response {
  database.write(request, caller, (state, tx) => set_open_reply(edit state, tx, id, openness.open))
}

pub fn set_open_reply(edit state: State, tx: Tx, id: Str, is_open: Bool) -> Response {
  viewer = state.writer(tx, id)
  state.set_open(viewer.as_teacher(), is_open)
  http.json_of(200, watching.game_view(state, viewer))
}

// The entry is read later, so that the caller is checked before it is.
fn set_contact(
  caller: SignedIn<Text>,
  request: Request,
  id: Str,
  entry: Later<ContactEntry>,
) -> Response {
  database.write(request, caller, (state, tx) => contact_reply(edit state, tx, id, entry))
}

pub fn contact_reply(edit state: State, tx: Tx, id: Str, entry: Later<ContactEntry>) -> Response {
  viewer = state.writer(tx, id)
  teacher = viewer.as_teacher()
  state.set_contact(teacher, entry.read(), tx.now)
  http.json_of(200, watching.game_view(state, viewer))
}

fn delete(caller: SignedIn<Text>, request: Request, id: Str) -> Response {
  database.write(request, caller, (state, tx) => {
    state.delete_game(state.writer(tx, id).as_teacher())
    http.empty(204)
  })
}

fn remove_player(caller: SignedIn<Text>, request: Request, id: Str, name: Str) -> Response {
  database.write(request, caller, (state, tx) => {
    state.remove_player(state.writer(tx, id).as_teacher(), name)
    http.empty(204)
  })
}

// The steps that the scenes of more than one feature take.
import json
import server/scenarios { Reply, TestClient, anonymous, as_user }
import ../sound_change { SoundChange }
import ./setups { Setup, tie }

// ## Accounts

pub fn sign_up(name: Str) -> TestClient {
  reply = anonymous().post("/signup", "name={name}&password={name}+password", :form)
  as_user(name).with_login(reply)
}

pub fn log_in(name: Str) -> TestClient {
  reply = anonymous().post("/login", "name={name}&password={name}+password", :form)
  as_user(name).with_login(reply)
}

// ## Making a game and joining it

pub fn post_game(teacher: TestClient, setup: Setup) -> Reply {
  teacher.post("/games", setup.json())
}

// Returns the new game's path.
pub fn make_game(teacher: TestClient, setup: Setup) -> Text {
  "/games/{post_game(teacher, setup).text_at("id")}"
}

pub fn join(player: TestClient, code: Str, neighborhood: Str) -> Reply {
  player.post("/join", json.object().put("code", code).put("neighborhood", neighborhood).finish())
}

// Joins Hamlet's Hill, with the deal rigged to give this rival.
pub fn join_against(player: TestClient, code: Str, rival: Str) -> Reply {
  Random.below.answer_next(if rival == "Docks" { 0 } else { 1 })
  joined = join(player, code, "Hill")
  goal = player.get("/games/{joined.text_at("id")}/goal")
  expect goal.text_at("goal.distinctive.from") == rival
  joined
}

// Signs someone up, and has them join the teacher's game.
pub fn enroll(name: Str, teacher: TestClient, game: Str, neighborhood: Str) -> TestClient {
  player = sign_up(name)
  expect join(player, teacher.get(game).text_at("code"), neighborhood).status() == 201
  player
}

// Ann is in the Docks, Bob and Cyd are in the Market, and Dee is on the Hill.
pub data Class {
  game: Text,
  tess: TestClient,
  ann: TestClient,
  bob: TestClient,
  cyd: TestClient,
  dee: TestClient,
}

pub fn seat_class(setup: Setup) -> Class {
  tess = sign_up("tess")
  game = make_game(tess, setup)
  ann = enroll("ann", tess, game, "Docks")
  (bob, cyd) = (enroll("bob", tess, game, "Market"), enroll("cyd", tess, game, "Market"))
  dee = enroll("dee", tess, game, "Hill")
  Class { game, tess, ann, bob, cyd, dee }
}

// The same class, once Ann has launched `stop_softening` as change 1.
pub fn class_after_launch(setup: Setup) -> Class {
  class = seat_class(setup)
  expect class.ann.post("{class.game}/changes", stop_softening).int_at("number") == 1
  class
}

// ## Playing

pub const softening = `{"sound":"t","becomes":"softer","after":"vowel","before":"vowel"}`
pub const stop_softening = `{"sound":"stop","becomes":"softer","after":"vowel","before":"vowel"}`
pub const clipping = `{"sound":"vowel","becomes":"nothing","before":"edge"}`

pub fn resist(player: TestClient, game: Str, number: Str) -> Reply {
  player.put("{game}/resistances/{number}", "")
}

pub fn give_up(player: TestClient, game: Str, number: Str) -> Reply {
  player.delete("{game}/resistances/{number}")
}

// ## Teaching

pub const pausing = `{"nightly":false}`
pub const closing = `{"open":false}`
pub const opening = `{"open":true}`

pub fn end_generation(teacher: TestClient, game: Str, generation: Int) -> Reply {
  teacher.post("{game}/nights", json.object().put("generation", generation).finish())
}

pub fn end_generations(teacher: TestClient, game: Str, first: Int, last: Int) {
  for generation in first..=last {
    expect end_generation(teacher, game, generation).status() == 200
  }
}

pub fn set_contact(client: TestClient, game: Str, a: Str, b: Str, amount: Int) -> Reply {
  client.put("{game}/contacts", json.encode(tie(a, b, amount)))
}

// ## Reading replies

pub fn refusal(reply: Reply) -> Text { "{reply.status()} {reply.text_at("error")}" }

pub fn field_at_fault(reply: Reply) -> Text { "{reply.status()} {reply.text_at("field")}" }

// How the first three neighborhoods say the first four words, which is all of Hamlet.
pub fn speech(client: TestClient, game: Str) -> List<Text> {
  city = client.get("{game}/neighborhoods")
  List.filled_by(3, place => {
    List.filled_by(4, word => city.text_at("neighborhoods.{place}.words.{word}.form")).join(" ")
  })
}

// What a goal page says that its player resists, and how many resists they have left.
pub fn stand(page: Reply) -> (Text, Int) {
  expect page.status() == 200
  (page.json_at("resisting"), page.int_at("resists_left"))
}

// What a place has adopted, what it resists, and its word for "river".
pub fn outlook(client: TestClient, game: Str, place: Int) -> Text {
  city = client.get("{game}/neighborhoods")
  lists = ["adopted", "resisted"].map(field => city.json_at("neighborhoods.{place}.{field}"))
  "{lists.join(" ")} {city.text_at("neighborhoods.{place}.words.0.form")}"
}

pub fn incoming(player: TestClient, game: Str) -> Text {
  player.get("{game}/forecast").json_at("incoming")
}

// A forecast's `incoming`, when that's just change 1.
pub fn softening_at(heard: Int, resisted: Bool, arrives: Bool) -> Text {
  entry = json.object()
    .put("number", 1)
    .put("change", json.parse(stop_softening).root().decode<SoundChange>())
    .put("heard", heard)
    .put("resisted", resisted)
    .put("arrives", arrives)
    .finish()
  "[{entry}]"
}

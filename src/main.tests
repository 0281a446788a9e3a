// These tests run the real server on a simulated network, disk and clock.
import json
import server/access_test { Customer }
import server/request_search
import server/scenarios { Reply, TestClient, anonymous, as_user, day, kill, start, wait }

fn with_server(scenario: fn()) { scenarios.run(main, scenario) }

fn sign_up(name: Str) -> TestClient {
  reply = anonymous().post("/signup", "name={name}&password={name}+password", :form)
  as_user(name).with_login(reply)
}

fn log_in(name: Str) -> TestClient {
  reply = anonymous().post("/login", "name={name}&password={name}+password", :form)
  as_user(name).with_login(reply)
}

// The Docks and the Market mix every day, and the Hill meets the Market half as much.
const rivertown = """
  \{"title": "Rivertown",
   "words": [
     \{"meaning": "river", "form": "pata"}, \{"meaning": "bread", "form": "pada"},
     \{"meaning": "night", "form": "kiti"}, \{"meaning": "song", "form": "lumos"}],
   "neighborhoods": ["Docks", "Market", "Hill"],
   "contacts": [
     \{"between": ["Docks", "Market"], "amount": 100},
     \{"between": ["hill", "market"], "amount": 50}]}
  """

// Returns the new game's path.
fn make_game(teacher: TestClient, setup: Str = rivertown) -> Text {
  "/games/{teacher.post("/games", setup).text_at("id")}"
}

fn join(player: TestClient, code: Str, neighborhood: Str) -> Reply {
  player.post("/join", json.object().put("code", code).put("neighborhood", neighborhood).finish())
}

// Signs someone up, and has them join the teacher's game.
fn enroll(name: Str, teacher: TestClient, game: Str, neighborhood: Str) -> TestClient {
  player = sign_up(name)
  expect join(player, teacher.get(game).text_at("code"), neighborhood).status() == 201
  player
}

// ## Setting up

test "every neighborhood starts with the teacher's words" with scenarios {
  with_server(() => {
    tess = sign_up("tess")
    game = make_game(tess, rivertown.replace("kiti", "pata"))
    expect tess.get(game).json_at("contacts.1") == `{"between":["Market","Hill"],"amount":50}`

    city = tess.get("{game}/neighborhoods")
    expect city.int_at("generation") == 1 and city.int_at("neighborhoods.size") == 3
    expect city.json_at("neighborhoods.2.words.3")
      == `{"meaning":"song","original":"lumos","form":"lumos"}`
    expect city.json_at("neighborhoods.2.sound_alike")
      == `[{"form":"pata","meanings":["river","night"]}]`
    expect sign_up("eve").get(game).status() == 404
  })
}

test "a mistake in the setup is refused, and its field is named" with scenarios {
  with_server(() => {
    tess = sign_up("tess")
    for (good, bad, field) in [
      ("kiti", "Kiti", "words[2].form"),
      ("kiti", "", "words[2].form"),
      ("kiti", "kitikitikitikitikitik", "words[2].form"),
      ("bread", "River", "words[1].meaning"),
      (`"Hill"]`, `"docks"]`, "neighborhoods[2]"),
      (`, "Market", "Hill"]`, "]", "neighborhoods"),
      ("hill", "harbor", "contacts[1].between"),
      ("hill", "market", "contacts[1].between"),
      (`"hill", "market"`, `"market", "docks"`, "contacts[1].between"),
      ("50", "101", "contacts[1].amount"),
      ("50", "-1", "contacts[1].amount"),
    ] {
      reply = tess.post("/games", rivertown.replace(good, bad))
      expect reply.status() == 400 and reply.text_at("field") == field
    }
  })
}

test "a game is made once for each idempotency key, even across a crash" with scenarios {
  with_server(() => {
    tess = sign_up("tess").with_header("idempotency-key", "k")
    made = tess.post("/games", rivertown)
    expect made.status() == 201
    kill()
    start([])
    expect tess.post("/games", rivertown).text_at("id") == made.text_at("id")
  })
}

test "anyone can look up the sounds" with scenarios {
  with_server(() => {
    alphabet = anonymous().get("/sounds")
    expect alphabet.text_at("groups.nasal") == "mnɲŋ"
    expect alphabet.text_at("shifts.softer.t") == "d"
  })
}

// ## Joining

test "players join once by the code, which only the teacher sees" with scenarios {
  with_server(() => {
    (tess, ann, bo) = (sign_up("tess"), sign_up("ann"), sign_up("bo"))
    game = make_game(tess)
    code = tess.get(game).text_at("code")
    expect join(ann, "AAAAAAAAAA", "Docks").status() == 404
    expect join(ann, code, "Harbor").status() == 400
    expect join(ann, code.lower_ascii(), "docks").status() == 201
    expect join(ann, code, "Hill").status() == 409 and join(tess, code, "Hill").status() == 409
    expect not ann.get(game).contains(code)

    // Bo doesn't choose, so he goes where there are the fewest players.
    joined = bo.post("/join", json.object().put("code", code).finish())
    expect joined.json_at("players")
      == `[{"name":"ann","neighborhood":"Docks"},{"name":"bo","neighborhood":"Market"}]`
    expect bo.get("/games").text_at("games.0.role") == "player"
    expect tess.get("/games").text_at("games.0.role") == "teacher"
  })
}

test "a removed player can't get back in, and a deleted game is gone" with scenarios {
  with_server(() => {
    tess = sign_up("tess")
    game = make_game(tess)
    code = tess.get(game).text_at("code")
    (ann, bo) = (enroll("ann", tess, game, "Docks"), enroll("bo", tess, game, "Hill"))
    expect bo.delete("{game}/players/ann").status() == 403 and bo.delete(game).status() == 403

    expect tess.delete("{game}/players/ann").status() == 204
    expect tess.delete("{game}/players/ann").status() == 404
    expect ann.get(game).status() == 404 and join(ann, code, "Docks").status() == 404

    expect tess.delete(game).status() == 204
    expect bo.get(game).status() == 404 and bo.get("/games").int_at("games.size") == 0
  })
}

test "an old session needs the password to delete the account" with scenarios {
  with_server(() => {
    ann = sign_up("ann")
    wait(day)
    expect ann.delete("/me").status() == 403
    expect ann.call("DELETE", "/me", `{"password":"ann password"}`).status() == 204
  })
}

// ## Tests that find every route by themselves

// A customer is one class.
fn set_up_class(name: Str) -> Customer {
  teacher = sign_up(name)
  game = make_game(
    teacher,
    rivertown.replace("Rivertown", name).replace("song", name).replace("Docks", "{name} Docks"),
  )
  player = enroll("{name}-player", teacher, game, "{name} Docks")

  // The tests have the teacher remove every player that they can name, before they get to a leaver.
  // So this one leaves by logging out, and removal has a scene of its own.
  spare = log_in(name)
  Customer {
    people: [teacher, player],
    refused: [(player, "DELETE /games/*")],
    leavers: [(spare, spare.new_request("POST", "/logout", ""))],
  }
}

test "each route keeps classes apart" with scenarios {
  set_time_limit(5m)
  access_test.run(with_server, set_up_class, [:shared_input("POST /join", "code")])
}

test "no sequence of requests breaks a rule" (seed: request_search.Seed) with scenarios {
  request_search.run(with_server, seed, set_up_class)
}

// These tests run the real server on a simulated network, disk and clock.
import server/access_test { Customer }
import server/request_search
import server/scenarios { TestClient, anonymous, as_user, day, kill, start, wait }

fn with_server(scenario: fn()) { scenarios.run(main, scenario) }

fn sign_up(name: Str) -> TestClient {
  reply = anonymous().post("/signup", "name={name}&password={name}+password", :form)
  as_user(name).with_login(reply)
}

fn log_in(name: Str) -> TestClient {
  reply = anonymous().post("/login", "name={name}&password={name}+password", :form)
  as_user(name).with_login(reply)
}

// The Docks and the Market mix every day, and the Hill meets the Market half as much.
const rivertown = """
  \{"title": "Rivertown",
   "words": [
     \{"meaning": "river", "form": "pata"}, \{"meaning": "bread", "form": "pada"},
     \{"meaning": "night", "form": "kiti"}, \{"meaning": "song", "form": "lumos"}],
   "neighborhoods": ["Docks", "Market", "Hill"],
   "contacts": [
     \{"between": ["Docks", "Market"], "amount": 100},
     \{"between": ["hill", "market"], "amount": 50}]}
  """

// Returns the new game's path.
fn make_game(teacher: TestClient, setup: Str = rivertown) -> Text {
  "/games/{teacher.post("/games", setup).text_at("id")}"
}

// ## Setting up

test "every neighborhood starts with the teacher's words" with scenarios {
  with_server(() => {
    tess = sign_up("tess")
    game = make_game(tess, rivertown.replace("kiti", "pata"))
    expect tess.get(game).json_at("contacts.1") == `{"between":["Market","Hill"],"amount":50}`

    city = tess.get("{game}/neighborhoods")
    expect city.int_at("generation") == 1 and city.int_at("neighborhoods.size") == 3
    expect city.json_at("neighborhoods.2.words.3")
      == `{"meaning":"song","original":"lumos","form":"lumos"}`
    expect city.json_at("neighborhoods.2.sound_alike")
      == `[{"form":"pata","meanings":["river","night"]}]`
    expect sign_up("eve").get(game).status() == 404
  })
}

test "a mistake in the setup is refused, and its field is named" with scenarios {
  with_server(() => {
    tess = sign_up("tess")
    for (good, bad, field) in [
      ("kiti", "Kiti", "words[2].form"),
      ("kiti", "", "words[2].form"),
      ("kiti", "kitikitikitikitikitik", "words[2].form"),
      ("bread", "River", "words[1].meaning"),
      (`"Hill"]`, `"docks"]`, "neighborhoods[2]"),
      (`, "Market", "Hill"]`, "]", "neighborhoods"),
      ("hill", "harbor", "contacts[1].between"),
      ("hill", "market", "contacts[1].between"),
      (`"hill", "market"`, `"market", "docks"`, "contacts[1].between"),
      ("50", "101", "contacts[1].amount"),
      ("50", "-1", "contacts[1].amount"),
    ] {
      reply = tess.post("/games", rivertown.replace(good, bad))
      expect reply.status() == 400 and reply.text_at("field") == field
    }
  })
}

test "a game is made once for each idempotency key, even across a crash" with scenarios {
  with_server(() => {
    tess = sign_up("tess").with_header("idempotency-key", "k")
    made = tess.post("/games", rivertown)
    expect made.status() == 201
    kill()
    start([])
    expect tess.post("/games", rivertown).text_at("id") == made.text_at("id")
  })
}

test "anyone can look up the sounds" with scenarios {
  with_server(() => {
    alphabet = anonymous().get("/sounds")
    expect alphabet.text_at("groups.nasal") == "mnɲŋ"
    expect alphabet.text_at("shifts.softer.t") == "d"
  })
}

test "an old session needs the password to delete the account" with scenarios {
  with_server(() => {
    ann = sign_up("ann")
    wait(day)
    expect ann.delete("/me").status() == 403
    expect ann.call("DELETE", "/me", `{"password":"ann password"}`).status() == 204
  })
}

// ## Tests that find every route by themselves

// A customer is one class.
fn set_up_class(name: Str) -> Customer {
  (teacher, spare) = (sign_up(name), log_in(name))
  _ = make_game(
    teacher,
    rivertown.replace("Rivertown", name).replace("song", name).replace("Docks", "{name} Docks"),
  )
  Customer { people: [teacher], leavers: [(spare, spare.new_request("POST", "/logout", ""))] }
}

test "each route keeps classes apart" with scenarios {
  set_time_limit(5m)
  access_test.run(with_server, set_up_class)
}

test "no sequence of requests breaks a rule" (seed: request_search.Seed) with scenarios {
  request_search.run(with_server, seed, set_up_class)
}

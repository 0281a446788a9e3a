// These tests run the real server on a simulated network, disk and clock.
import server/access_test { Customer }
import server/request_search
import server/scenarios { TestClient, anonymous, as_user, day, kill, start, wait }

fn with_server(scenario: fn()) { scenarios.run(main, scenario) }

fn sign_up(name: Str) -> TestClient {
  reply = anonymous().post("/signup", "name={name}&password={name}+password", :form)
  as_user(name).with_login(reply)
}

fn log_in(name: Str) -> TestClient {
  reply = anonymous().post("/login", "name={name}&password={name}+password", :form)
  as_user(name).with_login(reply)
}

test "a game is made once for each idempotency key, even across a crash" with scenarios {
  with_server(() => {
    tess = sign_up("tess").with_header("idempotency-key", "k")
    made = tess.post("/games", `{"title":"Rivertown"}`)
    expect made.status() == 201
    kill()
    start([])
    expect tess.post("/games", `{"title":"Rivertown"}`).text_at("id") == made.text_at("id")
  })
}

test "anyone can look up the sounds" with scenarios {
  with_server(() => {
    alphabet = anonymous().get("/sounds")
    expect alphabet.text_at("groups.nasal") == "mnɲŋ"
    expect alphabet.text_at("shifts.softer.t") == "d"
  })
}

test "an old session needs the password to delete the account" with scenarios {
  with_server(() => {
    ann = sign_up("ann")
    wait(day)
    expect ann.delete("/me").status() == 403
    expect ann.call("DELETE", "/me", `{"password":"ann password"}`).status() == 204
  })
}

// ## Tests that find every route by themselves

// A customer is one class.
fn set_up_class(name: Str) -> Customer {
  (teacher, spare) = (sign_up(name), log_in(name))
  Customer { people: [teacher], leavers: [(spare, spare.new_request("POST", "/logout", ""))] }
}

test "each route keeps classes apart" with scenarios {
  set_time_limit(5m)
  access_test.run(with_server, set_up_class)
}

test "no sequence of requests breaks a rule" (seed: request_search.Seed) with scenarios {
  request_search.run(with_server, seed, set_up_class)
}

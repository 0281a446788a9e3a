// The teachers' key, and each account's tries at it.
import json
import random
import tasks
import server/scenarios { Reply, TestClient, checkpoint, count_writes_containing, start, wait }
import ../main { with_server, with_teacher_key }
import ./setups { Setup, hamlet }
import ./steps { end_generation, enroll, join, make_game, post_game, refusal, sign_up, softening }

const chalk = "chalk and slate"

fn try_key(client: TestClient, key: Str) -> Reply {
  post_game(client, Setup { ..hamlet, teacher_key: json.encode_raw(key) })
}

test "on a server with a key, making a game takes exactly that, and playing doesn't"
    with scenarios {
  with_teacher_key(chalk, () => {
    tess = sign_up("tess")
    for key in ["Chalk and slate", "chalk and slat", "chalk and slate ", ""] {
      expect refusal(try_key(tess, key)) == "403 not_a_teacher"
    }

    for value in ["null", "true", "12", `["chalk and slate"]`] {
      setup = Setup { ..hamlet, teacher_key: json.RawJson.read_json(value) }
      expect refusal(post_game(tess, setup)) == "403 not_a_teacher"
    }

    expect refusal(post_game(tess, hamlet)) == "403 not_a_teacher"
    expect refusal(tess.post("/games", "\{}")) == "403 not_a_teacher"
    expect tess.get("/games").int_at("games.size") == 0

    wait(1h)  // That was all ten of her tries.
    made = try_key(tess, chalk)
    expect made.status() == 201
    game = "/games/{made.text_at("id")}"
    expect enroll("ann", tess, game, "Docks").post("{game}/changes", softening).status() == 201
    expect refusal(post_game(tess, hamlet)) == "403 not_a_teacher"
  })
}

test "with no key anyone may teach, and their games carry on once there is one" with scenarios {
  with_server(() => {
    tess = sign_up("tess")
    game = make_game(tess, hamlet)
    for value in [`"anything"`, `""`, "null", "12", `{"a":[]}`] {
      setup = Setup { ..hamlet, teacher_key: json.RawJson.read_json(value) }
      expect post_game(tess, setup).status() == 201
    }

    start(["TEACHER_KEY={chalk}"])
    expect end_generation(tess, game, 1).status() == 200
    expect refusal(post_game(tess, hamlet)) == "403 not_a_teacher"
  })
}

test "an account has ten tries at the key, and one comes back each hour" with scenarios {
  with_teacher_key(chalk, () => {
    (eve, tess) = (sign_up("eve"), sign_up("tess"))
    for guess in 0..9 {
      expect refusal(try_key(eve, "guess {guess}")) == "403 not_a_teacher"
    }

    wordless = json.object().put("teacher_key", chalk).put("title", "Rivertown").finish()
    expect eve.post("/games", wordless).status() == 400
    expect try_key(eve, chalk).status() == 201
    expect refusal(post_game(eve, hamlet)) == "403 not_a_teacher"

    (wrong, right) = (try_key(eve, "guess"), try_key(eve, chalk))
    for reply in [wrong, right, eve.post("/games", "not JSON")] {
      expect reply.status() == 429 and reply.body == wrong.body
      expect reply.header("retry-after").to_int() is some(seconds) and 3_590 <= seconds <= 3_600
    }

    expect eve.get("/games").int_at("games.size") == 1
    for _ in 0..12 { expect try_key(tess, chalk).status() == 201 }
    _ = join(eve, try_key(tess, chalk).text_at("code"), "Hill")
    expect eve.get("/games").int_at("games.size") == 2

    wait(61m)
    expect try_key(eve, "guess").status() == 403 and try_key(eve, "guess").status() == 429
  })
}

test "a body that isn't JSON uses no try" with scenarios {
  with_teacher_key(chalk, () => {
    eve = sign_up("eve")
    for _ in 0..12 { expect eve.post("/games", "not JSON").status() == 400 }
    for _ in 0..10 { expect try_key(eve, "guess").status() == 403 }
    expect try_key(eve, "guess").status() == 429
  })
}

test "of 30 wrong keys that are sent at once, ten are tried" with scenarios {
  with_teacher_key(chalk, () => {
    eve = sign_up("eve")
    statuses = tasks.map_index(30, guess => try_key(eve, "guess {guess}").status())
    expect statuses.sorted() == List.filled(10, 403) + List.filled(20, 429)
  })
}

test "each account's tries agree with a plain model" with scenarios {
  var rng = random.new(each(1, 2, 3))
  with_teacher_key(chalk, () => {
    clients = [sign_up("eve"), sign_up("tess")]
    var credit = [600, 600]  // in minutes, of which a try takes 60
    for _ in 0..60 {
      (who, count) = (rng.below(2), rng.between(1, 12))
      tried = min(count, credit[who] / 60)
      statuses = tasks.map_index(count, _ => try_key(clients[who], "guess").status())
      expect statuses.sorted() == List.filled(tried, 403) + List.filled(count - tried, 429)
      credit[who] -= 60 * tried

      minutes = rng.below(if rng.chance(0.2) { 900 } else { 90 })
      wait(1m * minutes)
      for at, client in clients {
        credit[at] = min(600, credit[at] + minutes)
        expect try_key(client, chalk).status() == if credit[at] >= 60 { 201 } else { 429 }
      }
    }
  })
}

test "with one try left, right keys that come at once all pass, and just one wrong key is tried"
    with scenarios {
  with_teacher_key(chalk, () => {
    eve = sign_up("eve")
    for _ in 0..9 { expect try_key(eve, "guess").status() == 403 }
    (right, wrong) = simulate(
      only: [],
      () => (
        tasks.map_index(2, _ => try_key(eve, chalk).status()),
        tasks.map_index(2, _ => try_key(eve, "guess").status()),
      ),
    )

    expect right == [201, 201] and wrong.sorted() == [403, 429]
  })
}

test "on a server with no key, no key is wrong however often it's sent" with scenarios {
  with_server(() => {
    tess = sign_up("tess")
    for _ in 0..12 { expect try_key(tess, "wrong").status() == 201 }
  })
}

// test/empty_key.sh tries an empty one.
test "a key of under 12 characters stops the server, and isn't shown" with scenarios {
  key = each("chalk", "chalk slate", "ʃɔːk ən sle")
  with_teacher_key(key, autostart: false, () => {
    since = checkpoint()
    start([])
    expect since.exit_codes() == [2] and since.was_logged("TEACHER_KEY")
    expect not (since.was_logged(key) or since.output().contains(key))

    start(["TEACHER_KEY=twelve chars"])
    expect try_key(sign_up("tess"), "twelve chars").status() == 201
  })
}

test "the key is never in a reply, the log or the saved data" with scenarios {
  with_teacher_key(chalk, () => {
    since = checkpoint()
    tess = sign_up("tess").with_header("idempotency-key", "k")
    setup = Setup { ..hamlet, teacher_key: json.encode_raw(chalk) }.json()
    for (status, body) in [
      (403, setup.replace(chalk, "{chalk}!")),
      (403, setup.replace("teacher_key", "teacherkey")),
      (400, setup.replace(json.quote(chalk), chalk)),
      (400, setup.replace("kiti", "Kiti")),
      (400, setup.replace(`"teacher_key"`, `"teacher_key":"chalk and slate","teacher_key"`)),
      (201, copy setup),
      (201, copy setup),
      (409, setup.replace("Hamlet", "Seatown")),
    ] {
      reply = tess.post("/games", body)
      expect reply.status() == status and not reply.contains(chalk)
    }

    expect since.places_reached(chalk).is_empty() and count_writes_containing(chalk) == 0
    expect count_writes_containing("Hamlet") > 0
  })
}

// The repeat would get `key_reused` if the key were in the saved hash of the request.
test "a repeat makes one game, and nothing that's saved for it depends on the key" with scenarios {
  with_teacher_key(chalk, () => {
    tess = sign_up("tess").with_header("idempotency-key", "k")
    made = try_key(tess, chalk)
    start(["TEACHER_KEY=pencil and paper"])
    expect refusal(try_key(tess, chalk)) == "403 not_a_teacher"
    repeat = try_key(tess, "pencil and paper")
    expect repeat.status() == 201 and repeat.body == made.body
  })
}

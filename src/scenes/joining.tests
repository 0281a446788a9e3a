// Joining a game, and closing it to newcomers.
import json
import tasks
import server/scenarios { day, power_loss, set_disk_fault, start, wait }
import ../main { with_server }
import ./setups { hamlet }
import ./steps {
  closing, end_generation, enroll, join, make_game, opening, pausing, refusal, sign_up, softening,
}

test "players join once by the code, which only the teacher sees" with scenarios {
  with_server(() => {
    (tess, ann, bo) = (sign_up("tess"), sign_up("ann"), sign_up("bo"))
    game = make_game(tess, hamlet)
    code = tess.get(game).text_at("code")
    expect join(ann, "AAAAAAAAAA", "Docks").status() == 404
    expect join(ann, code, "Harbor").status() == 400
    expect join(ann, code.lower_ascii(), "docks").status() == 201
    expect join(ann, code, "Hill").status() == 409 and join(tess, code, "Hill").status() == 409
    expect not ann.get(game).contains(code)

    // Bo doesn't choose, so he goes where there are the fewest players.
    joined = bo.post("/join", json.object().put("code", code).finish())
    expect joined.json_at("players")
      == `[{"name":"ann","neighborhood":"Docks"},{"name":"bo","neighborhood":"Market"}]`
    expect bo.get("/games").text_at("games.0.role") == "player"
    expect tess.get("/games").text_at("games.0.role") == "teacher"
  })
}

test "a closed game seats nobody until it's opened, and its players play on" with scenarios {
  with_server(() => {
    (tess, bob) = (sign_up("tess"), sign_up("bob"))
    game = make_game(tess, hamlet)
    code = tess.get(game).text_at("code")
    ann = enroll("ann", tess, game, "Docks")
    expect ann.get(game).json_at("open") == "true"
    for _ in 0..2 {
      closed = tess.put("{game}/joining", closing)
      expect closed.status() == 200 and closed.body == tess.get(game).body
      expect closed.json_at("open") == "false" and ann.get(game).json_at("open") == "false"
    }

    expect refusal(join(bob, code, "Docks")) == "409 closed"
    expect refusal(join(bob, code, "Harbor")) == "409 closed"
    expect refusal(join(bob, "AAAAAAAAAA", "Docks")) == "404 unknown_code"
    expect refusal(join(ann, code, "Docks")) == "409 already_joined"
    expect ann.post("{game}/changes", softening).status() == 201
    power_loss()
    start([])
    expect refusal(join(bob, code, "Docks")) == "409 closed"

    for _ in 0..2 {
      expect tess.put("{game}/joining", opening).json_at("open") == "true"
    }

    expect join(bob, code, "Docks").status() == 201
  })
}

test "a game stays closed whatever else happens, unless its teacher opens it" with scenarios {
  with_server(() => {
    tess = sign_up("tess")
    game = make_game(tess, hamlet)
    (ann, bo) = (enroll("ann", tess, game, "Docks"), enroll("bo", tess, game, "Hill"))
    old_code = tess.put("{game}/joining", closing).text_at("code")
    expect refusal(ann.put("{game}/joining", opening)) == "403 teacher_only"
    expect sign_up("eve").put("{game}/joining", opening).status() == 404
    empty = tess.put("{game}/joining", `{}`)
    expect empty.status() == 400 and empty.text_at("field") == "open"

    expect tess.delete("{game}/players/ann").status() == 204
    expect refusal(join(ann, old_code, "Docks")) == "404 unknown_code"
    expect refusal(join(ann, tess.get(game).text_at("code"), "Docks")) == "409 closed"
    expect bo.delete("/me").status() == 204
    for schedule in [pausing, `{"nightly":true}`] {
      expect tess.put("{game}/schedule", schedule).status() == 200
    }

    wait(day)
    for generation in 2..=4 {
      expect end_generation(tess, game, generation).json_at("open") == "false"
    }

    expect refusal(tess.put("{game}/joining", opening)) == "409 game_over"
    expect refusal(join(ann, tess.get(game).text_at("code"), "Docks")) == "409 game_over"
  })
}

test "whoever joins as a game closes is either on the teacher's list or refused" with scenarios {
  with_server(() => {
    tess = sign_up("tess")
    game = make_game(tess, hamlet)
    code = tess.get(game).text_at("code")
    students = [sign_up("ann"), sign_up("bo")]
    (closed, joins) = simulate(
      only: [],
      () => tasks.all(
        () => tess.put("{game}/joining", closing),
        () => tasks.map_index(2, i => join(students[i], code, "Docks")),
      ),
    )

    expect joins.all(reply => reply.status() == 201 or refusal(reply) == "409 closed")
    expect closed.int_at("players.size") == joins.count(reply => reply.status() == 201)
    expect tess.get(game).body == closed.body
  })
}

test "a game can be closed while its night is late" with scenarios {
  with_server(() => {
    tess = sign_up("tess")
    game = make_game(tess, hamlet)
    set_disk_fault(:full)
    wait(15h)
    set_disk_fault(:ok)
    expect tess.put("{game}/joining", closing).int_at("generation") == 1

    wait(2m)
    expect tess.get(game).int_at("generation") == 2 and tess.get(game).json_at("open") == "false"
  })
}

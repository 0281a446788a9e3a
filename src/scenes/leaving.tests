// Removing a player, deleting a game, and deleting an account.
import json
import server/scenarios { day, kill, set_disk_fault, start, wait }
import ../main { with_server }
import ./setups { hamlet }
import ./steps { clipping, end_generation, enroll, join, make_game, sign_up, softening, speech }

test "a removed player can't get back in, and a deleted game is gone" with scenarios {
  with_server(() => {
    tess = sign_up("tess")
    game = make_game(tess, hamlet)
    code = tess.get(game).text_at("code")
    (ann, bo) = (enroll("ann", tess, game, "Docks"), enroll("bo", tess, game, "Hill"))
    expect bo.delete("{game}/players/ann").status() == 403 and bo.delete(game).status() == 403

    expect tess.delete("{game}/players/ann").status() == 204
    expect tess.delete("{game}/players/ann").status() == 404
    expect ann.get(game).status() == 404 and join(ann, code, "Docks").status() == 404
    for page in ["neighborhoods", "changes", "goal", "forecast", "results"] {
      expect ann.get("{game}/{page}").status() == 404
    }

    expect ann.post("{game}/changes", softening).status() == 404

    expect tess.delete(game).status() == 204
    expect bo.get(game).status() == 404 and bo.get("/games").int_at("games.size") == 0
  })
}

test "a player can be removed whatever their name is" with scenarios {
  with_server(() => {
    tess = sign_up("tess")
    game = make_game(tess, hamlet)
    for name in ["ann@school.example", "Zoë Li"] {
      _ = enroll(name, tess, game, "Docks")
      expect tess.delete("{game}/players/{name.percent_encode()}").status() == 204
    }
  })
}

test "a removed player who joins again doesn't get their launches back" with scenarios {
  with_server(() => {
    tess = sign_up("tess")
    game = make_game(tess, hamlet)
    ann = enroll("ann", tess, game, "Docks")
    expect ann.post("{game}/changes", softening).status() == 201

    // The class needs the new code for its latecomers, so Ann sees it too.
    expect tess.delete("{game}/players/ann").status() == 204
    expect join(ann, tess.get(game).text_at("code"), each("Docks", "Hill")).status() == 201
    expect ann.post("{game}/changes", clipping).status() == 409
    expect ann.get("{game}/goal").int_at("launches_left") == 1
    expect end_generation(tess, game, 1).status() == 200
    expect ann.post("{game}/changes", clipping).status() == 201

    expect tess.delete("{game}/players/ann").status() == 204
    expect end_generation(tess, game, 2).status() == 200
    kill()
    start([])
    expect join(ann, tess.get(game).text_at("code"), "Market").status() == 201
    expect ann.get("{game}/goal").json_at("launched") == "[1,2]"
    expect ann.post("{game}/changes", `{"sound":"l","becomes":"r"}`).text_at("error")
      == "no_launches_left"
  })
}

test "a player's changes outlive their account, and a teacher's game doesn't" with scenarios {
  with_server(() => {
    tess = sign_up("tess")
    game = make_game(tess, hamlet)
    (ann, bo) = (enroll("ann", tess, game, "Docks"), enroll("bo", tess, game, "Hill"))
    expect ann.post("{game}/changes", softening).status() == 201
    expect ann.delete("/me").status() == 204
    wait(1m)
    expect bo.get(game).int_at("players.size") == 1
      and speech(bo, game)[0] == "pada pada kidi lumos"

    expect tess.delete("/me").status() == 204
    wait(1m)
    expect bo.get(game).status() == 404
  })
}

test "a player can't start afresh by deleting their account and joining again" with scenarios {
  with_server(() => {
    tess = sign_up("tess")
    game = make_game(tess, hamlet)
    code = tess.get(game).text_at("code")
    ann = enroll("ann", tess, game, "Docks")
    if each(true, false) { expect ann.post("{game}/changes", softening).status() == 201 }
    expect ann.delete("/me").status() == 204

    ann_again = sign_up("ann")
    expect join(ann_again, code, "Docks").text_at("error") == "unknown_code"
    expect tess.get(game).int_at("players.size") == 0
    _ = enroll("bo", tess, game, "Hill")
  })
}

test "whatever fails, the old code stops working as soon as the account is gone" with scenarios {
  with_server(() => {
    tess = sign_up("tess")
    game = make_game(tess, hamlet)
    code = tess.get(game).text_at("code")
    (ann, spare) = (enroll("ann", tess, game, "Docks"), sign_up("spare"))
    joining = json.object().put("code", code).finish()
    (left, joined) = simulate(() => (ann.delete("/me"), spare.post("/join", joining)))
    expect not (left.end is :status(204) and joined.end is :status(201))

    wait(2m)
    is_gone = ann.get("/games").status() == 401
    expect (tess.get(game).text_at("code") != code) == is_gone
    expect tess.get(game).contains(`"name":"ann"`) == not is_gone
  })
}

test "a deletion that can't be saved leaves the account, the seat and the code" with scenarios {
  with_server(() => {
    tess = sign_up("tess")
    game = make_game(tess, hamlet)
    ann = enroll("ann", tess, game, "Docks")
    before = tess.get(game).body
    set_disk_fault(:full)
    expect ann.delete("/me").status() == 507
    set_disk_fault(:ok)
    wait(1m)
    expect tess.get(game).body == before
    expect ann.delete("/me").status() == 204
  })
}

test "an old session needs the password to delete the account" with scenarios {
  with_server(() => {
    ann = sign_up("ann")
    wait(day)
    expect ann.delete("/me").status() == 403
    expect ann.call("DELETE", "/me", `{"password":"not her password"}`).status() == 403
    expect ann.call("DELETE", "/me", `{"password":"ann password"}`).status() == 204
  })
}

// That nothing gives a player's goal away.
import json
import server/scenarios
import server/two_worlds
import ../main { with_server }
import ./setups { hamlet }
import ./steps {
  clipping, closing, end_generation, enroll, give_up, join, join_against, make_game, pausing,
  resist, set_contact, sign_up, softening,
}

test "goals are dealt at random, and nothing that the class sees gives them away" with scenarios {
  with_server(() => {
    (tess, ann, bo) = (sign_up("tess"), sign_up("ann"), sign_up("bo"))
    var rivals = Set<Text>(), sights = Set<Text>()
    for _ in 0..24 {
      game = make_game(tess, hamlet)
      code = tess.get(game).text_at("code")

      // There's just one goal that Bo can be dealt, so only Ann's differs from game to game.
      expect join(ann, code, "Hill").status() == 201 and join(bo, code, "Market").status() == 201
      expect ann.post("{game}/changes", softening).status() == 201
      rivals.add(ann.get("{game}/goal").text_at("goal.distinctive.from"))

      pages = [tess, bo].flat_map(client => {
        ["", "/neighborhoods", "/changes", "/goal", "/forecast", "/results"].map(
          page => client.get("{game}{page}").body
        )
      })

      sights.add(pages.join("\n").replace(game.trim_prefix("/games/"), "").replace(code, ""))
    }

    expect rivals == Set.of(["Docks", "Market"]) and sights.size == 1
  })
}

test "nothing that the others are sent depends on Ann's goal" with scenarios {
  set_time_limit(5m)
  is_over = each(false, true)
  two_worlds.run(with_server, worlds => {
    (tess, ann, cy, eve) = (sign_up("tess"), sign_up("ann"), sign_up("cy"), sign_up("eve"))
    game = make_game(tess, hamlet)
    bo = enroll("bo", tess, game, "Hill")
    code = tess.get(game).text_at("code")
    _ = worlds.secretly_either(
      owner: ann,
      outsiders: if is_over { [bo, cy, eve] } else { [tess, bo, cy, eve] },
      () => join_against(ann, code, "Docks"),
      () => join_against(ann, code, "Market"),
    )

    expect cy.post("/join", json.object().put("code", code).finish()).status() == 201
    expect ann.post("{game}/changes", softening).status() == 201
    for path in ["{game}/preview", "{game}/changes"] {
      expect bo.post(path, softening).text_at("error") == "no_effect"
      expect bo.post(path, clipping).status() < 300
    }

    expect bo.post("{game}/changes", softening).text_at("error") == "already_launched"
    expect cy.post("{game}/changes", `{"sound":"l","becomes":"r"}`).int_at("number") == 3
    for (client, number, status) in [
      (ann, "3", 200),
      (bo, "3", 200),
      (cy, "1", 200),
      (tess, "1", 403),
      (eve, "1", 404),
    ] {
      expect resist(client, game, number).status() == status
      expect give_up(client, game, "1").status() == status
    }

    expect tess.put("{game}/schedule", pausing).status() == 200
    expect tess.put("{game}/joining", closing).status() == 200
    expect set_contact(tess, game, "Hill", "Docks", 100).status() == 200
    for generation in 1..=if is_over { 4 } else { 3 } {
      expect end_generation(tess, game, generation).status() == 200
    }
  })
}

// A player's forecast of the next night, with and without a what-if.
import json
import random
import server/scenarios { kill, start }
import ../forecasting { Forecast }
import ../main { with_server }
import ../scoring { Alteration }
import ./setups { Setup, rivertown, tie }
import ./steps {
  Class, class_after_launch, end_generations, enroll, field_at_fault, give_up, make_game, outlook,
  refusal, resist, sign_up, softening_at, stand, stop_softening,
}

test "a forecast shows what's coming, or what resisting would do, and does nothing" with scenarios {
  with_server(() => {
    Class { game, tess, bob, dee, .. } = class_after_launch(rivertown)
    forecast = bob.get("{game}/forecast")
    expect forecast.json_at("incoming") == softening_at(100, resisted: false, arrives: true)
    expect forecast.int_at("words.size") == 6
    expect forecast.json_at("words.0") == `{"meaning":"river","from":"pata","to":"pada"}`

    what_if = bob.get("{game}/forecast?resist=1")
    expect what_if.json_at("incoming") == softening_at(100, resisted: true, arrives: false)
    expect what_if.json_at("words") == "[]" and stand(bob.get("{game}/goal")) == ("[]", 2)
    expect outlook(tess, game, 1) == "[] [] pata"
      and bob.get("{game}/forecast").body == forecast.body

    expect dee.get("{game}/forecast").json_at("incoming") == "[]"
    expect dee.get("{game}/forecast?resist=1").json_at("incoming") == "[]"
    expect stand(resist(dee, game, "1")) == ("[1]", 1)
  })
}

test "a forecast shows a change that isn't heard enough yet, or that a neighbor holds back"
    with scenarios {
  with_server(() => {
    Class { game, tess, bob, cyd, dee, .. } = class_after_launch(rivertown)
    expect resist(bob, game, "1").status() == 200
    end_generations(tess, game, 1, 3)
    kill()
    start([])
    expect cyd.get("{game}/forecast").json_at("incoming")
      == softening_at(400, resisted: true, arrives: false)

    expect give_up(bob, game, "1").status() == 200
    end_generations(tess, game, 4, 5)
    expect dee.get("{game}/forecast").json_at("incoming")
      == softening_at(80, resisted: false, arrives: false)
  })
}

test "a forecast's score counts the night in the whole city" with scenarios {
  with_server(() => {
    tess = sign_up("tess")
    game = make_game(tess, Setup {
      ..rivertown,
      neighborhoods: ["A", "B"],
      contacts: [tie("A", "B", 100)],
    })

    (ann, bob) = (enroll("ann", tess, game, "A"), enroll("bob", tess, game, "B"))
    expect ann.post("{game}/changes", stop_softening).status() == 201
    expect ann.get("{game}/goal").int_at("goal.score") == 100
    forecast = ann.get("{game}/forecast")
    expect forecast.json_at("incoming") == "[]" and forecast.json_at("words") == "[]"
    expect forecast.int_at("goal.score") == 0

    expect resist(bob, game, "1").status() == 200
    expect ann.get("{game}/forecast").int_at("goal.score") == 100
    end_generations(tess, game, 1, 1)
    expect ann.get("{game}/goal").int_at("goal.score") == 100
  })
}

test "a forecast needs no resists, and one that's refused says why" with scenarios {
  with_server(() => {
    allowance = each(0, 1)
    Class { game, tess, ann, bob, .. } =
      class_after_launch(Setup { ..rivertown, nights: 2, resists_each: allowance })
    eve = sign_up("eve")
    if allowance == 1 {
      expect resist(bob, game, "1").status() == 200 and give_up(bob, game, "1").status() == 200
    }

    expect refusal(resist(bob, game, "1")) == "409 no_resists_left"
    expect bob.get("{game}/forecast").json_at("incoming.0.arrives") == "true"
    expect bob.get("{game}/forecast?resist=1").json_at("incoming.0.arrives") == "false"
    expect refusal(ann.get("{game}/forecast?resist=1")) == "409 already_adopted"
    for number in ["2", "0", "x", "-1", ""] {
      expect bob.get("{game}/forecast?resist={number}").status() == 404
    }

    end_generations(tess, game, 1, 2)
    for query in ["", "?resist=1", "?resist=x"] {
      expect refusal(bob.get("{game}/forecast{query}")) == "409 game_over"
      expect refusal(tess.get("{game}/forecast{query}")) == "403 players_only"
      expect eve.get("{game}/forecast{query}").body == eve.get(game).body
    }
  })
}

test "a misspelled what-if is refused, and its name is given" with scenarios {
  with_server(() => {
    Class { game, tess, bob, .. } = class_after_launch(Setup { ..rivertown, nights: 1 })
    for (query, name) in [
      ("resists=1", "resists"),
      ("Resist=1", "Resist"),
      ("resist=1&x=1", "x"),
      ("resist=9&x", "x"),
    ] {
      expect field_at_fault(bob.get("{game}/forecast?{query}")) == "400 {name}"
    }

    for (query, arrives) in [("?resist=1", "false"), ("", "true"), ("?", "true")] {
      expect bob.get("{game}/forecast{query}").json_at("incoming.0.arrives") == arrives
    }

    expect sign_up("eve").get("{game}/forecast?resists=1").status() == 404
    expect refusal(tess.get("{game}/forecast?resists=1")) == "403 players_only"
    expect bob.get("{game}/goal?resists=1").status() == 200

    end_generations(tess, game, 1, 1)
    expect field_at_fault(bob.get("{game}/forecast?resists=1")) == "400 resists"
    expect refusal(bob.get("{game}/forecast?resist=1")) == "409 game_over"
  })
}

// Parts of a query, each with the name that it's read as.
const query_parts: List<(Text, Text)> = [
  ("resist=1", "resist"),
  ("%72esist=1", "resist"),
  ("resist=%ff", "resist"),
  ("resist", "resist"),
  ("RESIST=1", "RESIST"),
  ("resist+=1", "resist "),
  ("resist%5B%5D=1", "resist[]"),
  ("resist%3D1", "resist=1"),
  ("?resist=1", "?resist"),
  ("r%C3%A9sist=1", "résist"),
  ("1", "1"),
  ("x=", "x"),
  ("=1", ""),
  ("x".repeat(300), "x".repeat(300)),
]

test "a forecast never answers as if part of its query weren't there" with scenarios {
  var rng = random.new(1)
  with_server(() => {
    Class { game, tess, bob, .. } = class_after_launch(rivertown)
    (eve, plain) = (sign_up("eve"), bob.get("{game}/forecast").body)
    for _ in 0..300 {
      parts = rng.sample(query_parts, rng.between(1, 4))
      path = "{game}/forecast?{parts.map(part => part.0).join("&")}"
      reply = bob.get(path)
      expect reply.body != plain
      if parts.first_where(part => part.1 != "resist") is some((_, name)) {
        field = json.parse(reply.body).at("field").opt_text()
        expect reply.status() == 400 and field == if name.is_empty() { none } else { some(name) }
        expect eve.get(path).status() == 404 and tess.get(path).status() == 403
      }
    }
  })
}

test "in a busy game, every forecast is what its night brings" with scenarios {
  var rng = random.new(each(1, 2))
  with_server(() => {
    Class { game, tess, ann, bob, dee, .. } =
      class_after_launch(Setup { ..rivertown, launches_each: 10, resists_each: 10 })
    players = [ann, bob, dee]  // Each one's position is that of their neighborhood.
    var arrivals = 0, held = 0
    for generation in 1..=8 {
      for player in players {
        sound = rng.choice(["stop", "vowel", "fricative"]) else panic("there are sounds")
        shift = if sound == "vowel" { "higher" } else { "softer" }
        _ = player.post(
          "{game}/changes",
          json.object().put("sound", sound).put("becomes", shift).finish(),
        )
        count = tess.get("{game}/changes").int_at("changes.size")
        _ = give_up(player, game, "{1 + rng.below(count)}")

        number = "{count - rng.below(min(count, 3))}"
        what_if = player.get("{game}/forecast?resist={number}")
        if resist(player, game, number).status() == 200 {
          expect player.get("{game}/forecast").body == what_if.body
        }
      }

      forecasts = players.map(player => player.get("{game}/forecast"))
      today = tess.get("{game}/neighborhoods")
      end_generations(tess, game, generation, generation)
      tomorrow = tess.get("{game}/neighborhoods")
      for place, forecast in forecasts {
        expect forecast.json_at("goal") == players[place].get("{game}/goal").json_at("goal")

        shown = json.decode<Forecast>(forecast.body)
        entries = shown.incoming
        arriving = entries.filter(entry => entry.arrives).map(entry => entry.number)
        adopted = [today, tomorrow].map(
          city => json.decode<List<Int>>(city.json_at("neighborhoods.{place}.adopted"))
        )
        expect adopted[1] == adopted[0] + arriving
        arrivals += arriving.size
        held += entries.count(entry => entry.heard >= 100 and entry.resisted)

        words = List.filled_by(12, word => {
          path = "neighborhoods.{place}.words.{word}"
          Alteration {
            meaning: today.text_at("{path}.meaning"),
            from: today.text_at("{path}.form"),
            to: tomorrow.text_at("{path}.form"),
          }
        })

        expect shown.words == words.filter(word => word.from != word.to)
      }
    }

    expect arrivals > 5 and held > 5
  })
}

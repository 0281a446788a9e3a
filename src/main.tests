// These tests run the real server on a simulated network, disk and clock.
import json
import random
import tasks
import server/access_test { Customer }
import server/request_search
import server/scenarios { Reply, kill, power_loss, set_disk_fault, start, wait }
import ./forecasting { Forecast }
import ./scoring { Alteration }
import ./scenes/setups { Setup, Tie, Word, hamlet, rivertown, tie }
import ./scenes/steps {
  Class, class_after_launch, clipping, closing, end_generation, end_generations, enroll,
  field_at_fault, give_up, incoming, join, log_in, make_game, outlook, refusal, resist, seat_class,
  set_contact, sign_up, softening, softening_at, stand, stop_softening,
}

pub fn with_server(scenario: fn()) { scenarios.run(main, scenario) }

pub fn with_teacher_key(key: Str, autostart: Bool = true, scenario: fn()) {
  scenarios.run(main, autostart: autostart, settings: ["TEACHER_KEY={key}"], scenario)
}

// ## The forecast

test "a forecast shows what's coming, or what resisting would do, and does nothing" with scenarios {
  with_server(() => {
    Class { game, tess, bob, dee, .. } = class_after_launch(rivertown)
    forecast = bob.get("{game}/forecast")
    expect forecast.json_at("incoming") == softening_at(100, resisted: false, arrives: true)
    expect forecast.int_at("words.size") == 6
    expect forecast.json_at("words.0") == `{"meaning":"river","from":"pata","to":"pada"}`

    what_if = bob.get("{game}/forecast?resist=1")
    expect what_if.json_at("incoming") == softening_at(100, resisted: true, arrives: false)
    expect what_if.json_at("words") == "[]" and stand(bob.get("{game}/goal")) == ("[]", 2)
    expect outlook(tess, game, 1) == "[] [] pata"
      and bob.get("{game}/forecast").body == forecast.body

    expect dee.get("{game}/forecast").json_at("incoming") == "[]"
    expect dee.get("{game}/forecast?resist=1").json_at("incoming") == "[]"
    expect stand(resist(dee, game, "1")) == ("[1]", 1)
  })
}

test "a forecast shows a change that isn't heard enough yet, or that a neighbor holds back"
    with scenarios {
  with_server(() => {
    Class { game, tess, bob, cyd, dee, .. } = class_after_launch(rivertown)
    expect resist(bob, game, "1").status() == 200
    end_generations(tess, game, 1, 3)
    kill()
    start([])
    expect cyd.get("{game}/forecast").json_at("incoming")
      == softening_at(400, resisted: true, arrives: false)

    expect give_up(bob, game, "1").status() == 200
    end_generations(tess, game, 4, 5)
    expect dee.get("{game}/forecast").json_at("incoming")
      == softening_at(80, resisted: false, arrives: false)
  })
}

test "a forecast's score counts the night in the whole city" with scenarios {
  with_server(() => {
    tess = sign_up("tess")
    game = make_game(tess, Setup {
      ..rivertown,
      neighborhoods: ["A", "B"],
      contacts: [tie("A", "B", 100)],
    })

    (ann, bob) = (enroll("ann", tess, game, "A"), enroll("bob", tess, game, "B"))
    expect ann.post("{game}/changes", stop_softening).status() == 201
    expect ann.get("{game}/goal").int_at("goal.score") == 100
    forecast = ann.get("{game}/forecast")
    expect forecast.json_at("incoming") == "[]" and forecast.json_at("words") == "[]"
    expect forecast.int_at("goal.score") == 0

    expect resist(bob, game, "1").status() == 200
    expect ann.get("{game}/forecast").int_at("goal.score") == 100
    end_generations(tess, game, 1, 1)
    expect ann.get("{game}/goal").int_at("goal.score") == 100
  })
}

test "a forecast needs no resists, and one that's refused says why" with scenarios {
  with_server(() => {
    allowance = each(0, 1)
    Class { game, tess, ann, bob, .. } =
      class_after_launch(Setup { ..rivertown, nights: 2, resists_each: allowance })
    eve = sign_up("eve")
    if allowance == 1 {
      expect resist(bob, game, "1").status() == 200 and give_up(bob, game, "1").status() == 200
    }

    expect refusal(resist(bob, game, "1")) == "409 no_resists_left"
    expect bob.get("{game}/forecast").json_at("incoming.0.arrives") == "true"
    expect bob.get("{game}/forecast?resist=1").json_at("incoming.0.arrives") == "false"
    expect refusal(ann.get("{game}/forecast?resist=1")) == "409 already_adopted"
    for number in ["2", "0", "x", "-1", ""] {
      expect bob.get("{game}/forecast?resist={number}").status() == 404
    }

    end_generations(tess, game, 1, 2)
    for query in ["", "?resist=1", "?resist=x"] {
      expect refusal(bob.get("{game}/forecast{query}")) == "409 game_over"
      expect refusal(tess.get("{game}/forecast{query}")) == "403 players_only"
      expect eve.get("{game}/forecast{query}").body == eve.get(game).body
    }
  })
}

test "a misspelled what-if is refused, and its name is given" with scenarios {
  with_server(() => {
    Class { game, tess, bob, .. } = class_after_launch(Setup { ..rivertown, nights: 1 })
    for (query, name) in [
      ("resists=1", "resists"),
      ("Resist=1", "Resist"),
      ("resist=1&x=1", "x"),
      ("resist=9&x", "x"),
    ] {
      expect field_at_fault(bob.get("{game}/forecast?{query}")) == "400 {name}"
    }

    for (query, arrives) in [("?resist=1", "false"), ("", "true"), ("?", "true")] {
      expect bob.get("{game}/forecast{query}").json_at("incoming.0.arrives") == arrives
    }

    expect sign_up("eve").get("{game}/forecast?resists=1").status() == 404
    expect refusal(tess.get("{game}/forecast?resists=1")) == "403 players_only"
    expect bob.get("{game}/goal?resists=1").status() == 200

    end_generations(tess, game, 1, 1)
    expect field_at_fault(bob.get("{game}/forecast?resists=1")) == "400 resists"
    expect refusal(bob.get("{game}/forecast?resist=1")) == "409 game_over"
  })
}

// Parts of a query, each with the name that it's read as.
const query_parts: List<(Text, Text)> = [
  ("resist=1", "resist"),
  ("%72esist=1", "resist"),
  ("resist=%ff", "resist"),
  ("resist", "resist"),
  ("RESIST=1", "RESIST"),
  ("resist+=1", "resist "),
  ("resist%5B%5D=1", "resist[]"),
  ("resist%3D1", "resist=1"),
  ("?resist=1", "?resist"),
  ("r%C3%A9sist=1", "résist"),
  ("1", "1"),
  ("x=", "x"),
  ("=1", ""),
  ("x".repeat(300), "x".repeat(300)),
]

test "a forecast never answers as if part of its query weren't there" with scenarios {
  var rng = random.new(1)
  with_server(() => {
    Class { game, tess, bob, .. } = class_after_launch(rivertown)
    (eve, plain) = (sign_up("eve"), bob.get("{game}/forecast").body)
    for _ in 0..300 {
      parts = rng.sample(query_parts, rng.between(1, 4))
      path = "{game}/forecast?{parts.map(part => part.0).join("&")}"
      reply = bob.get(path)
      expect reply.body != plain
      if parts.first_where(part => part.1 != "resist") is some((_, name)) {
        field = json.parse(reply.body).at("field").opt_text()
        expect reply.status() == 400 and field == if name.is_empty() { none } else { some(name) }
        expect eve.get(path).status() == 404 and tess.get(path).status() == 403
      }
    }
  })
}

test "in a busy game, every forecast is what its night brings" with scenarios {
  var rng = random.new(each(1, 2))
  with_server(() => {
    Class { game, tess, ann, bob, dee, .. } =
      class_after_launch(Setup { ..rivertown, launches_each: 10, resists_each: 10 })
    players = [ann, bob, dee]  // Each one's position is that of their neighborhood.
    var arrivals = 0, held = 0
    for generation in 1..=8 {
      for player in players {
        sound = rng.choice(["stop", "vowel", "fricative"]) else panic("there are sounds")
        shift = if sound == "vowel" { "higher" } else { "softer" }
        _ = player.post(
          "{game}/changes",
          json.object().put("sound", sound).put("becomes", shift).finish(),
        )
        count = tess.get("{game}/changes").int_at("changes.size")
        _ = give_up(player, game, "{1 + rng.below(count)}")

        number = "{count - rng.below(min(count, 3))}"
        what_if = player.get("{game}/forecast?resist={number}")
        if resist(player, game, number).status() == 200 {
          expect player.get("{game}/forecast").body == what_if.body
        }
      }

      forecasts = players.map(player => player.get("{game}/forecast"))
      today = tess.get("{game}/neighborhoods")
      end_generations(tess, game, generation, generation)
      tomorrow = tess.get("{game}/neighborhoods")
      for place, forecast in forecasts {
        expect forecast.json_at("goal") == players[place].get("{game}/goal").json_at("goal")

        shown = json.decode<Forecast>(forecast.body)
        entries = shown.incoming
        arriving = entries.filter(entry => entry.arrives).map(entry => entry.number)
        adopted = [today, tomorrow].map(
          city => json.decode<List<Int>>(city.json_at("neighborhoods.{place}.adopted"))
        )
        expect adopted[1] == adopted[0] + arriving
        arrivals += arriving.size
        held += entries.count(entry => entry.heard >= 100 and entry.resisted)

        words = List.filled_by(12, word => {
          path = "neighborhoods.{place}.words.{word}"
          Alteration {
            meaning: today.text_at("{path}.meaning"),
            from: today.text_at("{path}.form"),
            to: tomorrow.text_at("{path}.form"),
          }
        })

        expect shown.words == words.filter(word => word.from != word.to)
      }
    }

    expect arrivals > 5 and held > 5
  })
}

// ## Changing a contact

// The contacts that a game's page lists.
fn roads(page: Reply) -> Text {
  expect page.status() == 200
  json.decode<List<Tie>>(page.json_at("contacts"))
    .map(entry => "{entry.between.0}-{entry.between.1} {entry.amount}")
    .join(", ")
}

const inland_roads = "Market-Hill 40, Market-Orchards 10, Hill-Orchards 25"

test "a new bridge is listed, outlasts a restart and carries a change" with scenarios {
  with_server(() => {
    Class { game, tess, ann, dee, .. } = seat_class(rivertown)
    goal = dee.get("{game}/goal").body
    bridged = set_contact(tess, game, "hill", "Docks", 50)
    expect roads(bridged) == "Docks-Market 100, Docks-Hill 50, {inland_roads}"
    expect bridged.body == tess.get(game).body
    repeat = set_contact(tess, game, "hill", "Docks", 50)
    expect repeat.status() == 200 and repeat.body == bridged.body

    power_loss()
    start([])
    expect roads(ann.get(game)) == roads(bridged) and dee.get("{game}/goal").body == goal

    expect ann.post("{game}/changes", stop_softening).status() == 201
    expect incoming(dee, game) == softening_at(50, resisted: false, arrives: false)
    end_generations(tess, game, 1, 1)
    expect incoming(dee, game) == softening_at(140, resisted: false, arrives: true)
    end_generations(tess, game, 2, 2)
    expect dee.get("{game}/changes").json_at("changes.0.reached.2")
      == `{"neighborhood":"Hill","generation":3,"caught_from":"Docks"}`
  })
}

test "a closed road isn't listed, and carries nothing" with scenarios {
  with_server(() => {
    Class { game, tess, ann, bob, .. } = seat_class(rivertown)
    expect roads(set_contact(tess, game, "Docks", "Market", 0)) == inland_roads
    expect ann.post("{game}/changes", stop_softening).status() == 201
    end_generations(tess, game, 1, 3)
    expect bob.get("{game}/changes").int_at("changes.0.reached.size") == 1
    expect incoming(bob, game) == "[]"
  })
}

test "today counts at the amount that stands when the night comes" with scenarios {
  with_server(() => {
    Class { game, tess, bob, .. } = class_after_launch(rivertown)
    expect incoming(bob, game) == softening_at(100, resisted: false, arrives: true)
    for amount in [10, 50] {
      expect set_contact(tess, game, "Docks", "Market", amount).status() == 200
    }

    expect incoming(bob, game) == softening_at(50, resisted: false, arrives: false)
    end_generations(tess, game, 1, 2)
    expect bob.get("{game}/changes").json_at("changes.0.reached.1")
      == `{"neighborhood":"Market","generation":3,"caught_from":"Docks"}`
  })
}

test "what was heard outlasts a closed road and a restart, and waits for contact" with scenarios {
  with_server(() => {
    Class { game, tess, bob, .. } = class_after_launch(rivertown)
    expect resist(bob, game, "1").status() == 200
    end_generations(tess, game, 1, 2)
    expect set_contact(tess, game, "Docks", "Market", 0).status() == 200
    expect give_up(bob, game, "1").status() == 200
    power_loss()
    start([])
    expect incoming(bob, game) == softening_at(200, resisted: false, arrives: false)
    end_generations(tess, game, 3, 3)
    expect outlook(bob, game, 1) == "[] [] pata"

    expect set_contact(tess, game, "Docks", "Market", 1).status() == 200
    expect incoming(bob, game) == softening_at(201, resisted: false, arrives: true)
    end_generations(tess, game, 4, 4)
    expect outlook(bob, game, 1) == "[1] [] pada"
  })
}

test "a newcomer is dealt a goal by the contacts as they stand, and keeps it" with scenarios {
  with_server(() => {
    tess = sign_up("tess")
    game = make_game(tess, Setup {
      ..rivertown,
      neighborhoods: ["A", "B", "C"],
      contacts: [tie("A", "B", 100)],
    })

    expect set_contact(tess, game, "A", "B", 20).status() == 200
    expect set_contact(tess, game, "A", "C", 100).status() == 200
    ann = enroll("ann", tess, game, "A")
    page = ann.get("{game}/goal")
    expect page.text_at("goal.distinctive.from") == "B"
      and page.text_at("goal.understood.by") == "C"

    expect set_contact(tess, game, "A", "B", 100).status() == 200
    expect ann.get("{game}/goal").body == page.body
  })
}

test "a contact that's refused says why, and changes nothing" with scenarios {
  with_server(() => {
    Class { game, tess, ann, .. } = seat_class(Setup { ..rivertown, nights: 1 })
    eve = sign_up("eve")
    good = `{"between":["Docks","Hill"],"amount":50}`
    mistakes = [
      (good.replace("Hill", "Moon"), "between"),
      (good.replace("Docks", "hill"), "between"),
      (good.replace(`,"Hill"`, ""), "between"),
      (good.replace(`"Hill"`, `"Hill","Market"`), "between[2]"),
      (good.replace("50", "101"), "amount"),
      (good.replace("50", "-1"), "amount"),
      (good.replace("50", "2.5"), "amount"),
      (good.replace("50", `"50"`), "amount"),
      (good.replace(`,"amount":50`, ""), "amount"),
    ]

    for body in mistakes.map(mistake => mistake.0) + [copy good] {
      reply = eve.put("{game}/contacts", body)
      expect reply.status() == 404 and reply.body == eve.get(game).body
      expect refusal(ann.put("{game}/contacts", body)) == "403 teacher_only"
    }

    for (body, field) in mistakes {
      reply = tess.put("{game}/contacts", body)
      expect reply.status() == 400 and reply.text_at("field") == field
    }

    expect roads(tess.get(game)) == "Docks-Market 100, {inland_roads}"
    expect tess.put("{game}/joining", closing).status() == 200
    bridged = tess.put("{game}/contacts", good)
    expect roads(bridged) == "Docks-Market 100, Docks-Hill 50, {inland_roads}"
    expect bridged.json_at("open") == "false"

    end_generations(tess, game, 1, 1)
    for amount in [60, 50] {
      expect refusal(set_contact(tess, game, "Docks", "Hill", amount)) == "409 game_over"
    }

    for (body, _) in mistakes { expect tess.put("{game}/contacts", body).status() == 400 }
    expect roads(tess.get(game)) == roads(bridged)
  })
}

test "a contact counts at midnight, and can't be set while the night is late" with scenarios {
  with_server(() => {
    Class { game, tess, bob, .. } = class_after_launch(Setup { ..rivertown, nightly: none })
    expect set_contact(tess, game, "Docks", "Market", 30).status() == 200
    set_disk_fault(:full)
    wait(16h)
    set_disk_fault(:ok)
    for amount in [100, 30] {
      expect refusal(set_contact(tess, game, "Docks", "Market", amount)) == "409 night_is_falling"
    }

    wait(2m)
    expect set_contact(tess, game, "Docks", "Market", 5).int_at("generation") == 2
    expect incoming(bob, game) == softening_at(35, resisted: false, arrives: false)
  })
}

test "when contacts are set as a night passes, none is lost, and each counts from its own day"
    with scenarios {
  with_server(() => {
    Class { game, tess, bob, .. } = class_after_launch(rivertown)
    expect set_contact(tess, game, "Docks", "Market", 30).status() == 200
    ties = [tie("Docks", "Market", 5), tie("Docks", "Hill", 50)]
    (night, replies) = simulate(
      only: [],
      () => tasks.all(
        () => end_generation(tess, game, 1),
        () => tasks.map_index(2, i => tess.put("{game}/contacts", json.encode(ties[i]))),
      ),
    )

    expect night.status() == 200
    expect roads(tess.get(game)) == "Docks-Market 5, Docks-Hill 50, {inland_roads}"
    heard = if replies[0].int_at("generation") == 1 { 10 } else { 35 }
    expect incoming(bob, game) == softening_at(heard, resisted: false, arrives: false)
  })
}

// ## Tests that find every route by themselves

// A customer is one class.
fn set_up_class(name: Str) -> Customer {
  teacher = sign_up(name)
  docks = "{name} Docks"
  game = make_game(teacher, Setup {
    ..hamlet,
    title: name,
    words: hamlet.words[..3] + [Word { meaning: name, form: "lumos" }],
    neighborhoods: [docks, "Market", "Hill"],
    contacts: [tie(docks, "Market", 100), tie("hill", "market", 50)],
  })

  player = enroll("{name}-player", teacher, game, docks)
  expect player.post("{game}/changes", softening).status() == 201
  expect player.post("{game}/preview", softening.replace(`"t"`, `"d"`)).status() == 200
  expect end_generation(teacher, game, 1).status() == 200
  expect set_contact(teacher, game, docks, "Hill", 20).status() == 200

  // A change from the Hill, which the player can resist.
  expect enroll("{name}-rival", teacher, game, "Hill").post("{game}/changes", clipping).status()
    == 201
  expect resist(player, game, "2").status() == 200
  expect player.get("{game}/forecast?resist=2").status() == 200

  // This one is over, so it has results.
  short = make_game(teacher, Setup {
    ..hamlet,
    resists_each: 1,
    nights: 1,
    nightly: false,
    teacher_key: json.encode_raw("ignored"),
  })

  expect join(player, teacher.get(short).text_at("code"), "Hill").status() == 201
  expect end_generation(teacher, short, 1).status() == 200

  // The tests have the teacher remove every player that they can name, before they get to a leaver.
  // So this one leaves by logging out, and removal has a scene of its own.
  spare = log_in(name)
  Customer {
    people: [teacher, player],
    refused: [
      (player, "DELETE PUT /games/* except /games/:id/resistances/*"),
      (player, "/games/:id/nights"),
      (player, "/games/:id/results"),
    ],
    leavers: [(spare, spare.new_request("POST", "/logout", ""))],
  }
}

test "each route keeps classes apart" with scenarios {
  set_time_limit(5m)
  access_test.run(with_server, set_up_class, [:shared_input("POST /join", "code")])
}

test "no sequence of requests breaks a rule" (seed: request_search.Seed) with scenarios {
  request_search.run(with_server, seed, set_up_class)
}

// These tests run the real server on a simulated network, disk and clock.
import json
import tasks
import server/access_test { Customer }
import server/request_search
import server/scenarios { Reply, power_loss, set_disk_fault, start, wait }
import ./scenes/setups { Setup, Tie, Word, hamlet, rivertown, tie }
import ./scenes/steps {
  Class, class_after_launch, clipping, closing, end_generation, end_generations, enroll, give_up,
  incoming, join, log_in, make_game, outlook, refusal, resist, seat_class, set_contact, sign_up,
  softening, softening_at, stop_softening,
}

pub fn with_server(scenario: fn()) { scenarios.run(main, scenario) }

pub fn with_teacher_key(key: Str, autostart: Bool = true, scenario: fn()) {
  scenarios.run(main, autostart: autostart, settings: ["TEACHER_KEY={key}"], scenario)
}

// ## Changing a contact

// The contacts that a game's page lists.
fn roads(page: Reply) -> Text {
  expect page.status() == 200
  json.decode<List<Tie>>(page.json_at("contacts"))
    .map(entry => "{entry.between.0}-{entry.between.1} {entry.amount}")
    .join(", ")
}

const inland_roads = "Market-Hill 40, Market-Orchards 10, Hill-Orchards 25"

test "a new bridge is listed, outlasts a restart and carries a change" with scenarios {
  with_server(() => {
    Class { game, tess, ann, dee, .. } = seat_class(rivertown)
    goal = dee.get("{game}/goal").body
    bridged = set_contact(tess, game, "hill", "Docks", 50)
    expect roads(bridged) == "Docks-Market 100, Docks-Hill 50, {inland_roads}"
    expect bridged.body == tess.get(game).body
    repeat = set_contact(tess, game, "hill", "Docks", 50)
    expect repeat.status() == 200 and repeat.body == bridged.body

    power_loss()
    start([])
    expect roads(ann.get(game)) == roads(bridged) and dee.get("{game}/goal").body == goal

    expect ann.post("{game}/changes", stop_softening).status() == 201
    expect incoming(dee, game) == softening_at(50, resisted: false, arrives: false)
    end_generations(tess, game, 1, 1)
    expect incoming(dee, game) == softening_at(140, resisted: false, arrives: true)
    end_generations(tess, game, 2, 2)
    expect dee.get("{game}/changes").json_at("changes.0.reached.2")
      == `{"neighborhood":"Hill","generation":3,"caught_from":"Docks"}`
  })
}

test "a closed road isn't listed, and carries nothing" with scenarios {
  with_server(() => {
    Class { game, tess, ann, bob, .. } = seat_class(rivertown)
    expect roads(set_contact(tess, game, "Docks", "Market", 0)) == inland_roads
    expect ann.post("{game}/changes", stop_softening).status() == 201
    end_generations(tess, game, 1, 3)
    expect bob.get("{game}/changes").int_at("changes.0.reached.size") == 1
    expect incoming(bob, game) == "[]"
  })
}

test "today counts at the amount that stands when the night comes" with scenarios {
  with_server(() => {
    Class { game, tess, bob, .. } = class_after_launch(rivertown)
    expect incoming(bob, game) == softening_at(100, resisted: false, arrives: true)
    for amount in [10, 50] {
      expect set_contact(tess, game, "Docks", "Market", amount).status() == 200
    }

    expect incoming(bob, game) == softening_at(50, resisted: false, arrives: false)
    end_generations(tess, game, 1, 2)
    expect bob.get("{game}/changes").json_at("changes.0.reached.1")
      == `{"neighborhood":"Market","generation":3,"caught_from":"Docks"}`
  })
}

test "what was heard outlasts a closed road and a restart, and waits for contact" with scenarios {
  with_server(() => {
    Class { game, tess, bob, .. } = class_after_launch(rivertown)
    expect resist(bob, game, "1").status() == 200
    end_generations(tess, game, 1, 2)
    expect set_contact(tess, game, "Docks", "Market", 0).status() == 200
    expect give_up(bob, game, "1").status() == 200
    power_loss()
    start([])
    expect incoming(bob, game) == softening_at(200, resisted: false, arrives: false)
    end_generations(tess, game, 3, 3)
    expect outlook(bob, game, 1) == "[] [] pata"

    expect set_contact(tess, game, "Docks", "Market", 1).status() == 200
    expect incoming(bob, game) == softening_at(201, resisted: false, arrives: true)
    end_generations(tess, game, 4, 4)
    expect outlook(bob, game, 1) == "[1] [] pada"
  })
}

test "a newcomer is dealt a goal by the contacts as they stand, and keeps it" with scenarios {
  with_server(() => {
    tess = sign_up("tess")
    game = make_game(tess, Setup {
      ..rivertown,
      neighborhoods: ["A", "B", "C"],
      contacts: [tie("A", "B", 100)],
    })

    expect set_contact(tess, game, "A", "B", 20).status() == 200
    expect set_contact(tess, game, "A", "C", 100).status() == 200
    ann = enroll("ann", tess, game, "A")
    page = ann.get("{game}/goal")
    expect page.text_at("goal.distinctive.from") == "B"
      and page.text_at("goal.understood.by") == "C"

    expect set_contact(tess, game, "A", "B", 100).status() == 200
    expect ann.get("{game}/goal").body == page.body
  })
}

test "a contact that's refused says why, and changes nothing" with scenarios {
  with_server(() => {
    Class { game, tess, ann, .. } = seat_class(Setup { ..rivertown, nights: 1 })
    eve = sign_up("eve")
    good = `{"between":["Docks","Hill"],"amount":50}`
    mistakes = [
      (good.replace("Hill", "Moon"), "between"),
      (good.replace("Docks", "hill"), "between"),
      (good.replace(`,"Hill"`, ""), "between"),
      (good.replace(`"Hill"`, `"Hill","Market"`), "between[2]"),
      (good.replace("50", "101"), "amount"),
      (good.replace("50", "-1"), "amount"),
      (good.replace("50", "2.5"), "amount"),
      (good.replace("50", `"50"`), "amount"),
      (good.replace(`,"amount":50`, ""), "amount"),
    ]

    for body in mistakes.map(mistake => mistake.0) + [copy good] {
      reply = eve.put("{game}/contacts", body)
      expect reply.status() == 404 and reply.body == eve.get(game).body
      expect refusal(ann.put("{game}/contacts", body)) == "403 teacher_only"
    }

    for (body, field) in mistakes {
      reply = tess.put("{game}/contacts", body)
      expect reply.status() == 400 and reply.text_at("field") == field
    }

    expect roads(tess.get(game)) == "Docks-Market 100, {inland_roads}"
    expect tess.put("{game}/joining", closing).status() == 200
    bridged = tess.put("{game}/contacts", good)
    expect roads(bridged) == "Docks-Market 100, Docks-Hill 50, {inland_roads}"
    expect bridged.json_at("open") == "false"

    end_generations(tess, game, 1, 1)
    for amount in [60, 50] {
      expect refusal(set_contact(tess, game, "Docks", "Hill", amount)) == "409 game_over"
    }

    for (body, _) in mistakes { expect tess.put("{game}/contacts", body).status() == 400 }
    expect roads(tess.get(game)) == roads(bridged)
  })
}

test "a contact counts at midnight, and can't be set while the night is late" with scenarios {
  with_server(() => {
    Class { game, tess, bob, .. } = class_after_launch(Setup { ..rivertown, nightly: none })
    expect set_contact(tess, game, "Docks", "Market", 30).status() == 200
    set_disk_fault(:full)
    wait(16h)
    set_disk_fault(:ok)
    for amount in [100, 30] {
      expect refusal(set_contact(tess, game, "Docks", "Market", amount)) == "409 night_is_falling"
    }

    wait(2m)
    expect set_contact(tess, game, "Docks", "Market", 5).int_at("generation") == 2
    expect incoming(bob, game) == softening_at(35, resisted: false, arrives: false)
  })
}

test "when contacts are set as a night passes, none is lost, and each counts from its own day"
    with scenarios {
  with_server(() => {
    Class { game, tess, bob, .. } = class_after_launch(rivertown)
    expect set_contact(tess, game, "Docks", "Market", 30).status() == 200
    ties = [tie("Docks", "Market", 5), tie("Docks", "Hill", 50)]
    (night, replies) = simulate(
      only: [],
      () => tasks.all(
        () => end_generation(tess, game, 1),
        () => tasks.map_index(2, i => tess.put("{game}/contacts", json.encode(ties[i]))),
      ),
    )

    expect night.status() == 200
    expect roads(tess.get(game)) == "Docks-Market 5, Docks-Hill 50, {inland_roads}"
    heard = if replies[0].int_at("generation") == 1 { 10 } else { 35 }
    expect incoming(bob, game) == softening_at(heard, resisted: false, arrives: false)
  })
}

// ## Tests that find every route by themselves

// A customer is one class.
fn set_up_class(name: Str) -> Customer {
  teacher = sign_up(name)
  docks = "{name} Docks"
  game = make_game(teacher, Setup {
    ..hamlet,
    title: name,
    words: hamlet.words[..3] + [Word { meaning: name, form: "lumos" }],
    neighborhoods: [docks, "Market", "Hill"],
    contacts: [tie(docks, "Market", 100), tie("hill", "market", 50)],
  })

  player = enroll("{name}-player", teacher, game, docks)
  expect player.post("{game}/changes", softening).status() == 201
  expect player.post("{game}/preview", softening.replace(`"t"`, `"d"`)).status() == 200
  expect end_generation(teacher, game, 1).status() == 200
  expect set_contact(teacher, game, docks, "Hill", 20).status() == 200

  // A change from the Hill, which the player can resist.
  expect enroll("{name}-rival", teacher, game, "Hill").post("{game}/changes", clipping).status()
    == 201
  expect resist(player, game, "2").status() == 200
  expect player.get("{game}/forecast?resist=2").status() == 200

  // This one is over, so it has results.
  short = make_game(teacher, Setup {
    ..hamlet,
    resists_each: 1,
    nights: 1,
    nightly: false,
    teacher_key: json.encode_raw("ignored"),
  })

  expect join(player, teacher.get(short).text_at("code"), "Hill").status() == 201
  expect end_generation(teacher, short, 1).status() == 200

  // The tests have the teacher remove every player that they can name, before they get to a leaver.
  // So this one leaves by logging out, and removal has a scene of its own.
  spare = log_in(name)
  Customer {
    people: [teacher, player],
    refused: [
      (player, "DELETE PUT /games/* except /games/:id/resistances/*"),
      (player, "/games/:id/nights"),
      (player, "/games/:id/results"),
    ],
    leavers: [(spare, spare.new_request("POST", "/logout", ""))],
  }
}

test "each route keeps classes apart" with scenarios {
  set_time_limit(5m)
  access_test.run(with_server, set_up_class, [:shared_input("POST /join", "code")])
}

test "no sequence of requests breaks a rule" (seed: request_search.Seed) with scenarios {
  request_search.run(with_server, seed, set_up_class)
}

// Changing the contact between two neighborhoods during a game.
import json
import tasks
import server/scenarios { Reply, power_loss, set_disk_fault, start, wait }
import ../main { with_server }
import ./setups { Setup, Tie, rivertown, tie }
import ./steps {
  Class, class_after_launch, closing, end_generation, end_generations, enroll, give_up, incoming,
  make_game, outlook, refusal, resist, seat_class, set_contact, sign_up, softening_at,
  stop_softening,
}

// The contacts that a game's page lists.
fn roads(page: Reply) -> Text {
  expect page.status() == 200
  json.decode<List<Tie>>(page.json_at("contacts"))
    .map(entry => "{entry.between.0}-{entry.between.1} {entry.amount}")
    .join(", ")
}

const inland_roads = "Market-Hill 40, Market-Orchards 10, Hill-Orchards 25"

test "a new bridge is listed, outlasts a restart and carries a change" with scenarios {
  with_server(() => {
    Class { game, tess, ann, dee, .. } = seat_class(rivertown)
    goal = dee.get("{game}/goal").body
    bridged = set_contact(tess, game, "hill", "Docks", 50)
    expect roads(bridged) == "Docks-Market 100, Docks-Hill 50, {inland_roads}"
    expect bridged.body == tess.get(game).body
    repeat = set_contact(tess, game, "hill", "Docks", 50)
    expect repeat.status() == 200 and repeat.body == bridged.body

    power_loss()
    start([])
    expect roads(ann.get(game)) == roads(bridged) and dee.get("{game}/goal").body == goal

    expect ann.post("{game}/changes", stop_softening).status() == 201
    expect incoming(dee, game) == softening_at(50, resisted: false, arrives: false)
    end_generations(tess, game, 1, 1)
    expect incoming(dee, game) == softening_at(140, resisted: false, arrives: true)
    end_generations(tess, game, 2, 2)
    expect dee.get("{game}/changes").json_at("changes.0.reached.2")
      == `{"neighborhood":"Hill","generation":3,"caught_from":"Docks"}`
  })
}

test "a closed road isn't listed, and carries nothing" with scenarios {
  with_server(() => {
    Class { game, tess, ann, bob, .. } = seat_class(rivertown)
    expect roads(set_contact(tess, game, "Docks", "Market", 0)) == inland_roads
    expect ann.post("{game}/changes", stop_softening).status() == 201
    end_generations(tess, game, 1, 3)
    expect bob.get("{game}/changes").int_at("changes.0.reached.size") == 1
    expect incoming(bob, game) == "[]"
  })
}

test "today counts at the amount that stands when the night comes" with scenarios {
  with_server(() => {
    Class { game, tess, bob, .. } = class_after_launch(rivertown)
    expect incoming(bob, game) == softening_at(100, resisted: false, arrives: true)
    for amount in [10, 50] {
      expect set_contact(tess, game, "Docks", "Market", amount).status() == 200
    }

    expect incoming(bob, game) == softening_at(50, resisted: false, arrives: false)
    end_generations(tess, game, 1, 2)
    expect bob.get("{game}/changes").json_at("changes.0.reached.1")
      == `{"neighborhood":"Market","generation":3,"caught_from":"Docks"}`
  })
}

test "what was heard outlasts a closed road and a restart, and waits for contact" with scenarios {
  with_server(() => {
    Class { game, tess, bob, .. } = class_after_launch(rivertown)
    expect resist(bob, game, "1").status() == 200
    end_generations(tess, game, 1, 2)
    expect set_contact(tess, game, "Docks", "Market", 0).status() == 200
    expect give_up(bob, game, "1").status() == 200
    power_loss()
    start([])
    expect incoming(bob, game) == softening_at(200, resisted: false, arrives: false)
    end_generations(tess, game, 3, 3)
    expect outlook(bob, game, 1) == "[] [] pata"

    expect set_contact(tess, game, "Docks", "Market", 1).status() == 200
    expect incoming(bob, game) == softening_at(201, resisted: false, arrives: true)
    end_generations(tess, game, 4, 4)
    expect outlook(bob, game, 1) == "[1] [] pada"
  })
}

test "a newcomer is dealt a goal by the contacts as they stand, and keeps it" with scenarios {
  with_server(() => {
    tess = sign_up("tess")
    game = make_game(tess, Setup {
      ..rivertown,
      neighborhoods: ["A", "B", "C"],
      contacts: [tie("A", "B", 100)],
    })

    expect set_contact(tess, game, "A", "B", 20).status() == 200
    expect set_contact(tess, game, "A", "C", 100).status() == 200
    ann = enroll("ann", tess, game, "A")
    page = ann.get("{game}/goal")
    expect page.text_at("goal.distinctive.from") == "B"
      and page.text_at("goal.understood.by") == "C"

    expect set_contact(tess, game, "A", "B", 100).status() == 200
    expect ann.get("{game}/goal").body == page.body
  })
}

test "a contact that's refused says why, and changes nothing" with scenarios {
  with_server(() => {
    Class { game, tess, ann, .. } = seat_class(Setup { ..rivertown, nights: 1 })
    eve = sign_up("eve")
    good = `{"between":["Docks","Hill"],"amount":50}`
    mistakes = [
      (good.replace("Hill", "Moon"), "between"),
      (good.replace("Docks", "hill"), "between"),
      (good.replace(`,"Hill"`, ""), "between"),
      (good.replace(`"Hill"`, `"Hill","Market"`), "between[2]"),
      (good.replace("50", "101"), "amount"),
      (good.replace("50", "101").replace("Hill", "Moon"), "amount"),
      (good.replace("50", "-1"), "amount"),
      (good.replace("50", "2.5"), "amount"),
      (good.replace("50", `"50"`), "amount"),
      (good.replace(`,"amount":50`, ""), "amount"),
    ]

    for body in mistakes.map(mistake => mistake.0) + [copy good] {
      reply = eve.put("{game}/contacts", body)
      expect reply.status() == 404 and reply.body == eve.get(game).body
      expect refusal(ann.put("{game}/contacts", body)) == "403 teacher_only"
    }

    for (body, field) in mistakes {
      reply = tess.put("{game}/contacts", body)
      expect reply.status() == 400 and reply.text_at("field") == field
    }

    expect roads(tess.get(game)) == "Docks-Market 100, {inland_roads}"
    expect tess.put("{game}/joining", closing).status() == 200
    bridged = tess.put("{game}/contacts", good)
    expect roads(bridged) == "Docks-Market 100, Docks-Hill 50, {inland_roads}"
    expect bridged.json_at("open") == "false"

    end_generations(tess, game, 1, 1)
    for amount in [60, 50] {
      expect refusal(set_contact(tess, game, "Docks", "Hill", amount)) == "409 game_over"
    }

    for (body, _) in mistakes { expect tess.put("{game}/contacts", body).status() == 400 }
    expect roads(tess.get(game)) == roads(bridged)
  })
}

test "a contact counts at midnight, and can't be set while the night is late" with scenarios {
  with_server(() => {
    Class { game, tess, bob, .. } = class_after_launch(Setup { ..rivertown, nightly: none })
    expect set_contact(tess, game, "Docks", "Market", 30).status() == 200
    set_disk_fault(:full)
    wait(16h)
    set_disk_fault(:ok)
    for amount in [100, 30] {
      expect refusal(set_contact(tess, game, "Docks", "Market", amount)) == "409 night_is_falling"
    }

    wait(2m)
    expect set_contact(tess, game, "Docks", "Market", 5).int_at("generation") == 2
    expect incoming(bob, game) == softening_at(35, resisted: false, arrives: false)
  })
}

test "when contacts are set as a night passes, none is lost, and each counts from its own day"
    with scenarios {
  with_server(() => {
    Class { game, tess, bob, .. } = class_after_launch(rivertown)
    expect set_contact(tess, game, "Docks", "Market", 30).status() == 200
    ties = [tie("Docks", "Market", 5), tie("Docks", "Hill", 50)]
    (night, replies) = simulate(
      only: [],
      () => tasks.all(
        () => end_generation(tess, game, 1),
        () => tasks.map_index(2, i => tess.put("{game}/contacts", json.encode(ties[i]))),
      ),
    )

    expect night.status() == 200
    expect roads(tess.get(game)) == "Docks-Market 5, Docks-Hill 50, {inland_roads}"
    heard = if replies[0].int_at("generation") == 1 { 10 } else { 35 }
    expect incoming(bob, game) == softening_at(heard, resisted: false, arrives: false)
  })
}

// Resisting a change, and giving up.
import tasks
import server/scenarios { day, power_loss, set_disk_fault, start, wait }
import ../main { with_server }
import ./setups { Setup, hamlet, rivertown, tie }
import ./steps {
  Class, class_after_launch, clipping, end_generation, end_generations, enroll, give_up, join,
  make_game, outlook, post_game, refusal, resist, sign_up, stand, stop_softening,
}

test "a game has two resists each, unless its teacher chooses from 0 to 10" with scenarios {
  with_server(() => {
    tess = sign_up("tess")
    expect tess.get(make_game(tess, hamlet)).int_at("resists_each") == 2
    for count in [0, 10] {
      game = make_game(tess, Setup { ..rivertown, resists_each: count })
      expect tess.get(game).int_at("resists_each") == count
    }

    for count in [11, -1] {
      reply = post_game(tess, Setup { ..rivertown, resists_each: count })
      expect reply.status() == 400 and reply.text_at("field") == "resists_each"
    }
  })
}

test "a resisted change waits outside, and comes in once its resister gives up" with scenarios {
  with_server(() => {
    Class { game, tess, bob, cyd, dee, .. } =
      class_after_launch(Setup { ..rivertown, launches_each: 3 })
    for _ in 0..2 {
      page = resist(bob, game, "1")
      expect stand(page) == ("[1]", 1) and page.int_at("launches_left") == 3
      expect page.body == bob.get("{game}/goal").body
    }

    end_generations(tess, game, 1, 3)
    power_loss()
    start([])
    expect outlook(dee, game, 1) == "[] [1] pata"
    expect dee.get("{game}/changes").int_at("changes.0.reached.size") == 1
    expect stand(cyd.get("{game}/goal")) == ("[]", 2)

    expect bob.post("{game}/changes", clipping).int_at("number") == 2
    expect stand(give_up(bob, game, "1")) == ("[]", 1)
    end_generations(tess, game, 4, 4)
    expect outlook(dee, game, 1) == "[2,1] [] pat" and outlook(dee, game, 0) == "[1,2] [] pad"

    end_generations(tess, game, 5, 7)
    changes = dee.get("{game}/changes")
    expect changes.json_at("changes.0.reached.1")
      == `{"neighborhood":"Market","generation":5,"caught_from":"Docks"}`
    expect changes.json_at("changes.0.reached.2")
      == `{"neighborhood":"Hill","generation":8,"caught_from":"Market"}`
  })
}

test "a change is held back until its last resister gives up or loses their seat" with scenarios {
  with_server(() => {
    Class { game, tess, bob, cyd, .. } = class_after_launch(rivertown)
    for player in [bob, cyd] { expect stand(resist(player, game, "1")) == ("[1]", 1) }
    expect outlook(tess, game, 1) == "[] [1] pata"
    for _ in 0..2 { expect stand(give_up(bob, game, "1")) == ("[]", 1) }
    end_generations(tess, game, 1, 1)
    expect outlook(tess, game, 1) == "[] [1] pata"

    is_removed = each(true, false)
    left = if is_removed { tess.delete("{game}/players/cyd") } else { cyd.delete("/me") }
    expect left.status() == 204 and outlook(tess, game, 1) == "[] [] pata"
    end_generations(tess, game, 2, 2)
    expect tess.get("{game}/changes").json_at("changes.0.reached.1")
      == `{"neighborhood":"Market","generation":3,"caught_from":"Docks"}`
    if is_removed {
      expect join(cyd, tess.get(game).text_at("code"), "Market").status() == 201
      expect stand(cyd.get("{game}/goal")) == ("[]", 1)
    }
  })
}

test "a resist that's refused says why, and costs nothing" with scenarios {
  with_server(() => {
    Class { game, tess, ann, bob, cyd, .. } =
      class_after_launch(Setup { ..rivertown, nights: 2, resists_each: 1 })
    eve = sign_up("eve")
    expect refusal(resist(ann, game, "1")) == "409 already_adopted"
    expect stand(give_up(ann, game, "1")) == ("[]", 1)
    for method in ["PUT", "DELETE"] {
      for number in ["2", "0", "x", "-1", "+1", "1.0", "18446744073709551615", "9".repeat(30)] {
        expect bob.call(method, "{game}/resistances/{number}", "").status() == 404
      }

      for number in ["1", "x"] {
        expect refusal(tess.call(method, "{game}/resistances/{number}", "")) == "403 players_only"
        expect eve.call(method, "{game}/resistances/{number}", "").body == eve.get(game).body
      }
    }

    for _ in 0..2 { expect stand(resist(bob, game, "1")) == ("[1]", 0) }
    expect stand(give_up(bob, game, "1")) == ("[]", 0)
    expect refusal(resist(bob, game, "1")) == "409 no_resists_left"
    expect stand(resist(cyd, game, "1")) == ("[1]", 0)
    expect bob.post("{game}/changes", clipping).status() == 201
    expect refusal(resist(bob, game, "2")) == "409 already_adopted"

    end_generations(tess, game, 1, 2)
    for method in ["PUT", "DELETE"] {
      expect refusal(cyd.call(method, "{game}/resistances/1", "")) == "409 game_over"
      expect cyd.call(method, "{game}/resistances/3", "").status() == 404
    }

    page = cyd.get("{game}/goal")
    expect stand(page) == ("[1]", 0) and tess.get("{game}/results").body.contains(page.body)
  })
}

test "a resisted change can go another way, and a second launch of it gets through" with scenarios {
  with_server(() => {
    tess = sign_up("tess")
    game = make_game(tess, Setup {
      ..rivertown,
      neighborhoods: ["A", "B", "C"],
      contacts: [tie("A", "B", 100), tie("B", "C", 100), tie("A", "C", 25)],
      launches_each: 3,
    })

    (ann, bob) = (enroll("ann", tess, game, "A"), enroll("bob", tess, game, "B"))
    expect ann.post("{game}/changes", stop_softening).status() == 201
    expect resist(bob, game, "1").status() == 200
    end_generations(tess, game, 1, 1)
    expect ann.post("{game}/changes", stop_softening).status() == 201
    end_generations(tess, game, 2, 4)

    city = bob.get("{game}/neighborhoods")
    expect city.json_at("neighborhoods.1.adopted") == "[2]"
    expect city.json_at("neighborhoods.2.adopted") == "[2,1]"
    changes = bob.get("{game}/changes")
    expect changes.json_at("changes.1.reached.2")
      == `{"neighborhood":"C","generation":4,"caught_from":"B"}`
    expect changes.json_at("changes.0.reached.1")
      == `{"neighborhood":"C","generation":5,"caught_from":"A"}`
  })
}

test "resistances are listed in order, and the class isn't told whose they are" with scenarios {
  with_server(() => {
    Class { game, tess, ann, bob, cyd, dee } = class_after_launch(rivertown)
    expect dee.post("{game}/changes", clipping).int_at("number") == 2
    expect stand(resist(bob, game, "2")) == ("[2]", 1)
    expect stand(resist(bob, game, "1")) == ("[1,2]", 0)
    expect outlook(dee, game, 1) == "[] [1,2] pata" and outlook(dee, game, 2) == "[2] [] pat"

    // Change 1 is resisted by Bob, then by both, and then by Cyd.
    var sights = Set<Text>()
    for step in 0..3 {
      if step == 1 { expect resist(cyd, game, "1").status() == 200 }
      if step == 2 { expect give_up(bob, game, "1").status() == 200 }
      pages = [tess, ann, dee].flat_map(client => {
        ["", "/neighborhoods", "/changes", "/goal", "/forecast", "/results"].map(
          page => client.get("{game}{page}").body
        )
      })

      sights.add(pages.join("\n"))
    }

    expect sights.size == 1
  })
}

test "a resistance holds at midnight, and can't begin or end while the night is late"
    with scenarios {
  with_server(() => {
    Class { game, tess, ann, bob, cyd, .. } =
      class_after_launch(Setup { ..rivertown, nightly: none })
    expect resist(bob, game, "1").status() == 200
    set_disk_fault(:full)
    wait(16h)
    set_disk_fault(:ok)
    for reply in [give_up(bob, game, "1"), resist(cyd, game, "1"), resist(ann, game, "1")] {
      expect refusal(reply) == "409 night_is_falling"
    }

    expect resist(cyd, game, "2").status() == 404
    expect cyd.get("{game}/forecast").int_at("incoming.0.heard") == 100
    wait(2m)
    expect tess.get(game).int_at("generation") == 2 and outlook(tess, game, 1) == "[] [1] pata"
    expect stand(give_up(bob, game, "1")) == ("[]", 1)
    wait(day)
    expect outlook(tess, game, 1) == "[1] [] pada"
  })
}

test "when players resist as a night passes, each is either in time or charged nothing"
    with scenarios {
  with_server(() => {
    Class { game, tess, bob, cyd, dee, .. } =
      class_after_launch(Setup { ..rivertown, resists_each: 1 })
    expect dee.post("{game}/changes", clipping).int_at("number") == 2
    tries = [(bob, "1"), (bob, "2"), (cyd, "1")]
    (night, replies) = simulate(
      only: [],
      () => tasks.all(
        () => end_generation(tess, game, 1),
        () => tasks.map_index(3, i => resist(tries[i].0, game, tries[i].1)),
      ),
    )

    is_made = replies.map(reply => reply.status() == 200)
    expect night.status() == 200 and is_made[0] != is_made[1]
    expect stand(bob.get("{game}/goal")) == (if is_made[0] { "[1]" } else { "[2]" }, 0)
    expect stand(cyd.get("{game}/goal")) == if is_made[2] { ("[1]", 0) } else { ("[]", 1) }
    adopted = tess.get("{game}/neighborhoods").json_at("neighborhoods.1.adopted")
    expect adopted == if is_made[0] or is_made[2] { "[]" } else { "[1]" }
  })
}

test "whatever fails, a resist that's sent again is paid for once" with scenarios {
  with_server(() => {
    Class { game, tess, bob, .. } = class_after_launch(rivertown)
    first_try = simulate(() => resist(bob, game, "1"))
    wait(2m)
    if first_try.end is :status(200) { expect outlook(tess, game, 1) == "[] [1] pata" }
    expect stand(resist(bob, game, "1")) == ("[1]", 1)
  })
}

// Passing a generation, at midnight or by the teacher.
import tasks
import server/scenarios { day, move_clock, power_loss, set_disk_fault, start, wait }
import ../main { with_server }
import ./setups { hamlet, rivertown }
import ./steps {
  Class, clipping, end_generation, end_generations, enroll, make_game, pausing, seat_class, sign_up,
  softening, speech,
}

test "changes spread and collide as the midnights pass, until the last" with scenarios {
  with_server(() => {
    tess = sign_up("tess")
    game = make_game(tess, hamlet)
    (ann, bo) = (enroll("ann", tess, game, "Docks"), enroll("bo", tess, game, "Hill"))
    expect ann.post("{game}/changes", softening).status() == 201
    expect bo.post("{game}/changes", clipping).status() == 201
    expect ann.get(game).text_at("next_night") == "2027-03-01T23:00:00.000Z"

    wait(13h)
    expect ann.get(game).int_at("generation") == 1
    wait(2h)
    expect speech(ann, game)
      == ["pada pada kidi lumos", "pada pada kidi lumos", "pat pad kit lumos"]

    wait(day * 5)
    expect speech(ann, game) == ["pad pad kid lumos", "pad pad kid lumos", "pat pad kit lumos"]
    expect ann.get("{game}/neighborhoods").json_at("neighborhoods.2.adopted") == "[2,1]"
    expect ann.get("{game}/changes").json_at("changes.1.reached.2")
      == `{"neighborhood":"Docks","generation":4,"caught_from":"Market"}`
    expect ann.get(game).int_at("generation") == 5 and ann.get(game).int_at("nights_left") == 0
    expect ann.post("{game}/changes", `{"sound":"l","becomes":"r"}`).text_at("error") == "game_over"
  })
}

test "nights that the server misses are made up, and those in a pause aren't" with scenarios {
  with_server(() => {
    tess = sign_up("tess")
    (running, paused) = (make_game(tess, hamlet), make_game(tess, hamlet))
    expect tess.put("{paused}/schedule", pausing).status() == 200
    power_loss()
    move_clock(day * 3)
    start([])
    wait(1m)
    expect tess.get(running).int_at("generation") == 4

    resumed = tess.put("{paused}/schedule", `{"nightly":true}`)
    expect resumed.int_at("generation") == 1
      and resumed.text_at("next_night") == "2027-03-04T23:00:00.000Z"
  })
}

test "whatever fails while missed nights are made up, each passes once" with scenarios {
  with_server(() => {
    tess = sign_up("tess")
    game = make_game(tess, hamlet)
    simulate(() => {
      move_clock(day * 2)
      wait(3s)
    })

    wait(2m)
    shown = tess.get(game)
    expect shown.int_at("generation") == 3
    expect shown.text_at("next_night") == "2027-03-03T23:00:00.000Z"
  })
}

test "a teacher who clicks twice ends one generation" with scenarios {
  with_server(() => {
    tess = sign_up("tess")
    game = make_game(tess, hamlet)
    statuses =
      simulate(only: [], () => tasks.map_index(2, _ => end_generation(tess, game, 1).status()))
    expect statuses.sorted() == [200, 409] and tess.get(game).int_at("generation") == 2
  })
}

// A full disk holds the night back, and its job only tries again after a while.
test "a late night passes one generation, whatever the teacher does meanwhile" with scenarios {
  with_server(() => {
    tess = sign_up("tess")
    game = make_game(tess, hamlet)
    set_disk_fault(:full)
    wait(15h)
    set_disk_fault(:ok)
    expect tess.get(game).int_at("generation") == 1

    reply = if each(true, false) {
      tess.put("{game}/schedule", pausing)
    } else {
      end_generation(tess, game, 1)
    }

    wait(2m)
    expect tess.get(game).int_at("generation") == 2
    expect reply.text_at("error") == "night_is_falling"
  })
}

test "whatever fails around midnight, a launch is made once and one night passes" with scenarios {
  with_server(() => {
    tess = sign_up("tess")
    game = make_game(tess, hamlet)
    ann = enroll("ann", tess, game, "Docks").with_header("idempotency-key", "k")
    first_try = simulate(() => {
      reply = ann.post("{game}/changes", softening)
      move_clock(14h)
      wait(3s)
      reply
    })

    wait(2m)
    expect tess.get(game).int_at("generation") == 2
    if first_try.end is :status(201) { expect speech(tess, game)[1] == "pada pada kidi lumos" }
    expect ann.post("{game}/changes", softening).status() == 201
    expect tess.get("{game}/changes").int_at("changes.size") == 1
  })
}

test "a change that alters no word in a place is adopted there, and passed on" with scenarios {
  with_server(() => {
    Class { game, tess, ann, bob, .. } = seat_class(rivertown)
    expect bob.post("{game}/changes", `{"sound":"h","becomes":"x"}`).status() == 201
    expect ann.post("{game}/changes", `{"sound":"h","becomes":"nothing"}`).status() == 201
    end_generations(tess, game, 1, 1)
    city = tess.get("{game}/neighborhoods")
    for (place, adopted, rain) in [(0, "[2,1]", "asume"), (1, "[1,2]", "xasume")] {
      expect city.json_at("neighborhoods.{place}.adopted") == adopted
      expect city.text_at("neighborhoods.{place}.words.7.form") == rain
    }

    end_generations(tess, game, 2, 4)
    expect tess.get("{game}/neighborhoods").json_at("neighborhoods.2.adopted") == "[1,2]"
    expect tess.get("{game}/changes").json_at("changes.1.reached.2")
      == `{"neighborhood":"Hill","generation":5,"caught_from":"Market"}`
  })
}

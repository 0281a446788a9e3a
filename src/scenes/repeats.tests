// Writes that are repeated with the same idempotency key.
import server/scenarios { day, kill, start, wait }
import ../main { with_server }
import ./setups { Setup, Tie, hamlet, tie }
import ./steps { field_at_fault, join, make_game, pausing, post_game, refusal, sign_up, softening }

test "a game is made once for each idempotency key, even across a crash" with scenarios {
  with_server(() => {
    tess = sign_up("tess").with_header("idempotency-key", "k")
    made = post_game(tess, hamlet)
    expect made.status() == 201
    kill()
    start([])
    expect post_game(tess, hamlet).text_at("id") == made.text_at("id")
  })
}

test "a reused key is reported after most mistakes in a setup, but before words that sound alike"
    with scenarios {
  with_server(() => {
    tess = sign_up("tess").with_header("idempotency-key", "k")
    expect post_game(tess, hamlet).status() == 201
    expect field_at_fault(post_game(tess, Setup { ..hamlet, contacts: [tie("Docks", "Moon", 1)] }))
      == "400 contacts[0].between"
    expect refusal(post_game(tess, hamlet.saying("bread", "pata"))) == "409 key_reused"
  })
}

test "a large reply isn't kept for a repeat, and its write is still done once" with scenarios {
  with_server(() => {
    tess = sign_up("tess").with_header("idempotency-key", "k")

    // Every reply to this game's teacher names its contacts, and so takes about 40 KB.
    neighborhoods = List.filled_by(20, place => "{place}".pad_end(80, '.'))
    var contacts = List<Tie>()
    for at, name in neighborhoods {
      for other in neighborhoods[..at] { contacts.push(tie(name, other, 1)) }
    }

    large = Setup { ..hamlet, neighborhoods, contacts }
    expect post_game(tess, large).status() == 201
    repeat = post_game(tess, large)
    expect repeat.status() == 409 and repeat.text_at("error") == "already_done"
    expect tess.get("/games").int_at("games.size") == 1
  })
}

// A player who joins 200 games in a day, and makes 10 launches and 10 resists in each, needs 4,200.
// Giving up all of those resistances too would take 6,200, which is over the limit.
test "a member can have 5,000 replies kept in a day, and no more" with scenarios {
  set_time_limit(120s)
  with_server(() => {
    (tess, ann) = (sign_up("tess"), sign_up("ann"))
    game = make_game(tess, hamlet)
    for key in 1..=5_001 {
      reply = tess.with_header("idempotency-key", "{key}").put("{game}/schedule", pausing)
      expect reply.status() == if key <= 5_000 { 200 } else { 429 }
    }

    expect tess.put("{game}/schedule", pausing).status() == 200
    expect post_game(ann.with_header("idempotency-key", "k"), hamlet).status() == 201
    wait(day + 1h)
    expect tess.with_header("idempotency-key", "k").put("{game}/schedule", pausing).status() == 200
  })
}

test "someone who has lost their seat isn't sent the game by repeating a write" with scenarios {
  with_server(() => {
    (tess, ann, bo) = (sign_up("tess"), sign_up("ann"), sign_up("bo"))
    (game, other_game) = (make_game(tess, hamlet), make_game(bo, hamlet))
    (code, other_code) = (tess.get(game).text_at("code"), bo.get(other_game).text_at("code"))
    (joining, launching) =
      (ann.with_header("idempotency-key", "j"), ann.with_header("idempotency-key", "l"))
    cy = sign_up("cy").with_header("idempotency-key", "j")
    for _ in 0..2 {
      expect join(joining, code, "Docks").status() == 201
      expect launching.post("{game}/changes", softening).status() == 201
      expect join(cy, other_code, "Docks").status() == 201
    }

    expect tess.delete(each("{game}/players/ann", copy game, "/me")).status() == 204
    expect join(joining, code, "Docks").status() == 409
    expect launching.post("{game}/changes", softening).status() == 409
    expect join(cy, other_code, "Docks").status() == 201
  })
}

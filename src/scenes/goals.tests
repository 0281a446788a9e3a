// A player's progress toward their goal, and the teacher's results.
import server/scenarios
import ../main { with_server }
import ./setups { Setup, hamlet, rivertown }
import ./steps { end_generation, enroll, join, join_against, make_game, sign_up, softening }

test "a player watches their goal, and the teacher sees it only at the end" with scenarios {
  with_server(() => {
    tess = sign_up("tess")
    game = make_game(tess, hamlet)
    (ann, bo) = (sign_up("ann"), enroll("bo", tess, game, "Docks"))
    _ = join_against(ann, tess.get(game).text_at("code"), "Market")
    expect ann.get("{game}/goal").int_at("goal.score") == 0
    expect ann.post("{game}/changes", softening).status() == 201

    mine = ann.get("{game}/goal")
    expect mine.json_at("launched") == "[1]" and mine.int_at("launches_left") == 1
    expect mine.json_at("goal.distinctive") == `{"from":"Market","words":2,"needed":2}`
    expect mine.json_at("goal.understood")
      == `{"by":"Docks","words":3,"needed":4,"misheard":[{"meaning":"river","heard_as":"bread"}]}`
    expect mine.int_at("goal.score") == 75
    expect bo.get("{game}/goal").text_at("goal.understood.by") == "Market"
    expect tess.get("{game}/goal").status() == 403

    for generation in 1..=4 {
      expect tess.get("{game}/results").text_at("error") == "not_over"
      if generation == 4 {
        expect ann.post("{game}/changes", `{"sound":"a","becomes":"o","before":"edge"}`).status()
          == 201
      }

      expect end_generation(tess, game, generation).status() == 200
    }

    results = tess.get("{game}/results")
    expect results.json_at("players.0") == ann.get("{game}/goal").body
    expect results.json_at("players.1.goal.distinctive") == `{"from":"Hill","words":2,"needed":2}`
    expect results.int_at("players.0.goal.score") == 50
      and results.int_at("players.1.goal.score") == 50
    expect bo.get("{game}/results").status() == 403
    expect join(sign_up("cy"), tess.get(game).text_at("code"), "Hill").text_at("error")
      == "game_over"
  })
}

test "a Docks player can win the sample game, whichever goal they're dealt" with scenarios {
  with_server(() => {
    (tess, ann) = (sign_up("tess"), sign_up("ann"))
    game = make_game(tess, Setup { ..rivertown, nights: 1 })
    code = tess.get(game).text_at("code")
    Random.below.answer_next(each(0..4))
    expect join(ann, code, "Docks").status() == 201
    expect ann.post("{game}/changes", softening.replace(`"t"`, `"stop"`)).status() == 201
    expect end_generation(tess, game, 1).int_at("nights_left") == 0

    mine = ann.get("{game}/goal")
    expect mine.int_at("goal.score") == 100 and mine.int_at("goal.distinctive.words") == 6
    expect mine.text_at("goal.distinctive.from") is "Hill" | "Orchards"
  })
}

// Launching a change or previewing it, and the changes that are refused.
import json
import tasks
import server/scenarios { anonymous }
import ../main { with_server }
import ./setups { Setup, hamlet, rivertown, word_list }
import ./steps {
  Class, class_after_launch, clipping, end_generations, enroll, join, make_game, refusal,
  seat_class, sign_up, softening, speech,
}

test "anyone can look up the sounds" with scenarios {
  with_server(() => {
    alphabet = anonymous().get("/sounds")
    expect alphabet.text_at("groups.nasal") == "mnɲŋ"
    expect alphabet.text_at("shifts.softer.t") == "d"
  })
}

test "a launch changes the player's neighborhood, and can make words sound alike" with scenarios {
  with_server(() => {
    tess = sign_up("tess")
    game = make_game(tess, hamlet)
    ann = enroll("ann", tess, game, "Market")
    expect tess.post("{game}/changes", softening).status() == 403
    expect ann.post("{game}/changes", `{"sound":"th","becomes":"d"}`).text_at("field") == "sound"
    expect ann.post("{game}/changes", `{"sound":"z","becomes":"r"}`).text_at("error") == "no_effect"

    launched = ann.post("{game}/changes", softening)
    expect launched.status() == 201 and launched.json_at("change") == softening
    expect launched.json_at("reached") == `[{"neighborhood":"Market","generation":1}]`
    expect speech(tess, game)
      == ["pata pada kiti lumos", "pada pada kidi lumos", "pata pada kiti lumos"]

    city = ann.get("{game}/neighborhoods")
    expect city.json_at("neighborhoods.1.adopted") == "[1]"
    expect city.json_at("neighborhoods.1.sound_alike")
      == `[{"form":"pada","meanings":["river","bread"]}]`
    expect city.json_at("neighborhoods.0.sound_alike") == "[]"
  })
}

test "a player has one launch, unless the teacher gives more" with scenarios {
  with_server(() => {
    (launches_each, allowance) = each((none, 1), (some(3), 3))
    Class { game, tess, ann, .. } = class_after_launch(Setup { ..rivertown, launches_each })
    page = tess.get(game)
    expect page.int_at("launches_each") == allowance and page.int_at("resists_each") == 2
    expect ann.get("{game}/goal").int_at("launches_left") == allowance - 1

    end_generations(tess, game, 1, 1)
    second = ann.post("{game}/changes", `{"sound":"h","becomes":"x"}`)
    if allowance == 1 {
      expect refusal(second) == "409 no_launches_left"
    } else {
      expect second.status() == 201
    }
  })
}

test "when players launch at once, each gets one launch and none is lost" with scenarios {
  with_server(() => {
    tess = sign_up("tess")
    game = make_game(tess, hamlet)
    (ann, bo) = (enroll("ann", tess, game, "Docks"), enroll("bo", tess, game, "Docks"))
    tries = [(ann, softening), (ann, clipping), (bo, `{"sound":"l","becomes":"r"}`)]
    statuses = simulate(
      only: [],
      () => tasks.map_index(3, i => tries[i].0.post("{game}/changes", tries[i].1).status()),
    )
    expect statuses[..2].sorted() == [201, 409] and statuses[2] == 201
    expect tess.get("{game}/neighborhoods").json_at("neighborhoods.0.adopted") == "[1,2]"
  })
}

test "a preview shows what a launch would do, and does nothing" with scenarios {
  with_server(() => {
    tess = sign_up("tess")
    game = make_game(tess, hamlet)
    ann = enroll("ann", tess, game, "Hill")
    preview = ann.post("{game}/preview", softening)
    expect preview.int_at("words.size") == 2
    expect preview.json_at("words.1") == `{"meaning":"night","from":"kiti","to":"kidi"}`
    expect ann.get("{game}/changes").int_at("changes.size") == 0

    expect ann.post("{game}/changes", softening).status() == 201
    expect ann.get("{game}/goal").json_at("goal") == preview.json_at("goal")
  })
}

test "a preview still works once the game is over" with scenarios {
  with_server(() => {
    Class { game, tess, ann, .. } = class_after_launch(Setup { ..rivertown, nights: 1 })
    end_generations(tess, game, 1, 1)
    change = `{"sound":"h","becomes":"x"}`
    preview = ann.post("{game}/preview", change)
    expect preview.status() == 200
    expect preview.json_at("words") == `[{"meaning":"rain","from":"hasume","to":"xasume"}]`
    expect refusal(ann.post("{game}/changes", change)) == "409 game_over"
  })
}

test "a change that would wreck the language can't be launched or previewed" with scenarios {
  with_server(() => {
    tess = sign_up("tess")
    game = make_game(tess, hamlet)
    ann = enroll("ann", tess, game, "Hill")
    for path in ["{game}/preview", "{game}/changes"] {
      expect ann.post(path, `{"sound":"consonant","becomes":"h"}`).text_at("error")
        == "too_sweeping"
      expect ann.post(path, `{"sound":"a","becomes":"t"}`).text_at("error") == "unnatural"
    }
  })
}

test "a word that would lose every sound doesn't make a change too sweeping" with scenarios {
  with_server(() => {
    (tess, ann) = (sign_up("tess"), sign_up("ann"))
    for (words, sound, becomes, outcome) in [
      ("o pono kuku lima", "back_vowel", "nothing", some("o pn kk lima")),
      ("ai pa ta ki", "vowel", "nothing", some("ai p t k")),
      ("o pono kuku lumo", "back_vowel", "nothing", none),
      ("o pono kuku lima", "back_vowel", "a", none),
    ] {
      game = make_game(tess, Setup { ..rivertown, words: word_list(words) })
      expect join(ann, tess.get(game).text_at("code"), "Docks").status() == 201
      change = json.object().put("sound", sound).put("becomes", becomes).finish()
      (preview, launch) = (ann.post("{game}/preview", change), ann.post("{game}/changes", change))
      said = outcome else {
        expect refusal(preview) == "409 too_sweeping" and refusal(launch) == "409 too_sweeping"
        continue
      }

      expect preview.status() == 200 and launch.status() == 201 and speech(ann, game)[0] == said
      listed = List.filled_by(preview.int_at("words.size"), at => {
        "{preview.text_at("words.{at}.from")} {preview.text_at("words.{at}.to")}"
      })

      expect listed.join(", ")
        == if sound == "vowel" { "pa p, ta t, ki k" } else { "pono pn, kuku kk" }
    }
  })
}

test "one launch may merge very short words" with scenarios {
  with_server(() => {
    Class { game, ann, .. } = seat_class(Setup { ..rivertown, words: word_list("pa ta ka") })
    expect ann.post("{game}/changes", `{"sound":"consonant","becomes":"h"}`).status() == 201
    expect ann.get("{game}/neighborhoods").json_at("neighborhoods.0.sound_alike")
      == `[{"form":"ha","meanings":["w0","w1","w2"]}]`
  })
}

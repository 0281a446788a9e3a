// Making a game, and the setups that are refused.
import server/scenarios
import ../main { with_server }
import ./setups { Setup, Word, hamlet, rivertown, word_list }
import ./steps { enroll, field_at_fault, make_game, post_game, refusal, sign_up }

test "every neighborhood starts with the teacher's words" with scenarios {
  with_server(() => {
    tess = sign_up("tess")

    // This brings the list to ten, of which two may sound alike.
    words = hamlet.saying("night", "pata").words + word_list("senat wiru dokan hasume nipo bolika")
    game = make_game(tess, Setup { ..hamlet, words })
    expect tess.get(game).json_at("contacts.1") == `{"between":["Market","Hill"],"amount":50}`

    city = tess.get("{game}/neighborhoods")
    expect city.int_at("generation") == 1 and city.int_at("neighborhoods.size") == 3
    expect city.json_at("neighborhoods.2.words.3")
      == `{"meaning":"song","original":"lumos","form":"lumos"}`
    expect city.json_at("neighborhoods.2.sound_alike")
      == `[{"form":"pata","meanings":["river","night"]}]`
    expect sign_up("eve").get(game).status() == 404
  })
}

test "a mistake in the setup is refused, and its field is named" with scenarios {
  with_server(() => {
    tess = sign_up("tess")
    for (good, bad, field) in [
      ("kiti", "Kiti", "words[2].form"),
      ("kiti", "", "words[2].form"),
      ("kiti", "kitikitikitikitikitik", "words[2].form"),
      ("bread", "River", "words[1].meaning"),
      (`"Hill"]`, `"docks"]`, "neighborhoods[2]"),
      (`,"Market","Hill"]`, "]", "neighborhoods"),
      ("hill", "harbor", "contacts[1].between"),
      ("hill", "market", "contacts[1].between"),
      (`"hill","market"`, `"market","docks"`, "contacts[1].between"),
      ("50", "101", "contacts[1].amount"),
      ("50", "-1", "contacts[1].amount"),
      ("Europe/Paris", "Europe/Hamlet", "time_zone"),
      (`"nights":4`, `"nights":0`, "nights"),
      (`"nights":4`, `"nights":4,"nights":5`, "nights"),
    ] {
      reply = tess.post("/games", hamlet.json().replace(good, bad))
      expect reply.status() == 400 and reply.text_at("field") == field
    }
  })
}

test "a word list is refused if more than a fifth of it sounds alike, and says why" with scenarios {
  with_server(() => {
    tess = sign_up("tess")
    one_pair = rivertown.saying("bread", "pata")
    game = make_game(tess, one_pair)
    page = enroll("ann", tess, game, "Docks").get("{game}/goal")
    expect page.int_at("goal.understood.words") == 10
      and page.int_at("goal.understood.needed") == 10

    nine = "pa pa ki lumo senat wiru dokan nipo bolika"
    for (words, count, most, first, second) in [
      (one_pair.saying("salt", "senat").words, 4, 2, "river", "bread"),
      (one_pair.saying("night", "pata").words, 3, 2, "river", "bread"),
      (word_list(nine), 2, 1, "w0", "w1"),
      (word_list("ga ɡa ki lumo"), 2, 0, "w0", "w1"),
      (word_list("ki pa lumo pa"), 2, 0, "w1", "w3"),
    ] {
      reply = post_game(tess, Setup { ..rivertown, words })
      expect refusal(reply) == "400 bad_request" and reply.text_at("field") == "words"
      expect reply.text_at("message")
        == "words: {count} words sound alike, such as \"{first}\" and \"{second}\", and at most {most} may"
    }

    odd_meaning = word_list("pa") + [Word { meaning: "søn \{1}", form: "pa" }]
    expect post_game(tess, Setup { ..rivertown, words: odd_meaning })
      .text_at("message")
      .contains(`"w0" and "søn {1}"`)
    expect tess.get("/games").int_at("games.size") == 1
    for spellings in ["{nine} gantel", "pa"] {
      expect post_game(tess, Setup { ..rivertown, words: word_list(spellings) }).status() == 201
    }
  })
}

test "any other mistake in a setup is reported before its words that sound alike" with scenarios {
  with_server(() => {
    alike = rivertown.saying("bread", "pata").saying("salt", "senat")
    setup = Setup { ..alike, neighborhoods: alike.neighborhoods + ["hill"] }
    expect field_at_fault(post_game(sign_up("tess"), setup)) == "400 neighborhoods[4]"
  })
}

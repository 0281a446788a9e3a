// A scene runs the real server on a simulated network, disk and clock. Each feature's scenes have
// a file in scenes/, and the two here find every route by themselves.
import json
import server/access_test { Customer }
import server/request_search
import server/scenarios
import ./scenes/setups { Setup, Word, hamlet, tie }
import ./scenes/steps {
  clipping, end_generation, enroll, join, log_in, make_game, resist, set_contact, sign_up,
  softening,
}

pub fn with_server(scenario: fn()) { scenarios.run(main, scenario) }

pub fn with_teacher_key(key: Str, autostart: Bool = true, scenario: fn()) {
  scenarios.run(main, autostart: autostart, settings: ["TEACHER_KEY={key}"], scenario)
}

// A customer is one class.
fn set_up_class(name: Str) -> Customer {
  teacher = sign_up(name)
  docks = "{name} Docks"
  game = make_game(teacher, Setup {
    ..hamlet,
    title: name,
    words: hamlet.words[..3] + [Word { meaning: name, form: "lumos" }],
    neighborhoods: [docks, "Market", "Hill"],
    contacts: [tie(docks, "Market", 100), tie("hill", "market", 50)],
  })

  player = enroll("{name}-player", teacher, game, docks)
  expect player.post("{game}/changes", softening).status() == 201
  expect player.post("{game}/preview", softening.replace(`"t"`, `"d"`)).status() == 200
  expect end_generation(teacher, game, 1).status() == 200
  expect set_contact(teacher, game, docks, "Hill", 20).status() == 200

  // A change from the Hill, which the player can resist.
  expect enroll("{name}-rival", teacher, game, "Hill").post("{game}/changes", clipping).status()
    == 201
  expect resist(player, game, "2").status() == 200
  expect player.get("{game}/forecast?resist=2").status() == 200

  // This one is over, so it has results.
  short = make_game(teacher, Setup {
    ..hamlet,
    resists_each: 1,
    nights: 1,
    nightly: false,
    teacher_key: json.encode_raw("ignored"),
  })

  expect join(player, teacher.get(short).text_at("code"), "Hill").status() == 201
  expect end_generation(teacher, short, 1).status() == 200

  // The tests have the teacher remove every player that they can name, before they get to a leaver.
  // So this one leaves by logging out, and removal has a scene of its own.
  spare = log_in(name)
  Customer {
    people: [teacher, player],
    refused: [
      (player, "DELETE PUT /games/* except /games/:id/resistances/*"),
      (player, "/games/:id/nights"),
      (player, "/games/:id/results"),
    ],
    leavers: [(spare, spare.new_request("POST", "/logout", ""))],
  }
}

test "each route keeps classes apart" with scenarios {
  set_time_limit(5m)
  access_test.run(with_server, set_up_class, [:shared_input("POST /join", "code")])
}

test "no sequence of requests breaks a rule" (seed: request_search.Seed) with scenarios {
  request_search.run(with_server, seed, set_up_class)
}

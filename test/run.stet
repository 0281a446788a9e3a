// Plays a large game on the built server, for what a simulation can't show: real sockets and files,
// and how long each route takes. The server that tests build takes about four times as long as a
// release. The game is at every limit but those on launches and resists, which slow/largest.stet
// reaches too.
import error
import exec
import json { Json }
import random
import tasks
import unix
import web
import ./built_server { sign_up, start }

const word_count = 250
const word_size = 20
const place_count = 20
const player_count = 60
const nights = 100
const teacher_key: Literal = "chalk and slate"

data Word { meaning: Text, form: Text }
data Contact is Json { between: (Text, Text), amount: Int }

data Setup is Json {
  title: Text,
  words: List<Word>,
  neighborhoods: List<Text>,
  contacts: List<Contact>,
  launches_each: Int,
  resists_each: Int,
  nights: Int,
  nightly: Bool,
  teacher_key: Text,
}

data Game is Json { id: Text, code: Text }

fn long_name(number: Int) -> Text { "{number.zero_pad(3)}{"語".repeat(77)}" }

fn largest_setup(launches_each: Int) -> Setup {
  var rng = random.new(1), words = List<Word>(), contacts = List<Contact>()
  for number in 0..word_count {
    var form = ""
    for at in 0..word_size {
      letters = if at % 2 == 0 { "θðʃʒŋ" } else { "ɛɔə" }
      form.push_char(rng.choice(letters.char_list()) else panic("there are letters"))
    }

    words.push(Word { meaning: long_name(number), form })
  }

  for a in 0..place_count {
    for b in 0..a {
      contacts.push(Contact { between: (long_name(a), long_name(b)), amount: 100 })
    }
  }

  neighborhoods = List.filled_by(place_count, number => long_name(number))
  Setup {
    title: long_name(0),
    words,
    neighborhoods,
    contacts,
    launches_each,
    resists_each: 10,
    nights,
    nightly: false,
    teacher_key,
  }
}

// Each of these replaces the first sound of every word with one that no word begins with then.
fn change_for(generation: Int, player: Int) -> Text {
  letters = if generation % 2 == 0 { ["p", "t", "k"] } else { ["b", "d", "g"] }
  json.object()
    .put("sound", "consonant")
    .put("becomes", letters[player / place_count])
    .put("after", "edge")
    .finish()
}

fn timed<T: Owned>(what: Literal, work: fn() -> T fails error.Error) -> T {
  began = Clock.monotonic()
  answer = work()
  Console.print("{what}: {(Clock.monotonic() - began).ms()} ms")
  answer
}

// The players live in the order of the neighborhoods. Of the changes that have just been launched,
// from `first` on, each resister takes those of the next ten neighborhoods.
fn resist_and_forecast(game: Game, resisters: [web.Client], first: Int) {
  for step in 1..=10 {
    _ = tasks.map_index(resisters.size, at => {
      number = first + (at + step) % place_count
      resisters[at].request("/games/{game.id}/resistances/{number}", web.Request { method: "PUT" })
    })
  }

  (player, number) = (resisters[0], first + 1)
  ending = web.Request { method: "DELETE" }
  _ = timed("giving up", () => player.request("/games/{game.id}/resistances/{number}", ending))
  forecast = timed("forecast", () => player.get("/games/{game.id}/forecast?resist={number}"))
  if not forecast.body.contains(`"resisted":true,"arrives":false`) {
    panic("the forecast holds nothing back")
  }
}

// On the last day, this leaves each pair with the longest past that it can have.
fn set_every_contact(game: Game, teacher: web.Client, contacts: [Contact]) {
  for contact in contacts {
    body = json.encode(Contact { ..contact, amount: 1 })
    _ = teacher.request("/games/{game.id}/contacts", web.Request {
      method: "PUT",
      body: :json(body),
    })
  }

  if teacher.get("/games/{game.id}").body.contains(`"amount":100`) { panic("a contact wasn't set") }
}

fn main() { play(launches_each: 2, resister_count: 2) }

// `launches_each` has to be even, for the preview to alter a word.
pub fn play(launches_each: Int, resister_count: Int) {
  key = exec.EnvVar { name: "TEACHER_KEY", value: "{teacher_key}" }
  var server = start(key)
  teacher = sign_up("teacher")
  players = List.filled_by(player_count, number => sign_up("player{number}"))
  setup = largest_setup(launches_each)
  game = timed("setup", () => teacher.post_json<Game>("/games", json.encode(setup)))
  for player in players {
    _ = player.post("/join", :json(json.object().put("code", game.code).finish()))
  }

  closing = web.Request { method: "PUT", body: :json(`{"open":false}`) }
  _ = timed("closing", () => teacher.request("/games/{game.id}/joining", closing))
  timed(
    "every launch, resist and night",
    () => for generation in 1..=nights {
      if generation <= launches_each {
        for number, player in players {
          _ = player.post("/games/{game.id}/changes", :json(change_for(generation, number)))
        }
      }

      if generation == launches_each {
        resist_and_forecast(game, players[..resister_count], (generation - 1) * player_count + 1)
      }

      if generation == nights {
        timed("every contact", () => set_every_contact(game, teacher, setup.contacts))
        _ = timed("last forecast", () => players[0].get("/games/{game.id}/forecast"))
      }

      _ = teacher.post(
        "/games/{game.id}/nights",
        :json(json.object().put("generation", generation).finish()),
      )
    },
  )

  _ = timed("changes", () => teacher.get("/games/{game.id}/changes"))
  _ = timed("preview", () => players[0].post("/games/{game.id}/preview", :json(change_for(1, 0))))
  _ = timed("results", () => teacher.get("/games/{game.id}/results"))
  city = timed("neighborhoods", () => teacher.get("/games/{game.id}/neighborhoods")).body
  _ = timed(
    "every goal at once",
    () => tasks.map(players, player => player.get("/games/{game.id}/goal")),
  )

  // The game is really on the disk, with each neighborhood's changes in the same order.
  _ = exec.stop(server, :kill, 0s)
  server = start(key)
  if teacher.get("/games/{game.id}/neighborhoods").body != city { panic("the city has changed") }

  // On Windows, :term is a kill.
  stopped = exec.stop(server, :term, 10s)
  if stopped is not :exited(0) and Process.system() is not :windows {
    panic("the server didn't stop cleanly")
  }
}

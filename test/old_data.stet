// Opens data that older releases wrote. A scene can't, since its quick password hashes don't match
// real ones.
import exec
import io
import json
import settings
import web

// Tess teaches the sample game, with that release's default of three launches. Bob is in the
// Market, and Ann has launched a softening of stops in the Docks.
const before_resisting = embed "../samples/saved_before_resisting/"

// Tess teaches the sample game, with "bread" as pata and "salt" as senat.
const with_words_alike = embed "../samples/saved_with_words_alike/"

fn start(folder: Setting, files: [(Str, [u8])]) -> exec.Child {
  io.make_folders("{folder}")
  for (name, contents) in files { io.save("{folder}/{name}", contents) }

  program = settings.program("PROGRAM") else panic("PROGRAM isn't set")
  options = exec.Start {
    output: :pipe,
    error: :discard,
    settings: [exec.EnvVar { name: "DATA", value: folder }],
    overrides: exec.any_environment(),
  }

  :started(server) = exec.start(program, options) else panic("the server didn't start")
  if Exec.stream(server, :output)?.next() is none { panic("the server didn't start") }
  server
}

// `route` is login or signup.
fn sign_in(name: Str, route: Str = "login") -> web.Client {
  url = settings.url("URL") else panic("URL isn't set")
  var client = web.Client { site: web.site(url), timeout: 1m }
  login = json.object().put("name", name).put("password", "{name} password").finish()
  session = json.parse(client.post("/{route}", :json(login)).body)
  client.auth = web.bearer_from_secret(session.at("token").text(), url)
  client
}

fn main() {
  play_without_resists()
  play_with_words_alike()
}

fn play_with_words_alike() {
  server = start("alike", with_words_alike)
  (tess, ann) = (sign_in("tess"), sign_in("ann", "signup"))
  id = json.parse(tess.get("/games").body).at("games").item(0).at("id").text()
  code = json.parse(tess.get("/games/{id}").body).at("code").text()
  _ = ann.post("/join", :json(json.object().put("code", code).finish()))
  _ = ann.post("/games/{id}/changes", :json(`{"sound":"h","becomes":"x"}`))
  _ = tess.post("/games/{id}/nights", :json(`{"generation":1}`))
  page = json.parse(ann.get("/games/{id}/goal").body)
  if page.at("goal").at("understood").at("words").int() != 8 {
    panic("an old game's words aren't as they were")
  }

  _ = exec.stop(server, :term, 10s)
}

fn play_without_resists() {
  server = start("data", before_resisting)
  bob = sign_in("bob")
  id = json.parse(bob.get("/games").body).at("games").item(0).at("id").text()
  page = json.parse(bob.get("/games/{id}").body)
  if page.at("resists_each").int() != 0 { panic("an old game has resists") }
  if page.at("launches_each").int() != 3 { panic("an old game has lost its launches") }

  resisting = bob.send("/games/{id}/resistances/1", web.Request { method: "PUT" })
  if not (resisting is :response(reply)
      and reply.status == 409
      and reply.body.contains("no_resists_left")) {
    panic("a resist isn't refused in an old game")
  }

  forecast = json.parse(bob.get("/games/{id}/forecast").body)
  if not forecast.at("incoming").item(0).at("arrives").bool() { panic("the forecast is wrong") }

  narrowing = web.Request {
    method: "PUT",
    body: :json(`{"between":["Docks","Market"],"amount":30}`),
  }

  _ = sign_in("tess").request("/games/{id}/contacts", narrowing)
  narrowed = json.parse(bob.get("/games/{id}/forecast").body)
  if narrowed.at("incoming").item(0).at("heard").int() != 30 {
    panic("a contact isn't set in an old game")
  }

  _ = exec.stop(server, :term, 10s)
}

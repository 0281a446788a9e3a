// Opens data that the release before resisting wrote. A scene can't, since its quick password
// hashes don't match real ones.
import exec
import io
import json
import settings
import web

// Tess teaches the sample game, with that release's default of three launches. Bob is in the
// Market, and Ann has launched a softening of stops in the Docks.
const old_data = embed "../samples/saved_before_resisting/"

fn start() -> exec.Child {
  io.make_folders("data")
  for (name, contents) in old_data { io.save("data/{name}", contents) }

  program = settings.program("PROGRAM") else panic("PROGRAM isn't set")
  options = exec.Start { output: :pipe, error: :discard, overrides: exec.any_environment() }
  :started(server) = exec.start(program, options) else panic("the server didn't start")
  if Exec.stream(server, :output)?.next() is none { panic("the server didn't start") }
  server
}

fn log_in(name: Str) -> web.Client {
  url = settings.url("URL") else panic("URL isn't set")
  var client = web.Client { site: web.site(url), timeout: 1m }
  login = json.object().put("name", name).put("password", "{name} password").finish()
  session = json.parse(client.post("/login", :json(login)).body)
  client.auth = web.bearer_from_secret(session.at("token").text(), url)
  client
}

fn main() {
  server = start()
  bob = log_in("bob")
  id = json.parse(bob.get("/games").body).at("games").item(0).at("id").text()
  page = json.parse(bob.get("/games/{id}").body)
  if page.at("resists_each").int() != 0 { panic("an old game has resists") }
  if page.at("launches_each").int() != 3 { panic("an old game has lost its launches") }

  resisting = bob.send("/games/{id}/resistances/1", web.Request { method: "PUT" })
  if not (resisting is :response(reply)
      and reply.status == 409
      and reply.body.contains("no_resists_left")) {
    panic("a resist isn't refused in an old game")
  }

  forecast = json.parse(bob.get("/games/{id}/forecast").body)
  if not forecast.at("incoming").item(0).at("arrives").bool() { panic("the forecast is wrong") }

  narrowing = web.Request {
    method: "PUT",
    body: :json(`{"between":["Docks","Market"],"amount":30}`),
  }

  _ = log_in("tess").request("/games/{id}/contacts", narrowing)
  narrowed = json.parse(bob.get("/games/{id}/forecast").body)
  if narrowed.at("incoming").item(0).at("heard").int() != 30 {
    panic("a contact isn't set in an old game")
  }

  _ = exec.stop(server, :term, 10s)
}

// Opens data that older releases wrote. A scene can't, since its quick password hashes don't match
// real ones.
import exec
import io
import json
import web
import ./built_server { log_in, sign_up, start }

// Tess teaches the sample game, with that release's default of three launches. Bob is in the
// Market, and Ann has launched a softening of stops in the Docks.
const before_resisting = embed "../samples/saved_before_resisting/"

// Tess teaches the sample game, with "bread" as pata and "salt" as senat.
const with_words_alike = embed "../samples/saved_with_words_alike/"

// Tess teaches the sample game, with two launches each, and has removed three players. Bob had
// resisted change 1 and launched change 2, Cyd had only resisted, and Dee had only launched.
const with_leavers = embed "../samples/saved_with_leavers/"

// Copies a sample into a new data folder, and starts the server on that.
fn open_sample(folder: Setting, files: [(Str, [u8])]) -> exec.Child {
  io.make_folders("{folder}")
  for (name, contents) in files { io.save("{folder}/{name}", contents) }
  start(exec.EnvVar { name: "DATA", value: folder })
}

fn is_refused(sent: web.SendResult, code: Str) -> Bool {
  sent is :response(reply) and reply.status == 409 and reply.body.contains(code)
}

fn main() {
  play_without_resists()
  play_with_words_alike()
  rejoin_after_leaving()
}

fn play_with_words_alike() {
  server = open_sample("alike", with_words_alike)
  (tess, ann) = (log_in("tess"), sign_up("ann"))
  id = json.parse(tess.get("/games").body).at("games").item(0).at("id").text()
  code = json.parse(tess.get("/games/{id}").body).at("code").text()
  _ = ann.post("/join", :json(json.object().put("code", code).finish()))
  _ = ann.post("/games/{id}/changes", :json(`{"sound":"h","becomes":"x"}`))
  _ = tess.post("/games/{id}/nights", :json(`{"generation":1}`))
  page = json.parse(ann.get("/games/{id}/goal").body)
  if page.at("goal").at("understood").at("words").int() != 8 {
    panic("an old game's words aren't as they were")
  }

  _ = exec.stop(server, :term, 10s)
}

fn play_without_resists() {
  server = open_sample("data", before_resisting)
  bob = log_in("bob")
  id = json.parse(bob.get("/games").body).at("games").item(0).at("id").text()
  page = json.parse(bob.get("/games/{id}").body)
  if page.at("resists_each").int() != 0 { panic("an old game has resists") }
  if page.at("launches_each").int() != 3 { panic("an old game has lost its launches") }

  resisting = bob.send("/games/{id}/resistances/1", web.Request { method: "PUT" })
  if not is_refused(resisting, "no_resists_left") { panic("a resist isn't refused in an old game") }

  forecast = json.parse(bob.get("/games/{id}/forecast").body)
  if not forecast.at("incoming").item(0).at("arrives").bool() { panic("the forecast is wrong") }

  narrowing = web.Request {
    method: "PUT",
    body: :json(`{"between":["Docks","Market"],"amount":30}`),
  }

  _ = log_in("tess").request("/games/{id}/contacts", narrowing)
  narrowed = json.parse(bob.get("/games/{id}/forecast").body)
  if narrowed.at("incoming").item(0).at("heard").int() != 30 {
    panic("a contact isn't set in an old game")
  }

  _ = exec.stop(server, :term, 10s)
}

fn rejoin_after_leaving() {
  var server = open_sample("leavers", with_leavers)
  tess = log_in("tess")
  id = json.parse(tess.get("/games").body).at("games").item(0).at("id").text()
  for round, neighborhood in ["Hill", "Orchards"] {
    if round > 0 {
      server = start(exec.EnvVar { name: "DATA", value: "leavers" })
    }

    for (name, allowances) in [
      ("bob", `"launched":[2],"launches_left":1,"resisting":[],"resists_left":1`),
      ("cyd", `"launched":[],"launches_left":2,"resisting":[],"resists_left":1`),
      ("dee", `"launched":[3],"launches_left":1,"resisting":[],"resists_left":2`),
    ] {
      player = log_in(name)
      code = json.parse(tess.get("/games/{id}").body).at("code").text()
      joining = json.object().put("code", code).put("neighborhood", neighborhood).finish()
      _ = player.post("/join", :json(joining))
      if not player.get("/games/{id}/goal").body.contains(allowances) {
        panic("what a leaver had used isn't as it was")
      }

      launch = web.Request { method: "POST", body: :json(`{"sound":"l","becomes":"r"}`) }
      if name == "bob"
          and not is_refused(player.send("/games/{id}/changes", launch), "already_launched") {
        panic("a leaver launches twice in a generation")
      }

      _ = tess.request("/games/{id}/players/{name}", web.Request { method: "DELETE" })
    }

    _ = exec.stop(server, :term, 10s)
  }
}

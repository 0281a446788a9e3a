// Starts the built server and signs in to it, for the scripts in this folder.
import exec
import json
import settings
import web

// Waits until the server says that it's ready.
pub fn start(variable: exec.EnvVar) -> exec.Child {
  program = settings.program("PROGRAM") else panic("PROGRAM isn't set")
  options = exec.Start {
    output: :pipe,
    error: :discard,
    settings: [variable],
    overrides: exec.any_environment(),
  }

  :started(server) = exec.start(program, options) else panic("the server didn't start")
  if Exec.stream(server, :output)?.next() is none { panic("the server didn't start") }
  server
}

pub fn sign_up(name: Str) -> web.Client { open_session("signup", name) }
pub fn log_in(name: Str) -> web.Client { open_session("login", name) }

// The accounts in the saved samples have these passwords too.
fn open_session(route: Str, name: Str) -> web.Client {
  url = settings.url("URL") else panic("URL isn't set")
  var client = web.Client { site: web.site(url), timeout: 2m }
  login = json.object().put("name", name).put("password", "{name} password").finish()
  session = json.parse(client.post("/{route}", :json(login)).body)
  client.auth = web.bearer_from_secret(session.at("token").text(), url)
  client
}

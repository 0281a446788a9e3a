// How the City Talks: a classroom game about how accents form. README.md says how it's played, and
// NOTES.md lists the rules that must always hold.

import cores
import settings
import system
import server/auth
import server/config
import server/http
import server/members
import server/saved_state
import ./accounts
import ./alphabet
import ./forecasting
import ./playing
import ./proofs/privacy  // so that its proofs are checked
import ./scoring
import ./state { database }
import ./teacher_key
import ./teaching
import ./watching

fn add_routes(edit router: http.Router<Text>) {
  accounts.add_routes(edit router)
  alphabet.add_routes(edit router)
  forecasting.add_routes(edit router)
  playing.add_routes(edit router)
  scoring.add_routes(edit router)
  teaching.add_routes(edit router)
  watching.add_routes(edit router)
  router.background(() => state.pass_midnights())
  router.health("/healthz", () => true)
}

fn sign_in(request: http.SignInRequest) -> auth.SignIn<Text> {
  members.identify_caller(request, database.members())
}

// A write's reply is kept in memory for a day, in case its idempotency key is repeated. Together
// these hold a member to about 40 MB of replies.
const max_kept_reply = 8_192
const max_keys_each = 5_000

// HOSTS lists the names that the server answers to, and DATA is the folder for its data. If
// TEACHER_KEY is set, making a game takes that key.
fn main() {
  system.private_file_modes()  // so that this machine's other users can't read what it saves
  host = settings.host("HOST") else "127.0.0.1"
  port = settings.port("PORT") else 8080
  key = teacher_key.from_settings()

  http_config = http.Config {
    max_body: 65_536,
    max_kept_response: max_kept_reply,
    logged_params: ["id"],  // The log shows each write's :id, so it mustn't be a secret.
  }

  // Check the settings first, since opening the data may upgrade it, and that can't be undone.
  http_config.validate(host)
  options = saved_state.Options { max_idempotency_keys_per_caller: max_keys_each }
  with saved_state.Store = database.open(options), settings.Given = settings.give(key) {
    cores.each(config.core_count(port), _ => {
      http.serve(
        host,
        port,
        http_config,
        sign_in,
        http.coded_errors,
        add_routes,
        store: database.upkeep(),
      )
    })
  }
}

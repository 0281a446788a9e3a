// The key that a server may ask of whoever makes a game. Only this module can see its text,
// so every guess at it is counted here.
import settings { Secret }
import sha256
import system
import server/rate

// `secret` is none on a server where anyone may teach.
pub type TeacherKey { secret: Secret? }

pub fn from_settings() -> TeacherKey {
  secret = settings.secret("TEACHER_KEY")
  is_too_short = match secret {
    some(given) => given.expose().char_count() < 12
    // An empty variable reads as none too, and mustn't let anyone teach.
    none => Env.names().has("TEACHER_KEY")
  }

  if is_too_short {
    fail settings.invalid("TEACHER_KEY", "must have at least 12 characters")
  }

  TeacherKey { secret }
}

// Each account's tries. Past `max_keys`, accounts would share a count and lock each other out.
const tries = rate.Rate { name: "teacher key", n: 1, per: 1h, burst: 10, max_keys: system.no_limit }

// Fails with 429 if the account has used all of its tries.
pub fn check_tries(account: Str) {
  if rate.remaining(tries, account).n == 0 { fail rate.over_limit_error(tries, account) }
}

// A wrong key uses one of the account's tries. With none left, any key fails with 429.
pub fn TeacherKey.accepts(self, account: Str, offered: Str?) -> Bool {
  claim if succeeds { result == @is_satisfied_by(offered) }

  // Nobody learns whether a key is right unless they have a try, and only a wrong key uses one.
  claim if succeeds and @secret is not none {
    if result {
      check_tries(account) returned _
    } else {
      rate.enforce(tries, account, 1) returned _
    }
  }

  claim if @is_satisfied_by(offered) { rate.enforce never called }

  secret = @secret else return true
  is_right = offered is some(text) and sha256.constant_time_eq(text, secret.expose())

  // Either way one look at the count decides, so keys that come at once are judged as if in turn.
  // Charging a right key and refunding it could refuse another right key in between.
  if is_right { check_tries(account) } else { rate.enforce(tries, account) }
  is_right
}

pub spec fn TeacherKey.is_satisfied_by(self, offered: Str?) -> Bool {
  if @secret is some(secret) { offered is some(text) and text == secret.expose() }
}

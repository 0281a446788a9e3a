// The key that a server may ask of whoever makes a game. Only this module can see its text.
import settings { Secret }
import sha256

// `secret` is none on a server where anyone may teach.
pub type TeacherKey { secret: Secret? }

pub fn from_settings() -> TeacherKey {
  secret = settings.secret("TEACHER_KEY")
  is_too_short = match secret {
    some(given) => given.expose().char_count() < 12
    // An empty variable reads as none too, and mustn't let anyone teach.
    none => Env.names().has("TEACHER_KEY")
  }

  if is_too_short {
    fail settings.invalid("TEACHER_KEY", "must have at least 12 characters")
  }

  TeacherKey { secret }
}

pub fn TeacherKey.accepts(self, offered: Str?) -> Bool {
  claim result == @is_satisfied_by(offered)

  secret = @secret else return true
  offered is some(text) and sha256.constant_time_eq(text, secret.expose())
}

pub spec fn TeacherKey.is_satisfied_by(self, offered: Str?) -> Bool {
  if @secret is some(secret) { offered is some(text) and text == secret.expose() }
}

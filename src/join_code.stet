// The code that keeps strangers from signing up. Only this module can see its text.
import settings
import sha256

const min_chars = 16

// With no `secret`, anyone may sign up.
pub type JoinCode { secret: settings.Secret? }

pub fn from_settings() -> JoinCode {
  secret = settings.secret("JOIN_CODE")
  if secret is some(code) and code.expose().char_count() < min_chars {
    fail settings.invalid("JOIN_CODE", "a code under {min_chars} characters is too easy to guess")
  }

  JoinCode { secret }
}

pub fn JoinCode.admits(self, sent: Str?) -> Bool {
  claim result
    == if @secret is some(code) {
      sent is some(text) and text.bytes == code.expose().bytes
    } else {
      true
    }

  code = @secret else return true
  sent is some(text) and sha256.constant_time_eq(text.bytes, code.expose().bytes)
}

// The code that whoever runs the server may ask of each new shop, to keep strangers out.
import settings
import sha256
import system

// What a sign-up has to bring. Only the code's hash is kept, so it can't reach a reply or the log.
pub type Admission = open | by_code([u8; 32])

pub fn from_settings() -> Admission {
  // `settings.has` takes an empty setting for none, and that would leave signing up open.
  if Env.get_hidden("JOIN_CODE") is none { return :open }
  code = settings.secret("JOIN_CODE").map(secret => system.raw_name_bytes(secret.expose())) else []
  if code.size < 16 {
    fail settings.invalid("JOIN_CODE", "must have at least 16 bytes")
  }

  :by_code(sha256.sha256(code))
}

pub fn Admission.lets_in(self, sent: Text?) -> Bool {
  claim if self is :by_code(hash) {
    result == (sent is some(code) and sha256.sha256(code) == hash)
  }

  :by_code(hash) = self else return true
  sent is some(code) and sha256.constant_time_eq(sha256.sha256(code), hash)
}

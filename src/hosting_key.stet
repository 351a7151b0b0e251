// The key that whoever runs the server shares with those they trust to host. Only this module can
// read it.
import settings { Secret }
import sha256
import server/http { Request }

const min_chars = 16

// With no secret, anyone may host.
pub type HostingKey { secret: Secret? }

pub fn HostingKey.from_settings() -> HostingKey {
  secret = settings.secret("HOSTING_KEY")

  // `settings` takes an empty variable for one that isn't set, which would let anyone host.
  if secret is none and not Env.names().has("HOSTING_KEY") { return HostingKey { secret: none } }
  if (secret?.expose().char_count() else 0) < min_chars {
    fail settings.invalid("HOSTING_KEY", "must have at least {min_chars} characters")
  }

  HostingKey { secret }
}

// Whether a request may start a game. With no key set, its header isn't even read.
pub fn HostingKey.admits(self, request: Request) -> Bool {
  claim if @secret is some(secret) {
    result
      == any Request.header_bytes(_, name) returned some(sent) {
        name == http.HeaderToRead.of("hosting-key") and sent == secret.expose().exact_bytes()
      }
  } else {
    result
  }

  secret = @secret else return true

  // This fails if the header is sent twice, which is as wrong as any other value.
  sent = request.header_bytes("hosting-key") catch _ { return false }
  sha256.constant_time_eq(sent else return false, secret.expose().exact_bytes())
}

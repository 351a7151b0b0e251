// The key that whoever runs the server shares with those they trust to host. Only this module can
// read it.
import settings { Secret }

const min_chars = 16

// With no secret, anyone may host.
pub type HostingKey { secret: Secret? }

pub fn HostingKey.from_settings() -> HostingKey {
  secret = settings.secret("HOSTING_KEY")

  // `settings` takes an empty variable for one that isn't set, which would let anyone host.
  if secret is none and not Env.names().has("HOSTING_KEY") { return HostingKey { secret: none } }
  if (secret?.expose().char_count() else 0) < min_chars {
    fail settings.invalid("HOSTING_KEY", "must have at least {min_chars} characters")
  }

  HostingKey { secret }
}

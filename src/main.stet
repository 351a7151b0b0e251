// The Island Clockmakers: a timekeeping game, served over HTTP. NOTES.md lists its rules.

import cores
import settings
import system
import server/auth
import server/config
import server/http
import server/members
import server/saved_state
import server/verbs { Verbs }
import ./accounts
import ./game
import ./hosting
import ./hosting_key { HostingKey }
import ./nights
import ./playing
import ./safe_margins
import ./secrecy
import ./state { database }
import ./watching

// A game is only ever made by `start_game`, once the hosting key has admitted the request.
claim before game.Game.new(_, _, _, _) inside hosting.start_game { HostingKey.admits returned true }

// No session is new enough to delete its account without the password.
claim before members.delete_account(_, _, _, _, password_grace) { password_grace == 0s }

const guide: Str = embed "../GUIDE.md"

fn add_routes(edit router: http.Router<Text>) {
  router.read("GET /", (_: http.Anyone) => http.text(200, guide))
  accounts.add_routes(edit router)
  hosting.add_routes(edit router)
  nights.add_routes(edit router)
  playing.add_routes(edit router)
  watching.add_routes(edit router)
  router.health("/healthz", () => true)
}

fn sign_in(request: http.SignInRequest) -> auth.SignIn<Text> {
  members.identify_caller(request, database.members())
}

// HOSTS lists the names that the server answers to, and DATA is the folder for its data. If
// HOSTING_KEY is set, it's needed to start a game.
fn main() {
  system.private_file_modes()  // so that this machine's other users can't read what it saves
  host = settings.host("HOST") else "127.0.0.1"
  port = settings.port("PORT") else 8080

  http_config = http.Config {
    max_body: 65_536,
    logged_params: ["id"],  // A game's id is no secret, unlike its invitation.
  }

  // Check the settings first, since opening the data may upgrade it, and that can't be undone.
  http_config.validate(host)
  key = HostingKey.from_settings()
  with settings.Given = settings.give(key), saved_state.Store = database.open() {
    cores.each(config.core_count(port), _ => {
      http.serve(
        host,
        port,
        http_config,
        sign_in,
        http.coded_errors,
        add_routes,
        store: database.upkeep(),
      )
    })
  }
}

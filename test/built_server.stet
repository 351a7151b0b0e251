// What the scripts share. They're given the built program's path in PROGRAM, a free port in PORT,
// and its address in URL.
import exec
import json { Json }
import settings
import web

// The most that the limits allow.
pub const player_count = 50
pub const allowance = 50
pub const nights = 365

pub const password = "a long password"

data Joined is Json { token: Text }
data Started is Json { id: Text, invitation: Text }

// Starts the server with these variables added, and waits until it says that it's ready.
pub fn start(take variables: List<exec.EnvVar> = []) -> exec.Child {
  program = settings.program("PROGRAM") else panic("PROGRAM isn't set")
  options = exec.Start {
    output: :pipe,
    error: :inherit,
    settings: variables,
    overrides: exec.any_environment(),
  }

  :started(server) = exec.start(program, options) else panic("the server didn't start")
  if Exec.stream(server, :output)?.next() is none { panic("the server didn't start") }
  server
}

pub fn sign_up(name: Str) -> web.Client {
  url = settings.url("URL") else panic("URL isn't set")
  var client = web.Client { site: web.site(url) }
  login = json.object().put("name", name).put("password", password).finish()
  token = client.post_json<Joined>("/join", login).token
  client.auth = web.bearer_from_secret(copy token, url)
  client
}

// Starts the longest game, in which these players keep "island-0" and so on. Returns its id.
pub fn start_game(host: web.Client, players: [web.Client]) -> Text {
  wanted =
    json.object().put("title", "a".repeat(200)).put("nights", nights).put("allowance", allowance)
  Started { id, invitation } = host.post_json<Started>("/games", wanted.finish())
  for i, player in players {
    joining = json.object().put("invitation", invitation).put("name", "island-{i}")
    _ = player.post("/islands", :json(joining.finish()))
  }

  id
}

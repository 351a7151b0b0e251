// Plays the largest game that the limits allow on the built server, with real sockets and files.
// It's given the program's path in PROGRAM, a free port in PORT, and its address in URL.
import exec
import json { Json }
import settings
import unix
import web

const player_count = 50
const allowance = 50
const nights = 365

data Joined is Json { token: Text }
data Started is Json { id: Text, invitation: Text }
data Agreement is Json { asked: Int, votes: Int }
data Island is Json { readings_left: Int, agreement: Agreement? }
data Result is Json { name: Text, points: Int }
data Report is Json { islands: List<Result> }
data Standing is Json { name: Text, score: Int }
data Game is Json { nights_scored: Int, standings: List<Standing> }

// Starts the server, and waits until it says that it's ready.
fn start() -> exec.Child {
  program = settings.program("PROGRAM") else panic("PROGRAM isn't set")
  options = exec.Start { output: :pipe, error: :inherit, overrides: exec.any_environment() }
  :started(server) = exec.start(program, options) else panic("the server didn't start")
  if Exec.stream(server, :output)?.next() is none { panic("the server didn't start") }
  server
}

fn sign_up(name: Str) -> web.Client {
  url = settings.url("URL") else panic("URL isn't set")
  var client = web.Client { site: web.site(url) }
  login = json.object().put("name", name).put("password", "a long password").finish()
  token = client.post_json<Joined>("/join", login).token
  client.auth = web.bearer_from_secret(copy token, url)
  client
}

// The first player asks everyone else, and a lighthouse. On the first day, they all agree.
fn spend_allowance(player: web.Client, id: Str) {
  for i in 1..=allowance {
    from = if i < player_count { "island-{i}" } else { "gannet" }
    _ = player.post("/games/{id}/readings", :json(json.object().put("from", from).finish()))
  }

  island = player.get_json<Island>("/games/{id}/island")
  if island != (Island {
    readings_left: 0,
    agreement: Agreement { asked: allowance, votes: allowance },
  }) {
    panic("honest islands didn't all agree")
  }
}

fn main() {
  var server = start()
  host = sign_up("hana")
  wanted =
    json.object().put("title", "a".repeat(200)).put("nights", nights).put("allowance", allowance)
  Started { id, invitation } = host.post_json<Started>("/games", wanted.finish())
  players = List.filled_by(player_count, i => sign_up("player-{i}"))
  for i, player in players {
    joining = json.object().put("invitation", invitation).put("name", "island-{i}")
    _ = player.post("/islands", :json(joining.finish()))
  }

  spend_allowance(players[0], id)
  var totals = Map<Text, Int>()
  for day in 1..=nights {
    report = host.post_json<Report>("/games/{id}/nights", json.object().put("day", day).finish())
    for result in report.islands { totals.get_or_insert(result.name, 0) += result.points }
  }

  // The scores are really on the disk.
  _ = exec.stop(server, :kill, 0s)
  server = start()
  game = host.get_json<Game>("/games/{id}")
  if game.nights_scored != nights or game.standings.size != player_count {
    panic("the game is lost")
  }

  if game.standings.any(one => totals.get(one.name) != one.score) {
    panic("a score doesn't add up")
  }

  _ = host.request("/games/{id}", web.Request { method: "DELETE" })

  // On Windows, :term is a kill.
  stopped = exec.stop(server, :term, 10s)
  if stopped is not :exited(0) and Process.system() is not :windows {
    panic("the server didn't stop cleanly")
  }
}

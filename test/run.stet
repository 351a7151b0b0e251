// Plays the largest game that the limits allow on the built server, with real sockets and files.
import exec
import json { Json }
import unix
import web
import ./built_server { allowance, nights, player_count, sign_up, start, start_game }

data Agreement is Json { asked: Int, votes: Int }
data Island is Json { readings_left: Int, agreement: Agreement? }
data Dial is Json { face: Int, correction: Int }
data Dials is Json { clocks: List<Dial> }
data ClockBudget is Json { is_suspect: Bool, safe_margin: Int? }
data Budget is Json { clocks: List<ClockBudget> }
data Result is Json { name: Text, points: Int }
data Report is Json { islands: List<Result> }
data Standing is Json { name: Text, score: Int }
data Game is Json { nights_scored: Int, standings: List<Standing> }

// The first player asks everyone else, and a lighthouse. On the first day, they all agree.
fn spend_allowance(player: web.Client, id: Str) {
  for i in 1..=allowance {
    from = if i < player_count { "island-{i}" } else { "gannet" }
    _ = player.post("/games/{id}/readings", :json(json.object().put("from", from).finish()))
  }

  island = player.get_json<Island>("/games/{id}/island")
  if island != (Island {
    readings_left: 0,
    agreement: Agreement { asked: allowance, votes: allowance },
  }) {
    panic("honest islands didn't all agree")
  }
}

// Nothing is spoiled and nobody lies, so every clock should have one.
fn check_safe_margins(player: web.Client, id: Str) {
  clocks = player.get_json<Budget>("/games/{id}/budget").clocks
  if clocks.count(clock => clock.safe_margin is not none and not clock.is_suspect) != 3 {
    panic("a clock has no safe margin")
  }
}

// Steps each clock by the largest correction.
fn step_clocks(player: web.Client, id: Str) {
  before = player.get_json<Dials>("/games/{id}/island").clocks
  for at, kind in ["pendulum", "quartz", "chronometer"] {
    correction = web.Request { method: "PATCH", body: :json(`{"correction":86400000}`) }
    _ = player.request("/games/{id}/clocks/{kind}", correction)
    _ = player.request("/games/{id}/clocks/{kind}/step", web.Request { method: "POST" })
    after = player.get_json<Dials>("/games/{id}/island").clocks[at]
    if after.face != before[at].face + 86_400_000 or after.correction != 0 {
      panic("a step didn't put in its correction")
    }
  }
}

fn main() {
  var server = start()
  host = sign_up("hana")
  players = List.filled_by(player_count, i => sign_up("player-{i}"))
  id = start_game(host, players)
  spend_allowance(players[0], id)
  var totals = Map<Text, Int>()
  for day in 1..=nights {
    check_safe_margins(players[0], id)
    step_clocks(players[1], id)
    report = host.post_json<Report>("/games/{id}/nights", json.object().put("day", day).finish())
    for result in report.islands { totals.get_or_insert(result.name, 0) += result.points }
  }

  // The scores are really on the disk.
  _ = exec.stop(server, :kill, 0s)
  server = start()
  game = host.get_json<Game>("/games/{id}")
  if game.nights_scored != nights or game.standings.size != player_count {
    panic("the game is lost")
  }

  if game.standings.any(one => totals.get(one.name) != one.score) {
    panic("a score doesn't add up")
  }

  _ = host.request("/games/{id}", web.Request { method: "DELETE" })

  // On Windows, :term is a kill.
  stopped = exec.stop(server, :term, 10s)
  if stopped is not :exited(0) and Process.system() is not :windows {
    panic("the server didn't stop cleanly")
  }
}

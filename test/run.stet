// Plays the largest game that the limits allow on the built server, with real sockets and files.
import error
import exec
import json { Json }
import unix
import web
import ./built_server { allowance, nights, player_count, sign_up, start, start_game }

data Agreement is Json { asked: Int, votes: Int }
data Island is Json { readings_left: Int, agreement: Agreement? }
data Dial is Json { face: Int, correction: Int }
data Dials is Json { clocks: List<Dial> }
data Holdover is Json { latest: Int }
data ClockBudget is Json { holdover: Holdover?, is_suspect: Bool, safe_margin: Int? }
data Budget is Json { clocks: List<ClockBudget> }
data Result is Json { name: Text, points: Int }
data Report is Json { islands: List<Result> }
data Standing is Json { name: Text, score: Int }
data Game is Json { nights_scored: Int, standings: List<Standing> }

// The first player asks everyone else, and a lighthouse. On the first day, they all agree.
fn spend_allowance(player: web.Client, id: Str) {
  for i in 1..=allowance {
    from = if i < player_count { "island-{i}" } else { "gannet" }
    _ = player.post("/games/{id}/readings", :json(json.object().put("from", from).finish()))
  }

  island = player.get_json<Island>("/games/{id}/island")
  if island != (Island {
    readings_left: 0,
    agreement: Agreement { asked: allowance, votes: allowance },
  }) {
    panic("honest islands didn't all agree")
  }
}

// Nothing is spoiled and nobody lies, so every clock should have one.
fn check_safe_margins(player: web.Client, id: Str) {
  clocks = player.get_json<Budget>("/games/{id}/budget").clocks
  if clocks.count(clock => clock.safe_margin is not none and not clock.is_suspect) != 3 {
    panic("a clock has no safe margin")
  }
}

const kinds: List<Text> = ["pendulum", "quartz", "chronometer"]

// This also gives the clock the slowest trim.
fn correct(player: web.Client, id: Str, kind: Str, correction: Int) {
  body = json.object().put("correction", correction).put("trim", -43_200).finish()
  _ = player.request("/games/{id}/clocks/{kind}", web.Request {
    method: "PATCH",
    body: :json(body),
  })
}

fn fall_behind(player: web.Client, id: Str) {
  for kind in kinds { correct(player, id, kind, -86_400_000) }
}

// Returns false if the step is refused.
fn step(player: web.Client, id: Str, kind: Str, correction: Int) -> Bool {
  correct(player, id, kind, correction)
  post = web.Request { method: "POST" }
  _ = player.request("/games/{id}/clocks/{kind}/step", post) catch error.Error { code: "409", .. } {
    return false
  }

  true
}

// Steps each clock as far as it may go.
fn step_clocks(player: web.Client, id: Str) {
  before = player.get_json<Dials>("/games/{id}/island").clocks
  budget = player.get_json<Budget>("/games/{id}/budget").clocks
  for at, kind in kinds {
    if step(player, id, kind, 86_400_000) { panic("a clock was stepped by a whole day") }
    furthest = (budget[at].holdover?.latest else before[at].face) + 5_400
    if not step(player, id, kind, furthest - before[at].face) { panic("a fair step was refused") }
    after = player.get_json<Dials>("/games/{id}/island").clocks[at]
    if after.face != furthest or after.correction != 0 {
      panic("a step didn't put in its correction")
    }
  }
}

fn main() {
  var server = start()
  host = sign_up("hana")
  players = List.filled_by(player_count, i => sign_up("player-{i}"))
  id = start_game(host, players)
  spend_allowance(players[0], id)
  fall_behind(players[2], id)
  var totals = Map<Text, Int>()
  for day in 1..=nights {
    check_safe_margins(players[0], id)
    step_clocks(players[1], id)
    fall_behind(players[1], id)
    if day == nights { step_clocks(players[2], id) }  // This is the largest step that there can be.
    report = host.post_json<Report>("/games/{id}/nights", json.object().put("day", day).finish())
    for result in report.islands { totals.get_or_insert(result.name, 0) += result.points }
  }

  // The scores are really on the disk.
  _ = exec.stop(server, :kill, 0s)
  server = start()
  game = host.get_json<Game>("/games/{id}")
  if game.nights_scored != nights or game.standings.size != player_count {
    panic("the game is lost")
  }

  if game.standings.any(one => totals.get(one.name) != one.score) {
    panic("a score doesn't add up")
  }

  _ = host.request("/games/{id}", web.Request { method: "DELETE" })

  // On Windows, :term is a kill.
  stopped = exec.stop(server, :term, 10s)
  if stopped is not :exited(0) and Process.system() is not :windows {
    panic("the server didn't stop cleanly")
  }
}

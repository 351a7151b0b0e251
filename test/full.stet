// Fills the built server's memory with the largest games. Deleting some is then the only way to get
// anyone playing again, so that has to work.
import error
import exec
import json
import tasks
import web
import ./built_server { nights, password, player_count, sign_up, start, start_game }

// Plays the largest game to its end, and returns its id.
fn play_game(host: web.Client, players: [web.Client]) -> Text {
  id = start_game(host, players)
  for day in 1..=nights {
    _ = host.post("/games/{id}/nights", :json(json.object().put("day", day).finish()))
  }

  id
}

fn play_until_full(host: web.Client, players: [web.Client]) {
  loop {
    _ = play_game(host, players) catch error.Error { code: "507", .. } { return }
  }
}

// That takes more games than one member may host.
fn fill_memory(hosts: [web.Client], players: [web.Client]) {
  tasks.each_index(hosts.size, i => play_until_full(hosts[i], players))
}

fn delete(member: web.Client, path: Url) {
  _ = member.request(path, web.Request { method: "DELETE" })
}

fn leave(member: web.Client) {
  body = json.object().put("password", password).finish()
  _ = member.request("/me", web.Request { method: "DELETE", body: :json(body) })
}

fn is_gone(player: web.Client, id: Str) -> Bool {
  _ = player.get("/games/{id}") catch error.Error { code: "404", .. } { return true }
  false
}

fn can_play(host: web.Client, players: [web.Client]) -> Bool {
  _ = start_game(host, players) catch error.Error { code: "507", .. } { return false }
  true
}

fn becomes_true(condition: fn() -> Bool fails error.Error) -> Bool {
  for _ in 0..30 {
    if condition() { return true }
    _ = tasks.sleep(1s)
  }

  false
}

fn main() {
  // Leaving takes a password, and with less than this the server keeps no room to check one.
  server = start([exec.EnvVar { name: "STET_MEMORY", value: "112M" }])
  (hana, ivo) = (sign_up("hana"), sign_up("ivo"))
  hosts = List.filled_by(4, i => sign_up("host-{i}"))
  players = List.filled_by(player_count, i => sign_up("player-{i}"))

  (hanas, ivos) = (play_game(hana, players), play_game(ivo, players))
  fill_memory(hosts, players)
  delete(hana, "/games/{hanas}")
  if not becomes_true(() => can_play(hana, players)) { panic("deleting a game made no room") }

  fill_memory(hosts, players)
  leave(ivo)
  if not becomes_true(() => is_gone(players[0], ivos)) { panic("a host who left still has a game") }
  if not becomes_true(() => can_play(hana, players)) { panic("a host's leaving made no room") }
  _ = exec.stop(server, :kill, 0s)
}

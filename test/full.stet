// Fills the built server's memory with the largest games. Deleting some is then the only way to get
// anyone playing again, so that has to work. full_48m.stet tries a smaller server.
import error
import exec
import json
import tasks
import web
import ./built_server { password, player_count, sign_up, start }
import ./filling { becomes_true, can_play, check_deleting_makes_room, play_game, play_until_full }

// That takes more games than one member may host.
fn fill_memory(hosts: [web.Client], players: [web.Client]) {
  tasks.each_index(hosts.size, i => play_until_full(hosts[i], players))
}

fn leave(member: web.Client) {
  body = json.object().put("password", password).finish()
  _ = member.request("/me", web.Request { method: "DELETE", body: :json(body) })
}

fn is_gone(player: web.Client, id: Str) -> Bool {
  _ = player.get("/games/{id}") catch error.Error { code: "404", .. } { return true }
  false
}

fn main() {
  // Leaving takes a password, and with less than this the server keeps no room to check one.
  server = start([exec.EnvVar { name: "STET_MEMORY", value: "112M" }])
  (hana, ivo) = (sign_up("hana"), sign_up("ivo"))
  hosts = List.filled_by(4, i => sign_up("host-{i}"))
  players = List.filled_by(player_count, i => sign_up("player-{i}"))

  (hanas, ivos) = (play_game(hana, players), play_game(ivo, players))
  fill_memory(hosts, players)
  check_deleting_makes_room(hana, hanas, players)

  fill_memory(hosts, players)
  leave(ivo)
  if not becomes_true(() => is_gone(players[0], ivos)) { panic("a host who left still has a game") }
  if not becomes_true(() => can_play(hana, players)) { panic("a host's leaving made no room") }
  _ = exec.stop(server, :kill, 0s)
}

// A game can be deleted on a full server that's too small to check a password. It's apart from
// full.stet so that the two run side by side.
import exec
import ./built_server { player_count, sign_up, start }
import ./filling { check_deleting_makes_room, play_game, play_until_full }

fn main() {
  // Hashing a password takes more memory than the test leaves, so everyone signs up first.
  var server = start()
  hana = sign_up("hana")
  players = List.filled_by(player_count, i => sign_up("player-{i}"))
  _ = exec.stop(server, :kill, 0s)
  server = start([exec.EnvVar { name: "STET_MEMORY", value: "48M" }])

  finished = play_game(hana, players)
  play_until_full(hana, players)
  check_deleting_makes_room(hana, finished, players)
  _ = exec.stop(server, :kill, 0s)
}

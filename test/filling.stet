// What the scripts that fill the server's memory share.
import error
import json
import tasks
import web
import ./built_server { nights, start_game }

// Plays the largest game to its end, and returns its id.
pub fn play_game(host: web.Client, players: [web.Client]) -> Text {
  id = start_game(host, players)
  for day in 1..=nights {
    _ = host.post("/games/{id}/nights", :json(json.object().put("day", day).finish()))
  }

  id
}

pub fn play_until_full(host: web.Client, players: [web.Client]) {
  loop {
    _ = play_game(host, players) catch error.Error { code: "507", .. } { return }
  }
}

pub fn can_play(host: web.Client, players: [web.Client]) -> Bool {
  _ = start_game(host, players) catch error.Error { code: "507", .. } { return false }
  true
}

pub fn becomes_true(condition: fn() -> Bool fails error.Error) -> Bool {
  for _ in 0..30 {
    if condition() { return true }
    _ = tasks.sleep(1s)
  }

  false
}

// Deletes one of the host's finished games from a full server, and waits for room for another.
pub fn check_deleting_makes_room(host: web.Client, id: Str, players: [web.Client]) {
  if host.request("/games/{id}", web.Request { method: "DELETE" }).status != 204 {
    panic("deleting a game didn't get 204")
  }

  if not becomes_true(() => can_play(host, players)) { panic("deleting a game made no room") }
}

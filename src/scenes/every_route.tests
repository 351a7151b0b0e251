// These scenes find each route by themselves.
import json
import server/access_test { Customer }
import server/request_search
import server/scenarios { anonymous, as_user }
import ../main { with_server }
import ./helpers { leave, log_in, sign_up, start_game }

with scenarios

// A customer is a game, with its host and a player.
fn set_up_customer(name: Str) -> Customer {
  (host, spare) = (sign_up(name), log_in(name))
  class =
    start_game(host, json.object().put("title", name).put("nights", 3).put("allowance", 3).finish())
  player = class.new_player("{name}-player")
  _ = class.end_day(1)
  for (island, clock) in [
    ("gannet", "maser"),
    ("{name}-player", "quartz"),
    ("{name}-player", "chronometer"),
  ] {
    _ = class.spoil(island, clock, 900)
  }

  _ = class.ask(player, "gannet")
  _ = class.correct(player, "quartz", -5, trim: 3)
  for kind in ["pendulum", "chronometer"] { _ = class.correct(player, kind, 7) }
  _ = class.step(player, "pendulum")

  // The tests copy the requests that they see, so these show them how the host and player can
  // leave.
  for password in ["{name} password", "{name}-player password"] {
    twin = json.object().put("name", "{name}-twin").put("password", password).finish()
    _ = leave(as_user("{name}-twin").with_login(anonymous().post("/join", twin)), password)
  }

  Customer {
    people: [host, player],
    refused: [
      (player, "DELETE /games/:id"),
      (player, "POST /games/:id/nights"),
      (player, "/games/:id/spoil"),
    ],
    leavers: [(spare, spare.new_request("POST", "/logout", ""))],
  }
}

test "each route keeps games apart" {
  set_time_limit(5m)
  access_test.run(with_server, set_up_customer, [
    :shared_input("POST /islands", "invitation"),
    :shared_reply("GET /"),
  ])
}

test "no sequence of requests breaks a rule" (seed: request_search.Seed) {
  request_search.run(with_server, seed, set_up_customer)
}

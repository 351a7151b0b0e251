// Starting, joining, showing and deleting a game.
import tasks
import server/scenarios { day, kill, move_clock, start, stored_rows, wait }
import ../main { with_server }
import ./helpers { Class, is_refused, restart, sign_up, start_game, start_short_game }

with scenarios

test "a game is started once for each idempotency key, even after a crash" {
  with_server(() => {
    hana = sign_up("hana").with_header("idempotency-key", "k")
    first = hana.post("/games", `{"title":"Spring class"}`)
    expect first.status() == 201 and first.int_at("settings.allowance") == 6
    restart()
    expect hana.post("/games", `{"title":"Spring class"}`).text_at("id") == first.text_at("id")
  })
}

test "settings that make no sense are refused" {
  with_server(() => {
    hana = sign_up("hana")
    for setting in [`"nights":0`, `"nights":366`, `"allowance":0`, `"day_seconds":9`] {
      expect hana.post("/games", `{"title":"a",` + setting + "}").status() == 400
    }

    expect hana.post("/games", `{"title":" "}`).status() == 400
  })
}

test "an invitation gives a player one island with three clocks" {
  with_server(() => {
    class = start_game(sign_up("hana"))
    (ann, bo) = (class.new_player("ann"), sign_up("bo"))
    expect class.island(ann).int_at("clocks.size") == 3
    expect class.island(bo).status() == 404

    expect is_refused(class.join(ann, "second"), 409, "already_joined")
    expect is_refused(class.join(class.host, "hana"), 403, "is_host")
    expect is_refused(class.join(bo, "ann"), 409, "name_taken")
    expect is_refused(class.join(bo, "gannet"), 409, "name_taken")
    expect class.join(bo, "Ann").status() == 400
    expect Class { ..class, invitation: "guess" }.join(bo, "bo").status() == 404
  })
}

test "a join is refused for a host, then for a game that's over, and then for a second island" {
  with_server(() => {
    (class, ann) = start_short_game()
    expect is_refused(class.join(ann, "mull"), 409, "already_joined")
    for today in 1..=2 { _ = class.end_day(today) }
    expect is_refused(class.join(ann, "mull"), 409, "game_over")
    expect is_refused(class.join(class.host, "iona"), 403, "is_host")
  })
}

test "when two players want the same name at once, one gets it" {
  with_server(() => {
    class = start_game(sign_up("hana"))
    players = [sign_up("ann"), sign_up("bo")]
    statuses =
      simulate(only: [], () => tasks.map_index(2, i => class.join(players[i], "skye").status()))
    expect statuses.sorted() == [201, 409]
  })
}

test "a game is shown to its host and players, and its invitation to the host alone" {
  with_server(() => {
    class = start_game(sign_up("hana"))
    (ann, bo) = (class.new_player("ann"), sign_up("bo"))
    expect class.host.get(class.path).text_at("invitation") == class.invitation
    expect ann.get(class.path).json_at("lighthouses") == `["albatross","gannet","petrel"]`
    expect not ann.get(class.path).contains(class.invitation)
    expect bo.get(class.path).status() == 404

    expect class.host.get("/games").json_at("games.0.is_host") == "true"
    expect ann.get("/games").json_at("games.0.is_host") == "false"
    expect bo.get("/games").int_at("games.size") == 0
  })
}

test "a game that's over can be read, but not played" {
  with_server(() => {
    class = start_game(sign_up("hana"), `{"title":"a","nights":1}`)
    ann = class.new_player("ann")
    expect is_refused(class.end_day(2), 409, "not_today")
    expect class.end_day(1).status() == 201
    expect class.island(ann).json_at("day") == "null"
    for refused in [
      class.end_day(2),
      class.ask(ann, "gannet"),
      class.join(sign_up("bo"), "bo"),
      ann.patch("{class.path}/clocks/quartz", `{"trim":1}`),
      class.make_claim(ann, "quartz", 1),
    ] {
      expect is_refused(refused, 409, "game_over")
    }
  })
}

test "a game that's over has no spoil, and has a report for just the nights that fell" {
  with_server(() => {
    (class, _) = start_short_game()
    for today in 1..=2 { _ = class.end_day(today) }
    plan = class.host.get("{class.path}/spoil")
    expect plan.status() == 200 and plan.body == `{"spoil":null}`
    expect class.host.delete("{class.path}/spoil").status() == 204
    for night, status in [404, 200, 200, 404] {
      expect class.host.get("{class.path}/nights/{night}").status() == status
    }
  })
}

test "only its host can delete a game" {
  with_server(() => {
    class = start_game(sign_up("hana"))
    ann = class.new_player("ann")
    expect ann.delete(class.path).status() == 403
    expect class.host.delete(class.path).status() == 204
    expect ann.get(class.path).status() == 404 and ann.get("/games").int_at("games.size") == 0
  })
}

test "a deleted game's nights are hidden at once, and erased even after a crash" {
  with_server(() => {
    hana = sign_up("hana")
    (long, other) = (start_game(hana, `{"title":"a","nights":365}`), start_game(hana))
    _ = other.end_day(1)
    for today in 1..=170 { _ = long.end_day(today) }
    expect hana.delete(long.path).status() == 204
    expect hana.get("{long.path}/nights/170").status() == 404
    restart()
    wait(1s)
    expect stored_rows("outcomes").size == 3 and stored_rows("sweeps").is_empty()
    expect hana.get("{other.path}/nights/1").status() == 200
  })
}

test "a game's nights are erased even if it was deleted under a wrong date" {
  with_server(() => {
    long = start_game(sign_up("hana"), `{"title":"a","nights":365}`)
    for today in 1..=365 { _ = long.end_day(today) }
    move_clock(20 * day)
    expect long.host.delete(long.path).status() == 204
    kill()
    move_clock(-20 * day)
    start([])
    wait(1m)
    expect stored_rows("outcomes").size == 0 and stored_rows("sweeps").is_empty()
  })
}

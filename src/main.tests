// These tests run the real server on a simulated network, disk and clock.
import json
import server/scenarios { anonymous, day, main_host, move_clock, start, wait }
import ./clocks
import ./ranges
import ./scenes/helpers { leave, log_in, sign_up, start_game }

pub fn with_server(scene: fn()) { scenarios.run(main, scene) }

// Each setting is a variable, as in "NAME=value".
pub fn with_settings(variables: [Str], scene: fn()) {
  scenarios.run(main, settings: variables, scene)
}

// The scene calls `start` itself.
pub fn with_stopped_server(scene: fn()) { scenarios.run(main, autostart: false, scene) }

test "anyone can read the guide, whose tables match the game" with scenarios {
  with_server(() => {
    page = anonymous().get("/").body
    for kind in clocks.Kind.all.filter(kind => kind is not :maser) {
      expect page.contains(
        "| {kind.name} | {kind.per_degree} | {kind.per_day} | {kind.bias} | {kind.wander} |"
      )
    }

    margins: List<ranges.Span> = [0, 25, 50, 200, 450, 5_000]
    points = margins.map(margin => "{ranges.points(ranges.around(0, margin), 0)}")
    expect page.contains("| Points | {points.join(" | ")} | {ranges.miss_points} |")
  })
}

// The last build without budgets saved this data in a scene, and sent Ann these replies. Her game
// is on its fourth day, and she has asked the lighthouses. Never write them again with a later
// build.
const old_data = embed "before_budgets/data/"
const old_game: Str = embed "before_budgets/replies/game.json"
const old_island: Str = embed "before_budgets/replies/island.json"
const old_night: Str = embed "before_budgets/replies/night.json"

test "a game that was saved before there were budgets carries on" with scenarios {
  with_stopped_server(() => {
    for (name, bytes) in old_data {
      main_host().edit_disk(disk => disk.write_file("data/{name}", bytes))
    }

    start([])
    (hana, ann) = (log_in("hana"), log_in("ann"))
    path = "/games/{ann.get("/games").text_at("games.0.id")}"
    expect ann.get(path).body == old_game
    expect ann.get("{path}/island").body == old_island
    expect ann.get("{path}/nights/3").body == old_night

    // Only the nights that fall from now on teach the budget anything.
    fourth = ann.get("{path}/budget")
    expect hana.post("{path}/nights", `{"day":4}`).status() == 201
    expect ann.get("{path}/island").int_at("day") == 5
    fifth = ann.get("{path}/budget")
    for at, bound in [2_000, 800, 1_500] {
      whole = json.encode(ranges.Bounds { least: -bound, most: bound })
      expect fourth.json_at("clocks.{at}.bias") == whole
      expect fifth.json_at("clocks.{at}.bias") != whole
      expect fourth.json_at("clocks.{at}.holdover") == "null"
      expect fifth.json_at("clocks.{at}.holdover") != "null"
    }
  })
}

// The same from the last build without steps. Ann's game is on its second day, and her quartz has a
// correction of 600.
const stepless_data = embed "before_steps/data/"
const stepless_island: Str = embed "before_steps/replies/island.json"
const stepless_budget: Str = embed "before_steps/replies/budget.json"

test "a game that was saved before there were steps carries on" with scenarios {
  with_stopped_server(() => {
    for (name, bytes) in stepless_data {
      main_host().edit_disk(disk => disk.write_file("data/{name}", bytes))
    }

    start([])
    (hana, ann) = (log_in("hana"), log_in("ann"))
    path = "/games/{ann.get("/games").text_at("games.0.id")}"
    island = ann.get("{path}/island")
    expect island.body == stepless_island and island.int_at("clocks.1.correction") == 600
    expect ann.get("{path}/budget").body == stepless_budget

    stepped = ann.post("{path}/clocks/quartz/step", "")
    expect stepped.int_at("clocks.1.face") == island.int_at("clocks.1.face") + 600
    expect hana.post("{path}/nights", `{"day":2}`).status() == 201
  })
}

test "an old session needs the password to delete the account" with scenarios {
  with_server(() => {
    ann = sign_up("ann")
    wait(day)
    expect ann.delete("/me").status() == 403
    expect leave(ann, "ann password").status() == 204
  })
}

test "a session that has just begun needs the password to delete the account too" with scenarios {
  with_server(() => {
    class = start_game(sign_up("hana"))
    ann = class.new_player("ann")
    hana = if each(false, true) { log_in("hana") } else { class.host }
    expect leave(hana, "not my password").status() == 403
    expect hana.delete("/me").status() == 403
    wait(1m)
    expect hana.get(class.path).status() == 200 and ann.get(class.path).status() == 200

    expect leave(hana, "hana password").status() == 204
    wait(1m)
    expect hana.get(class.path).status() == 401 and ann.get(class.path).status() == 404
  })
}

// A session's age is negative if the machine's date has been set back.
type SessionMinutes = Int where -20 <= it <= 20

test "nothing but its password will delete the account" (guess: Text, age: SessionMinutes)
    with scenarios {
  with_server(() => {
    hana = sign_up("hana")
    move_clock(age * 1m)
    for body in ["", `{}`, `{"password":null}`] {
      expect hana.call("DELETE", "/me", body).status() == 403
    }

    is_right = guess == "hana password"
    expect leave(hana, guess).status() == if is_right { 204 } else { 403 }
    expect hana.get("/games").status() == if is_right { 401 } else { 200 }
  })
}

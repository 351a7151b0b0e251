// These tests run the real server on a simulated network, disk and clock.
import server/scenarios { anonymous, day, move_clock, wait }
import ./clocks
import ./ranges
import ./scenes/helpers { leave, log_in, sign_up, start_game }

pub fn with_server(scene: fn()) { scenarios.run(main, scene) }

// Each setting is a variable, as in "NAME=value".
pub fn with_settings(variables: [Str], scene: fn()) {
  scenarios.run(main, settings: variables, scene)
}

// The scene calls `start` itself.
pub fn with_stopped_server(scene: fn()) { scenarios.run(main, autostart: false, scene) }

test "anyone can read the guide, whose tables match the game" with scenarios {
  with_server(() => {
    page = anonymous().get("/").body
    for kind in clocks.Kind.all.filter(kind => kind is not :maser) {
      expect page.contains(
        "| {kind.name} | {kind.per_degree} | {kind.per_day} | {kind.bias} | {kind.wander} |"
      )
    }

    margins: List<ranges.Span> = [0, 25, 50, 200, 450, 5_000]
    points = margins.map(margin => "{ranges.points(ranges.around(0, margin), 0)}")
    expect page.contains("| Points | {points.join(" | ")} | {ranges.miss_points} |")
  })
}

test "an old session needs the password to delete the account" with scenarios {
  with_server(() => {
    ann = sign_up("ann")
    wait(day)
    expect ann.delete("/me").status() == 403
    expect leave(ann, "ann password").status() == 204
  })
}

test "a session that has just begun needs the password to delete the account too" with scenarios {
  with_server(() => {
    class = start_game(sign_up("hana"))
    ann = class.new_player("ann")
    hana = if each(false, true) { log_in("hana") } else { class.host }
    expect leave(hana, "not my password").status() == 403
    expect hana.delete("/me").status() == 403
    wait(1m)
    expect hana.get(class.path).status() == 200 and ann.get(class.path).status() == 200

    expect leave(hana, "hana password").status() == 204
    wait(1m)
    expect hana.get(class.path).status() == 401 and ann.get(class.path).status() == 404
  })
}

// A session's age is negative if the machine's date has been set back.
type SessionMinutes = Int where -20 <= it <= 20

test "nothing but its password will delete the account" (guess: Text, age: SessionMinutes)
    with scenarios {
  with_server(() => {
    hana = sign_up("hana")
    move_clock(age * 1m)
    for body in ["", `{}`, `{"password":null}`] {
      expect hana.call("DELETE", "/me", body).status() == 403
    }

    is_right = guess == "hana password"
    expect leave(hana, guess).status() == if is_right { 204 } else { 403 }
    expect hana.get("/games").status() == if is_right { 401 } else { 200 }
  })
}

// Making a claim, and saying which day it's for.
import tasks
import server/scenarios
import ../main { with_server }
import ./helpers { claim_json, is_refused, sign_up, start_game }

with scenarios

test "a claim is a whole number of ticks around one of your own clocks" {
  with_server(() => {
    class = start_game(sign_up("hana"))
    ann = class.new_player("ann")
    expect class.make_claim(ann, "pendulum", 80).status() == 200
    expect class.make_claim(ann, "pendulum", -1).status() == 400
    expect ann.put("{class.path}/claim", `{"clock":"pendulum","margin":1.5}`).status() == 400
    expect class.make_claim(ann, "maser", 1).status() == 404
    expect class.island(ann).json_at("claim") == `{"clock":"pendulum","margin":80}`
  })
}

test "a claim for a day that isn't today is refused, and the earlier one stands" {
  with_server(() => {
    class = start_game(sign_up("hana"))
    ann = class.new_player("ann")
    first = `{"clock":"quartz","margin":300}`
    expect class.make_claim(ann, "quartz", 300, 1).status() == 200
    expect class.island(ann).json_at("claim") == first

    _ = class.end_day(1)
    for other in [1, 3] {
      expect is_refused(class.make_claim(ann, "pendulum", 120, other), 409, "not_today")
    }

    expect class.end_day(2).json_at("islands.1.claim") == first
    (dated, undated) =
      (class.make_claim(ann, "pendulum", 120, 3), class.make_claim(ann, "pendulum", 120))
    expect dated.status() == 200 and undated.status() == 200 and dated.body == undated.body
  })
}

test "every other refusal of a claim comes before the one for its day" {
  with_server(() => {
    class = start_game(sign_up("hana"), `{"title":"a","nights":1}`)
    ann = class.new_player("ann")
    for bad in ["0", "366", `"x"`] {
      body = `{"clock":"quartz","margin":300,"day":` + bad + "}"
      expect ann.put("{class.path}/claim", body).status() == 400
    }

    expect is_refused(class.make_claim(ann, "quartz", 300, 365), 409, "not_today")
    expect is_refused(class.make_claim(class.host, "quartz", 300, 365), 403, "is_host")
    expect class.make_claim(sign_up("bo"), "quartz", 300, 365).status() == 404
    maser = class.make_claim(ann, "maser", 300, 365)
    expect maser.status() == 404 and maser.text_at("message") == "Your island has no such clock."
    _ = class.end_day(1)
    expect is_refused(class.make_claim(ann, "quartz", 300, 1), 409, "game_over")
  })
}

type NearbyDay = Int where 1 <= it <= 3

test "a claim for a day is scored that night or never, even if it's sent as night falls" (
  today: NearbyDay,
  meant: NearbyDay,
) {
  with_server(() => {
    class = start_game(sign_up("hana"))
    ann = class.new_player("ann")
    for earlier in 1..today { _ = class.end_day(earlier) }
    replies = simulate(only: [], () => tasks.map_index(2, i => if i == 0 {
      class.end_day(today)
    } else {
      class.make_claim(ann, "pendulum", 120, meant)
    }))

    was_taken = replies[1].status() == 200
    expect if was_taken {
      replies[1].int_at("day") == meant
    } else {
      is_refused(replies[1], 409, "not_today")
    }

    for night in [replies[0], class.end_day(today + 1), class.end_day(today + 2)] {
      stands = was_taken and night.int_at("night") >= meant
      expect night.json_at("islands.1.claim")
        == if stands { claim_json("pendulum", 120) } else { claim_json("quartz", 5_000) }
    }
  })
}

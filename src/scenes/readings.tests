// Asking other islands for readings, and where those agree.
import json
import tasks
import server/scenarios { TestClient }
import ../main { with_server }
import ../ranges
import ./helpers { Class, is_refused, restart, sign_up, start_game, start_short_game }

with scenarios

// Has a player's island answer with this time and margin.
fn Class.answer_with(self, player: TestClient, time: Int, margin: Int) {
  face = @make_claim(player, "quartz", margin).int_at("clocks.1.face")
  _ = @correct(player, "quartz", time - face)
}

test "a reading is the other island's claim, widened by the whole round trip" {
  with_server(() => {
    class = start_game(sign_up("hana"))
    (ann, bo) = (class.new_player("ann"), class.new_player("bo"))
    _ = class.make_claim(bo, "pendulum", 80)
    face = class.correct(bo, "pendulum", 9_000).int_at("clocks.0.face")

    reading = class.ask(ann, "bo")
    (earliest, latest) = (reading.int_at("range.earliest"), reading.int_at("range.latest"))
    expect 20 <= reading.int_at("round_trip") <= 40
    expect latest - earliest == 160 + reading.int_at("round_trip")
    expect earliest < face + 9_000 - 80 and face + 9_000 + 80 < latest
  })
}

test "a reading that's refused costs no allowance" {
  with_server(() => {
    class = start_game(sign_up("hana"))
    ann = class.new_player("ann")
    expect class.ask(ann, "ann").status() == 400
    expect class.ask(ann, "atlantis").status() == 404
    expect class.ask(class.host, "ann").status() == 403
    expect class.island(ann).int_at("readings_left") == 6
  })
}

test "a reading is refused for the island that it names, before the allowance is looked at" {
  with_server(() => {
    (class, ann) = start_short_game()
    expect class.ask(ann, "gannet").status() == 201
    expect is_refused(class.ask(ann, "skye"), 400, "own_island")
    expect is_refused(class.ask(ann, "atlantis"), 404, "not_found")
    expect is_refused(class.ask(ann, "petrel"), 409, "allowance_spent")
  })
}

test "requests that come at once can't overspend the allowance" {
  with_server(() => {
    class = start_game(sign_up("hana"), `{"title":"a","allowance":2}`)
    ann = class.new_player("ann")
    statuses = simulate(only: [], () => tasks.map_index(4, _ => class.ask(ann, "gannet").status()))
    expect statuses.sorted() == [201, 201, 409, 409]
    expect class.island(ann).int_at("readings_left") == 0
  })
}

test "whatever fails, a reading that arrived is kept, and a retry costs nothing" {
  with_server(() => {
    class = start_game(sign_up("hana"))
    ann = class.new_player("ann")
    tries = List.filled_by(2, i => ann.with_header("idempotency-key", "key-{i}"))
    replies = simulate(() => tasks.map_index(2, i => class.ask(tries[i], "gannet")))

    saved = class.island(ann)
    for reply in replies {
      if reply.end is :status(201) { expect saved.contains(reply.body) }
    }

    for client in tries { expect class.ask(client, "gannet").status() == 201 }
    expect class.island(ann).int_at("readings_left") == 4
  })
}

test "a liar has one vote however often they're asked, and is outvoted" {
  with_server(() => {
    class = start_game(sign_up("hana"))
    (ann, bo) = (class.new_player("ann"), class.new_player("bo"))
    _ = class.correct(bo, "quartz", 900_000)
    expect class.island(ann).json_at("agreement") == "null"

    for name in ["bo", "bo", "bo", "gannet"] { _ = class.ask(ann, name) }
    split = class.island(ann)
    expect split.int_at("agreement.asked") == 2 and split.int_at("agreement.votes") == 1
    expect split.json_at("agreement.majority") == "null"
    expect split.json_at("clocks.0.suggested_correction") == "null"

    _ = class.ask(ann, "petrel")
    island = class.island(ann)
    expect island.int_at("agreement.votes") == 2
      and island.json_at("agreement.outvoted") == `["bo"]`
    expect island.int_at("clocks.0.face") + island.int_at("clocks.0.suggested_correction")
      == (island.int_at("agreement.best.earliest") + island.int_at("agreement.best.latest")) / 2
  })
}

test "answers that were withdrawn don't outvote a lighthouse" {
  with_server(() => {
    class = start_game(sign_up("hana"))
    (ann, mull, iona) =
      (class.new_player("ann"), class.new_player("mull"), class.new_player("iona"))
    gannet = class.ask(ann, "gannet")
    time = (gannet.int_at("range.earliest") + gannet.int_at("range.latest")) / 2
    for (off_by, margin, outvoted) in [(2_000, 100, `["gannet"]`), (0, 200, "[]")] {
      for neighbor in [mull, iona] { class.answer_with(neighbor, time + off_by, margin) }
      for name in ["mull", "iona"] { _ = class.ask(ann, name) }
      expect class.island(ann).json_at("agreement.outvoted") == outvoted
    }

    (island, budget) = (class.island(ann), class.budget(ann))
    expect island.int_at("agreement.asked") == 3 and island.int_at("agreement.votes") == 3
    expect island.json_at("agreement.best") == gannet.json_at("range")
    expect island.int_at("clocks.1.face") + island.int_at("clocks.1.suggested_correction") == time
    expect island.int_at("readings.size") == 5 and island.int_at("readings_left") == 1
    restart()
    expect class.island(ann).body == island.body
    expect class.budget(ann).body == budget.body

    _ = class.make_claim(ann, "quartz", budget.int_at("clocks.1.safe_margin"))
    expect class.end_day(1).json_at("islands.1.is_hit") == "true"
  })
}

test "a correction is suggested only if it would be accepted" {
  with_server(() => {
    class = start_game(sign_up("hana"))
    (ann, bo) = (class.new_player("ann"), class.new_player("bo"))
    lie = each(-86_400_000, 86_400_000)
    _ = class.correct(bo, "quartz", lie)
    _ = class.ask(ann, "bo")

    island = class.island(ann)
    middle = (island.int_at("agreement.best.earliest") + island.int_at("agreement.best.latest")) / 2
    for at, kind in ["pendulum", "quartz", "chronometer"] {
      needed = middle - island.int_at("clocks.{at}.face")
      reply = class.correct(ann, kind, needed)
      expect island.json_at("clocks.{at}.suggested_correction")
        == if reply.status() == 200 { "{needed}" } else { "null" }
    }
  })
}

test "a liar who overlaps pulls `best` aside, and `majority` still holds the truth" {
  with_server(() => {
    class = start_game(sign_up("hana"))
    (ann, bo) = (class.new_player("ann"), class.new_player("bo"))
    honest = ["petrel", "albatross"].map(name => class.ask(ann, name))
    starts = honest.map(reading => reading.int_at("range.earliest")).sorted()
    ends = honest.map(reading => reading.int_at("range.latest")).sorted()

    // Bo's range begins just before the lighthouses stop agreeing.
    class.answer_with(bo, ends[0] + 900, margin: 900)
    lie = class.ask(ann, "bo").int_at("range.earliest")

    island = class.island(ann)
    expect lie > starts[1] and island.int_at("agreement.votes") == 3
    expect island.json_at("agreement.best")
      == json.encode(ranges.Range { earliest: lie, latest: ends[0] })
    expect island.json_at("agreement.majority")
      == json.encode(ranges.Range { earliest: starts[1], latest: ends[1] })
    expect starts[1] <= class.end_day(1).int_at("true_time") - 10_800_000 <= ends[1]
  })
}

test "no correction is suggested to a time between two places that tie" {
  with_server(() => {
    class = start_game(sign_up("hana"))
    (ann, bo, cy) = (class.new_player("ann"), class.new_player("bo"), class.new_player("cy"))
    gannet = class.ask(ann, "gannet")

    // Bo is 4,000 ticks fast and sure of himself. Cy's margin covers both him and gannet.
    class.answer_with(bo, gannet.int_at("range.earliest") + 4_000, margin: 50)
    _ = class.make_claim(cy, "quartz", 20_000)
    fast = class.ask(ann, "bo")
    _ = class.ask(ann, "cy")

    tied = class.island(ann)
    expect tied.int_at("agreement.votes") == 2 and tied.json_at("agreement.outvoted") == "[]"
    expect tied.int_at("agreement.best.earliest") == gannet.int_at("range.earliest")
    expect tied.int_at("agreement.best.latest") == fast.int_at("range.latest")
    expect tied.json_at("agreement.places") == "[{gannet.json_at("range")},{fast.json_at("range")}]"
    for at in 0..3 {
      expect tied.json_at("clocks.{at}.suggested_correction") == "null"
    }

    // Asking another island settles it.
    _ = class.ask(ann, "petrel")
    settled = class.island(ann)
    time = settled.int_at("clocks.1.face") + settled.int_at("clocks.1.suggested_correction")
    expect gannet.int_at("range.earliest") <= time <= gannet.int_at("range.latest")
  })
}

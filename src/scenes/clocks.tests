// Correcting a clock, and stepping it.
import json
import tasks
import server/scenarios { Reply, anonymous }
import ../main { with_server }
import ./helpers { is_refused, restart, sign_up, start_game, start_short_game }

with scenarios

fn cannot_step(reply: Reply, why: Str) -> Bool {
  is_refused(reply, 409, "cannot_step") and reply.text_at("message").contains(why)
}

test "a correction replaces the last one, and doesn't make the face jump" {
  with_server(() => {
    class = start_game(sign_up("hana"))
    ann = class.new_player("ann")
    face = class.island(ann).int_at("clocks.1.face")
    expect class.correct(ann, "quartz", -900, trim: 40).status() == 200
    expect class.correct(ann, "quartz", -700).status() == 200

    island = class.island(ann)
    expect island.int_at("clocks.1.face") == face
    expect island.int_at("clocks.1.correction") == -700 and island.int_at("clocks.1.trim") == 40

    quartz = "{class.path}/clocks/quartz"
    expect ann.patch(quartz, `{"correction":0.5}`).status() == 400
    expect ann.patch(quartz, `{"trim":-43201}`).status() == 400
    expect ann.patch("{class.path}/clocks/maser", `{"trim":1}`).status() == 404
    expect class.host.patch(quartz, `{"trim":1}`).status() == 403
  })
}

test "an adjustment that's empty or null changes nothing, and nor does the same claim again" {
  with_server(() => {
    (class, ann) = start_short_game()
    _ = class.correct(ann, "quartz", 450, trim: 40)
    before = class.make_claim(ann, "quartz", 300)
    for reply in [
      ann.patch("{class.path}/clocks/quartz", `{}`),
      ann.patch("{class.path}/clocks/quartz", `{"correction":null,"trim":null}`),
      ann.put("{class.path}/claim", `{"clock":"quartz","margin":300,"day":null}`),
    ] {
      expect reply.status() == 200 and reply.body == before.body
    }
  })
}

test "a step puts in one clock's correction, and leaves the rest of the island" {
  with_server(() => {
    class = start_game(sign_up("hana"))
    ann = class.new_player("ann")
    _ = class.ask(ann, "gannet")
    kinds = ["pendulum", "quartz", "chronometer"]
    for kind in kinds { _ = class.correct(ann, kind, 5_000, trim: 40) }

    for at, kind in kinds {
      (before, clock) = (class.island(ann), "clocks.{at}")
      expected = json.object()
        .put("kind", kind)
        .put("face", before.int_at("{clock}.face") + 5_000)
        .put("age", 0)
        .put("correction", 0)
        .put("trim", 40)
        .put("suggested_correction", before.int_at("{clock}.suggested_correction") - 5_000)
        .finish()

      stepped = class.step(ann, kind)
      expect stepped.status() == 200
      expect stepped.body == before.body.replace(before.json_at(clock), expected)
      expect class.island(ann).body == stepped.body
    }
  })
}

test "a step with no correction, or a negative one, is refused and costs nothing" {
  with_server(() => {
    class = start_game(sign_up("hana"))
    ann = class.new_player("ann")
    for (correction, why) in [(0, "no correction"), (-1, "backward"), (-86_400_000, "backward")] {
      before = class.correct(ann, "quartz", correction)
      expect cannot_step(class.step(ann, "quartz"), why)
      expect class.island(ann).body == before.body
    }

    _ = class.correct(ann, "quartz", 450)
    expect class.step(ann, "quartz").status() == 200
  })
}

test "on a player's first day, a step is at most 5,400 ticks" {
  with_server(() => {
    class = start_game(sign_up("hana"))
    for today in 1..each(1, 5) { _ = class.end_day(today) }
    ann = class.new_player("ann")
    before = class.correct(ann, "quartz", 5_401)
    expect cannot_step(class.step(ann, "quartz"), "no holdover")
    expect class.island(ann).body == before.body

    face = class.correct(ann, "quartz", 5_400).int_at("clocks.1.face")
    expect class.step(ann, "quartz").int_at("clocks.1.face") == face + 5_400
  })
}

test "once a clock has a holdover, a step ends at most 5,400 ticks past it" {
  with_server(() => {
    class = start_game(sign_up("hana"))
    ann = class.new_player("ann")
    _ = class.end_day(1)
    furthest = class.budget(ann).int_at("clocks.1.holdover.latest") + 5_400
    face = class.island(ann).int_at("clocks.1.face")
    before = class.correct(ann, "quartz", furthest + 1 - face)
    expect cannot_step(class.step(ann, "quartz"), "past its holdover")
    expect class.island(ann).body == before.body

    _ = class.correct(ann, "quartz", furthest - face)
    expect class.step(ann, "quartz").int_at("clocks.1.face") == furthest
  })
}

test "a clock that's far behind is stepped to the lighthouses' time, though it's suspect" {
  with_server(() => {
    class = start_game(sign_up("hana"))
    ann = class.new_player("ann")
    _ = ann.patch("{class.path}/clocks/quartz", `{"trim":-3800}`)
    for today in 1..=9 { _ = class.end_day(today) }
    _ = class.spoil("ann", "quartz", -5_000)
    _ = class.end_day(10)
    for name in ["gannet", "petrel", "albatross"] { _ = class.ask(ann, name) }
    expect class.budget(ann).json_at("clocks.1.is_suspect") == "true"

    suggested = class.island(ann).int_at("clocks.1.suggested_correction")
    face = class.correct(ann, "quartz", suggested).int_at("clocks.1.face")
    expect suggested > 30_000
    expect class.step(ann, "quartz").int_at("clocks.1.face") == face + suggested
  })
}

test "two liars can't talk a player into a step that would ruin their clock" {
  with_server(() => {
    class = start_game(sign_up("hana"))
    ann = class.new_player("ann")
    if each(false, true) { _ = class.end_day(1) }
    for name in ["bo", "cy"] {
      _ = class.correct(class.new_player(name), "quartz", 10_000_000)
    }

    for name in ["bo", "cy", "gannet"] { _ = class.ask(ann, name) }
    suggested = class.island(ann).int_at("clocks.1.suggested_correction")

    before = class.correct(ann, "quartz", suggested)
    expect before.int_at("clocks.1.correction") > 9_900_000
    expect cannot_step(class.step(ann, "quartz"), "5,400")
    expect class.island(ann).body == before.body
  })
}

test "each clock is stepped once a day, even after a restart" {
  with_server(() => {
    class = start_game(sign_up("hana"))
    ann = class.new_player("ann")
    _ = class.correct(ann, "quartz", 450)
    expect class.step(ann, "quartz").status() == 200

    before = class.correct(ann, "quartz", 30)
    expect cannot_step(class.step(ann, "quartz"), "already been stepped")
    restart()
    expect cannot_step(class.step(ann, "quartz"), "already been stepped")
    expect class.island(ann).body == before.body

    _ = class.correct(ann, "pendulum", 5_000)
    expect class.step(ann, "pendulum").status() == 200
    _ = class.end_day(1)
    _ = class.correct(ann, "quartz", 30)
    expect class.step(ann, "quartz").status() == 200
  })
}

test "a second step is refused for being the second, whatever its correction" {
  with_server(() => {
    (class, ann) = start_short_game()
    _ = class.correct(ann, "quartz", 450, trim: 40)
    expect class.step(ann, "quartz").status() == 200
    for correction in [0, -1, 5_401] {
      _ = class.correct(ann, "quartz", correction)
      second = class.step(ann, "quartz")
      expect is_refused(second, 409, "cannot_step")
      expect second.text_at("message") == "That clock has already been stepped today."
    }
  })
}

test "a step is for a player's own clock, in a game that isn't over" {
  with_server(() => {
    class = start_game(sign_up("hana"), `{"title":"a","nights":1}`)
    ann = class.new_player("ann")
    _ = class.correct(ann, "quartz", 900_000)
    expect is_refused(class.step(class.host, "quartz"), 403, "is_host")
    expect class.step(sign_up("bo"), "quartz").status() == 404
    expect class.step(anonymous(), "quartz").status() == 401
    for kind in ["maser", "sundial"] { expect class.step(ann, kind).status() == 404 }

    _ = class.end_day(1)
    expect is_refused(class.step(ann, "quartz"), 409, "game_over")
  })
}

test "a repeat of a step gets the same reply, and moves nothing" {
  with_server(() => {
    class = start_game(sign_up("hana"))
    ann = class.new_player("ann")
    retrier = ann.with_header("idempotency-key", "k")
    face = class.correct(ann, "chronometer", 5_400).int_at("clocks.2.face")
    first = class.step(retrier, "chronometer")
    expect first.int_at("clocks.2.face") == face + 5_400

    before = class.correct(ann, "chronometer", 30)
    repeat = class.step(retrier, "chronometer")
    expect repeat.status() == 200 and repeat.body == first.body
    expect class.island(ann).body == before.body
  })
}

test "whatever fails, steps that come at once move a clock once" {
  with_server(() => {
    class = start_game(sign_up("hana"))
    ann = class.new_player("ann")
    face = class.correct(ann, "quartz", 450).int_at("clocks.1.face")
    replies = simulate(() => tasks.map_index(2, _ => {
      _ = class.correct(ann, "quartz", 450)
      class.step(ann, "quartz")
    }))

    again = class.step(ann, "quartz")
    expect (replies + [again]).count(reply => reply.end is :status(200)) <= 1
    expect class.island(ann).int_at("clocks.1.face") == face + 450
  })
}

test "a step as night falls counts wholly for one day or the next" {
  with_server(() => {
    class = start_game(sign_up("hana"))
    ann = class.new_player("ann")

    // This leaves the quartz about 130,000 ticks behind.
    _ = class.correct(ann, "quartz", -900_000)
    for today in 1..=3 { _ = class.end_day(today) }
    _ = class.correct(ann, "quartz", 120_000)
    replies = simulate(only: [], () => tasks.map_index(2, i => if i == 0 {
      class.end_day(4)
    } else {
      class.step(ann, "quartz")
    }))

    was_in_time = replies[1].int_at("day") == 4
    expect (replies[0].int_at("islands.1.clocks.1.error") > -20_000) == was_in_time
    _ = class.correct(ann, "quartz", 30)
    expect class.step(ann, "quartz").status() == if was_in_time { 200 } else { 409 }
  })
}

test "a step doesn't change what an island tells its neighbors" {
  with_server(() => {
    class = start_game(sign_up("hana"))
    (ann, bo) = (class.new_player("ann"), class.new_player("bo"))
    _ = class.make_claim(bo, "pendulum", 100)
    set_to = class.correct(bo, "pendulum", 5_000).int_at("clocks.0.face") + 5_000
    before = class.ask(ann, "bo")
    expect class.step(bo, "pendulum").status() == 200

    for reading in [before, class.ask(ann, "bo")] {
      (earliest, latest) = (reading.int_at("range.earliest"), reading.int_at("range.latest"))
      expect earliest <= set_to - 100 and set_to + 100 <= latest
      expect latest - earliest == 200 + reading.int_at("round_trip")
    }
  })
}

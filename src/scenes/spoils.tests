// Ordering a spoil, and what it does. secrets.tests checks that it's kept secret.
import server/scenarios { wait }
import ../main { with_server }
import ./helpers { is_refused, leave, sign_up, spoil_json, start_game, start_short_game }

with scenarios

test "a spoil starts after tonight's scores, and is named in tomorrow's" {
  with_server(() => {
    class = start_game(sign_up("hana"))
    ann = class.new_player("ann")
    expect class.spoil("ann", "quartz", -4_000).status() == 200
    expect class.host.get("{class.path}/spoil").json_at("spoil")
      == spoil_json("ann", "quartz", -4_000)
    expect ann.get("{class.path}/spoil").status() == 403

    (first, second, third) = (class.end_day(1), class.end_day(2), class.end_day(3))
    expect second.int_at("islands.1.clocks.1.spoiled_by") == -4_000
    expect second.int_at("islands.1.clocks.1.rate")
      < first.int_at("islands.1.clocks.1.rate") - 3_000
    expect [first, second, third].map(night => night.body.count("spoiled_by")) == [0, 1, 0]
  })
}

test "a spoiled clock steps as any other does, and stays spoiled" {
  with_server(() => {
    class = start_game(sign_up("hana"))
    ann = class.new_player("ann")
    _ = class.spoil("ann", "quartz", -5_000)
    _ = class.end_day(1)
    face = class.correct(ann, "quartz", 4_400).int_at("clocks.1.face")
    expect class.step(ann, "quartz").int_at("clocks.1.face") == face + 4_400
    expect class.end_day(2).int_at("islands.1.clocks.1.spoiled_by") == -5_000
  })
}

test "a spoil needs a real clock and a day to act in, and can be called off" {
  with_server(() => {
    class = start_game(sign_up("hana"), `{"title":"a","nights":2}`)
    expect class.spoil("ann", "quartz", -4_000).status() == 404
    _ = class.new_player("ann")
    expect class.spoil("ann", "maser", -4_000).status() == 404
    expect class.spoil("ann", "quartz", -5_001).status() == 400
    expect class.spoil("ann", "quartz", -4_000).status() == 200
    expect class.host.delete("{class.path}/spoil").status() == 204
    _ = class.end_day(1)
    expect is_refused(class.spoil("ann", "quartz", -4_000), 409, "last_day")
    expect not class.end_day(2).contains("spoiled_by")
  })
}

test "a spoil is refused for its day before its island is looked up" {
  with_server(() => {
    (class, _) = start_short_game()
    expect is_refused(class.spoil("atlantis", "quartz", 400), 404, "not_found")
    _ = class.end_day(1)
    expect is_refused(class.spoil("atlantis", "quartz", 400), 409, "last_day")
    _ = class.end_day(2)
    expect is_refused(class.spoil("atlantis", "quartz", 400), 409, "game_over")
  })
}

test "a spoil of 0 is accepted, and no report names it" {
  with_server(() => {
    (class, _) = start_short_game()
    expect class.spoil("skye", "quartz", 0).status() == 200
    _ = class.end_day(1)
    second = class.end_day(2)
    expect second.status() == 201 and not second.contains("spoiled_by")
  })
}

test "a spoil doesn't pass to a newcomer who takes the name of a player who left" {
  with_server(() => {
    class = start_game(sign_up("hana"))
    ann = class.new_player("ann")
    expect class.spoil("ann", "quartz", -4_000).status() == 200
    expect leave(ann, "ann password").status() == 204
    wait(1m)
    expect class.join(sign_up("bo"), "ann").status() == 201
    plan = class.host.get("{class.path}/spoil")

    _ = class.end_day(1)
    expect class.end_day(2).body.count("spoiled_by") == 0
    expect plan.json_at("spoil") == "null"
  })
}

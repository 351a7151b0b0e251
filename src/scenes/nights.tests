// Nightfall, and what it scores.
import tasks
import server/scenarios { becomes_true, day, kill, start, wait }
import ../main { with_server }
import ./helpers { is_refused, sign_up, start_game }

with scenarios

test "a night scores each claim, feeds in corrections and renews the allowance" {
  with_server(() => {
    class = start_game(sign_up("hana"))
    (ann, abe) = (class.new_player("ann"), class.new_player("abe"))
    for name in ["gannet", "petrel", "albatross"] { _ = class.ask(ann, name) }
    correction = class.island(ann).int_at("clocks.1.suggested_correction")
    _ = class.correct(ann, "quartz", correction)
    _ = class.make_claim(ann, "quartz", 450)
    _ = class.correct(abe, "quartz", -86_400_000)
    _ = class.make_claim(abe, "quartz", 0)
    expect ann.get("{class.path}/nights/1").status() == 404

    night = class.end_day(1)
    expect night.text_at("islands.0.name") == "abe" and night.int_at("islands.0.points") == -500
    expect night.text_at("islands.2.name") == "ann" and night.int_at("islands.2.points") == 100
    expect night.json_at("islands.0.is_hit") == "false"
      and night.json_at("islands.2.is_hit") == "true"
    expect night.int_at("islands.2.range.earliest")
      == night.int_at("true_time") + night.int_at("islands.2.clocks.1.error") - 450
    expect ann.get("{class.path}/nights/1").body == night.body

    island = class.island(ann)
    expect island.int_at("day") == 2 and island.int_at("score") == 100
    expect island.int_at("readings_left") == 6 and island.int_at("clocks.1.correction") == 0
  })
}

test "the standings put the best first, and players who tie share a place" {
  with_server(() => {
    class = start_game(sign_up("hana"))
    abe = class.new_player("abe")
    for name in ["cy", "bo"] { _ = class.new_player(name) }
    _ = class.make_claim(abe, "quartz", 86_400_000)
    _ = class.end_day(1)
    expect abe.get(class.path).json_at("standings")
      == `[{"place":1,"name":"bo","score":10},{"place":1,"name":"cy","score":10},`
        + `{"place":3,"name":"abe","score":1}]`
  })
}

test "whatever fails, a day ends once" {
  with_server(() => {
    class = start_game(sign_up("hana"))
    ann = class.new_player("ann")
    expect ann.post("{class.path}/nights", `{"day":1}`).status() == 403
    replies = simulate(() => tasks.map_index(2, _ => class.end_day(1)))

    again = class.end_day(1)
    expect (replies + [again]).count(reply => reply.end is :status(201)) <= 1
    island = class.island(ann)
    expect island.int_at("day") == 2 and island.int_at("score") == 10
  })
}

test "what players do as night falls counts wholly for one day or the next" {
  with_server(() => {
    class = start_game(sign_up("hana"))
    (ann, bo) = (class.new_player("ann"), class.new_player("bo"))
    replies = simulate(only: [], () => tasks.map_index(3, i => match i {
      0 => class.end_day(1)
      1 => class.make_claim(ann, "quartz", 9_950)
      else => class.ask(bo, "ann")
    }))

    was_in_time = replies[1].int_at("day") == 1
    island = class.island(ann)
    expect island.int_at("score") == if was_in_time { 5 } else { 10 }
    expect island.int_at("claim.margin") == 9_950 and island.int_at("day") == 2

    // A reading about the second sunset is kept, and one about the first isn't.
    is_for_today = replies[2].int_at("range.earliest") > replies[0].int_at("true_time")
    expect class.island(bo).int_at("readings.size") == Int(is_for_today)
  })
}

test "night falls by itself, until the game is over" {
  with_server(() => {
    class = start_game(sign_up("hana"), `{"title":"a","nights":2,"day_seconds":3600}`)
    ann = class.new_player("ann")
    expect ann.get(class.path).is_time_near("day_ends_at", 1h)
    wait(59m)
    expect ann.get(class.path).int_at("day") == 1
    wait(2m)
    expect ann.get(class.path).int_at("day") == 2
    expect is_refused(class.end_day(1), 409, "not_today")
    wait(5h)
    expect ann.get(class.path).int_at("nights_scored") == 2
    expect ann.get(class.path).json_at("day_ends_at") == "null"
  })
}

test "a week's outage costs one night, and the next day is a whole one" {
  with_server(() => {
    class = start_game(sign_up("hana"))
    kill()
    wait(7 * day)
    start([])
    expect becomes_true(5s, () => class.host.get(class.path).int_at("day") == 2)
    wait(23h)
    expect class.host.get(class.path).int_at("day") == 2
  })
}

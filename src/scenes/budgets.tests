// Who may read a budget, and when. pencil.tests checks its sums.
import tasks
import server/scenarios { anonymous }
import ../main { with_server }
import ./helpers { is_refused, restart, sign_up, start_game }

with scenarios

test "a budget is for a player whose game isn't over, and costs them nothing" {
  with_server(() => {
    class = start_game(sign_up("hana"), `{"title":"a","nights":1}`)
    (ann, bo) = (class.new_player("ann"), sign_up("bo"))
    island = class.island(ann)
    expect class.budget(ann).json_at("clocks.1.bias") == `{"least":-800,"most":800}`
    expect class.island(ann).body == island.body

    for is_over in [false, true] {
      if is_over { _ = class.end_day(1) }
      expect is_refused(class.budget(class.host), 403, "is_host")
      expect class.budget(bo).status() == 404 and class.budget(anonymous()).status() == 401
    }

    expect is_refused(class.budget(ann), 409, "game_over")
  })
}

test "a budget is the same after a restart" {
  with_server(() => {
    class = start_game(sign_up("hana"))
    ann = class.new_player("ann")
    _ = class.end_day(1)
    _ = class.correct(ann, "quartz", -602, trim: -568)
    shown = class.budget(ann)
    expect shown.json_at("clocks.1.safe_margin") != "null"
    restart()
    expect class.budget(ann).body == shown.body
  })
}

test "a budget that's read as night falls is wholly one day's or the next's" {
  with_server(() => {
    class = start_game(sign_up("hana"))
    ann = class.new_player("ann")
    _ = class.ask(ann, "gannet")
    first = class.budget(ann)
    replies = simulate(only: [], () => tasks.map_index(2, i => if i == 0 {
      class.end_day(1)
    } else {
      class.budget(ann)
    }))

    expect [first.body, class.budget(ann).body].has(replies[1].body)
  })
}

// A player works out their budget by hand, and compares it with the one that they're sent.
import json
import server/scenarios { Reply, TestClient }
import ../clocks
import ../main { with_server }
import ./helpers { Class, sign_up, start_game }

with scenarios

// What a player writes down about a clock, to work out its budget by hand. This is a model of the
// guide's words, so it uses none of the server's code. The first five are the guide's table.
data Pencil {
  kind: Text,
  per_degree: Int,
  per_day: Int,
  wander: Int,
  bias: (Int, Int),
  holdover: (Int, Int)? = none,
}

fn new_pencils() -> List<Pencil> {
  [
    Pencil { kind: "pendulum", per_degree: -80, per_day: 2, wander: 40, bias: (-2_000, 2_000) },
    Pencil { kind: "quartz", per_degree: -20, per_day: 8, wander: 240, bias: (-800, 800) },
    Pencil { kind: "chronometer", per_degree: 10, per_day: 60, wander: 200, bias: (-1_500, 1_500) },
  ]
}

fn Pencil.slack(self) -> Int { @wander + 3 * @per_degree.abs() }

// `clock` is where it is in `island`, which is a reply to `GET /games/ID/island`.
fn Pencil.known_part(self, island: Reply, clock: Str) -> Int {
  @per_degree * (island.int_at("forecast") - 20)
    + @per_day * island.int_at("{clock}.age")
    + island.int_at("{clock}.trim")
}

fn Pencil.rate(self, island: Reply, clock: Str) -> (Int, Int) {
  known = @known_part(island, clock)
  (@bias.0 + known - @slack(), @bias.1 + known + @slack())
}

fn Pencil.allows_step(self, island: Reply, clock: Str) -> Bool {
  most = if @holdover is some(own) { own.1 + 5_400 - island.int_at("{clock}.face") } else { 5_400 }
  0 < island.int_at("{clock}.correction") <= most
}

fn evenings_share(island: Reply, clock: Str) -> Int {
  island.int_at("{clock}.correction").clamp(-5_400, 5_400)
}

// Reads the island as it was before a night, the night's report, and the island after it.
fn Pencil.read_night(edit self, before: Reply, report: Reply, after: Reply, clock: Str) {
  line = "islands.1.{clock}"
  is_spoiled = report.json_at(line).contains("spoiled_by")
  spoil = if is_spoiled { report.int_at("{line}.spoiled_by") } else { 0 }
  rest = report.int_at("{line}.rate") - @known_part(before, clock) - spoil
  @bias = (max(@bias.0, rest - @slack()), min(@bias.1, rest + @slack()))

  fed_in = before.int_at("{clock}.correction")
    - evenings_share(before, clock)
    - after.int_at("{clock}.correction")
  time = after.int_at("{clock}.face") - report.int_at("{line}.error") - fed_in
  (least, most) = @rate(after, clock)
  drifts = [least * 41 / 48, least * 43 / 48, most * 41 / 48, most * 43 / 48].sorted()
  @holdover = (time - drifts[3], time - drifts[0])
}

fn ends_json(ends: (Int, Int)?, low: Str = "least", high: Str = "most") -> Text {
  (from, to) = ends else return "null"
  json.object().put(low, from).put(high, to).finish()
}

fn majority_in(island: Reply) -> (Int, Int)? {
  if island.json_at("agreement") == "null" or island.json_at("agreement.majority") == "null" {
    return none
  }

  (island.int_at("agreement.majority.earliest"), island.int_at("agreement.majority.latest"))
}

fn Pencil.check(self, budget: Reply, island: Reply, clock: Str) {
  (rate, majority) = (@rate(island, clock), majority_in(island))
  is_suspect =
    @holdover is some(own) and majority is some(heard) and (own.1 < heard.0 or heard.1 < own.0)
  set_to = island.int_at("{clock}.face") + evenings_share(island, clock)
  sunset = if is_suspect { none } else { majority else @holdover }
  error = sunset.map(time => (set_to + rate.0 / 8 - time.1, set_to + rate.1 / 8 - time.0))
  margin = error.map(ends => max(ends.0.abs(), ends.1.abs()))

  expect budget.text_at("{clock}.kind") == @kind
  expect budget.json_at("{clock}.bias") == ends_json(@bias)
  expect budget.json_at("{clock}.rate") == ends_json(rate)
  expect budget.int_at("{clock}.suggested_trim")
    == island.int_at("{clock}.trim") - (rate.0 + rate.1).floor_div(2)
  expect budget.json_at("{clock}.holdover") == ends_json(@holdover, "earliest", "latest")
  expect budget.json_at("{clock}.is_suspect") == "{is_suspect}"
  expect budget.json_at("{clock}.error") == ends_json(error)
  expect budget.json_at("{clock}.safe_margin")
    == if margin is some(ticks) and ticks <= 86_400_000 { "{ticks}" } else { "null" }
}

type Source = gannet | petrel | bo

type Own = pendulum | quartz | chronometer

// `lie` is a correction to the clock that Bo answers by.
type Move =
  | ask(Source)
  | adjust(Own, clocks.Correction, clocks.Trim)
  | step(Own)
  | lie(clocks.Correction)
  | spoil(Own, clocks.Fault)
  | night

// Ann makes these moves, or the others do, and after each one she checks her budget by hand.
fn check_by_hand(class: Class, ann: TestClient, bo: TestClient, moves: [Move]) {
  var pencils = new_pencils(), island = class.island(ann)
  var stepped_today = List<Own>()
  for move in moves {
    done = match move {
      :ask(source) => class.ask(ann, source.name)
      :adjust(clock, correction, trim) => class.correct(ann, clock.name, correction, trim)
      :step(clock) => class.step(ann, clock.name)
      :lie(ticks) => class.correct(bo, "quartz", ticks)
      :spoil(clock, rate) => class.spoil("ann", clock.name, rate)
      :night => class.end_day(island.int_at("day"))
    }

    if move is :step(clock) {
      may_step = pencils[Int(clock)].allows_step(island, "clocks.{Int(clock)}")
        and not stepped_today.has(clock)
      expect done.status() == if may_step { 200 } else { 409 }
      if may_step { stepped_today.push(clock) }
    } else {
      expect done.status() is 200 | 201
    }

    if move is :night { stepped_today.clear() }
    before = replace(edit island, class.island(ann))
    budget = class.budget(ann)
    for at, edit pencil in pencils {
      if move is :night { pencil.read_night(before, done, island, "clocks.{at}") }
      pencil.check(budget, island, "clocks.{at}")
    }
  }
}

const roomy = `{"title":"a","nights":365,"allowance":50}`

type Moves = List<Move> where it.size <= 16

test "a player can work out their budget from what they're shown" (moves: Moves) {
  with_server(() => {
    class = start_game(sign_up("hana"), roomy)
    check_by_hand(class, class.new_player("ann"), class.new_player("bo"), moves)
  })
}

test "a late joiner can work out their budget, through a spoil, a liar and a huge correction" {
  with_server(() => {
    class = start_game(sign_up("hana"), roomy)
    for today in 1..=4 { _ = class.end_day(today) }
    (ann, bo) = (class.new_player("ann"), class.new_player("bo"))
    first_day: List<Move> = [:spoil(:quartz, 5_000), :adjust(:pendulum, -900_000, 43_200), :night]
    second_day: List<Move> = [:adjust(:pendulum, 7, 0), :ask(:gannet), :night]
    third_day: List<Move> = [:lie(900_000), :ask(:bo), :ask(:gannet), :ask(:petrel), :night]
    check_by_hand(class, ann, bo, first_day + second_day + third_day)
  })
}

test "a budget can be worked out after stepping a spoiled clock, or one that's partly corrected" {
  with_server(() => {
    class = start_game(sign_up("hana"), roomy)
    (ann, bo) = (class.new_player("ann"), class.new_player("bo"))
    falling_behind: List<Move> = [:adjust(:pendulum, -900_000, -43_200), :night, :night]
    third_day: List<Move> = [:spoil(:quartz, -5_000), :adjust(:pendulum, 150_000, 0), :night]
    fourth_day: List<Move> = [:step(:pendulum), :adjust(:quartz, 4_400, 9), :step(:quartz)]
    after_that: List<Move> = [:ask(:gannet), :adjust(:quartz, 60_000, 0), :step(:quartz), :night]
    check_by_hand(class, ann, bo, falling_behind + third_day + fourth_day + after_that + after_that)
  })
}

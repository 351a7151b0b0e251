// These tests break each rule in `State.rules` on purpose. The routes never do, so nothing else
// would notice if a rule were weakened or removed.
import ./game { Settings, Spoil }

// A State in which Hana hosts the game "g", and Ann keeps the island "skye" in it.
fn sample() -> State {
  var state = State {}
  add_game(edit state, "g")
  add_island(edit state, "g", "skye", "ann")
  state
}

fn add_game(edit state: State, id: Str) {
  state.add_game(id, Game("hana", "invitation to {id}", Settings { title: id }, Moment.epoch()))
}

fn add_island(edit state: State, id: Str, name: Str, keeper: Str) {
  game = state.games.get(id) else panic("there's no such game")
  state.islands.insert((id, name), game.new_island(keeper))
}

// Returns whether the rules let `user_id` make this edit to the sample.
fn is_allowed(user_id: Str, make_edit: fn(edit State)) -> Bool {
  is_allowed_from(sample(), user_id, make_edit)
}

fn is_allowed_from(before: State, user_id: Str, make_edit: fn(edit State)) -> Bool {
  var after = copy before, tx = saved_state.fake_tx(user_id, Moment.epoch())
  make_edit(edit after)
  saved_state.run_rules(before, after, edit tx)
  tx.broken_rule is none
}

test "a member hosts at most 50 games" {
  expect is_allowed("hana", state => for i in 1..50 { add_game(edit state, "{i}") })
  expect not is_allowed("hana", state => for i in 1..51 { add_game(edit state, "{i}") })
}

test "a game has at most 50 players" {
  expect is_allowed("bo", state => for i in 1..50 { add_island(edit state, "g", "{i}", "{i}") })
  expect not is_allowed("bo", state => for i in 1..51 { add_island(edit state, "g", "{i}", "{i}") })
}

fn join_new_games(edit state: State, count: Int) {
  for i in 0..count {
    state.add_game("{i}", Game("host {i}", "{i}", Settings { title: "a" }, Moment.epoch()))
    add_island(edit state, "{i}", "skye", "ann")
  }
}

test "a member keeps at most 500 islands" {
  expect is_allowed("ann", state => join_new_games(edit state, 499))
  expect not is_allowed("ann", state => join_new_games(edit state, 500))
}

test "a host doesn't play" {
  expect is_allowed("bo", state => add_island(edit state, "g", "mull", "bo"))
  expect not is_allowed("hana", state => add_island(edit state, "g", "mull", "hana"))
}

test "only its keeper changes an island by day" {
  member = each("ann", "bo", "hana", "")
  allowed = is_allowed(member, state => {
    _ = state.islands.update(("g", "skye"), island => island.adjust(:quartz, 5, none))
  })

  expect allowed == (member == "ann")
}

test "no clock runs backward" {
  expect is_allowed(
    "ann",
    state => state.islands.put(("g", "skye"), Island.for_player("ann", 1 << 40)),
  )
  expect not is_allowed(
    "ann",
    state => state.islands.put(("g", "skye"), Island.for_player("ann", 0)),
  )
}

// Has Ann take readings, whatever the allowance.
fn ask(edit state: State, count: Int) {
  gannet = state.islands.get(("g", "gannet")) else panic("there's no lighthouse")
  _ = state.islands.update(("g", "skye"), island => {
    for _ in 0..count {
      _ = island.ask("gannet", gannet, 99) catch _ { panic("that's too many") }
    }
  })
}

test "readings come out of the day's allowance" {
  expect is_allowed("ann", state => ask(edit state, 6))
  expect not is_allowed("ann", state => ask(edit state, 7))

  var spent = sample()
  fresh = spent.islands.get(("g", "skye")) else panic("there's no island")
  ask(edit spent, 1)
  expect not is_allowed_from(spent, "ann", state => state.islands.put(("g", "skye"), fresh))
}

// The sample, after its first night.
fn scored() -> State {
  var state = sample()
  ask(edit state, 6)
  _ = state.end_day("g", Moment.epoch())
  state
}

test "nights fall one at a time" {
  expect is_allowed("hana", state => _ = state.end_day("g", Moment.epoch()))
  expect not is_allowed("hana", state => for _ in 0..2 { _ = state.end_day("g", Moment.epoch()) })

  fresh = sample().games.get("g") else panic("there's no game")
  expect not is_allowed_from(scored(), "hana", state => state.games.put("g", fresh))
}

test "until a day's time is up, only the host changes a game" {
  expect not is_allowed("ann", state => {
    _ = state.games.update("g", one => one.order_spoil(Spoil {
      island: "gannet",
      clock: :maser,
      rate: 9,
    }))
  })

  expect not is_allowed(each("ann", ""), state => _ = state.end_day("g", Moment.epoch()))
}

test "an outcome is written on its night, and lasts as long as its island" {
  before = scored()
  key = ("g", 1, "skye")
  outcome = before.outcomes.get(key) else panic("the night wasn't scored")
  expect not is_allowed_from(before, "ann", state => state.outcomes.put(key, Outcome {
    ..outcome,
    points: 1_000,
  }))

  expect not is_allowed_from(before, "ann", state => state.outcomes.put(("g", 2, "skye"), outcome))
  expect not is_allowed_from(before, "ann", state => state.outcomes.remove(key))
  expect is_allowed_from(before, "ann", state => state.remove_island("g", "skye"))
  expect is_allowed_from(before, "hana", state => state.remove_game("g"))
}

test "a score moves only by a night's points" {
  expect not is_allowed("ann", state => {
    _ = state.islands.update(("g", "skye"), island => _ = island.pass_evening(0))
  })

  expect not is_allowed("hana", state => {
    _ = state.end_day("g", Moment.epoch())
    _ = state.outcomes.update(("g", 1, "skye"), outcome => outcome.points += 1)
  })
}

// How many games, islands and outcomes are left once a member has been removed.
fn rows_without(member: Str) -> (Int, Int, Int) {
  var state = scored(), tx = saved_state.fake_tx(member, Moment.epoch())
  while state.remove_some_of_member(edit tx, member) {}
  (state.games.size(), state.islands.size(), state.outcomes.size())
}

test "a removed member's games and islands are deleted, and nobody else's are" {
  expect rows_without("hana") == (0, 0, 0)
  expect rows_without("ann") == (1, 3, 3)
  expect rows_without("bo") == (1, 4, 4)
}

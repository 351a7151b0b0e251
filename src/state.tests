// These tests break each rule in `State.rules` on purpose. The routes never do, so nothing else
// would notice if a rule were weakened or removed.
import ./game { Settings, Spoil }

// A State in which Hana hosts the game "g", and Ann keeps the island "skye" in it.
fn sample() -> State {
  var state = State {}
  add_game(edit state, "g")
  add_island(edit state, "g", "skye", "ann")
  state
}

fn add_game(edit state: State, id: Str) {
  state.add_game(id, Game("hana", "invitation to {id}", Settings { title: id }, Moment.epoch()))
}

fn add_island(edit state: State, id: Str, name: Str, keeper: Str) {
  game = state.games.get(id) else panic("there's no such game")
  state.islands.insert((id, name), game.new_island(keeper))
}

// Whether the rules let `user_id` make this edit.
fn is_allowed(user_id: Str, make_edit: fn(edit State)) -> Bool {
  broken_from(sample(), user_id, make_edit) is none
}

fn is_allowed_from(before: State, user_id: Str, make_edit: fn(edit State)) -> Bool {
  broken_from(before, user_id, make_edit) is none
}

// Whether it's this rule that stops them, so that another can't hide its loss. A rule that has a
// message goes by that.
fn breaks(rule: Str, user_id: Str, make_edit: fn(edit State)) -> Bool {
  breaks_from(sample(), rule, user_id, make_edit)
}

fn breaks_from(before: State, rule: Str, user_id: Str, make_edit: fn(edit State)) -> Bool {
  broken_from(before, user_id, make_edit) is some(broken) and broken.contains(rule)
}

fn broken_from(before: State, user_id: Str, make_edit: fn(edit State)) -> Text? {
  var after = copy before, tx = saved_state.fake_tx(user_id, Moment.epoch())
  make_edit(edit after)
  saved_state.run_rules(before, after, edit tx)
  tx.broken_rule.map(broken => "{broken}")
}

test "a member hosts at most 50 games" {
  expect is_allowed("hana", state => for i in 1..50 { add_game(edit state, "{i}") })
  expect breaks("too many games", "hana", state => for i in 1..51 { add_game(edit state, "{i}") })
}

test "a game has at most 50 players" {
  var before = sample()
  for i in 2..50 { add_island(edit before, "g", "{i}", "{i}") }
  expect is_allowed_from(before, "bo", state => add_island(edit state, "g", "mull", "bo"))

  add_island(edit before, "g", "50", "50")
  expect breaks_from(before, "is full", "bo", state => add_island(edit state, "g", "mull", "bo"))
}

fn join_games(edit state: State, count: Int) {
  for i in 0..count { add_island(edit state, "{i}", "skye", "ann") }
}

test "a member keeps at most 500 islands" {
  var before = sample()
  for i in 0..500 { add_game(edit before, "{i}") }
  expect is_allowed_from(before, "ann", state => join_games(edit state, 499))
  expect breaks_from(before, "too many islands", "ann", state => join_games(edit state, 500))
}

test "a host doesn't play" {
  expect is_allowed("bo", state => add_island(edit state, "g", "mull", "bo"))
  expect breaks("doesn't host", "hana", state => add_island(edit state, "g", "mull", "hana"))
}

fn correct_skye(edit state: State) {
  _ = state.islands.update(("g", "skye"), island => {
    island.adjust(:quartz, 5, none) catch _ { panic("there's no quartz") }
  })
}

test "only its keeper changes an island by day" {
  expect is_allowed("ann", state => correct_skye(edit state))
  expect breaks("only its keeper", each("bo", "hana", ""), state => correct_skye(edit state))
}

test "an island comes and goes with its keeper or its game" {
  (rule, other) = ("comes and goes", each("bo", "hana", ""))
  expect is_allowed("ann", state => state.remove_island("g", "skye"))
  expect breaks(rule, other, state => state.remove_island("g", each("skye", "gannet")))
  expect breaks(rule, other, state => add_island(edit state, "g", "mull", "cy"))
  expect breaks(rule, other, state => {
    state.islands.insert(("g", "puffin"), Island.for_lighthouse(:gannet, 0))
  })
}

test "a game has one host, who alone starts or deletes it" {
  (rule, other) = ("one host", each("bo", ""))
  expect breaks(rule, other, state => add_game(edit state, "h"))
  expect breaks(rule, other, state => state.remove_game("g"))
  expect breaks(rule, each("hana", "bo"), state => {
    state.games.put("g", Game("bo", "invitation", Settings { title: "g" }, Moment.epoch()))
  })
}

test "no clock runs backward" {
  expect is_allowed(
    "ann",
    state => state.islands.put(("g", "skye"), Island.for_player("ann", 1 << 40)),
  )
  expect breaks(
    "backward",
    "ann",
    state => state.islands.put(("g", "skye"), Island.for_player("ann", 0)),
  )
}

// Has Ann take readings, whatever the allowance.
fn ask(edit state: State, count: Int) {
  gannet = state.islands.get(("g", "gannet")) else panic("there's no lighthouse")
  _ = state.islands.update(("g", "skye"), island => {
    for _ in 0..count {
      _ = island.ask("gannet", gannet, 99) catch _ { panic("that's too many") }
    }
  })
}

test "readings come out of the day's allowance" {
  expect is_allowed("ann", state => ask(edit state, 6))
  expect breaks("allowance", "ann", state => ask(edit state, 7))

  var spent = sample()
  fresh = spent.islands.get(("g", "skye")) else panic("there's no island")
  ask(edit spent, 1)
  expect breaks_from(spent, "allowance", "ann", state => state.islands.put(("g", "skye"), fresh))
}

// The sample, after its first night.
fn scored() -> State {
  var state = sample()
  ask(edit state, 6)
  _ = state.end_day("g", Moment.epoch())
  state
}

test "nights fall one at a time" {
  expect is_allowed("hana", state => _ = state.end_day("g", Moment.epoch()))
  expect breaks(
    "one at a time",
    "hana",
    state => for _ in 0..2 { _ = state.end_day("g", Moment.epoch()) },
  )

  fresh = sample().games.get("g") else panic("there's no game")
  expect breaks_from(scored(), "one at a time", "hana", state => state.games.put("g", fresh))
}

test "until a day's time is up, only the host changes a game" {
  expect breaks("only the host", "ann", state => {
    _ = state.games.update("g", one => one.order_spoil(Spoil {
      island: "gannet",
      clock: :maser,
      rate: 9,
    }))
  })

  expect breaks("only the host", each("ann", ""), state => _ = state.end_day("g", Moment.epoch()))
}

fn spoil(edit state: State, island: islands.Name) {
  _ = state.games.update("g", one => one.order_spoil(Spoil { island, clock: :quartz, rate: 9 }))
}

test "when a day's time is up, anyone may end it, but only the host may spoil a clock" {
  var overdue = sample()
  overdue.games.put("g", Game("hana", "invitation", Settings { title: "g" }, Moment.epoch() - 24h))
  other = each("ann", "")
  expect is_allowed_from(overdue, other, state => _ = state.end_day("g", Moment.epoch()))
  expect breaks_from(overdue, "only the host", other, state => spoil(edit state, "skye"))
  expect breaks_from(overdue, "only the host", other, state => {
    _ = state.end_day("g", Moment.epoch())
    spoil(edit state, "skye")
  })
}

test "anyone may cap an overlong day at a whole day from now, and change nothing else" {
  var overlong = sample()
  game = Game("hana", "invitation", Settings { title: "g" }, Moment.epoch() + 1h)
  overlong.games.put("g", game)
  other = each("ann", "")
  expect is_allowed_from(overlong, other, state => _ = state.cap_some_days(Moment.epoch()))
  expect breaks_from(overlong, "only the host", other, state => {
    _ = state.cap_some_days(Moment.epoch() + each(-1ms, 1ms))
  })

  expect breaks_from(overlong, "only the host", other, state => {
    _ = state.cap_some_days(Moment.epoch())
    spoil(edit state, "skye")
  })
}

test "every overlong day is capped, however many there are, and a whole one is left alone" {
  var state = State {}
  for i in 0..250 { add_game(edit state, "{i}") }
  expect not state.cap_some_days(Moment.epoch())
  while state.cap_some_days(Moment.epoch() - 1ms) {}
  expect state.games.all().values().all(game => game.ends_at == Moment.epoch() + 24h - 1ms)
}

test "a spoil is for an island that's there" {
  expect is_allowed("hana", state => spoil(edit state, "skye"))
  expect breaks("a spoil is", "hana", state => spoil(edit state, "atlantis"))

  var spoiled = sample()
  spoil(edit spoiled, "skye")
  expect breaks_from(spoiled, "a spoil is", "ann", state => state.islands.remove(("g", "skye")))
  expect is_allowed_from(spoiled, "ann", state => state.remove_island("g", "skye"))
}

test "a player calls off no spoil, but by leaving the island that it's for" {
  var spoiled = sample()
  add_island(edit spoiled, "g", "mull", "bo")
  spoil(edit spoiled, "skye")
  game = spoiled.games.get("g") else panic("there's no game")
  expect breaks_from(
    spoiled,
    "only the host",
    each("ann", "bo"),
    state => state.games.put("g", game.without_spoil()),
  )
  expect breaks_from(spoiled, "only the host", "ann", state => {
    state.remove_island("g", "skye")
    spoil(edit state, "mull")
  })

  spoiled.remove_island("g", "mull")
  expect spoiled.games.get("g") == game
}

test "an outcome is written on its night, and lasts as long as its island" {
  before = scored()
  key = ("g", 1, "skye")
  outcome = before.outcomes.get(key) else panic("the night wasn't scored")
  expect breaks_from(before, "an outcome", "ann", state => state.outcomes.put(key, Outcome {
    ..outcome,
    points: 1_000,
  }))

  expect breaks_from(
    before,
    "an outcome",
    "ann",
    state => state.outcomes.put(("g", 2, "skye"), outcome),
  )
  expect breaks_from(before, "an outcome", "ann", state => state.outcomes.remove(key))
  expect is_allowed_from(before, "ann", state => state.remove_island("g", "skye"))
  expect is_allowed_from(before, "hana", state => state.remove_game("g"))
}

// The sample as a game of 365 nights, once they've all fallen. It has 1,460 outcomes.
fn played_out() -> State {
  var state = State {}
  state.add_game(
    "g",
    Game("hana", "invitation", Settings { title: "g", nights: 365 }, Moment.epoch()),
  )
  add_island(edit state, "g", "skye", "ann")
  for _ in 0..365 { _ = state.end_day("g", Moment.epoch()) }
  state
}

fn remove_game_and_outcomes(edit state: State, count: Int) {
  state.remove_game("g")
  _ = state.outcomes.remove_range(:under("g"), limit: count)
}

test "outcomes are removed a few at a time" {
  before = played_out()
  expect is_allowed_from(before, "hana", state => remove_game_and_outcomes(edit state, 500))
  expect breaks_from(before, "a few", "hana", state => remove_game_and_outcomes(edit state, 501))
  expect is_allowed_from(before, "ann", state => state.remove_island("g", "skye"))
  expect is_allowed_from(before, "hana", state => state.remove_game("g"))
}

test "a deleted game is swept until it has no outcomes" {
  var state = played_out()
  expect breaks_from(state, "is swept", "hana", after => {
    after.remove_game("g")
    after.sweeps.remove("g")
  })

  state.remove_game("g")
  expect breaks_from(state, "is swept", "", after => after.sweeps.remove("g"))
  for left in [960, 460, 0] {
    expect is_allowed_from(state, "", after => after.sweep("g"))
    state.sweep("g")
    expect state.outcomes.size() == left and state.sweeps.has("g") == (left > 0)
  }
}

test "a score moves only by a night's points" {
  expect breaks("a score moves", "ann", state => {
    _ = state.islands.update(("g", "skye"), island => _ = island.pass_evening(0))
  })

  expect breaks("a score moves", "hana", state => {
    _ = state.end_day("g", Moment.epoch())
    _ = state.outcomes.update(("g", 1, "skye"), outcome => outcome.points += 1)
  })
}

// How many games, islands and outcomes are left once a member has been removed.
fn rows_without(member: Str) -> (Int, Int, Int) {
  var state = scored(), tx = saved_state.fake_tx(member, Moment.epoch())
  while state.remove_some_of_member(edit tx, member) {}
  for id in state.sweeps.all().keys() { state.sweep(id) }
  (state.games.size(), state.islands.size(), state.outcomes.size())
}

test "a removed member's games and islands are deleted, and nobody else's are" {
  expect rows_without("hana") == (0, 0, 0)
  expect rows_without("ann") == (1, 3, 3)
  expect rows_without("bo") == (1, 4, 4)
}

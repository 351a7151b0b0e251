// These tests break each rule in `State.rules` on purpose. The routes never do, so nothing else
// would notice if a rule were weakened or removed.
import ./game { Settings }

// A State in which Hana hosts the game "g".
fn sample() -> State {
  var state = State {}
  add_game(edit state, "g")
  state
}

fn add_game(edit state: State, id: Str) {
  state.games.insert(id, Game("hana", "invitation to {id}", Settings { title: id }))
}

// Returns whether the rules let `user_id` make this edit to the sample.
fn is_allowed(user_id: Str, make_edit: fn(edit State)) -> Bool {
  before = sample()
  var after = copy before, tx = saved_state.fake_tx(user_id, Moment.epoch())
  make_edit(edit after)
  saved_state.run_rules(before, after, edit tx)
  tx.broken_rule is none
}

test "a member hosts at most 50 games" {
  expect is_allowed("hana", state => for i in 1..50 { add_game(edit state, "{i}") })
  expect not is_allowed("hana", state => for i in 1..51 { add_game(edit state, "{i}") })
}

test "a removed member's games are deleted, and nobody else's are" {
  member = each("hana", "bo")
  var state = sample(), tx = saved_state.fake_tx(member, Moment.epoch())
  state.remove_member(edit tx, member)
  expect state.games.has("g") == (member == "bo")
}

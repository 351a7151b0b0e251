// What `State.rules` proves of every change, and never checks as it runs. Nothing here is built.
part of state

// Each island is in a game that its keeper doesn't host, and is within that game's allowance.
spec fn State.is_valid(self) -> Bool {
  every key: (Text, Text) {
    if @islands.row(key) is some(island) {
      @games.row(key.0) is some(game)
        and island.keeper != some(game.host)
        and island.readings.size <= game.settings.allowance
    }
  }
}

// No island has two clocks of a kind, and an unspoiled clock's holdover has its game's true time in
// it. That's so of data from before there were budgets too, which has no holdovers.
pub spec fn State.clocks_are_sound(self) -> Bool {
  every key: (Text, Text) {
    if @islands.row(key) is some(island) {
      @games.row(key.0) is some(game)
        and island.kinds_differ()
        and island.holdovers_hold(game.sunset())
    }
  }
}

pub proof fn a_new_state_is_valid() { claim State {}.is_valid() and State {}.clocks_are_sound() }

// Whether the change left a game on the same day. The rules that run have `night_fell`, and this is
// kept apart from it, so that one slip can't change both.
spec fn no_night_fell(before: State, after: State, id: Text) -> Bool {
  after.games.row(id)?.nights_scored == before.games.row(id)?.nights_scored
}

// A night that falls on a game scores each of its islands, against that game's own true time.
spec fn every_island_is_scored(before: State, after: State) -> Bool {
  every id: Text, name: Text {
    if before.games.row(id) is some(played)
        and after.games.row(id) is some(game)
        and not no_night_fell(before, after, id)
        and before.islands.row((id, name)) is some(was) {
      had_night(
        was,
        after.islands.row((id, name)),
        after.outcomes.row((id, game.nights_scored, name)),
        played.nightfall(),
      )
    }
  }
}

// So a claim is scored against the same true time that the day's readings were about.
spec fn true_time_stands_by_day(before: State, after: State) -> Bool {
  every id: Text {
    if before.games.row(id) is some(was) and after.games.row(id) is some(now) {
      if no_night_fell(before, after, id) { now.nightfall() == was.nightfall() }
    }
  }
}

// So a budget that was shown by day is about the clocks that are scored that night, and no face
// moves twice in a day.
spec fn clocks_stand_by_day(before: State, after: State) -> Bool {
  every key: (Text, Text) {
    if before.islands.row(key) is some(was) and after.islands.row(key) is some(now) {
      if no_night_fell(before, after, key.0) { now.has_not_run_since(was) }
    }
  }
}

// A change that moves a face by day is a step of that clock, and touches no other island.
spec fn only_a_step_moves_a_face_by_day(before: State, after: State) -> Bool {
  every key: (Text, Text), at: Int {
    if before.islands.row(key) is some(was)
        and after.islands.row(key) is some(now)
        and no_night_fell(before, after, key.0)
        and now.clocks.get(at)?.face != was.clocks.get(at)?.face {
      now.is_step_of(was, at) and after.islands.differs_only_at(before.islands, key)
    }
  }
}

// A face can't be set back, so by day it goes no further than an evening's correction can undo:
// 5,400 ticks past its holdover, or past where it was if it has none.
spec fn no_face_leaps_by_day(before: State, after: State) -> Bool {
  every key: (Text, Text), at: Int {
    if before.islands.row(key)?.clocks.get(at) is some(was)
        and after.islands.row(key)?.clocks.get(at) is some(now)
        and no_night_fell(before, after, key.0)
        and now.face != was.face {
      now.face <= (was.holdover?.latest else was.face) + 5_400
    }
  }
}

// So only a night puts anything in what a clock has learned.
spec fn islands_start_new(before: State, after: State) -> Bool {
  every key: (Text, Text) {
    if before.islands.row(key) is none and after.islands.row(key) is some(added) { added.is_new() }
  }
}

// The changes that touch many rows: starting a game, ending or capping a day, and deleting.
part of state

pub fn State.add_game(edit self, id: Str, game: Game) {
  @games.insert(id, game)
  for lighthouse in Lighthouse.all {
    @islands.insert((id, lighthouse.name), game.new_lighthouse(lighthouse))
  }
}

// Scores today's night in a game that isn't over, and returns the night's number.
pub fn State.end_day(edit self, id: Str, now: Moment) -> Int {
  claim (old @games).row(id)?.day() == result and @games.row(id)?.nights_scored == result
  claim @games.row(id)?.spoil_target() is none

  // Every island of the game is scored, against that game's own true time at nightfall.
  claim (old @games).row(id) is some(played) and every name: Text {
    if (old @islands).row((id, name)) is some(was) {
      had_night(
        was,
        @islands.row((id, name)),
        @outcomes.row((id, result, name)),
        played.nightfall(),
      )
    }
  }

  claim if (old self).clocks_are_sound() { @clocks_are_sound() }

  // Nothing else changes.
  claim @games.differs_only_at(old @games, id)
  claim every key: (Text, Text) {
    (key.0 == id and (old @islands).row(key) is not none)
      or @islands.row(key) == (old @islands).row(key)
  }

  claim every key: (Text, Int, Text) {
    @outcomes.row(key) == (old @outcomes).row(key)
      or (key.0 == id
        and key.1 == result
        and (old @outcomes).row(key) is none
        and (old @islands).row((id, key.2)) is not none)
  }

  var game = @games.get(id) else panic("only a stored game has nights")
  var all = Map.of_pairs(@islands_of(id))
  for name, outcome in game.end_day(edit all, now) {
    @outcomes.insert((id, game.nights_scored, name), outcome)
  }

  for name, island in all { @islands.put((id, name), island) }
  @games.put(id, game)
  prove every key: (Text, Text) {
    if key.0 == id and @islands.row(key) is some(island) {
      all.get(key.1) == island and island.holdovers_hold(game.sunset())
    }
  }

  prove every key: (Text, Text) {
    if @islands.row(key) is some(island) {
      (old @islands).row(key) is some(was) and if was.kinds_differ() { island.kinds_differ() }
    }
  }

  game.nights_scored
}

// Other writers wait for a change, and a full server gives it very little memory. So if a wrong
// date has made every game's day too long, they're capped in batches.
const max_days_capped = 100

// The first few of the games that have more than a whole day left at `now`.
pub fn State.overlong_days(self, now: Moment) -> List<Text> {
  @games.all_by(it => it.whole_day_left).after(now).limit(max_days_capped).keys()
}

// Sets a few of those days to end a whole day from `now`, and returns false if there were none.
pub fn State.cap_some_days(edit self, now: Moment) -> Bool {
  ids = @overlong_days(now)
  for id in ids {
    // Capping a day twice is the same as capping it once.
    invariant every key: Text {
      @games.row(key) == (old @games).row(key)
        or ((old @games).row(key) is some(was) and @games.row(key) == was.with_day_capped(now))
    }

    game = @games.get(id) else panic("a game that's in an index is stored")
    @games.put(id, game.with_day_capped(now))
  }

  not ids.is_empty()
}

// A full server gives a change very little memory, and that's just when deleting has to work. A
// game has only 53 islands, but can have over 19,000 outcomes.
const max_outcomes_removed = 500

// Its outcomes are left for `sweep`. Nobody can read them meanwhile, since that takes a game.
pub fn State.remove_game(edit self, id: Str) {
  // A new table won't compile until it's listed here.
  State { games: _, islands: _, outcomes: _, sweeps: _ } = self
  @games.remove(id)
  _ = @islands.remove_range(:under(id))
  @sweeps.put(id, first_sweep_step)
}

// Removes the next few of a deleted game's outcomes.
pub fn State.sweep(edit self, id: Str) {
  if @islands.count_under(id) > 0 { panic("a deleted game has no islands") }
  for done, key in @outcomes.all().under(id).limit(max_outcomes_removed).keys() {
    invariant (old @outcomes).size() - @outcomes.size() <= done

    @outcomes.remove(key)
  }

  if @outcomes.count_under(id) == 0 {
    @sweeps.remove(id)
  } else {
    _ = @sweeps.update(id, step => step = next_sweep_step(step))
  }
}

fn State.remove_island(edit self, id: Str, name: Str) {
  game = @games.get(id) else panic("an island is in a game")
  if game.spoil_target() == name { @games.put(id, game.without_spoil()) }
  @islands.remove((id, name))
  for night in 1..=game.nights_scored {
    invariant (old @outcomes).size() - @outcomes.size() < night

    @outcomes.remove((id, night, name))
  }
}

// Deletes one of a removed member's games or islands, and returns false if none was left. The
// library calls it as that member.
pub fn State.remove_some_of_member(edit self, edit tx: Tx, _member_id: Str) -> Bool {
  if @games.all_with_key(it => it.host, tx.user_id).limit(1).keys() is [id] {
    @remove_game(id)
    return true
  }

  [(id, name)] =
    @islands.all_with_key(it => it.keeper, tx.user_id).limit(1).keys() else return false
  @remove_island(id, name)
  true
}

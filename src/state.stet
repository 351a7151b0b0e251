// The stored data, and the rules that every change to it has to pass.
import server/saved_state { Tx }
import server/store
import ./game { Game }
import ./islands { Island, Lighthouse, Outcome, had_night }

pub data GameIndexes {
  host: store.Index<Text>,
  invitation: store.Index<Text>,
  day_starts: store.Index<Moment>,
  day_ends: store.Due,
}

pub GameIndexes is store.Indexes<Text, Game> {
  fn add_keys(edit self, _id: Text, game: Game) {
    @host.add(game.host)
    @invitation.add_unique(game.invitation)
    if game.day_starts_at() is some(start) { @day_starts.add(start) }
    @day_ends.add(game.ends_at)
  }
}

// A seat is a game's id and a keeper's.
pub data IslandIndexes { keeper: store.Index<Text>, seat: store.Index<(Text, Text)> }

pub IslandIndexes is store.Indexes<(Text, Text), Island> {
  fn add_keys(edit self, key: (Text, Text), island: Island) {
    if island.keeper is some(keeper) {
      @keeper.add(keeper)
      @seat.add_unique((key.0, keeper))
    }
  }
}

pub data SweepIndexes { due: store.Due }

pub SweepIndexes is store.Indexes<Text, Moment> {
  fn add_keys(edit self, _id: Text, due: Moment) { @due.add(due) }
}

pub type State {
  pub games: store.Table<Text, Game, store.InMemory, GameIndexes> = store.Table(),

  // by game and name
  pub islands: store.Table<(Text, Text), Island, store.InMemory, IslandIndexes> = store.Table(),

  // by game, night and island
  pub outcomes: store.Table<(Text, Int, Text), Outcome> = store.Table(),

  // Deleted games that may still have outcomes, by id, with when to remove the next few. Those
  // times count from 1970, so they're due whatever the machine's date is.
  pub sweeps: store.Table<Text, Moment, store.InMemory, SweepIndexes> = store.Table(),
}

pub State is store.Tables

pub const database = saved_state.Database<State>.new()

// A full server gives a change very little memory, and that's just when deleting has to work. A
// game has only 53 islands, but can have over 19,000 outcomes.
const max_outcomes_removed = 500

pub fn State.add_game(edit self, id: Str, game: Game) {
  @games.insert(id, game)
  for lighthouse in Lighthouse.all {
    @islands.insert((id, lighthouse.name), game.new_lighthouse(lighthouse))
  }
}

// Its outcomes are left for `sweep`. Nobody can read them meanwhile, since that takes a game.
pub fn State.remove_game(edit self, id: Str) {
  // A new table won't compile until it's listed here.
  State { games: _, islands: _, outcomes: _, sweeps: _ } = self
  @games.remove(id)
  _ = @islands.remove_range(:under(id))
  @sweeps.put(id, Moment.epoch())
}

// Removes the next few of a deleted game's outcomes.
pub fn State.sweep(edit self, id: Str) {
  if @islands.count_under(id) > 0 { panic("a deleted game has no islands") }
  for done, key in @outcomes.all().under(id).limit(max_outcomes_removed).keys() {
    invariant (old @outcomes).size() - @outcomes.size() <= done

    @outcomes.remove(key)
  }

  if @outcomes.count_under(id) == 0 {
    @sweeps.remove(id)
  } else {
    _ = @sweeps.update(id, due => due += 1ms)
  }
}

fn State.remove_island(edit self, id: Str, name: Str) {
  game = @games.get(id) else panic("an island is in a game")
  if game.spoil_target() == name { @games.put(id, game.without_spoil()) }
  @islands.remove((id, name))
  for night in 1..=game.nights_scored {
    invariant (old @outcomes).size() - @outcomes.size() < night

    @outcomes.remove((id, night, name))
  }
}

// Scores today's night in a game that isn't over, and returns the night's number.
pub fn State.end_day(edit self, id: Str, now: Moment) -> Int {
  claim (old @games).row(id)?.day() == result and @games.row(id)?.nights_scored == result
  claim @games.row(id)?.spoil_target() is none

  // Every island of the game is scored, against that game's own true time at nightfall.
  claim (old @games).row(id) is some(played) and every name: Text {
    if (old @islands).row((id, name)) is some(was) {
      had_night(
        was,
        @islands.row((id, name)),
        @outcomes.row((id, result, name)),
        played.nightfall(),
      )
    }
  }

  claim if (old self).clocks_are_sound() { @clocks_are_sound() }

  // Nothing else changes.
  claim @games.differs_only_at(old @games, id)
  claim every key: (Text, Text) {
    (key.0 == id and (old @islands).row(key) is not none)
      or @islands.row(key) == (old @islands).row(key)
  }

  claim every key: (Text, Int, Text) {
    @outcomes.row(key) == (old @outcomes).row(key)
      or (key.0 == id
        and key.1 == result
        and (old @outcomes).row(key) is none
        and (old @islands).row((id, key.2)) is not none)
  }

  var game = @games.get(id) else panic("only a stored game has nights")
  var all = Map.of_pairs(@islands_of(id))
  for name, outcome in game.end_day(edit all, now) {
    @outcomes.insert((id, game.nights_scored, name), outcome)
  }

  for name, island in all { @islands.put((id, name), island) }
  @games.put(id, game)
  prove every key: (Text, Text) {
    if key.0 == id and @islands.row(key) is some(island) {
      all.get(key.1) == island and island.holdovers_hold(game.sunset())
    }
  }

  prove every key: (Text, Text) {
    if @islands.row(key) is some(island) {
      (old @islands).row(key) is some(was) and if was.kinds_differ() { island.kinds_differ() }
    }
  }

  game.nights_scored
}

// The first few of the games that have more than a whole day left at `now`.
pub fn State.overlong_days(self, now: Moment) -> List<Text> {
  @games.all_by(it => it.day_starts).after(now).limit(100).keys()
}

// Sets a few of those days to end a whole day from `now`, and returns false if there were none.
pub fn State.cap_some_days(edit self, now: Moment) -> Bool {
  ids = @overlong_days(now)
  for id in ids {
    game = @games.get(id) else panic("a game that's in an index is stored")
    @games.put(id, game.with_day_capped(now))
  }

  not ids.is_empty()
}

// A game's islands, in the order of their names.
pub fn State.islands_of(self, id: Str) -> List<(Text, Island)> {
  claim every found in result { @islands.row((id, found.0)) == found.1 }
  claim every name: Text {
    if @islands.row((id, name)) is some(island) { result.has((name, island)) }
  }

  @islands.all().under(id).to_list().map((((_, name), island)) => (name, island))
}

// The member's island in a game, with its name.
pub fn State.island_kept_by(self, member: Str, id: Str) -> (Text, Island)? {
  claim if result is some((name, island)) {
    @islands.row((id, name)) == island and island.keeper == member
  }

  claim every name: Text {
    if @islands.row((id, name))?.keeper == member { result?.0 == name }
  }

  ((_, name), island) = try @islands.find(it => it.seat, (id, member))
  (name, island)
}

// Deletes one of a removed member's games or islands, and returns false if none was left. The
// library calls it as that member.
pub fn State.remove_some_of_member(edit self, edit tx: Tx, _member_id: Str) -> Bool {
  if @games.all_with_key(it => it.host, tx.user_id).limit(1).keys() is [id] {
    @remove_game(id)
    return true
  }

  [(id, name)] =
    @islands.all_with_key(it => it.keeper, tx.user_id).limit(1).keys() else return false
  @remove_island(id, name)
  true
}

pub State is saved_state.Stored {
  keeps_members = true

  fn rules(before: State, after: State, edit tx: Tx) {
    // A new table won't compile until it's listed here.
    State { games, islands, outcomes, sweeps } = after

    in_order = games.all_changes(before.games, (id, was, now) => {
      was is none
        or now is none
        or now?.nights_scored == was?.nights_scored
        or night_fell(before, after, id) is not none
    })

    kept_in_order = tx.keeps_rule("nights fall one at a time", in_order)
    proved require kept_in_order

    host_is_apart = islands.all_changes(before.islands, ((id, _), _, island) => {
      island is none or (games.get(id) is some(game) and island?.keeper != some(game.host))
    })

    tx.guard_rule("an island is in a game that its keeper doesn't host", host_is_apart)

    only_keeper = islands.all_changes(before.islands, ((id, _), was, now) => {
      was is none
        or now is none
        or (now?.keeper == was?.keeper
          and (was?.keeper == some(tx.user_id) or night_fell(before, after, id) is not none))
    })

    kept_only_keeper = tx.keeps_rule("only its keeper changes an island by day", only_keeper)
    proved require kept_only_keeper

    own_coming_and_going = islands.all_changes(before.islands, ((id, _), was, now) => {
      match (was, now) {
        (none, some(added)) =>
          added.keeper == some(tx.user_id) or (added.is_lighthouse() and not before.games.has(id))
        (some(removed), none) => removed.keeper == some(tx.user_id) or not games.has(id)
        else => true
      }
    })

    kept_own_coming_and_going =
      tx.keeps_rule("an island comes and goes with its keeper or its game", own_coming_and_going)
    proved require kept_own_coming_and_going

    same_host = games.all_changes(before.games, (_, was, now) => {
      (was?.host else tx.user_id) == (now?.host else tx.user_id)
    })

    kept_same_host = tx.keeps_rule("a game has one host, who alone starts or deletes it", same_host)
    proved require kept_same_host

    only_forward = islands.all_changes(before.islands, (_, was, now) => {
      if was is some(earlier) and now is some(later) {
        no_clock_is_behind(later, earlier)
      } else {
        true
      }
    })

    kept_only_forward = tx.keeps_rule("no clock runs backward", only_forward)
    proved require kept_only_forward

    within_allowance = islands.all_changes(before.islands, ((id, _), was, now) => {
      spent = now?.readings.size else return true
      spent_before = if night_fell(before, after, id) is none {
        was?.readings.size else 0
      } else {
        0
      }

      games.get(id) is some(game) and spent_before <= spent <= game.settings.allowance
    })

    tx.guard_rule("readings come out of the day's allowance", within_allowance)

    only_host = games.all_changes(before.games, (id, was, now) => {
      game = was else return true
      spoil_lapsed = game.spoil_target() is some(name)
        and not islands.has((id, name))
        and now == game.without_spoil()
      ended_when_due = game.ends_at is some(due)
        and due <= tx.now
        and night_fell(before, after, id) is not none
        and now?.spoil_target() is none
      a_day_away = tx.now + Duration.from_seconds(game.settings.day_seconds)
      day_capped = game.ends_at is some(due)
        and due > a_day_away
        and now?.ends_at == a_day_away
        and now == game.with_day_capped(tx.now)
      game.host == tx.user_id or ended_when_due or day_capped or spoil_lapsed
    })

    kept_only_host = tx.keeps_rule(
      "only the host changes a game, but for nightfall, an overlong day and a lapsed spoil",
      only_host,
    )
    proved require kept_only_host

    // A name can be taken again, so a spoil that outlasted its island would reach someone else's.
    has_target = games.all_changes(before.games, (id, was, now) => {
      now?.spoil_target() is not some(name)
        or was?.spoil_target() == name
        or islands.has((id, name))
    })
      and islands.all_changes(before.islands, ((id, name), _, now) => {
        now is not none or games.get(id)?.spoil_target() != name
      })

    kept_has_target = tx.keeps_rule("a spoil is for an island that's there", has_target)
    proved require kept_has_target

    written_once = outcomes.all_changes(before.outcomes, ((id, night, name), was, now) => {
      if now is none {
        not islands.has((id, name))
      } else {
        was is none and night_fell(before, after, id) == night
      }
    })

    kept_written_once = tx.keeps_rule(
      "an outcome is written on its night, and lasts as long as its island",
      written_once,
    )
    proved require kept_written_once

    is_small = before.outcomes.size() - outcomes.size() <= max_outcomes_removed
    kept_is_small = tx.keeps_rule("outcomes are removed a few at a time", is_small)
    proved require kept_is_small

    is_swept = games.all_changes(before.games, (id, _, now) => now is not none or sweeps.has(id))
      and sweeps.all_changes(before.sweeps, (id, _, due) => {
        due is not none or outcomes.count_under(id) == 0
      })

    kept_is_swept = tx.keeps_rule("a deleted game is swept until it has no outcomes", is_swept)
    proved require kept_is_swept

    scores_add_up = islands.all_changes(before.islands, ((id, name), was, now) => {
      score = now?.score else return true
      earned = if night_fell(before, after, id) is some(night) {
        outcomes.get((id, night, name))?.points
      } else {
        0
      }

      earned is some(points) and score == (was?.score else 0) + points
    })

    kept_scores_add_up = tx.keeps_rule("a score moves only by a night's points", scores_add_up)
    proved require kept_scores_add_up
    guard_quotas(before, after, edit tx)

    // These are only proved, and never run. Only a test that breaks a rule may skip them.
    if not tx.skips_proof {
      proved require if before.is_valid() { after.is_valid() }
      proved require if before.is_valid() { host_is_apart }
      proved require if before.is_valid() { within_allowance }
      proved require if before.clocks_are_sound() { after.clocks_are_sound() }
      proved require every_island_is_scored(before, after)
      proved require true_time_stands_by_day(before, after)
      proved require clocks_stand_by_day(before, after)
      proved require only_a_step_moves_a_face_by_day(before, after)
      proved require no_face_leaps_by_day(before, after)
      proved require islands_start_new(before, after)
    }
  }
}

// Each island is in a game that its keeper doesn't host, and is within that game's allowance.
spec fn State.is_valid(self) -> Bool {
  every key: (Text, Text) {
    if @islands.row(key) is some(island) {
      @games.row(key.0) is some(game)
        and island.keeper != some(game.host)
        and island.readings.size <= game.settings.allowance
    }
  }
}

// No island has two clocks of a kind, and an unspoiled clock's holdover has its game's true time in
// it. That's so of data from before there were budgets too, which has no holdovers.
pub spec fn State.clocks_are_sound(self) -> Bool {
  every key: (Text, Text) {
    if @islands.row(key) is some(island) {
      @games.row(key.0) is some(game)
        and island.kinds_differ()
        and island.holdovers_hold(game.sunset())
    }
  }
}

pub proof fn a_new_state_is_valid() { claim State {}.is_valid() and State {}.clocks_are_sound() }

// A night that falls on a game scores each of its islands, against that game's own true time.
spec fn every_island_is_scored(before: State, after: State) -> Bool {
  every id: Text, name: Text {
    if before.games.row(id) is some(played)
        and after.games.row(id) is some(game)
        and game.nights_scored != played.nights_scored
        and before.islands.row((id, name)) is some(was) {
      had_night(
        was,
        after.islands.row((id, name)),
        after.outcomes.row((id, game.nights_scored, name)),
        played.nightfall(),
      )
    }
  }
}

// So a claim is scored against the same true time that the day's readings were about.
spec fn true_time_stands_by_day(before: State, after: State) -> Bool {
  every id: Text {
    if before.games.row(id) is some(was) and after.games.row(id) is some(now) {
      now.nights_scored != was.nights_scored or now.nightfall() == was.nightfall()
    }
  }
}

// So a budget that was shown by day is about the clocks that are scored that night, and no face
// moves twice in a day.
spec fn clocks_stand_by_day(before: State, after: State) -> Bool {
  every key: (Text, Text) {
    if before.islands.row(key) is some(was) and after.islands.row(key) is some(now) {
      after.games.row(key.0)?.nights_scored != before.games.row(key.0)?.nights_scored
        or now.stands_since(was)
    }
  }
}

// A change that moves a face by day is a step of that clock, and touches no other island.
spec fn only_a_step_moves_a_face_by_day(before: State, after: State) -> Bool {
  every key: (Text, Text), at: Int {
    if before.islands.row(key) is some(was)
        and after.islands.row(key) is some(now)
        and after.games.row(key.0)?.nights_scored == before.games.row(key.0)?.nights_scored
        and now.clocks.get(at)?.face != was.clocks.get(at)?.face {
      now.is_step_of(was, at) and after.islands.differs_only_at(before.islands, key)
    }
  }
}

// A face can't be set back, so by day it goes no further than an evening's correction can undo:
// 5,400 ticks past its holdover, or past where it was if it has none.
spec fn no_face_leaps_by_day(before: State, after: State) -> Bool {
  every key: (Text, Text), at: Int {
    if before.islands.row(key)?.clocks.get(at) is some(was)
        and after.islands.row(key)?.clocks.get(at) is some(now)
        and after.games.row(key.0)?.nights_scored == before.games.row(key.0)?.nights_scored
        and now.face != was.face {
      now.face <= (was.holdover?.latest else was.face) + 5_400
    }
  }
}

// So only a night puts anything in what a clock has learned.
spec fn islands_start_new(before: State, after: State) -> Bool {
  every key: (Text, Text) {
    if before.islands.row(key) is none and after.islands.row(key) is some(added) { added.is_new() }
  }
}

// The night that fell on a game in this change, if one did.
fn night_fell(before: State, after: State, id: Str) -> Int? {
  today = try before.games.get(id)?.day()
  if after.games.get(id)?.nights_scored == today { today } else { none }
}

fn no_clock_is_behind(later: Island, earlier: Island) -> Bool {
  earlier.clocks.all(was => later.clocks.any(now => now.kind == was.kind and now.face >= was.face))
}

// A request may break these, so each has a message, which is sent with a 409.
fn guard_quotas(before: State, after: State, edit tx: Tx) {
  State { games, islands, .. } = after
  tx.guard_rule(
    "a member hosts at most 50 games",
    games.all_new_values(
      before.games,
      game => game.host,
      host => games.count_by(it => it.host, host) <= 50,
    ),
    message: "You host too many games. Delete one first.",
  )

  tx.guard_rule(
    "a game has at most 50 players",
    islands.all_changes(
      before.islands,
      ((id, _), _, _) => islands.count_under(id) <= 50 + Lighthouse.all.size,
    ),
    message: "This game is full.",
  )

  tx.guard_rule(
    "a member keeps at most 500 islands",
    islands.count_by(it => it.keeper, tx.user_id) <= 500,
    message: "You keep too many islands.",
  )
}

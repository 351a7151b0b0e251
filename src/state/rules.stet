// The rules that every change has to pass before it's saved.
//
// `guard_rule` and `keeps_rule` both check a rule as the server runs. They differ in what's proved:
// - With `keeps_rule` and the line after it, no route or job can break the rule, whatever rows are
//   stored.
// - Two rules are only kept if the stored rows were valid to begin with. Those use `guard_rule`,
//   and are proved at the end of `rules`, on that condition.
// - The quotas use `guard_rule` and aren't proved, since it's they that refuse a request.
part of state

pub State is saved_state.Stored {
  keeps_members = true

  fn rules(before: State, after: State, edit tx: Tx) {
    // A new table won't compile until it's listed here.
    State { games: _, islands: _, outcomes: _, sweeps: _ } = after

    kept_order = tx.keeps_rule("nights fall one at a time", nights_fall_in_order(before, after))
    proved require kept_order

    is_apart = host_is_apart(before, after)
    tx.guard_rule("an island is in a game that its keeper doesn't host", is_apart)

    kept_keeper = tx.keeps_rule(
      "only its keeper changes an island by day",
      only_keeper_changes(before, after, tx.user_id),
    )
    proved require kept_keeper

    kept_coming_and_going = tx.keeps_rule(
      "an island comes and goes with its keeper or its game",
      only_keeper_comes_or_goes(before, after, tx.user_id),
    )
    proved require kept_coming_and_going

    kept_one_host = tx.keeps_rule(
      "a game has one host, who alone starts or deletes it",
      has_one_host(before, after, tx.user_id),
    )
    proved require kept_one_host

    kept_forward = tx.keeps_rule("no clock runs backward", clocks_go_forward(before, after))
    proved require kept_forward

    in_allowance = is_within_allowance(before, after)
    tx.guard_rule("readings come out of the day's allowance", in_allowance)

    kept_host = tx.keeps_rule(
      "only the host changes a game, but for nightfall, an overlong day and a lapsed spoil",
      only_host_changes(before, after, tx.user_id, tx.now),
    )
    proved require kept_host

    kept_target =
      tx.keeps_rule("a spoil is for an island that's there", spoils_have_targets(before, after))
    proved require kept_target

    kept_outcomes = tx.keeps_rule(
      "an outcome is written on its night, and lasts as long as its island",
      outcomes_are_written_once(before, after),
    )
    proved require kept_outcomes

    kept_small =
      tx.keeps_rule("outcomes are removed a few at a time", removes_few_outcomes(before, after))
    proved require kept_small

    kept_sweep = tx.keeps_rule(
      "a deleted game is swept until it has no outcomes",
      deleted_games_are_swept(before, after),
    )
    proved require kept_sweep

    kept_scores =
      tx.keeps_rule("a score moves only by a night's points", scores_add_up(before, after))
    proved require kept_scores

    guard_quotas(before, after, edit tx)

    // These are only proved, and never run. Only a test that breaks a rule may skip them.
    if not tx.skips_proof {
      proved require if before.is_valid() { is_apart }
      proved require if before.is_valid() { in_allowance }
      proved require if before.is_valid() { after.is_valid() }
      proved require if before.clocks_are_sound() { after.clocks_are_sound() }
      proved require every_island_is_scored(before, after)
      proved require true_time_stands_by_day(before, after)
      proved require clocks_stand_by_day(before, after)
      proved require only_a_step_moves_a_face_by_day(before, after)
      proved require no_face_leaps_by_day(before, after)
      proved require islands_start_new(before, after)
    }
  }
}

// The night that fell on a game in this change, if one did.
fn night_fell(before: State, after: State, id: Str) -> Int? {
  today = try before.games.get(id)?.day()
  if after.games.get(id)?.nights_scored == today { today } else { none }
}

fn nights_fall_in_order(before: State, after: State) -> Bool {
  after.games.all_changes(before.games, (id, was, now) => {
    was is none
      or now is none
      or now?.nights_scored == was?.nights_scored
      or night_fell(before, after, id) is not none
  })
}

fn host_is_apart(before: State, after: State) -> Bool {
  after.islands.all_changes(before.islands, ((id, _), _, island) => {
    island is none or (after.games.get(id) is some(game) and island?.keeper != some(game.host))
  })
}

fn only_keeper_changes(before: State, after: State, member: Str) -> Bool {
  after.islands.all_changes(before.islands, ((id, _), was, now) => {
    was is none
      or now is none
      or (now?.keeper == was?.keeper
        and (was?.keeper == member or night_fell(before, after, id) is not none))
  })
}

fn only_keeper_comes_or_goes(before: State, after: State, member: Str) -> Bool {
  after.islands.all_changes(before.islands, ((id, _), was, now) => {
    match (was, now) {
      (none, some(added)) =>
        added.keeper == member or (added.is_lighthouse() and not before.games.has(id))
      (some(removed), none) => removed.keeper == member or not after.games.has(id)
      else => true
    }
  })
}

fn has_one_host(before: State, after: State, member: Str) -> Bool {
  after.games.all_changes(before.games, (_, was, now) => {
    (was?.host else member) == (now?.host else member)
  })
}

fn clocks_go_forward(before: State, after: State) -> Bool {
  after.islands.all_changes(before.islands, (_, was, now) => {
    if was is some(earlier) and now is some(later) {
      no_clock_is_behind(later, earlier)
    } else {
      true
    }
  })
}

fn no_clock_is_behind(later: Island, earlier: Island) -> Bool {
  earlier.clocks.all(was => later.clocks.any(now => now.kind == was.kind and now.face >= was.face))
}

fn is_within_allowance(before: State, after: State) -> Bool {
  after.islands.all_changes(before.islands, ((id, _), was, now) => {
    spent = now?.readings.size else return true
    spent_before = if night_fell(before, after, id) is none { was?.readings.size else 0 } else { 0 }
    after.games.get(id) is some(game) and spent_before <= spent <= game.settings.allowance
  })
}

// The server makes three changes to a game by itself, so those need no host.
fn only_host_changes(before: State, after: State, member: Str, time: Moment) -> Bool {
  after.games.all_changes(before.games, (id, was, now) => {
    game = was else return true
    game.host == member
      or is_due_nightfall(game, now, night_fell(before, after, id), time)
      or is_capped_day(game, now, time)
      or is_lapsed_spoil(game, now, after, id)
  })
}

// The day's time was up, its `night` fell, and no new spoil was slipped in.
fn is_due_nightfall(was: Game, now: Game?, night: Int?, time: Moment) -> Bool {
  was.ends_at is some(due) and due <= time and night is not none and now?.spoil_target() is none
}

// The day had more than its length left, and now has just that. Nothing else has changed.
fn is_capped_day(was: Game, now: Game?, time: Moment) -> Bool {
  a_day_away = time + Duration.from_seconds(was.settings.day_seconds)
  was.ends_at is some(due)
    and due > a_day_away
    and now?.ends_at == a_day_away
    and now == was.with_day_capped(time)
}

// The spoil's island is gone, and so is the spoil. Nothing else has changed.
fn is_lapsed_spoil(was: Game, now: Game?, after: State, id: Str) -> Bool {
  was.spoil_target() is some(name)
    and not after.islands.has((id, name))
    and now == was.without_spoil()
}

// A name can be taken again, so a spoil that outlasted its island would reach someone else's.
fn spoils_have_targets(before: State, after: State) -> Bool {
  State { games, islands, .. } = after
  new_spoils_have_one = games.all_changes(before.games, (id, was, now) => {
    now?.spoil_target() is not some(name) or was?.spoil_target() == name or islands.has((id, name))
  })

  new_spoils_have_one and islands.all_changes(before.islands, ((id, name), _, now) => {
    now is not none or games.get(id)?.spoil_target() != name
  })
}

fn outcomes_are_written_once(before: State, after: State) -> Bool {
  after.outcomes.all_changes(before.outcomes, ((id, night, name), was, now) => {
    if now is none {
      not after.islands.has((id, name))
    } else {
      was is none and night_fell(before, after, id) == night
    }
  })
}

fn removes_few_outcomes(before: State, after: State) -> Bool {
  before.outcomes.size() - after.outcomes.size() <= max_outcomes_removed
}

fn deleted_games_are_swept(before: State, after: State) -> Bool {
  State { games, outcomes, sweeps, .. } = after
  games.all_changes(before.games, (id, _, now) => now is not none or sweeps.has(id))
    and sweeps.all_changes(before.sweeps, (id, _, step) => {
      step is not none or outcomes.count_under(id) == 0
    })
}

fn scores_add_up(before: State, after: State) -> Bool {
  after.islands.all_changes(before.islands, ((id, name), was, now) => {
    score = now?.score else return true
    earned = if night_fell(before, after, id) is some(night) {
      after.outcomes.get((id, night, name))?.points
    } else {
      0
    }

    earned is some(points) and score == (was?.score else 0) + points
  })
}

// A request may break these, so each has a message, which is sent with a 409.
fn guard_quotas(before: State, after: State, edit tx: Tx) {
  State { games, islands, .. } = after
  tx.guard_rule(
    "a member hosts at most 50 games",
    games.all_new_values(
      before.games,
      game => game.host,
      host => games.count_by(it => it.host, host) <= 50,
    ),
    message: "You host too many games. Delete one first.",
  )

  tx.guard_rule(
    "a game has at most 50 players",
    islands.all_changes(
      before.islands,
      ((id, _), _, _) => islands.count_under(id) <= 50 + Lighthouse.all.size,
    ),
    message: "This game is full.",
  )

  tx.guard_rule(
    "a member keeps at most 500 islands",
    islands.count_by(it => it.keeper, tx.user_id) <= 500,
    message: "You keep too many islands.",
  )
}

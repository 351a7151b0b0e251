// The rules that every change has to pass before it's saved.
part of state

pub State is saved_state.Stored {
  keeps_members = true

  fn rules(before: State, after: State, edit tx: Tx) {
    // A new table won't compile until it's listed here.
    State { games, islands, outcomes, sweeps } = after

    in_order = games.all_changes(before.games, (id, was, now) => {
      was is none
        or now is none
        or now?.nights_scored == was?.nights_scored
        or night_fell(before, after, id) is not none
    })

    kept_in_order = tx.keeps_rule("nights fall one at a time", in_order)
    proved require kept_in_order

    host_is_apart = islands.all_changes(before.islands, ((id, _), _, island) => {
      island is none or (games.get(id) is some(game) and island?.keeper != some(game.host))
    })

    tx.guard_rule("an island is in a game that its keeper doesn't host", host_is_apart)

    only_keeper = islands.all_changes(before.islands, ((id, _), was, now) => {
      was is none
        or now is none
        or (now?.keeper == was?.keeper
          and (was?.keeper == some(tx.user_id) or night_fell(before, after, id) is not none))
    })

    kept_only_keeper = tx.keeps_rule("only its keeper changes an island by day", only_keeper)
    proved require kept_only_keeper

    own_coming_and_going = islands.all_changes(before.islands, ((id, _), was, now) => {
      match (was, now) {
        (none, some(added)) =>
          added.keeper == some(tx.user_id) or (added.is_lighthouse() and not before.games.has(id))
        (some(removed), none) => removed.keeper == some(tx.user_id) or not games.has(id)
        else => true
      }
    })

    kept_own_coming_and_going =
      tx.keeps_rule("an island comes and goes with its keeper or its game", own_coming_and_going)
    proved require kept_own_coming_and_going

    same_host = games.all_changes(before.games, (_, was, now) => {
      (was?.host else tx.user_id) == (now?.host else tx.user_id)
    })

    kept_same_host = tx.keeps_rule("a game has one host, who alone starts or deletes it", same_host)
    proved require kept_same_host

    only_forward = islands.all_changes(before.islands, (_, was, now) => {
      if was is some(earlier) and now is some(later) {
        no_clock_is_behind(later, earlier)
      } else {
        true
      }
    })

    kept_only_forward = tx.keeps_rule("no clock runs backward", only_forward)
    proved require kept_only_forward

    within_allowance = islands.all_changes(before.islands, ((id, _), was, now) => {
      spent = now?.readings.size else return true
      spent_before = if night_fell(before, after, id) is none {
        was?.readings.size else 0
      } else {
        0
      }

      games.get(id) is some(game) and spent_before <= spent <= game.settings.allowance
    })

    tx.guard_rule("readings come out of the day's allowance", within_allowance)

    only_host = games.all_changes(before.games, (id, was, now) => {
      game = was else return true
      spoil_lapsed = game.spoil_target() is some(name)
        and not islands.has((id, name))
        and now == game.without_spoil()
      ended_when_due = game.ends_at is some(due)
        and due <= tx.now
        and night_fell(before, after, id) is not none
        and now?.spoil_target() is none
      a_day_away = tx.now + Duration.from_seconds(game.settings.day_seconds)
      day_capped = game.ends_at is some(due)
        and due > a_day_away
        and now?.ends_at == a_day_away
        and now == game.with_day_capped(tx.now)
      game.host == tx.user_id or ended_when_due or day_capped or spoil_lapsed
    })

    kept_only_host = tx.keeps_rule(
      "only the host changes a game, but for nightfall, an overlong day and a lapsed spoil",
      only_host,
    )
    proved require kept_only_host

    // A name can be taken again, so a spoil that outlasted its island would reach someone else's.
    has_target = games.all_changes(before.games, (id, was, now) => {
      now?.spoil_target() is not some(name)
        or was?.spoil_target() == name
        or islands.has((id, name))
    })
      and islands.all_changes(before.islands, ((id, name), _, now) => {
        now is not none or games.get(id)?.spoil_target() != name
      })

    kept_has_target = tx.keeps_rule("a spoil is for an island that's there", has_target)
    proved require kept_has_target

    written_once = outcomes.all_changes(before.outcomes, ((id, night, name), was, now) => {
      if now is none {
        not islands.has((id, name))
      } else {
        was is none and night_fell(before, after, id) == night
      }
    })

    kept_written_once = tx.keeps_rule(
      "an outcome is written on its night, and lasts as long as its island",
      written_once,
    )
    proved require kept_written_once

    is_small = before.outcomes.size() - outcomes.size() <= max_outcomes_removed
    kept_is_small = tx.keeps_rule("outcomes are removed a few at a time", is_small)
    proved require kept_is_small

    is_swept = games.all_changes(before.games, (id, _, now) => now is not none or sweeps.has(id))
      and sweeps.all_changes(before.sweeps, (id, _, due) => {
        due is not none or outcomes.count_under(id) == 0
      })

    kept_is_swept = tx.keeps_rule("a deleted game is swept until it has no outcomes", is_swept)
    proved require kept_is_swept

    scores_add_up = islands.all_changes(before.islands, ((id, name), was, now) => {
      score = now?.score else return true
      earned = if night_fell(before, after, id) is some(night) {
        outcomes.get((id, night, name))?.points
      } else {
        0
      }

      earned is some(points) and score == (was?.score else 0) + points
    })

    kept_scores_add_up = tx.keeps_rule("a score moves only by a night's points", scores_add_up)
    proved require kept_scores_add_up
    guard_quotas(before, after, edit tx)

    // These are only proved, and never run. Only a test that breaks a rule may skip them.
    if not tx.skips_proof {
      proved require if before.is_valid() { after.is_valid() }
      proved require if before.is_valid() { host_is_apart }
      proved require if before.is_valid() { within_allowance }
      proved require if before.clocks_are_sound() { after.clocks_are_sound() }
      proved require every_island_is_scored(before, after)
      proved require true_time_stands_by_day(before, after)
      proved require clocks_stand_by_day(before, after)
      proved require only_a_step_moves_a_face_by_day(before, after)
      proved require no_face_leaps_by_day(before, after)
      proved require islands_start_new(before, after)
    }
  }
}

// The night that fell on a game in this change, if one did.
fn night_fell(before: State, after: State, id: Str) -> Int? {
  today = try before.games.get(id)?.day()
  if after.games.get(id)?.nights_scored == today { today } else { none }
}

fn no_clock_is_behind(later: Island, earlier: Island) -> Bool {
  earlier.clocks.all(was => later.clocks.any(now => now.kind == was.kind and now.face >= was.face))
}

// A request may break these, so each has a message, which is sent with a 409.
fn guard_quotas(before: State, after: State, edit tx: Tx) {
  State { games, islands, .. } = after
  tx.guard_rule(
    "a member hosts at most 50 games",
    games.all_new_values(
      before.games,
      game => game.host,
      host => games.count_by(it => it.host, host) <= 50,
    ),
    message: "You host too many games. Delete one first.",
  )

  tx.guard_rule(
    "a game has at most 50 players",
    islands.all_changes(
      before.islands,
      ((id, _), _, _) => islands.count_under(id) <= 50 + Lighthouse.all.size,
    ),
    message: "This game is full.",
  )

  tx.guard_rule(
    "a member keeps at most 500 islands",
    islands.count_by(it => it.keeper, tx.user_id) <= 500,
    message: "You keep too many islands.",
  )
}

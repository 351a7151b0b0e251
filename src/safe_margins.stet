// Proves that a budget can be trusted. Nothing calls this code.
//
// It starts from what `State.rules` proves of every change: the clocks are sound, they and the true
// time stand still by day but for steps, and a night gives each island an outcome that `is_of` it.
import ./access
import ./islands { Island, Outcome }
import ./playing
import ./state { State }

// The member reads their budget in `state`. Later that day their island is `scored`, with this
// `outcome`, and they haven't adjusted or stepped its clock number `at` in between.
pub proof fn a_safe_margin_hits(
  state: State,
  member: Str,
  id: Str,
  at: Int,
  scored: Island,
  outcome: Outcome,
) {
  require state.clocks_are_sound(), 0 <= at < scored.clocks.size
  claim if access.seat(state, member, id) returns seat
      and playing.own_island(state, member, id) returns view
      and playing.own_budget(state, member, id) returns budget
      and scored.has_not_run_since(seat.island)
      and scored.clocks[at].correction == seat.island.clocks[at].correction
      and scored.clocks[at].trim == seat.island.clocks[at].trim
      and scored.clocks[at].was_stepped_today == seat.island.clocks[at].was_stepped_today
      and outcome.is_of(scored, seat.game.nightfall()) {
    (shown, reported) = (budget.clocks[at], outcome.clocks[at])
    was_misled = view.agreement?.majority is some(heard)
      and not (heard.earliest <= seat.game.sunset() <= heard.latest)
    is_claimed = scored.claimed.clock == shown.kind and shown.safe_margin == scored.claimed.margin
    if reported.fault == 0 and not was_misled {
      not shown.is_suspect
        and (if shown.error is some(ends) { ends.least <= reported.error <= ends.most })
        and if is_claimed {
          outcome.range.earliest <= outcome.true_time <= outcome.range.latest
        }
    }
  }
}

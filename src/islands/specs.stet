// The terms that claims about islands use. Nothing here is built.
part of islands

// Whether it has one clock of each of its kinds, and no night has taught them anything.
pub spec fn Island.is_new(self) -> Bool {
  @kinds_differ()
    and every clock in @clocks { clock.learned_bias is none and clock.holdover is none }
}

pub spec fn Island.kinds_differ(self) -> Bool {
  every j in 0..@clocks.size {
    every i in 0..j { @clocks[i].kind != @clocks[j].kind }
  }
}

// Whether each holdover has the true time `sunset` in it, unless its clock is spoiled.
pub spec fn Island.holdovers_hold(self, sunset: Int) -> Bool {
  opaque

  every clock in @clocks {
    if clock.secret_fault() == 0 and clock.holdover is some(range) {
      range.earliest <= sunset <= range.latest
    }
  }
}

// Whether it's `was` with its clock number `at` stepped, and nothing else changed.
pub spec fn Island.is_step_of(self, was: Island, at: Int) -> Bool {
  self == (Island { ..was, clocks: @clocks })
    and @clocks.size == was.clocks.size
    and every i in 0..@clocks.size {
      if i == at { @clocks[i].is_step_of(was.clocks[i]) } else { @clocks[i] == was.clocks[i] }
    }
}

// What a day's play keeps: its forecast and its clocks are as they were `earlier`, but for
// corrections, trims and each clock's one step of the day.
pub spec fn Island.has_not_run_since(self, earlier: Island) -> Bool {
  @forecast == earlier.forecast
    and @clocks.size == earlier.clocks.size
    and every at in 0..@clocks.size {
      (now, was) = (@clocks[at], earlier.clocks[at])
      took_step = now.was_stepped_today and not was.was_stepped_today
      (now.kind, now.age, now.learned_bias, now.holdover, now.secret_fault())
          == (was.kind, was.age, was.learned_bias, was.holdover, was.secret_fault())
        and (took_step or (now.face, now.was_stepped_today) == (was.face, was.was_stepped_today))
    }
}

// What an evening or a night keeps: it has the same keeper, claim and clocks as `earlier`, and no
// face has gone back.
pub spec fn Island.has_run_forward_since(self, earlier: Island) -> Bool {
  @keeper == earlier.keeper
    and @claimed == earlier.claimed
    and @clocks.size == earlier.clocks.size
    and every at in 0..@clocks.size {
      @clocks[at].kind == earlier.clocks[at].kind and @clocks[at].face >= earlier.clocks[at].face
    }
}

// Whether this is how `clock`, as it was at sunset, did by nightfall. A fault that begins tonight
// has no part in it.
spec fn ClockOutcome.is_of(self, clock: Timepiece, forecast: Int, nightfall: Int) -> Bool {
  fed_in = max(-5_400, min(clock.correction, 5_400))
  @kind == clock.kind
    and @fault == clock.secret_fault()
    and by_hand.least_rate(clock, forecast) <= @rate - @fault <= by_hand.most_rate(clock, forecast)
    and nightfall + @error == clock.face + 10_800_000 + @rate / 8 + fed_in
}

// Whether this scores the claim that `island` made by sunset, against the true time `nightfall`.
pub spec fn Outcome.is_of(self, island: Island, nightfall: Int) -> Bool {
  @true_time == nightfall
    and @claimed == island.claimed
    and @points == ranges.points(@range, @true_time)
    and @clocks.size == island.clocks.size
    and (every at in 0..@clocks.size {
      @clocks[at].is_of(island.clocks[at], island.forecast, nightfall)
    })
    and island.clocks.find_where(clock => clock.kind == @claimed.clock) is some(claimed)
    and @range.earliest == nightfall + @clocks[claimed].error - @claimed.margin
    and @range.latest == nightfall + @clocks[claimed].error + @claimed.margin
}

// Whether `now` is what the evening in this report has made of the clock `was`.
spec fn is_at_nightfall(
  now: Timepiece,
  was: Timepiece,
  report: ClockOutcome,
  forecast: Int,
  nightfall: Int,
) -> Bool {
  now.face == nightfall + report.error
    and now.correction == by_hand.correction_left(was)
    and now.trim == was.trim
    and by_hand.has_learned(now, was, report, forecast)
}

// Whether all that a night has taught its clocks follows from how they looked before and after it,
// and from its report.
spec fn Island.learned_openly(self, was: Island, outcome: Outcome) -> Bool {
  opaque

  @clocks.size == was.clocks.size == outcome.clocks.size and every at in 0..@clocks.size {
    (now, earlier, report) = (@clocks[at], was.clocks[at], outcome.clocks[at])
    by_hand.has_learned(now, earlier, report, was.forecast)
      and now.trim == earlier.trim
      and by_hand.has_held_over(now, report.error, by_hand.correction_left(earlier), @forecast)
  }
}

// Whether a night that fell at `nightfall` turned `was` into `now`, and gave it this outcome.
pub spec fn had_night(was: Island, now: Island?, outcome: Outcome?, nightfall: Int) -> Bool {
  now is some(island)
    and outcome is some(scored)
    and scored.is_of(was, nightfall)
    and island.has_run_forward_since(was)
    and (was.keeper is none or island.learned_openly(was, scored))
    and island.score == was.score + scored.points
    and island.readings.is_empty()
}

// What the evening and the night do to an island, and how it's scored.
part of islands

// How a clock did. `error` is how far it was ahead at nightfall, and `rate` is how it ran that
// evening.
pub data ClockOutcome { kind: Kind, error: Int, rate: Int, fault: Fault }

// How an island did on one night. `range` is what its claim came to.
pub data Outcome {
  true_time: Tick,
  claimed: Claim,
  range: Range,
  points: Int,
  clocks: List<ClockOutcome>,
}

// Runs the clocks until nightfall, which is at `true_time`, and scores the claim.
pub fn Island.pass_evening(edit self, true_time: Tick) -> Outcome {
  claim @score == old @score + result.points
  claim result.is_of(old self, true_time) and @has_run_forward_since(old self)
  claim every at in 0..@clocks.size {
    is_at_nightfall(@clocks[at], (old @clocks)[at], result.clocks[at], @forecast, true_time)
  }

  temperature = @forecast + jitter(forecast_error)
  var ran = List<ClockOutcome>()
  for at, edit clock in @clocks {
    invariant ran.size == at and @has_run_forward_since(old self)
    invariant every i in 0..at {
      ran[i].is_of((old @clocks)[i], @forecast, true_time)
        and is_at_nightfall(@clocks[i], (old @clocks)[i], ran[i], @forecast, true_time)
    }

    rate = clock.run(evening, temperature)
    clock.learn_bias(rate, @forecast)
    ran.push(ClockOutcome {
      kind: clock.kind,
      error: clock.face - true_time,
      rate,
      fault: clock.secret_fault(),
    })
  }

  range = ranges.around(@claimed_clock().face, @claimed.margin)
  points = ranges.points(range, true_time)
  @score += points
  Outcome { true_time, claimed: @claimed, range, points, clocks: ran }
}

// Runs the clocks from `nightfall` to the next sunset, `length` ticks later, and begins a new day.
// `spoiled` is a clock that has a fault until the next nightfall, if any does.
pub fn Island.pass_night(edit self, nightfall: Tick, length: Span, spoiled: (Kind, Fault)?) {
  claim @readings.is_empty() and @score == old @score
  claim @has_run_forward_since(old self)
  claim if by_hand.is_length_of_a_night(length) { @holdovers_hold(nightfall + length) }
  claim @keeper is none or every at in 0..@clocks.size {
    (now, was) = (@clocks[at], (old @clocks)[at])
    now.learned_bias == was.learned_bias
      and now.trim == was.trim
      and by_hand.has_held_over(now, was.face - nightfall, was.correction, @forecast)
  }

  @readings.clear()
  @forecast = (@forecast + jitter(4)).clamp(coldest, hottest)
  temperature = @forecast + jitter(forecast_error)
  is_lighthouse = @is_lighthouse()
  for edit clock in @clocks {
    // The service keeps a lighthouse, and corrects it each night. That's all in by sunset, so it's
    // then off by only one night's drift, and yesterday's spoil leaves no trace.
    if is_lighthouse { clock.set_right(nightfall) }
    clock.grow_older(if spoiled is some((kind, fault)) and kind == clock.kind { fault } else { 0 })
    clock.run_overnight(nightfall, length, temperature, @forecast)
  }
}

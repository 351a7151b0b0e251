// The budget's sums as the guide gives them, for claims to compare the code with. Nothing here is
// built. Each uses only what a clock's keeper is shown, so keep secrets out of them.
import ./clocks { Kind, Timepiece }
import ./islands { ClockOutcome }

pub spec fn slack(kind: Kind) -> Int { kind.wander + 3 * max(kind.per_degree, -kind.per_degree) }

pub spec fn known_part(clock: Timepiece, forecast: Int) -> Int {
  clock.kind.per_degree * (forecast - 20) + clock.kind.per_day * clock.age + clock.trim
}

pub spec fn least_bias(clock: Timepiece) -> Int { clock.learned_bias?.least else -clock.kind.bias }

pub spec fn most_bias(clock: Timepiece) -> Int { clock.learned_bias?.most else clock.kind.bias }

pub spec fn least_rate(clock: Timepiece, forecast: Int) -> Int {
  least_bias(clock) + known_part(clock, forecast) - slack(clock.kind)
}

pub spec fn most_rate(clock: Timepiece, forecast: Int) -> Int {
  most_bias(clock) + known_part(clock, forecast) + slack(clock.kind)
}

// Whether `now` has just the biases of `was` that fit the report on its evening, and that day's
// forecast.
pub spec fn has_learned(
  now: Timepiece,
  was: Timepiece,
  report: ClockOutcome,
  forecast: Int,
) -> Bool {
  rest = report.rate - known_part(was, forecast) - report.fault
  now.learned_bias is some(bias)
    and bias.least == max(least_bias(was), rest - slack(was.kind))
    and bias.most == min(most_bias(was), rest + slack(was.kind))
}

// A night lasts from 41/48 to 43/48 of a day, and a holdover only allows for those lengths.
pub spec fn is_length_of_a_night(ticks: Int) -> Bool {
  86_400_000 * 41 / 48 <= ticks <= 86_400_000 * 43 / 48
}

// Whether the holdover of a clock that has just run through a night follows from its `error` at
// nightfall, the correction that it had then, and the new day's forecast.
pub spec fn has_held_over(clock: Timepiece, error: Int, correction: Int, forecast: Int) -> Bool {
  time = clock.face - error - (correction - clock.correction)
  (least, most) = (least_rate(clock, forecast), most_rate(clock, forecast))
  clock.holdover is some(range)
    and range.earliest == time - max(most * 41 / 48, most * 43 / 48)
    and range.latest == time - min(least * 41 / 48, least * 43 / 48)
}

// What's left at nightfall of the correction that it has by day.
pub spec fn correction_left(clock: Timepiece) -> Int {
  clock.correction - max(-5_400, min(clock.correction, 5_400))
}

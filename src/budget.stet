// A player's error budget: how wrong each of their clocks may be, from what they've been shown.
import json { Json }
import ./access { Seat }
import ./clocks { Kind, Temperature, Timepiece, drift }
import ./island_view
import ./islands { evening }
import ./ranges { Bounds, Range, Span }

// `error` is how far ahead the clock may be at nightfall.
pub data ClockBudget {
  kind: Kind,
  bias: Bounds,
  rate: Bounds,
  suggested_trim: Int,
  holdover: Range?,
  is_suspect: Bool,
  error: Bounds?,
  safe_margin: Span?,
}

ClockBudget is Json { writes_null = true }

pub data Budget is Json { clocks: List<ClockBudget> }

pub fn describe(id: Str, seat: Seat) -> Budget {
  island = seat.island
  majority = island_view.describe(id, seat).agreement?.majority
  Budget { clocks: island.clocks.map(clock => describe_clock(clock, island.forecast, majority)) }
}

fn describe_clock(clock: Timepiece, forecast: Temperature, majority: Range?) -> ClockBudget {
  rate = clock.rate_bounds(forecast)
  is_suspect = clock.holdover is some(own) and majority is some(heard) and not own.overlaps(heard)
  trusted = if is_suspect { none } else { majority else clock.holdover }
  error = trusted.map(sunset => error_at_nightfall(clock, rate, sunset))
  ClockBudget {
    kind: clock.kind,
    bias: clock.bias_bounds(),
    rate,
    suggested_trim: clock.trim - rate.middle(),
    holdover: clock.holdover,
    is_suspect,
    error,
    safe_margin: if error is some(ends) { margin_for(ends) } else { none },
  }
}

// `sunset` holds the true time now.
fn error_at_nightfall(clock: Timepiece, rate: Bounds, sunset: Range) -> Bounds {
  set_to = clock.face + clock.correction_due(evening)
  Bounds {
    least: set_to + drift(rate.least, evening) - sunset.latest,
    most: set_to + drift(rate.most, evening) - sunset.earliest,
  }
}

// There's none if it would be more than a claim may have.
fn margin_for(error: Bounds) -> Span? { Span.of(max(error.least.abs(), error.most.abs())) }

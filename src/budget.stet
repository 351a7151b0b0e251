// A player's error budget: how wrong each of their clocks may be, from what they've been shown.
import json { Json }
import ./access { Seat }
import ./by_hand
import ./clocks { Kind, Temperature, Timepiece, drift }
import ./island_time { evening }
import ./island_view
import ./ranges { Bounds, Range, Span }

// `error` is how far ahead the clock may be at nightfall.
pub data ClockBudget {
  kind: Kind,
  bias: Bounds,
  rate: Bounds,
  suggested_trim: Int,
  holdover: Range?,
  is_suspect: Bool,
  error: Bounds?,
  safe_margin: Span?,
}

ClockBudget is Json { writes_null = true }

pub data Budget is Json { clocks: List<ClockBudget> }

// Whether each field is what the guide says that it is.
spec fn ClockBudget.is_of(self, clock: Timepiece, forecast: Int, majority: Range?) -> Bool {
  fed_in = max(-5_400, min(clock.correction, 5_400))
  @kind == clock.kind
    and @bias.least == by_hand.least_bias(clock)
    and @bias.most == by_hand.most_bias(clock)
    and @rate.least == by_hand.least_rate(clock, forecast)
    and @rate.most == by_hand.most_rate(clock, forecast)
    and @suggested_trim == clock.trim - (@rate.least + @rate.most).floor_div(2)
    and @holdover == clock.holdover
    and @is_suspect
      == (@holdover is some(own)
        and majority is some(heard)
        and (own.latest < heard.earliest or heard.latest < own.earliest))
    and if not @is_suspect and (majority else @holdover) is some(sunset) {
      least = clock.face + fed_in + @rate.least / 8 - sunset.latest
      most = clock.face + fed_in + @rate.most / 8 - sunset.earliest
      margin = max(-least, most)
      @error?.least == least
        and @error?.most == most
        and if margin <= 86_400_000 { @safe_margin == margin } else { @safe_margin is none }
    } else {
      @error is none and @safe_margin is none
    }
}

pub fn describe(id: Str, seat: Seat) -> Budget {
  claim result.clocks.size == seat.island.clocks.size

  // It goes by the same forecast and majority that the player's island shows.
  claim if island_view.describe(id, seat) returns shown {
    every at in 0..result.clocks.size {
      result.clocks[at].is_of(seat.island.clocks[at], shown.forecast, shown.agreement?.majority)
    }
  }

  island = seat.island
  majority = island_view.describe_agreement(island.readings)?.majority
  Budget { clocks: island.clocks.map(clock => describe_clock(clock, island.forecast, majority)) }
}

fn describe_clock(clock: Timepiece, forecast: Temperature, majority: Range?) -> ClockBudget {
  rate = clock.rate_bounds(forecast)
  is_suspect = clock.holdover is some(own) and majority is some(heard) and not own.overlaps(heard)
  trusted = if is_suspect { none } else { majority else clock.holdover }
  error = trusted.map(sunset => error_at_nightfall(clock, rate, sunset))
  ClockBudget {
    kind: clock.kind,
    bias: clock.bias_bounds(),
    rate,
    suggested_trim: clock.trim - rate.middle(),
    holdover: clock.holdover,
    is_suspect,
    error,
    safe_margin: if error is some(ends) { margin_for(ends) } else { none },
  }
}

// `sunset` holds the true time now.
fn error_at_nightfall(clock: Timepiece, rate: Bounds, sunset: Range) -> Bounds {
  set_to = clock.face + clock.correction_due(evening)
  Bounds {
    least: set_to + drift(rate.least, evening) - sunset.latest,
    most: set_to + drift(rate.most, evening) - sunset.earliest,
  }
}

// There's none if it would be more than a claim may have.
fn margin_for(error: Bounds) -> Span? { Span.of(max(error.least.abs(), error.most.abs())) }

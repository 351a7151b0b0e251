// A player's error budget: how wrong each of their clocks may be, from what they've been shown.
import json { Json }
import ./access { Seat }
import ./clocks { Kind, Temperature, Timepiece }
import ./ranges { Bounds }

data ClockBudget { kind: Kind, bias: Bounds, rate: Bounds, suggested_trim: Int }

pub data Budget is Json { clocks: List<ClockBudget> }

pub fn describe(seat: Seat) -> Budget {
  island = seat.island
  Budget { clocks: island.clocks.map(clock => describe_clock(clock, island.forecast)) }
}

fn describe_clock(clock: Timepiece, forecast: Temperature) -> ClockBudget {
  rate = clock.rate_bounds(forecast)
  ClockBudget {
    kind: clock.kind,
    bias: clock.bias_bounds(),
    rate,
    suggested_trim: clock.trim - rate.middle(),
  }
}

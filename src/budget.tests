// These run real islands, with luck that's chosen to give the ticket's numbers.
import ./islands { Island }

// Each `jitter` in the game has a bound of its own. It draws what's set for that, or else 0.
shared type Luck { by_bound: Map<Int, Int> = Map() }

Luck is Random {
  fn below(self, n: Int) -> Int { n / 2 + (@by_bound.get(n / 2) else 0) }
  fn bytes(self, n: Int) -> List<u8> { List.filled(n, u8(0)) }
}

with Random = Luck {}

fn set_luck(bound: Int, drawn: Int) { Random.by_bound[bound] = drawn }

fn bounds(least: Int, most: Int) -> Bounds { Bounds { least, most } }

// An island on its first day, whose clocks all show 1000.
fn new_island(forecast: Int, quartz_bias: Int = 0) -> Island {
  set_luck(8, forecast - 20)
  set_luck(Kind.quartz.bias, quartz_bias)
  Island.for_player("ann", 1_000)
}

fn quartz(island: Island) -> ClockBudget { describe_clock(island.clock(:quartz), island.forecast) }

test "on a first day, the budget is the guide's table" {
  island = new_island(forecast: 20)
  shown = island.clocks.map(clock => describe_clock(clock, island.forecast))
  expect shown.map(clock => (clock.kind, clock.bias, clock.rate)) == [
    (Kind.pendulum, bounds(-2_000, 2_000), bounds(-2_280, 2_280)),
    (Kind.quartz, bounds(-800, 800), bounds(-1_100, 1_100)),
    (Kind.chronometer, bounds(-1_500, 1_500), bounds(-1_730, 1_730)),
  ]

  expect shown.all(clock => clock.suggested_trim == 0)
}

test "the suggested trim cancels the weather, and stays the same once it's taken" {
  var island = new_island(forecast: 23)
  expect quartz(island).rate == bounds(-1_160, 1_040) and quartz(island).suggested_trim == 60
  island.adjust(:quartz, -800, 60)
  expect quartz(island).rate == bounds(-1_100, 1_100) and quartz(island).suggested_trim == 60
}

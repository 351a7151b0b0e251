// These run real islands, with luck that's chosen so that each number can be checked by hand
// against GUIDE.md. Some are its own examples.
import ./clocks { Fault }
import ./islands { Claim, Island }
import ./ranges { range }

// Each `jitter` in the game has a bound of its own. It draws what's set for that, or else 0.
shared type Luck { by_bound: Map<Int, Int> = Map() }

Luck is Random {
  fn below(self, n: Int) -> Int { n / 2 + (@by_bound.get(n / 2) else 0) }
  fn bytes(self, n: Int) -> List<u8> { List.filled(n, u8(0)) }
}

with Random = Luck {}

fn set_luck(bound: Int, drawn: Int) { Random.by_bound[bound] = drawn }

fn bounds(least: Int, most: Int) -> Bounds { Bounds { least, most } }

// An island on its first day, whose clocks all show 1000.
fn new_island(forecast: Int, quartz_bias: Int = 0) -> Island {
  set_luck(8, forecast - 20)
  set_luck(Kind.quartz.bias, quartz_bias)
  Island.for_player("ann", 1_000)
}

fn quartz(island: Island, majority: Range? = none) -> ClockBudget {
  describe_clock(island.clock(:quartz), island.forecast, majority)
}

fn pendulum(island: Island, majority: Range) -> ClockBudget {
  describe_clock(island.clock(:pendulum), island.forecast, majority)
}

test "on a first day, the budget is the guide's table" {
  island = new_island(forecast: 20)
  shown = island.clocks.map(clock => describe_clock(clock, island.forecast, none))
  expect shown.map(clock => (clock.kind, clock.bias, clock.rate)) == [
    (Kind.pendulum, bounds(-2_000, 2_000), bounds(-2_280, 2_280)),
    (Kind.quartz, bounds(-800, 800), bounds(-1_100, 1_100)),
    (Kind.chronometer, bounds(-1_500, 1_500), bounds(-1_730, 1_730)),
  ]

  expect shown.all(clock => clock.suggested_trim == 0)
  expect shown.all(clock => clock.holdover is none and not clock.is_suspect)
  expect shown.all(clock => clock.error is none and clock.safe_margin is none)
}

test "the suggested trim cancels the weather, and stays the same once it's taken" {
  var island = new_island(forecast: 23)
  expect quartz(island).rate == bounds(-1_160, 1_040) and quartz(island).suggested_trim == 60
  island.adjust(:quartz, -800, 60)
  expect quartz(island).rate == bounds(-1_100, 1_100) and quartz(island).suggested_trim == 60
}

test "the error follows a correction and a trim at once" {
  var island = new_island(forecast: 23)
  majority = range(100, 300)
  expect quartz(island, majority).error == bounds(555, 1_030)
  expect quartz(island, majority).safe_margin == 1_030
  island.adjust(:quartz, none, 60)
  expect quartz(island, majority).error == bounds(563, 1_037)
  island.adjust(:quartz, -800, none)
  expect quartz(island, majority).error == bounds(-237, 237)
  expect quartz(island, majority).safe_margin == 237
}

test "the error counts only the part of a correction that will be in by nightfall" {
  var island = new_island(forecast: 20)
  island.adjust(:quartz, 20_000, none)
  shown = quartz(island, range(20_900, 21_100))
  expect shown.error == bounds(-14_837, -14_363) and shown.safe_margin == 14_837
}

test "no margin is safe if it's more than a claim may have" {
  (island, sign) = (new_island(forecast: 20), each(-1, 1))
  furthest = 1_000 + sign * (86_400_000 - 137)
  expect quartz(island, range(furthest, furthest)).safe_margin == 86_400_000
  beyond = quartz(island, range(furthest + sign, furthest + sign))
  expect beyond.error is not none and beyond.safe_margin is none
}

// Scores a day whose true time is `sunset`, and lets a night of `length` pass, in which the quartz
// has this fault. Returns the `rate` and `error` that are reported for the quartz.
fn Island.next_day(
  edit self,
  sunset: Int,
  length: Int,
  forecast: Int,
  fault: Fault = 0,
) -> (Int, Int) {
  reported = @pass_evening(sunset + evening).clocks[1]
  set_luck(4, forecast - @forecast)
  @pass_night(sunset + evening, length, (:quartz, fault))
  (reported.rate, reported.error)
}

// The quartz shows 86,401,000, and the true time is 86,397,714. It has been spoiled by 3000.
fn second_day() -> Island {
  var island = new_island(forecast: 23, quartz_bias: 660)
  island.adjust(:quartz, -800, 60)
  expect island.next_day(sunset: 240, length: 75_597_474, forecast: 21, fault: 3_000) == (660, 42)
  expect island.clock(:quartz).face == 86_401_000
  island
}

test "a night narrows each clock's bias, whichever was claimed" {
  island = second_day()
  expect quartz(island).bias == bounds(360, 800) and quartz(island).rate == bounds(108, 1_148)
  expect quartz(island).suggested_trim == -568
  expect island.clock(:pendulum).bias_bounds() == bounds(-280, 280)
  expect island.clock(:chronometer).bias_bounds() == bounds(-230, 230)
}

test "a spoil that's reported isn't taken for bias" {
  var island = second_day()
  island.adjust(:quartz, -602, -568)
  set_luck(Kind.quartz.wander, -180)
  expect island.next_day(sunset: 86_397_714, length: 75_600_000, forecast: 21).0 == 2_900
  expect quartz(island).bias == bounds(360, 780)
}

test "the middle of a rate is rounded down, on either side of zero" {
  (bias, rate, trim) = each((661, bounds(69, 1_108), -588), (-661, bounds(-1_092, -53), 573))
  var island = new_island(forecast: 20, quartz_bias: bias)
  _ = island.next_day(sunset: 1_000, length: 75_600_000, forecast: 20)
  expect quartz(island).rate == rate and quartz(island).suggested_trim == trim
}

test "the two most extreme evenings leave just the real bias" {
  var island = new_island(forecast: 20, quartz_bias: 123)
  for night, sign in [1, -1] {
    set_luck(Kind.quartz.wander, sign * 240)
    set_luck(clocks.forecast_error, sign * -3)
    _ = island.next_day(sunset: night * 86_400_000, length: 75_600_000, forecast: 20)
  }

  expect quartz(island).bias == bounds(123, 123)
}

test "with no majority, the error comes from the holdover, which no adjustment moves" {
  var island = second_day()
  expect quartz(island).holdover == range(86_399_930, 86_400_866)
  expect quartz(island).error == bounds(147, 1_213) and quartz(island).safe_margin == 1_213

  island.adjust(:quartz, -602, -568)
  expect quartz(island).holdover == range(86_399_930, 86_400_866)
  expect quartz(island).rate == bounds(-520, 520)
  expect quartz(island).error == bounds(-533, 533) and quartz(island).safe_margin == 533
}

test "a clock is suspect just when its holdover and the majority share no tick" {
  var island = second_day()
  island.adjust(:quartz, -602, -568)
  touching = quartz(island, range(86_400_866, 86_401_050))
  expect not touching.is_suspect
  expect touching.error == bounds(-717, -403) and touching.safe_margin == 717
  expect not quartz(island, range(86_399_000, 86_399_930)).is_suspect

  apart = quartz(island, each(range(86_400_867, 86_401_050), range(86_399_000, 86_399_929)))
  expect apart.is_suspect and apart.error is none and apart.safe_margin is none
}

test "the holdover allows for a correction that was fed in overnight" {
  var island = new_island(forecast: 20, quartz_bias: -400)
  island.adjust(:quartz, 20_000, none)
  expect island.next_day(sunset: 21_000, length: 75_599_392, forecast: 20) == (-400, -14_650)
  expect island.clock(:quartz).face == 86_420_000 and island.clock(:quartz).correction == 0
  expect quartz(island).bias == bounds(-700, -100)
  expect quartz(island).holdover == range(86_419_864, 86_420_938)
  expect quartz(island).safe_margin == 1_062
}

test "the fastest and slowest clocks reach the holdover's ends, on the longest or shortest night" {
  (sign, trim) = (each(-1, 1), each(-43_200, 43_200))
  var island = new_island(forecast: 20, quartz_bias: sign * 800)
  island.adjust(:quartz, each(-86_400_000, 86_400_000), trim)
  set_luck(Kind.quartz.wander, sign * 240)
  set_luck(clocks.forecast_error, sign * -3)
  length = if sign * trim > 0 { 77_400_000 } else { 73_800_000 }
  _ = island.next_day(sunset: 0, length, forecast: 20)

  holdover = quartz(island).holdover else panic("a night has fallen")
  expect evening + length == if sign > 0 { holdover.earliest } else { holdover.latest }
}

// This is the guide's example.
test "the error counts the whole of a correction once it's stepped" {
  set_luck(Kind.pendulum.bias, -1_700)
  var island = new_island(forecast: 20)
  for night in 0..12 {
    length = if night < 11 { 75_600_000 } else { 75_599_238 }
    _ = island.next_day(sunset: 762 + night * 86_400_000, length, forecast: 20)
  }

  majority = range(1_036_799_900, 1_036_800_100)
  expect island.clock(:pendulum).face == 1_036_780_000
  expect pendulum(island, majority).holdover == range(1_036_799_487, 1_036_800_537)
  island.adjust(:pendulum, 20_000, pendulum(island, majority).suggested_trim)
  expect pendulum(island, majority).rate == bounds(-560, 560)
  expect pendulum(island, majority).safe_margin == 14_770

  island.step(:pendulum)
  expect island.clock(:pendulum).face == 1_036_800_000 and island.clock(:pendulum).correction == 0
  expect pendulum(island, majority).error == bounds(-170, 170)
  expect pendulum(island, majority).safe_margin == 170
}

// The quartz was stepped by 5,400 yesterday, and claimed with its safe margin.
fn day_after_step() -> Island {
  var island = new_island(forecast: 20, quartz_bias: -400)
  island.adjust(:quartz, 5_400, none)
  island.step(:quartz)
  expect island.clock(:quartz).face == 6_400
  island.make_claim(Claim { clock: :quartz, margin: 237 })
  expect island.next_day(sunset: 6_400, length: 75_613_993, forecast: 20) == (-400, -50)
  island
}

test "a stepped clock hits that night, and its step isn't taken for drift" {
  island = day_after_step()
  expect island.score == 175 and island.clock(:quartz).face == 86_420_000
  expect quartz(island).bias == bounds(-700, -100)
  expect quartz(island).holdover == range(86_419_864, 86_420_938)
}

test "a step that's too far past the holdover changes nothing, and doesn't use up the day's" {
  var island = day_after_step()
  for too_far in [10_000_000, 6_339] {
    island.adjust(:quartz, too_far, none)
    before = island
    expect island.step(:quartz) fails clocks.CannotStep.past_holdover
    expect island == before
  }

  island.adjust(:quartz, 6_338, none)
  island.step(:quartz)
  expect island.clock(:quartz).face == 86_426_338
}

test "a step that the evening would have fed in leaves the budget as it was" {
  var island = day_after_step()
  expect island.step(:quartz) fails clocks.CannotStep.no_correction
  island.adjust(:quartz, 450, none)
  before = quartz(island)
  island.step(:quartz)
  expect island.clock(:quartz).face == 86_420_450
  expect quartz(island) == before and before.error == bounds(-612, 612)
}

test "a correction that's set after a step is fed in that evening" {
  var island = day_after_step()
  island.adjust(:quartz, 450, none)
  island.step(:quartz)
  island.adjust(:quartz, 30, none)
  expect island.step(:quartz) fails clocks.CannotStep.already_stepped
  expect island.clock(:quartz).face == 86_420_450

  reported = island.pass_evening(86_420_450 + evening).clocks[1]
  expect reported.error == 30 + reported.rate / 8 and island.clock(:quartz).correction == 0
}

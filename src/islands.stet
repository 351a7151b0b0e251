// An island: its clocks, its weather, its claim and today's readings. A player keeps it, unless
// it's a lighthouse.
import json { Json }
import server/store
import ./by_hand
import ./clocks { Correction, Fault, Kind, Timepiece, Trim, drift, forecast_error, jitter }
import ./links { Distance, Harbor, Reading }
import ./ranges { Range, Span, Tick, ticks_per_day }

const name_chars = ascii_set_where(c => c is 'a'..='z' | '0'..='9' | '-')

// These are few enough that no name can be mistaken for another.
pub type Name = Text
  where 1 <= it.size <= 40 and it.bytes.all(c => name_chars.has(c)),
    "must be 1 to 40 lower-case letters, digits or hyphens"

// A distance is what an island adds to the quickest round trip over any of its links, in ticks.
pub table Lighthouse | distance: Int {
  gannet             | 50
  petrel             | 90
  albatross          | 150
}

// All players are equally far from everything, so that none has a better seat.
pub const player_distance = 10

type Forecast = Int where coldest <= it <= hottest
const coldest = 5
const hottest = 35

// "When night falls, the true time will be within `margin` ticks of what this clock shows."
pub data Claim { clock: Kind, margin: Span }
pub Claim is Json

// Both of these are honest, for a clock that has just been set and isn't spoiled.
const first_claim = Claim { clock: :quartz, margin: 5_000 }
const lighthouse_claim = Claim { clock: :maser, margin: 10 }

pub data NoSuchClock {}
pub data AllowanceSpent {}

pub type Island {
  pub readonly keeper: Text?,  // a member's id, or none for a lighthouse
  pub readonly forecast: Forecast,
  pub readonly clocks: List<Timepiece>,
  pub readonly claimed: Claim,
  pub readonly readings: List<Reading> = [],
  pub readonly score: Int = 0,
  harbor: Harbor,
}

pub Island is store.Row

fn new_harbor(distance: Distance) -> Harbor {
  Harbor { distance, current: Random.below(links.current_count) }
}

pub fn Island.for_player(keeper: Str, true_time: Tick) -> Island {
  claim result.is_new()

  kinds: List<Kind> = [:pendulum, :quartz, :chronometer]
  Island {
    keeper,
    forecast: clocks.mild + jitter(8),
    clocks: kinds.map(kind => Timepiece(kind, true_time)),
    claimed: first_claim,
    harbor: new_harbor(player_distance),
  }
}

pub fn Island.for_lighthouse(lighthouse: Lighthouse, true_time: Tick) -> Island {
  Island {
    keeper: none,
    forecast: clocks.mild,
    clocks: [Timepiece(:maser, true_time)],
    claimed: lighthouse_claim,
    harbor: new_harbor(lighthouse.distance),
  }
}

// Whether it has one clock of each of its kinds, and no night has taught them anything.
pub spec fn Island.is_new(self) -> Bool {
  @kinds_differ()
    and every clock in @clocks { clock.learned_bias is none and clock.holdover is none }
}

pub spec fn Island.kinds_differ(self) -> Bool {
  every j in 0..@clocks.size {
    every i in 0..j { @clocks[i].kind != @clocks[j].kind }
  }
}

// Whether each holdover has the true time `sunset` in it, unless its clock is spoiled.
pub spec fn Island.holdovers_hold(self, sunset: Int) -> Bool {
  opaque

  every clock in @clocks {
    if clock.secret_fault() == 0 and clock.holdover is some(range) {
      range.earliest <= sunset <= range.latest
    }
  }
}

pub fn Island.is_lighthouse(self) -> Bool { @keeper is none }

pub fn Island.clock(self, kind: Kind) -> Timepiece {
  @clocks.first_where(clock => clock.kind == kind) else fail NoSuchClock {}
}

pub fn Island.adjust(edit self, kind: Kind, correction: Correction?, trim: Trim?) {
  edit clock = @clocks.first_where(one => one.kind == kind) else fail NoSuchClock {}
  clock.adjust(correction else clock.correction, trim else clock.trim)
}

// Whether it's `was` with its clock number `at` stepped, and nothing else changed.
pub spec fn Island.is_step_of(self, was: Island, at: Int) -> Bool {
  self == (Island { ..was, clocks: @clocks })
    and @clocks.size == was.clocks.size
    and every i in 0..@clocks.size {
      if i == at { @clocks[i].is_step_of(was.clocks[i]) } else { @clocks[i] == was.clocks[i] }
    }
}

pub fn Island.step(edit self, kind: Kind) {
  claim if (old @clocks).find_where(one => one.kind == kind) is some(at) {
    named = (old @clocks)[at]
    is_near = named.face + named.correction <= (named.holdover?.latest else named.face) + 5_400
    succeeds == (named.correction > 0 and is_near and not named.was_stepped_today)
      and if succeeds { @is_step_of(old self, at) }
  } else {
    fails
  }

  claim if fails { identical(self, old self) }

  // No neighbor is misled by it.
  claim if (old self).answer() returns before and @answer() returns after { after == before }

  edit clock = @clocks.first_where(one => one.kind == kind) else fail NoSuchClock {}
  clock.step()
}

pub fn Island.make_claim(edit self, claimed: Claim) {
  _ = @clock(claimed.clock)
  @claimed = claimed
}

fn Island.claimed_clock(self) -> Timepiece {
  claim result.kind == @claimed.clock and @clocks.has(result)

  @clock(@claimed.clock) catch _ { panic("a claim is about one of the island's clocks") }
}

// What it tells others the time is. Like a real time server, it counts a correction that it's still
// feeding in.
fn Island.answer(self) -> Range {
  claim any clock in @clocks {
    clock.kind == @claimed.clock
      and result.earliest == clock.face + clock.correction - @claimed.margin
      and result.latest == clock.face + clock.correction + @claimed.margin
  }

  ranges.around(@claimed_clock().corrected_face(), @claimed.margin)
}

// Spends one of the day's `allowance` on a reading from `other`, whose name is `name`.
pub fn Island.ask(edit self, name: Str, other: Island, allowance: Int) -> Reading {
  claim fails == ((old @readings).size >= allowance)
  claim if succeeds { @readings == old @readings + [result] } else { @readings == old @readings }

  // The delays add all of the round trip to the range, and never turn a right answer wrong.
  claim if succeeds {
    result.range.latest - result.range.earliest == 2 * other.claimed.margin + result.round_trip
  }

  claim if succeeds {
    result.range.earliest <= other.answer().earliest
      and other.answer().latest <= result.range.latest
  }

  // A reading says nothing more about the other island than its answer and the delays do.
  claim if succeeds {
    last links.draw_trip returned trip and result == links.reading(name, other.answer(), trip)
  }

  if @readings.size >= allowance { fail AllowanceSpent {} }
  reading = links.reading(name, other.answer(), links.draw_trip(@harbor, other.harbor))
  @readings.push(reading)
  reading
}

// From sunset, when readings arrive, to nightfall, when claims are scored.
pub const evening = ticks_per_day / 8

// A night's length is secret to within `night_spread`, so that only a clock can carry the time
// through it.
pub const usual_night = ticks_per_day - evening
pub const night_spread = ticks_per_day / 48

// How a clock did. `error` is how far it was ahead at nightfall, and `rate` is how it ran that
// evening.
pub data ClockOutcome { kind: Kind, error: Int, rate: Int, fault: Fault }

// How an island did on one night. `range` is what its claim came to.
pub data Outcome {
  true_time: Tick,
  claimed: Claim,
  range: Range,
  points: Int,
  clocks: List<ClockOutcome>,
}

// Whether this is how `clock`, as it was at sunset, did by nightfall. A fault that begins tonight
// has no part in it.
spec fn ClockOutcome.is_of(self, clock: Timepiece, forecast: Int, nightfall: Int) -> Bool {
  fed_in = max(-5_400, min(clock.correction, 5_400))
  @kind == clock.kind
    and @fault == clock.secret_fault()
    and by_hand.least_rate(clock, forecast) <= @rate - @fault <= by_hand.most_rate(clock, forecast)
    and nightfall + @error == clock.face + 10_800_000 + @rate / 8 + fed_in
}

// Whether this scores the claim that `island` made by sunset, against the true time `nightfall`.
pub spec fn Outcome.is_of(self, island: Island, nightfall: Int) -> Bool {
  @true_time == nightfall
    and @claimed == island.claimed
    and @points == ranges.points(@range, @true_time)
    and @clocks.size == island.clocks.size
    and (every at in 0..@clocks.size {
      @clocks[at].is_of(island.clocks[at], island.forecast, nightfall)
    })
    and any clock in @clocks {
      clock.kind == @claimed.clock
        and @range.earliest == nightfall + clock.error - @claimed.margin
        and @range.latest == nightfall + clock.error + @claimed.margin
    }
}

// Whether it has the same keeper, claim and clocks as `earlier`, and none of those has gone back.
pub spec fn Island.follows(self, earlier: Island) -> Bool {
  @keeper == earlier.keeper
    and @claimed == earlier.claimed
    and @clocks.size == earlier.clocks.size
    and every at in 0..@clocks.size {
      @clocks[at].kind == earlier.clocks[at].kind and @clocks[at].face >= earlier.clocks[at].face
    }
}

// Whether its forecast and its clocks are as they were `earlier`, but for corrections, trims and
// each clock's one step of the day.
pub spec fn Island.stands_since(self, earlier: Island) -> Bool {
  @forecast == earlier.forecast
    and @clocks.size == earlier.clocks.size
    and every at in 0..@clocks.size {
      (now, was) = (@clocks[at], earlier.clocks[at])
      took_step = now.was_stepped_today and not was.was_stepped_today
      (now.kind, now.age, now.learned_bias, now.holdover, now.secret_fault())
          == (was.kind, was.age, was.learned_bias, was.holdover, was.secret_fault())
        and (took_step or (now.face, now.was_stepped_today) == (was.face, was.was_stepped_today))
    }
}

// Whether all that a night has taught its clocks follows from how they looked before and after it,
// and from its report.
spec fn Island.learned_openly(self, was: Island, outcome: Outcome) -> Bool {
  opaque

  @clocks.size == was.clocks.size == outcome.clocks.size and every at in 0..@clocks.size {
    (now, earlier, report) = (@clocks[at], was.clocks[at], outcome.clocks[at])
    by_hand.has_learned(now, earlier, report, was.forecast)
      and now.trim == earlier.trim
      and by_hand.has_held_over(now, report.error, by_hand.correction_left(earlier), @forecast)
  }
}

// Whether a night that fell at `nightfall` turned `was` into `now`, and gave it this outcome.
pub spec fn had_night(was: Island, now: Island?, outcome: Outcome?, nightfall: Int) -> Bool {
  now is some(island)
    and outcome is some(scored)
    and scored.is_of(was, nightfall)
    and island.follows(was)
    and (was.keeper is none or island.learned_openly(was, scored))
    and island.score == was.score + scored.points
    and island.readings.is_empty()
}

// Whether `now` is what the evening in this report has made of the clock `was`.
spec fn is_at_nightfall(
  now: Timepiece,
  was: Timepiece,
  report: ClockOutcome,
  forecast: Int,
  nightfall: Int,
) -> Bool {
  now.face == nightfall + report.error
    and now.correction == by_hand.correction_left(was)
    and now.trim == was.trim
    and by_hand.has_learned(now, was, report, forecast)
}

// Runs the clocks until nightfall, which is at `true_time`, and scores the claim.
pub fn Island.pass_evening(edit self, true_time: Tick) -> Outcome {
  claim result.true_time == true_time and result.claimed == old @claimed
  claim result.range.earliest == @claimed_clock().face - result.claimed.margin
  claim result.range.latest == @claimed_clock().face + result.claimed.margin
  claim result.points == ranges.points(result.range, true_time)
  claim @score == old @score + result.points
  claim result.is_of(old self, true_time) and @follows(old self)
  claim every at in 0..@clocks.size {
    is_at_nightfall(@clocks[at], (old @clocks)[at], result.clocks[at], @forecast, true_time)
  }

  temperature = @forecast + jitter(forecast_error)
  var ran = List<ClockOutcome>()
  for at, edit clock in @clocks {
    invariant ran.size == at and @follows(old self)
    invariant every i in 0..at {
      ran[i].is_of((old @clocks)[i], @forecast, true_time)
        and is_at_nightfall(@clocks[i], (old @clocks)[i], ran[i], @forecast, true_time)
    }

    rate = clock.run(evening, temperature)
    clock.learn_bias(rate, @forecast)
    ran.push(ClockOutcome {
      kind: clock.kind,
      error: clock.face - true_time,
      rate,
      fault: clock.secret_fault(),
    })
  }

  range = ranges.around(@claimed_clock().face, @claimed.margin)
  points = ranges.points(range, true_time)
  @score += points
  Outcome { true_time, claimed: @claimed, range, points, clocks: ran }
}

// Runs the clocks from `nightfall` to the next sunset, `length` ticks later, and begins a new day.
// `spoiled` is a clock that has a fault until the next nightfall, if any does.
pub fn Island.pass_night(edit self, nightfall: Tick, length: Span, spoiled: (Kind, Fault)?) {
  claim @readings.is_empty() and @score == old @score and @claimed == old @claimed
  claim @follows(old self)
  claim if 73_800_000 <= length <= 77_400_000 { @holdovers_hold(nightfall + length) }
  claim @keeper is none or every at in 0..@clocks.size {
    (now, was) = (@clocks[at], (old @clocks)[at])
    now.learned_bias == was.learned_bias
      and now.trim == was.trim
      and by_hand.has_held_over(now, was.face - nightfall, was.correction, @forecast)
  }

  @readings.clear()
  @forecast = (@forecast + jitter(4)).clamp(coldest, hottest)
  temperature = @forecast + jitter(forecast_error)
  is_lighthouse = @is_lighthouse()
  for edit clock in @clocks {
    if is_lighthouse { clock.adjust(nightfall - clock.face, 0) }
    clock.grow_older(if spoiled is some((kind, fault)) and kind == clock.kind { fault } else { 0 })
    (error, fed_in) = (clock.face - nightfall, clock.correction_due(length))
    _ = clock.run(length, temperature)
    clock.keep_holdover(holdover(clock, error, fed_in, @forecast))
  }
}

// The true time at sunset, by a clock that was `error` ahead at nightfall and has just run through
// the night. Its keeper isn't told the night's length or temperature, so this mustn't use them.
fn holdover(clock: Timepiece, error: Int, fed_in: Int, forecast: Forecast) -> Range {
  rate = clock.rate_bounds(forecast)
  (shortest, longest) = (usual_night - night_spread, usual_night + night_spread)
  but_for_drift = clock.face - error - fed_in
  Range {
    earliest: but_for_drift - max(drift(rate.most, shortest), drift(rate.most, longest)),
    latest: but_for_drift - min(drift(rate.least, shortest), drift(rate.least, longest)),
  }
}

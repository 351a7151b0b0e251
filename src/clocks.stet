// The imaginary clocks: how they drift, and how a correction is applied.
//
// A rate is the number of ticks that a clock gains in a day, and is negative if it loses them.
import json { Json }
import server/store
import ./by_hand
import ./island_time { evening, longest_night, shortest_night }
import ./ranges { Bounds, Range, Span, Tick, ticks_per_day }

// `per_degree` is added to the rate for each degree above `mild`, and `per_day` for each day of
// age. The rest are bounds, either way, on what's left to chance: the `bias` that a clock is made
// with, the `wander` that's drawn afresh each time it runs, and how well it's first set.
pub table Kind | per_degree: Int | per_day: Int | bias: Int | wander: Int | set_within: Int {
  pendulum     | -80             | 2            | 2_000     | 40          | 3_000
  quartz       | -20             | 8            | 800       | 240         | 3_000
  chronometer  | 10              | 60           | 1_500     | 200         | 3_000
  maser        | 0               | 0            | 0         | 8           | 0
}

pub Kind is Json

pub const mild = 20

// The real temperature is within this many degrees of a forecast.
pub const forecast_error = 3

// How far wander and a wrong forecast can move a rate, either way.
fn Kind.slack(self) -> Int { @wander + forecast_error * @per_degree.abs() }

// A correction is fed in at one tick in this many, which is the 500 ppm of a real kernel.
const slew_period = 2_000

pub type Temperature = Int where 0 <= it <= 40
pub type Correction = Int where -ticks_per_day <= it <= ticks_per_day
pub type Trim = Int where -43_200 <= it <= 43_200
pub type Fault = Int where -5_000 <= it <= 5_000
type Flaw = Int where -2_000 <= it <= 2_000
type Age = Int where 0 <= it <= 1_000

// The private fields are what the clock's keeper has to work out.
pub type Timepiece {
  pub readonly kind: Kind,
  pub readonly face: Tick,                  // the time that it shows
  pub readonly age: Age = 0,                // in days
  pub readonly correction: Correction = 0,  // the ticks that are still to be fed in
  pub readonly trim: Trim = 0,              // what its keeper adds to its rate
  bias: Flaw,
  fault: Fault = 0,  // what the host adds to its rate

  // The biases that fit each night's report so far, or none if it has learned from no night.
  pub readonly learned_bias: Bounds? = none,

  // What it alone says of the true time at today's sunset. It's worked out as the night ends, since
  // the day's adjustments replace the trim and the correction that it needs.
  pub readonly holdover: Range? = none,

  pub readonly was_stepped_today: Bool = false,
}
  claim every method { @face >= old @face }

  // What its keeper knows of its bias is true.
  claim -@kind.bias <= @bias <= @kind.bias
  claim if @learned_bias is some(learned) { learned.least <= @bias <= learned.most }

pub Timepiece is store.Row

// Returns a number from -bound to bound.
pub fn jitter(bound: Int) -> Int {
  require bound >= 0
  claim -bound <= result <= bound

  Random.below(2 * bound + 1) - bound
}

pub fn Timepiece.new(kind: Kind, true_time: Tick) -> Timepiece {
  Timepiece { kind, face: true_time + jitter(kind.set_within), bias: jitter(kind.bias) }
}

// What it would show if its correction were all in.
pub fn Timepiece.corrected_face(self) -> Tick { @face + @correction }

// Replaces what's left of any earlier correction. It doesn't move the face.
pub fn Timepiece.adjust(edit self, correction: Correction, trim: Trim) {
  claim @face == old @face and @correction == correction and @trim == trim

  @correction = correction
  @trim = trim
}

// Gives it the correction that cancels its whole error at `true_time`, and no trim. The face
// doesn't jump, so the clock is only right once that has been fed in.
pub fn Timepiece.set_right(edit self, true_time: Tick) { @adjust(true_time - @face, 0) }

pub type CannotStep = already_stepped | no_correction | backward | past_holdover | no_holdover

// A step can't be taken back, so it may overshoot by no more than an evening's correction can undo.
const max_overshoot = evening / slew_period

// Whether it's `was` with all of its correction put in: it's set to the same time, it has used its
// step, and nothing else has changed.
pub spec fn Timepiece.is_step_of(self, was: Timepiece) -> Bool {
  @face + @correction == was.face + was.correction
    and self == (Timepiece { ..was, face: @face, correction: 0, was_stepped_today: true })
}

// Puts in what's left of its correction at once. One that would set the face back can only be fed
// in, since no correction may make a clock run backward.
pub fn Timepiece.step(edit self) {
  if @was_stepped_today { fail CannotStep.already_stepped }
  if @correction == 0 { fail CannotStep.no_correction }
  if @correction < 0 { fail CannotStep.backward }
  match @holdover {
    some(own) => if @corrected_face() > own.latest + max_overshoot { fail CannotStep.past_holdover }
    none => if @correction > max_overshoot { fail CannotStep.no_holdover }
  }

  @face += @correction
  @correction = 0
  @was_stepped_today = true
}

// Begins a new day of the clock's life, in which it has this fault. Any earlier one ends.
pub fn Timepiece.grow_older(edit self, fault: Fault) {
  @age += 1
  @fault = fault
  @was_stepped_today = false
}

// This is a secret until the night is scored, so package.stet limits who may ask.
pub fn Timepiece.secret_fault(self) -> Fault { @fault }

// Whether the weather and its wander could give it this rate, under this forecast.
pub spec fn Timepiece.may_run_at(self, rate: Int, forecast: Int) -> Bool {
  by_chance = rate - @bias - @fault - by_hand.known_part(self, forecast)
  -by_hand.slack(@kind) <= by_chance <= by_hand.slack(@kind)
}

// Lets `elapsed` true ticks pass, and returns the rate that it ran at, apart from its correction.
pub fn Timepiece.run(edit self, elapsed: Span, temperature: Temperature) -> Int {
  // Whatever the correction, trim and fault, it keeps within 1% of the true pace.
  claim 99 * elapsed <= 100 * (@face - old @face) <= 101 * elapsed

  // What's fed in is taken off the correction, which never overshoots.
  claim @face + @correction
    == old @face + old @correction + elapsed + result * elapsed / ticks_per_day
  claim min(old @correction, 0) <= @correction <= max(old @correction, 0)

  // Its rate is within the slack of any forecast that was good enough.
  claim every forecast: Int {
    if forecast - 3 <= temperature <= forecast + 3 { @may_run_at(result, forecast) }
  }

  rate = @steady_rate(temperature) + jitter(@kind.wander)
  fed_in = @correction_due(elapsed)
  @face += elapsed + drift(rate, elapsed) + fed_in
  @correction -= fed_in
  rate
}

// The ticks that a clock gains at this rate, without the fraction.
pub fn drift(rate: Int, elapsed: Span) -> Int { rate * elapsed / ticks_per_day }

// The part of its correction that will be in once `elapsed` true ticks have passed.
pub fn Timepiece.correction_due(self, elapsed: Span) -> Int {
  most = elapsed / slew_period
  Int(@correction).clamp(-most, most)
}

fn Timepiece.steady_rate(self, temperature: Temperature) -> Int {
  claim -120_000 <= result <= 120_000

  @bias + @known_part(temperature) + @fault
}

// The part of its rate that its keeper can work out from the guide.
fn Timepiece.known_part(self, temperature: Temperature) -> Int {
  @kind.per_degree * (temperature - mild) + @kind.per_day * @age + @trim
}

// What its keeper knows of its bias.
pub fn Timepiece.bias_bounds(self) -> Bounds {
  @learned_bias else Bounds { least: -@kind.bias, most: @kind.bias }
}

// Keeps just the biases that fit the `rate` that it ran at this evening. The night's report gives
// both that and its fault.
pub fn Timepiece.learn_bias(edit self, rate: Int, forecast: Temperature) {
  proved require @may_run_at(rate, forecast)

  (was, slack) = (@bias_bounds(), @kind.slack())
  unexplained = rate - @known_part(forecast) - @fault
  @learned_bias = Bounds {
    least: max(was.least, unexplained - slack),
    most: min(was.most, unexplained + slack),
  }
}

// The rates that it may run at under this forecast, unless it's spoiled.
pub fn Timepiece.rate_bounds(self, forecast: Temperature) -> Bounds {
  (bias, known, slack) = (@bias_bounds(), @known_part(forecast), @kind.slack())
  Bounds { least: bias.least + known - slack, most: bias.most + known + slack }
}

// Runs it through a night of `length` ticks that began at the true time `nightfall`, and works out
// its holdover. `forecast` is the new day's.
pub fn Timepiece.run_overnight(
  edit self,
  nightfall: Tick,
  length: Span,
  temperature: Temperature,
  forecast: Temperature,
) {
  (error, fed_in) = (@face - nightfall, @correction_due(length))
  _ = @run(length, temperature)
  @holdover = @sunset_by_itself(error, fed_in, forecast)
}

// The true time at sunset, by a clock that was `error` ahead at nightfall and has just run through
// the night. Its keeper isn't told the night's length or temperature, so this mustn't use them.
fn Timepiece.sunset_by_itself(self, error: Int, fed_in: Int, forecast: Temperature) -> Range {
  rate = @rate_bounds(forecast)
  most_drift = max(drift(rate.most, shortest_night), drift(rate.most, longest_night))
  least_drift = min(drift(rate.least, shortest_night), drift(rate.least, longest_night))
  but_for_drift = @face - error - fed_in
  Range { earliest: but_for_drift - most_drift, latest: but_for_drift - least_drift }
}

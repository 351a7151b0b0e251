// These play whole games with no server, and can see the true time.
import ./access { Seat }
import ./agreement
import ./budget { ClockBudget }
import ./islands { Claim }
import ./ranges { Range }

// A game with one player, whose island is "skye".
type Sea { game: Game, islands: Map<Text, Island> }

fn Sea.new(nights: NightCount) -> Sea {
  game = Game("hana", "invitation", Settings { title: "a", nights }, Moment.epoch())
  var all = Map.of(Lighthouse.all, one => (Text(one.name), game.new_lighthouse(one)))
  all["skye"] = game.new_island("ann")
  Sea { game, islands: all }
}

fn Sea.skye(self) -> edit Island { @islands.get("skye") else panic("there's no player") }

fn Sea.end_day(edit self) -> Outcome {
  @game.end_day(edit @islands, Moment.epoch()).get("skye") else panic("the player wasn't scored")
}

fn Sea.ask_lighthouses(edit self) -> List<Range> {
  var heard = List<Range>()
  for lighthouse in Lighthouse.all {
    other = copy (@islands.get(lighthouse.name) else panic("there's no lighthouse"))
    heard.push(@skye().ask(lighthouse.name, other, 3).range)
  }

  heard
}

test "a lighthouse's reading holds the true time, all through the longest game" {
  var sea = Sea(max_nights)
  while not sea.game.is_over() {
    expect sea.ask_lighthouses().all(range => range.holds(sea.game.true_time))
    _ = sea.end_day()
  }

  expect sea.game.nights_scored == 365 and sea.game.day() is none
}

test "a newcomer's first claim is honest, and left alone it stops being so" {
  var sea = Sea(max_nights)
  expect sea.end_day().points == 10
  while not sea.game.is_over() { _ = sea.end_day() }
  expect sea.skye().score < 0
}

test "a night is scored against the true time three hours after sunset" {
  var sea = Sea(1)
  sunset = sea.game.true_time
  outcome = sea.end_day()
  expect outcome.true_time == sunset + 10_800_000
  expect outcome.range == ranges.around(outcome.true_time + outcome.clocks[1].error, 5_000)
}

// Whether the numbers differ by at least this much.
fn is_spread(numbers: [Int], by_at_least: Int) -> Bool {
  numbers.any(high => numbers.any(low => high - low >= by_at_least))
}

test "the true time can't be told from the rules, a new clock or last night's report" {
  var first_sunsets = List<Int>(), errors = List<Int>(), night_lengths = List<Int>()
  kind = each(Kind.pendulum, :quartz, :chronometer)
  for _ in 0..40 {
    var sea = Sea(2)
    first_sunsets.push(sea.game.true_time)
    errors.push(sea.skye().clock(kind).face - sea.game.true_time)
    nightfall = sea.end_day().true_time
    night_lengths.push(sea.game.true_time - nightfall)
  }

  expect is_spread(first_sunsets, ticks_per_day / 2)
  expect is_spread(errors, 3_000) and errors.all(error => error.abs() <= 3_000)
  expect is_spread(night_lengths, 1_800_000)
}

// Sets the quartz clock by the lighthouses each day, and returns the score after 30 nights.
fn score_with(margin: ranges.Span, trims: Bool) -> Int {
  var sea = Sea(30), trim = 0
  sea.skye().make_claim(Claim { clock: :quartz, margin })
  while not sea.game.is_over() {
    found = agreement.find(sea.ask_lighthouses()) else panic("nobody answered")
    correction = found.best.middle() - sea.skye().clock(:quartz).face
    sea.skye().adjust(:quartz, correction, trim)
    rate = sea.end_day().clocks[1].rate
    if trims { trim -= rate / 2 }
  }

  sea.skye().score
}

test "care beats caution, and caution beats boasting" {
  var careful = 0, cautious = 0, boastful = 0
  for _ in 0..20 {
    careful += score_with(90, trims: true)
    cautious += score_with(300, trims: false)
    boastful += score_with(5, trims: true)
  }

  expect careful > cautious > 0 > boastful
}

fn Sea.budget(self) -> List<ClockBudget> {
  budget.describe("g", Seat { game: @game, name: "skye", island: @skye() }).clocks
}

// Claims by the clock with the least safe margin.
fn Sea.claim_safely(edit self) {
  safest = @budget()
      .filter_map(clock => clock.safe_margin.map(margin => Claim { clock: clock.kind, margin }))
      .min_by(one => one.margin)
    else panic("no clock has a safe margin")
  @skye().make_claim(safest)
}

// Takes each clock's trim, and then takes the middle of its error off its correction.
fn Sea.follow_budget(edit self) {
  for clock in @budget() { @skye().adjust(clock.kind, none, clock.suggested_trim) }
  for clock in @budget() {
    error = clock.error else continue
    @skye().adjust(clock.kind, @skye().clock(clock.kind).correction - error.middle(), none)
  }

  @claim_safely()
}

test "a player who follows the budget never misses, and beats the flat margin of 300" {
  var sea = Sea(max_nights)
  while not sea.game.is_over() {
    _ = sea.ask_lighthouses()
    sea.follow_budget()
    expect sea.end_day().points > 0
  }

  expect sea.skye().score > 250 * max_nights
}

test "a safe margin hits with no readings, however wildly the clocks are adjusted" {
  var sea = Sea(max_nights)
  _ = sea.end_day()
  while not sea.game.is_over() {
    for clock in sea.budget() {
      sea.skye().adjust(clock.kind, jitter(60_000), jitter(43_200))
    }

    shown = sea.budget()
    sea.claim_safely()
    outcome = sea.end_day()
    expect outcome.points > 0
    for at, clock in outcome.clocks {
      expect shown[at].safe_margin is some(margin) and clock.error.abs() <= margin
    }
  }
}

test "a safe margin that's claimed after a step hits, however wild the step" {
  var sea = Sea(max_nights), steps = 0
  _ = sea.end_day()
  while not sea.game.is_over() {
    for clock in sea.budget() {
      holdover = clock.holdover else panic("a night has fallen")
      room = holdover.latest + 5_400 - sea.skye().clock(clock.kind).face
      if room > 0 {
        sea.skye().adjust(clock.kind, min(1 + Random.below(60_000), room), none)
        sea.skye().step(clock.kind)
        steps += 1
      }

      // A clock that's too far ahead to step is drawn back.
      sea.skye().adjust(clock.kind, min(room, 0) + jitter(60_000), jitter(43_200))
    }

    if sea.game.nights_scored % 2 == 0 { _ = sea.ask_lighthouses() }
    expect sea.budget().all(clock => not clock.is_suspect)
    sea.claim_safely()
    expect sea.end_day().points > 0
  }

  expect steps > max_nights
}

type NightsAway = Int where 0 <= it <= 30

// An evening and the shortest night feed in 42,300 ticks.
test "no step puts a clock further ahead of the true time than a day's correction can undo" (
  away: NightsAway,
  rate: Fault,
  trim: clocks.Trim,
  correction: clocks.Correction,
) {
  var sea = Sea(max_nights)
  kind = each(Kind.pendulum, :quartz, :chronometer)
  sea.skye().adjust(kind, none, trim)
  for _ in 0..away {
    sea.game.order_spoil(Spoil { island: "skye", clock: kind, rate })
    _ = sea.end_day()
  }

  sea.skye().adjust(kind, correction, none)
  sea.skye().step(kind) catch clocks.CannotStep(_) { return }
  expect sea.skye().clock(kind).face - sea.game.true_time <= 42_300
}

test "a large spoil makes just its clock suspect, for just that day" {
  var sea = Sea(4)
  _ = sea.end_day()
  sea.game.order_spoil(Spoil { island: "skye", clock: :quartz, rate: each(-5_000, 5_000) })
  for suspects in [[false, true, false], [false, false, false]] {
    _ = sea.end_day()
    _ = sea.ask_lighthouses()
    expect sea.budget().map(clock => clock.is_suspect) == suspects
  }
}

test "the wildest corrections never stop a clock, or overflow it" {
  sign = each(-1, 1)
  var sea = Sea(max_nights)
  while not sea.game.is_over() {
    earlier = copy sea.skye().clocks
    for clock in earlier {
      sea.skye().adjust(clock.kind, sign * ticks_per_day, sign * 43_200)
    }

    _ = sea.end_day()
    for at, clock in sea.skye().clocks { expect clock.face > earlier[at].face }
  }
}

test "days keep to their schedule, unless one ends early or very late" {
  due = Moment.epoch() + 24h
  expect next_end(due, due + each(0s, 2s, 144m), 24h) == due + 24h
  expect next_end(due, due - 5h, 24h) == due + 19h
  expect next_end(due, due + 100h, 24h) == due + 124h
}

test "a spoiled lighthouse lies for one day, and is outvoted" {
  var sea = Sea(3)
  sea.game.order_spoil(Spoil { island: "gannet", clock: :maser, rate: each(-5_000, 5_000) })
  expect sea.ask_lighthouses().all(range => range.holds(sea.game.true_time))
  _ = sea.end_day()

  heard = sea.ask_lighthouses()
  expect heard.map(range => range.holds(sea.game.true_time)) == [false, true, true]
  expect agreement.find(heard)?.best.holds(sea.game.true_time) == true
  _ = sea.end_day()
  expect sea.ask_lighthouses().all(range => range.holds(sea.game.true_time))
}

// A spoil lasts for a day, so a short run reaches every way in which two can meet.
type Spoils = List<(Lighthouse, Fault)> where it.size <= 16

test "whatever the host spoils, a majority of the lighthouses hold the true time" (spoils: Spoils) {
  var sea = Sea(max_nights)
  for (lighthouse, rate) in spoils {
    sea.game.order_spoil(Spoil { island: lighthouse.name, clock: :maser, rate })
    _ = sea.end_day()
    expect agreement.find(sea.ask_lighthouses())?.majority?.holds(sea.game.true_time) == true
  }
}

// An island: its clocks, its weather, its claim and today's readings. A player keeps it, unless
// it's a lighthouse. This file has what's done with it by day.
part islands/night, islands/specs

import json { Json }
import server/store
import ./by_hand
import ./clocks { Correction, Fault, Kind, Timepiece, Trim, forecast_error, jitter }
import ./island_time { evening }
import ./links { Distance, Harbor, Reading }
import ./ranges { Range, Span, Tick }

const name_chars = ascii_set_where(c => c is 'a'..='z' | '0'..='9' | '-')

// These are few enough that no name can be mistaken for another.
pub type Name = Text
  where 1 <= it.size <= 40 and it.bytes.all(c => name_chars.has(c)),
    "must be 1 to 40 lower-case letters, digits or hyphens"

// A distance is what an island adds to the quickest round trip over any of its links, in ticks.
pub table Lighthouse | distance: Int {
  gannet             | 50
  petrel             | 90
  albatross          | 150
}

// All players are equally far from everything, so that none has a better seat.
const player_distance = 10

type Forecast = Int where coldest <= it <= hottest
const coldest = 5
const hottest = 35

// "When night falls, the true time will be within `margin` ticks of what this clock shows."
pub data Claim { clock: Kind, margin: Span }
pub Claim is Json

// Both of these are honest, for a clock that has just been set and isn't spoiled.
const first_claim = Claim { clock: :quartz, margin: 5_000 }
const lighthouse_claim = Claim { clock: :maser, margin: 10 }

pub data NoSuchClock {}
pub data AllowanceSpent {}

pub type Island {
  pub readonly keeper: Text?,  // a member's id, or none for a lighthouse
  pub readonly forecast: Forecast,
  pub readonly clocks: List<Timepiece>,
  pub readonly claimed: Claim,
  pub readonly readings: List<Reading> = [],
  pub readonly score: Int = 0,
  harbor: Harbor,
}

pub Island is store.Row

fn new_harbor(distance: Distance) -> Harbor {
  Harbor { distance, current: Random.below(links.current_count) }
}

pub fn Island.for_player(keeper: Str, true_time: Tick) -> Island {
  claim result.is_new()

  kinds: List<Kind> = [:pendulum, :quartz, :chronometer]
  Island {
    keeper,
    forecast: clocks.mild + jitter(8),
    clocks: kinds.map(kind => Timepiece(kind, true_time)),
    claimed: first_claim,
    harbor: new_harbor(player_distance),
  }
}

pub fn Island.for_lighthouse(lighthouse: Lighthouse, true_time: Tick) -> Island {
  Island {
    keeper: none,
    forecast: clocks.mild,
    clocks: [Timepiece(:maser, true_time)],
    claimed: lighthouse_claim,
    harbor: new_harbor(lighthouse.distance),
  }
}

pub fn Island.is_lighthouse(self) -> Bool { @keeper is none }

pub fn Island.clock(self, kind: Kind) -> Timepiece {
  @clocks.first_where(clock => clock.kind == kind) else fail NoSuchClock {}
}

pub fn Island.adjust(edit self, kind: Kind, correction: Correction?, trim: Trim?) {
  edit clock = @clocks.first_where(one => one.kind == kind) else fail NoSuchClock {}
  clock.adjust(correction else clock.correction, trim else clock.trim)
}

pub fn Island.step(edit self, kind: Kind) {
  claim if (old @clocks).find_where(one => one.kind == kind) is some(at) {
    named = (old @clocks)[at]
    is_near = named.face + named.correction <= (named.holdover?.latest else named.face) + 5_400
    succeeds == (named.correction > 0 and is_near and not named.was_stepped_today)
      and if succeeds { @is_step_of(old self, at) }
  } else {
    fails
  }

  claim if fails { identical(self, old self) }

  // No neighbor is misled by it.
  claim if (old self).answer() returns before and @answer() returns after { after == before }

  edit clock = @clocks.first_where(one => one.kind == kind) else fail NoSuchClock {}
  clock.step()
}

pub fn Island.make_claim(edit self, claimed: Claim) {
  _ = @clock(claimed.clock)
  @claimed = claimed
}

fn Island.claimed_clock(self) -> Timepiece {
  claim result.kind == @claimed.clock and @clocks.has(result)

  @clock(@claimed.clock) catch _ { panic("a claim is about one of the island's clocks") }
}

// What it tells others the time is. Like a real time server, it counts a correction that it's still
// feeding in.
fn Island.answer(self) -> Range {
  claim any clock in @clocks {
    clock.kind == @claimed.clock
      and result.earliest == clock.face + clock.correction - @claimed.margin
      and result.latest == clock.face + clock.correction + @claimed.margin
  }

  ranges.around(@claimed_clock().corrected_face(), @claimed.margin)
}

// Spends one of the day's `allowance` on a reading from `other`, whose name is `name`.
pub fn Island.ask(edit self, name: Str, other: Island, allowance: Int) -> Reading {
  claim fails == ((old @readings).size >= allowance)
  claim if succeeds { @readings == old @readings + [result] } else { @readings == old @readings }

  // The delays add all of the round trip to the range, and never turn a right answer wrong.
  claim if succeeds {
    result.range.latest - result.range.earliest == 2 * other.claimed.margin + result.round_trip
  }

  claim if succeeds {
    result.range.earliest <= other.answer().earliest
      and other.answer().latest <= result.range.latest
  }

  // A reading says nothing more about the other island than its answer and the delays do.
  claim if succeeds {
    last links.draw_trip returned trip and result == links.reading(name, other.answer(), trip)
  }

  if @readings.size >= allowance { fail AllowanceSpent {} }
  reading = links.reading(name, other.answer(), links.draw_trip(@harbor, other.harbor))
  @readings.push(reading)
  reading
}

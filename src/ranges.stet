// Ranges of time: how a reply becomes one, and what one scores.
import json { Json }

// A time, in whole ticks. Any JSON reader can hold one exactly.
pub type Tick = Int where -1_000_000_000_000_000 <= it <= 1_000_000_000_000_000

// A length of time that isn't more than a day.
pub type Span = Int where 0 <= it <= ticks_per_day

pub const ticks_per_day = 86_400_000

// Both ends are part of the range.
pub data Range { earliest: Tick, latest: Tick } where earliest <= latest
pub Range is Json

pub fn Range.holds(self, time: Int) -> Bool { @earliest <= time <= @latest }

pub fn Range.width(self) -> Int { @latest - @earliest }

pub fn Range.middle(self) -> Tick { @earliest + @width() / 2 }

// The width of the part that they share, which is negative if there's a gap between them.
pub fn Range.overlap_with(self, other: Range) -> Int {
  min(@latest, other.latest) - max(@earliest, other.earliest)
}

pub fn Range.overlaps(self, other: Range) -> Bool { @overlap_with(other) >= 0 }

pub fn around(middle: Tick, margin: Span) -> Range {
  Range { earliest: middle - margin, latest: middle + margin }
}

// What's known of a number that isn't a time, such as a rate. Both ends are included.
pub data Bounds { least: Int, most: Int } where least <= most
pub Bounds is Json

// It's rounded down.
pub fn Bounds.middle(self) -> Int { (@least + @most).floor_div(2) }

// What a reply says about the time at which it arrives. It may have been written at any point in
// the round trip, since nobody knows how that was split between the way out and the way back.
pub fn on_arrival(said: Range, round_trip: Span) -> Range {
  claim result.earliest == said.earliest and result.latest == said.latest + round_trip

  // A reply that was right when it was written is still right, however long it took to come back.
  claim every written: Int, way_back: Int {
    if said.earliest <= written <= said.latest and 0 <= way_back <= round_trip {
      result.earliest <= written + way_back <= result.latest
    }
  }

  Range { earliest: said.earliest, latest: said.latest + round_trip }
}

const best_points = 1_000
pub const miss_points = -500

// A range of this width earns half of the best score.
const half_points_width = 100

pub fn points(claimed: Range, true_time: Tick) -> Int {
  claim if claimed.earliest <= true_time <= claimed.latest {
    1 <= result <= 1_000
  } else {
    result == -500
  }

  if not claimed.holds(true_time) { return miss_points }
  (best_points * half_points_width).ceil_div(half_points_width + claimed.width())
}

// This holds between players and between nights, since each range has a true time of its own.
pub proof fn a_miss_scores_below_any_hit(miss: Range, missed: Tick, hit: Range, held: Tick) {
  require missed < miss.earliest or miss.latest < missed
  require hit.earliest <= held <= hit.latest
  claim points(miss, missed) < points(hit, held)
}

pub proof fn a_narrower_hit_never_scores_less(narrow: Range, wide: Range, true_time: Tick) {
  require narrow.earliest <= true_time <= narrow.latest, wide.earliest <= true_time <= wide.latest
  require narrow.latest - narrow.earliest <= wide.latest - wide.earliest
  claim points(narrow, true_time) >= points(wide, true_time)
}

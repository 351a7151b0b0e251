// The links between islands, and the readings that come over them.
import json { Json }
import ./ranges { Range, Span }

pub type Distance = Int where 0 <= it <= 1_000

// The current around an island, which is secret. It makes one direction of each link slower than
// the other, by the same share every day.
pub type Current = Int where 0 <= it < current_count
pub const current_count = 71

// One end of a link.
pub data Harbor { distance: Distance, current: Current }

// A player is only told the sum of these.
pub data Trip { way_out: Span, way_back: Span }

// The share of the quickest round trip that's spent on the way out, from 15% to 85%.
fn percent_out(from: Harbor, to: Harbor) -> Int {
  15 + (from.current - to.current + current_count / 2).floor_mod(current_count)
}

// The swell delays each way by up to half of the quickest round trip.
pub fn draw_trip(from: Harbor, to: Harbor) -> Trip {
  quickest = from.distance + to.distance
  out = quickest * percent_out(from, to) / 100
  Trip {
    way_out: out + Random.below(quickest / 2 + 1),
    way_back: quickest - out + Random.below(quickest / 2 + 1),
  }
}

// `said` is the other island's reply, and `range` is what follows from it for the time at sunset.
pub data Reading { from: Text, round_trip: Span, said: Range, range: Range }
pub Reading is Json

// Every reply arrives at sunset, so it was written `way_back` ticks before. `at_sunset` is what the
// other island would say if there were no delay.
pub fn reading(from: Str, at_sunset: Range, trip: Trip) -> Reading {
  claim result.from == from
  claim result.said.earliest == result.range.earliest
  claim result.said.latest + result.round_trip == result.range.latest
  claim result.round_trip == trip.way_out + trip.way_back
  claim result.range.earliest == at_sunset.earliest - trip.way_back
  claim result.range.latest == at_sunset.latest + trip.way_out

  said = Range {
    earliest: at_sunset.earliest - trip.way_back,
    latest: at_sunset.latest - trip.way_back,
  }

  round_trip = trip.way_out + trip.way_back
  Reading { from, round_trip, said, range: ranges.on_arrival(said, round_trip) }
}

// The islands that these readings came from, each named once.
pub spec fn senders(readings: [Reading]) -> [Text] {
  claim every one in readings { result.has(one.from) }
  claim every name in result {
    any one in readings { one.from == name }
  }

  claim every j in 0..result.size {
    every i in 0..j { result[i] != result[j] }
  }

  last = readings.last() else return []
  earlier = senders(readings[..readings.size - 1])
  if earlier.has(last.from) { earlier } else { earlier + [last.from] }
}

// Each island has one vote, however often it was asked, or a liar could outvote the rest. Its
// narrowest reading counts, and the latest of those that tie.
pub fn one_for_each_island(readings: [Reading]) -> List<Reading> {
  claim result.map(vote => vote.from) == senders(readings)
  claim every vote in result { readings.has(vote) }
  claim every vote in result {
    every one in readings {
      if one.from == vote.from { vote.range.width() <= one.range.width() }
    }
  }

  var chosen = Map<Text, Reading>()
  for at, one in readings {
    invariant chosen.entry_list().map(entry => entry.key) == senders(readings[..at])
    invariant every name, vote in chosen { vote.from == name and readings.has(vote) }
    invariant every done in readings[..at] {
      chosen.get(done.from) is some(vote) and vote.range.width() <= done.range.width()
    }

    if chosen.get(one.from) is some(rival) and rival.range.width() < one.range.width() { continue }
    chosen[one.from] = one
  }

  chosen.values()
}

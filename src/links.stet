// The links between islands, and the readings that come over them.
import json { Json }
import ./ranges { Range, Span }

pub type Distance = Int where 0 <= it <= 1_000

// The current around an island, which is secret. It makes one direction of each link slower than
// the other, by the same share every day.
pub type Current = Int where 0 <= it < current_count
pub const current_count = 71

// One end of a link.
pub data Harbor { distance: Distance, current: Current }

// A player is only told the sum of these.
pub data Trip { way_out: Span, way_back: Span }

// The share of the quickest round trip that's spent on the way out, from 15% to 85%.
fn percent_out(from: Harbor, to: Harbor) -> Int {
  15 + (from.current - to.current + current_count / 2).floor_mod(current_count)
}

// The swell delays each way by up to half of the quickest round trip.
pub fn draw_trip(from: Harbor, to: Harbor) -> Trip {
  quickest = from.distance + to.distance
  out = quickest * percent_out(from, to) / 100
  Trip {
    way_out: out + Random.below(quickest / 2 + 1),
    way_back: quickest - out + Random.below(quickest / 2 + 1),
  }
}

// `said` is the other island's reply, and `range` is what follows from it for the time at sunset.
pub data Reading { from: Text, round_trip: Span, said: Range, range: Range }
pub Reading is Json

// Every reply arrives at sunset, so it was written `way_back` ticks before. `at_sunset` is what the
// other island would say if there were no delay.
pub fn reading(from: Str, at_sunset: Range, trip: Trip) -> Reading {
  claim result.from == from
  claim result.said.earliest == result.range.earliest
  claim result.said.latest + result.round_trip == result.range.latest
  claim result.round_trip == trip.way_out + trip.way_back
  claim result.range.earliest == at_sunset.earliest - trip.way_back
  claim result.range.latest == at_sunset.latest + trip.way_out

  said = Range {
    earliest: at_sunset.earliest - trip.way_back,
    latest: at_sunset.latest - trip.way_back,
  }

  round_trip = trip.way_out + trip.way_back
  Reading { from, round_trip, said, range: ranges.on_arrival(said, round_trip) }
}

// The islands that these readings came from, each named once.
pub spec fn senders(readings: [Reading]) -> [Text] {
  claim every one in readings { result.has(one.from) }
  claim every name in result {
    any one in readings { one.from == name }
  }

  claim every j in 0..result.size {
    every i in 0..j { result[i] != result[j] }
  }

  last = readings.last() else return []
  earlier = senders(readings[..readings.size - 1])
  if earlier.has(last.from) { earlier } else { earlier + [last.from] }
}

// The last of these readings that came from this island.
spec fn latest_from(readings: [Reading], name: Text) -> Reading? {
  claim if result is some(found) {
    found.from == name and readings.has(found)
  } else {
    every one in readings { one.from != name }
  }

  last = try readings.last()
  if last.from == name { last } else { latest_from(readings[..readings.size - 1], name) }
}

// Whether a reading still counts, by the guide's rule.
pub spec fn is_current(readings: [Reading], one: Reading) -> Bool {
  newest = latest_from(readings, one.from) else return false
  width = newest.said.latest - newest.said.earliest
  overlap =
    min(one.range.latest, newest.range.latest) - max(one.range.earliest, newest.range.earliest)
  one == newest or (one.said.latest - one.said.earliest == width and overlap >= width)
}

// An island's answer was `was` for one reading, and `now` for its latest.
pub proof fn only_a_new_answer_retires_a_reading(
  readings: [Reading],
  from: Text,
  was: Range,
  now: Range,
  first_trip: Trip,
  last_trip: Trip,
) {
  claim if reading(from, was, first_trip) returns earlier
      and reading(from, now, last_trip) returns newest
      and latest_from(readings, from) == newest {
    if is_current(readings, earlier) {
      // Any change was small enough to hide in the round trips.
      hidden = earlier.round_trip + newest.round_trip
      now.width() == was.width() and -hidden <= now.earliest - was.earliest <= hidden
    } else {
      now != was
    }
  }
}

// Whether the two could be one and the same answer, since both ranges would hold all of that.
fn Reading.may_repeat(self, other: Reading) -> Bool {
  @said.width() == other.said.width() and @range.overlap_with(other.range) >= @said.width()
}

// The narrowest current reading of the island whose latest is `newest`, and the latest of those
// that tie.
fn narrowest_current(readings: [Reading], newest: Reading) -> Reading {
  proved require latest_from(readings, newest.from) == newest
  claim result.from == newest.from and readings.has(result) and is_current(readings, result)
  claim every one in readings {
    if one.from == newest.from and is_current(readings, one) {
      result.range.width() <= one.range.width()
    }
  }

  var chosen = newest
  for one in reverse readings {
    if one.from == newest.from
        and newest.may_repeat(one)
        and one.range.width() < chosen.range.width() {
      chosen = one
    }
  }

  chosen
}

// Each island has one vote, however often it was asked, or a liar could outvote the rest.
pub fn one_for_each_island(readings: [Reading]) -> List<Reading> {
  claim result.map(vote => vote.from) == senders(readings)
  claim every vote in result { readings.has(vote) and is_current(readings, vote) }
  claim every vote in result {
    every one in readings {
      if one.from == vote.from and is_current(readings, one) {
        vote.range.width() <= one.range.width()
      }
    }
  }

  var latest = Map<Text, Reading>()
  for at, one in readings {
    invariant latest.entry_list().map(entry => entry.key) == senders(readings[..at])
    invariant every name, newest in latest { latest_from(readings[..at], name) == newest }

    latest[one.from] = one
  }

  latest.values().map(newest => narrowest_current(readings, newest))
}

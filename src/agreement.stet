// Finds where most ranges agree. This gives the answers of Marzullo's algorithm, and of the variant
// that NTP uses, by counting the votes for each end of each range.
import ./ranges { Range, Tick }

fn votes(ranges: [Range], time: Int) -> Int {
  claim result == holders(ranges, time)

  ranges.count(range => range.holds(time))
}

pub spec fn holders(ranges: [Range], time: Int) -> Int {
  ranges.count(range => range.earliest <= time <= range.latest)
}

// The largest number of the ranges that hold one and the same tick.
pub fn most_votes(ranges: [Range]) -> Int {
  claim every time: Int { holders(ranges, time) <= result }
  claim result == 0 or any range in ranges { holders(ranges, range.earliest) == result }

  prove every time: Int {
    holders(ranges, time) == 0
      or any range in ranges { holders(ranges, range.earliest) >= holders(ranges, time) }
  } by {
    the_ends_are_enough(ranges, time)
  }

  var most = 0
  for at, range in ranges {
    invariant most >= 0, every done in ranges[..at] { holders(ranges, done.earliest) <= most }

    most = max(most, votes(ranges, range.earliest))
  }

  most
}

// The narrowest range that covers every tick with at least `needed` votes, if there is such a tick.
pub fn held_by(ranges: [Range], needed: Int) -> Range? {
  require needed >= 1
  claim every time: Int {
    if holders(ranges, time) >= needed {
      result is some(found) and found.earliest <= time <= found.latest
    }
  }

  claim if result is some(found) {
    holders(ranges, found.earliest) >= needed and holders(ranges, found.latest) >= needed
  }

  prove every time: Int {
    if holders(ranges, time) >= needed {
      (any range in ranges {
        range.earliest <= time and holders(ranges, range.earliest) >= needed
      })
        and (any range in ranges {
          range.latest >= time and holders(ranges, range.latest) >= needed
        })
    }
  } by {
    the_ends_are_enough(ranges, time)
  }

  var found: Range? = none
  for at, range in ranges {
    invariant every done in ranges[..at] {
      if holders(ranges, done.earliest) >= needed {
        found is some(so_far) and so_far.earliest <= done.earliest
      }
    }

    invariant every done in ranges[..at] {
      if holders(ranges, done.latest) >= needed {
        found is some(so_far) and so_far.latest >= done.latest
      }
    }

    if votes(ranges, range.earliest) >= needed { found = stretched(found, range.earliest) }
    if votes(ranges, range.latest) >= needed { found = stretched(found, range.latest) }
  }

  found
}

fn stretched(so_far: Range?, time: Tick) -> Range {
  range = so_far else return Range { earliest: time, latest: time }
  Range { earliest: min(range.earliest, time), latest: max(range.latest, time) }
}

pub spec fn is_in(places: [Range], time: Int) -> Bool {
  any place in places { place.earliest <= time <= place.latest }
}

// Whether they're in order, with at least a tick between any two.
pub spec fn are_apart(places: [Range]) -> Bool {
  every j in 0..places.size {
    every i in 0..j { places[i].latest + 1 < places[j].earliest }
  }
}

// The first tick after `after` that has at least `needed` votes, given that `after` itself hasn't.
fn next_start(ranges: [Range], needed: Int, after: Int) -> Tick? {
  proved require holders(ranges, after) < needed
  claim if result is some(start) { start > after and holders(ranges, start) >= needed }
  claim every time: Int {
    if time > after and holders(ranges, time) >= needed { result is some(start) and start <= time }
  }

  prove every time: Int {
    if time > after and holders(ranges, time) >= needed {
      any range in ranges {
        after < range.earliest <= time and holders(ranges, range.earliest) >= needed
      }
    }
  } by {
    votes_rise_at_a_start(ranges, needed, after, time)
  }

  ranges
    .map(range => range.earliest)
    .filter(time => time > after and votes(ranges, time) >= needed)
    .min()
}

// The last of the unbroken run of ticks from `start` that have at least `needed` votes.
fn place_end(ranges: [Range], needed: Int, start: Tick) -> Tick {
  proved require holders(ranges, start) >= needed
  claim result >= start and holders(ranges, result + 1) < needed
  claim every time: Int {
    if start <= time <= result { holders(ranges, time) >= needed }
  }

  prove every time: Int {
    if time >= start and holders(ranges, time) < needed {
      any range in ranges {
        start <= range.latest < time and holders(ranges, range.latest + 1) < needed
      }
    }
  } by {
    votes_fall_after_an_end(ranges, needed, start, time)
  }

  ends = ranges
    .map(range => range.latest)
    .filter(time => time >= start and votes(ranges, time + 1) < needed)
  ends.min() else panic("every place ends")
}

// The places that have `needed` votes, earliest first. `first` is where the first of them begins.
fn places_from(ranges: [Range], needed: Int, first: Tick) -> List<Range> {
  proved require holders(ranges, first) >= needed
  claim every time: Int {
    is_in(result, time) == (time >= first and holders(ranges, time) >= needed)
  }

  claim are_apart(result)

  var places = List<Range>(), earliest = first
  loop {
    invariant earliest >= first and holders(ranges, earliest) >= needed
    invariant every time: Int {
      is_in(places, time) == (first <= time < earliest and holders(ranges, time) >= needed)
    }

    latest = place_end(ranges, needed, earliest)
    places.push(Range { earliest, latest })
    earliest = next_start(ranges, needed, latest + 1) else return places
  }
}

// `best` is where the most ranges agree, and `votes` is how many do. If several `places` tie, it
// covers them all. A liar who partly overlaps the others can pull it off the true time.
//
// `majority` covers every tick that more than half of the ranges hold. It's wider, but safe.
pub data Agreement { votes: Int, best: Range, places: List<Range>, majority: Range? }

pub fn find(ranges: [Range]) -> Agreement? {
  claim (result is none) == ranges.is_empty()

  // No tick has more votes than `best` is said to, and it covers just those that have as many.
  claim if result is some(found) {
    holders(ranges, found.best.earliest) == found.votes
      and holders(ranges, found.best.latest) == found.votes
  }

  claim if result is some(found) {
    every time: Int {
      holders(ranges, time) < found.votes
        or (holders(ranges, time) == found.votes
          and found.best.earliest <= time <= found.best.latest)
    }
  }

  // `places` are just the ticks that have those votes.
  claim if result is some(found) {
    are_apart(found.places) and every time: Int {
      is_in(found.places, time) == (holders(ranges, time) == found.votes)
    }
  }

  // A minority can't lead anyone astray, whatever it says.
  claim every true_time: Int {
    if 2 * holders(ranges, true_time) > ranges.size {
      result?.majority is some(safe) and safe.earliest <= true_time <= safe.latest
    }
  }

  // Nor can it make the majority's range any wider than a majority allows.
  claim if result?.majority is some(safe) {
    2 * holders(ranges, safe.earliest) > ranges.size
      and 2 * holders(ranges, safe.latest) > ranges.size
  }

  if ranges.is_empty() { return none }
  most = most_votes(ranges)
  best = held_by(ranges, most) else panic("some tick has the most votes")
  Agreement {
    votes: most,
    best,
    places: places_from(ranges, most, best.earliest),
    majority: held_by(ranges, ranges.size / 2 + 1),
  }
}

// The part that all of the ranges which hold `time` have in common begins where one of them does.
spec fn shared_start(ranges: [Range], time: Int) -> Int {
  claim result <= time
  claim every range in ranges {
    if range.holds(time) { range.earliest <= result }
  }

  claim holders(ranges, time) == 0 or any range in ranges { range.earliest == result }

  last = ranges.last() else return time
  rest = ranges[..ranges.size - 1]
  if not last.holds(time) { return shared_start(rest, time) }
  if holders(rest, time) == 0 {
    last.earliest
  } else {
    max(shared_start(rest, time), last.earliest)
  }
}

spec fn shared_end(ranges: [Range], time: Int) -> Int {
  claim result >= time
  claim every range in ranges {
    if range.holds(time) { range.latest >= result }
  }

  claim holders(ranges, time) == 0 or any range in ranges { range.latest == result }

  last = ranges.last() else return time
  rest = ranges[..ranges.size - 1]
  if not last.holds(time) { return shared_end(rest, time) }
  if holders(rest, time) == 0 { last.latest } else { min(shared_end(rest, time), last.latest) }
}

proof fn no_fewer_holders(ranges: [Range], time: Int, other: Int) {
  require every range in ranges {
    if range.holds(time) { range.earliest <= other <= range.latest }
  }

  claim holders(ranges, other) >= holders(ranges, time)

  if not ranges.is_empty() { no_fewer_holders(ranges[..ranges.size - 1], time, other) }
}

// Any tick that has votes lies between two ends of ranges that have at least as many.
proof fn the_ends_are_enough(ranges: [Range], time: Int) {
  claim holders(ranges, time) == 0 or any range in ranges {
    range.earliest <= time and holders(ranges, range.earliest) >= holders(ranges, time)
  }

  claim holders(ranges, time) == 0 or any range in ranges {
    range.latest >= time and holders(ranges, range.latest) >= holders(ranges, time)
  }

  no_fewer_holders(ranges, time, shared_start(ranges, time))
  no_fewer_holders(ranges, time, shared_end(ranges, time))
}

proof fn votes_rise_at_a_start(ranges: [Range], needed: Int, from: Int, to: Int) {
  require from < to, holders(ranges, from) < needed <= holders(ranges, to)
  claim any range in ranges {
    from < range.earliest <= to and holders(ranges, range.earliest) >= needed
  }

  no_fewer_holders(ranges, to, max(from, shared_start(ranges, to)))
}

proof fn votes_fall_after_an_end(ranges: [Range], needed: Int, from: Int, to: Int) {
  require from <= to, holders(ranges, to) < needed <= holders(ranges, from)
  claim any range in ranges {
    from <= range.latest < to and holders(ranges, range.latest + 1) < needed
  }

  decreases to - from

  if holders(ranges, to - 1) < needed {
    votes_fall_after_an_end(ranges, needed, from, to - 1)
  } else if every range in ranges { range.latest != to - 1 } {
    // The votes fall just before `to`, which they couldn't if no range ended there.
    no_fewer_holders(ranges, to - 1, to)
  }
}

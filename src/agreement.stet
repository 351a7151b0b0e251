// Finds where most ranges agree. This gives the answers of Marzullo's algorithm, and of the variant
// that NTP uses, by counting the votes for each end of each range.
import ./ranges { Range, Tick }

fn votes(ranges: [Range], time: Int) -> Int {
  claim result == holders(ranges, time)

  ranges.count(range => range.holds(time))
}

pub spec fn holders(ranges: [Range], time: Int) -> Int {
  ranges.count(range => range.earliest <= time <= range.latest)
}

// The largest number of the ranges that hold one and the same tick.
pub fn most_votes(ranges: [Range]) -> Int {
  claim every time: Int { holders(ranges, time) <= result }
  claim result == 0 or any range in ranges { holders(ranges, range.earliest) == result }

  prove every time: Int {
    holders(ranges, time) == 0
      or any range in ranges { holders(ranges, range.earliest) >= holders(ranges, time) }
  } by {
    the_ends_are_enough(ranges, time)
  }

  var most = 0
  for at, range in ranges {
    invariant most >= 0, every done in ranges[..at] { holders(ranges, done.earliest) <= most }

    most = max(most, votes(ranges, range.earliest))
  }

  most
}

// The narrowest range that covers every tick with at least `needed` votes, if there is such a tick.
pub fn held_by(ranges: [Range], needed: Int) -> Range? {
  require needed >= 1
  claim every time: Int {
    if holders(ranges, time) >= needed {
      result is some(found) and found.earliest <= time <= found.latest
    }
  }

  claim if result is some(found) {
    holders(ranges, found.earliest) >= needed and holders(ranges, found.latest) >= needed
  }

  prove every time: Int {
    if holders(ranges, time) >= needed {
      (any range in ranges {
        range.earliest <= time and holders(ranges, range.earliest) >= needed
      })
        and (any range in ranges {
          range.latest >= time and holders(ranges, range.latest) >= needed
        })
    }
  } by {
    the_ends_are_enough(ranges, time)
  }

  var found: Range? = none
  for at, range in ranges {
    invariant every done in ranges[..at] {
      if holders(ranges, done.earliest) >= needed {
        found is some(so_far) and so_far.earliest <= done.earliest
      }
    }

    invariant every done in ranges[..at] {
      if holders(ranges, done.latest) >= needed {
        found is some(so_far) and so_far.latest >= done.latest
      }
    }

    if votes(ranges, range.earliest) >= needed { found = stretched(found, range.earliest) }
    if votes(ranges, range.latest) >= needed { found = stretched(found, range.latest) }
  }

  found
}

fn stretched(so_far: Range?, time: Tick) -> Range {
  range = so_far else return Range { earliest: time, latest: time }
  Range { earliest: min(range.earliest, time), latest: max(range.latest, time) }
}

// Each unbroken run of ticks that have at least `needed` votes, earliest first.
fn places_with(ranges: [Range], needed: Int) -> List<Range> {
  require needed >= 1

  // Votes only rise where a range begins, and only fall after one ends.
  starts = ranges.map(range => range.earliest).filter(time => votes(ranges, time) >= needed)
  ends = ranges.map(range => range.latest).filter(time => votes(ranges, time + 1) < needed)
  var places = List<Range>(), next = starts.min()
  while next is some(earliest) {
    latest = ends.filter(time => time >= earliest).min() else panic("every place ends")
    places.push(Range { earliest, latest })
    next = starts.filter(time => time > latest).min()
  }

  places
}

// `best` is where the most ranges agree, and `votes` is how many do. If several `places` tie, it
// covers them all. A liar who partly overlaps the others can pull it off the true time.
//
// `majority` covers every tick that more than half of the ranges hold. It's wider, but safe.
pub data Agreement { votes: Int, best: Range, places: List<Range>, majority: Range? }

pub fn find(ranges: [Range]) -> Agreement? {
  claim (result is none) == ranges.is_empty()

  // No tick has more votes than `best` is said to, and it covers just those that have as many.
  claim if result is some(found) {
    holders(ranges, found.best.earliest) == found.votes
      and holders(ranges, found.best.latest) == found.votes
  }

  claim if result is some(found) {
    every time: Int {
      holders(ranges, time) < found.votes
        or (holders(ranges, time) == found.votes
          and found.best.earliest <= time <= found.best.latest)
    }
  }

  // A minority can't lead anyone astray, whatever it says.
  claim every true_time: Int {
    if 2 * holders(ranges, true_time) > ranges.size {
      result?.majority is some(safe) and safe.earliest <= true_time <= safe.latest
    }
  }

  // Nor can it make the majority's range any wider than a majority allows.
  claim if result?.majority is some(safe) {
    2 * holders(ranges, safe.earliest) > ranges.size
      and 2 * holders(ranges, safe.latest) > ranges.size
  }

  if ranges.is_empty() { return none }
  most = most_votes(ranges)
  best = held_by(ranges, most) else panic("some tick has the most votes")
  Agreement {
    votes: most,
    best,
    places: places_with(ranges, most),
    majority: held_by(ranges, ranges.size / 2 + 1),
  }
}

// The part that all of the ranges which hold `time` have in common begins where one of them does.
spec fn shared_start(ranges: [Range], time: Int) -> Int {
  claim result <= time
  claim every range in ranges {
    if range.holds(time) { range.earliest <= result }
  }

  claim holders(ranges, time) == 0 or any range in ranges { range.earliest == result }

  last = ranges.last() else return time
  rest = ranges[..ranges.size - 1]
  if not last.holds(time) { return shared_start(rest, time) }
  if holders(rest, time) == 0 {
    last.earliest
  } else {
    max(shared_start(rest, time), last.earliest)
  }
}

spec fn shared_end(ranges: [Range], time: Int) -> Int {
  claim result >= time
  claim every range in ranges {
    if range.holds(time) { range.latest >= result }
  }

  claim holders(ranges, time) == 0 or any range in ranges { range.latest == result }

  last = ranges.last() else return time
  rest = ranges[..ranges.size - 1]
  if not last.holds(time) { return shared_end(rest, time) }
  if holders(rest, time) == 0 { last.latest } else { min(shared_end(rest, time), last.latest) }
}

proof fn no_fewer_holders(ranges: [Range], time: Int, other: Int) {
  require every range in ranges {
    if range.holds(time) { range.earliest <= other <= range.latest }
  }

  claim holders(ranges, other) >= holders(ranges, time)

  if not ranges.is_empty() { no_fewer_holders(ranges[..ranges.size - 1], time, other) }
}

// Any tick that has votes lies between two ends of ranges that have at least as many.
proof fn the_ends_are_enough(ranges: [Range], time: Int) {
  claim holders(ranges, time) == 0 or any range in ranges {
    range.earliest <= time and holders(ranges, range.earliest) >= holders(ranges, time)
  }

  claim holders(ranges, time) == 0 or any range in ranges {
    range.latest >= time and holders(ranges, range.latest) >= holders(ranges, time)
  }

  no_fewer_holders(ranges, time, shared_start(ranges, time))
  no_fewer_holders(ranges, time, shared_end(ranges, time))
}

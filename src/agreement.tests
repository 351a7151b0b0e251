import ./ranges { range }

expect find([]) is none

test "a range that's far off is outvoted" {
  expect find([range(8, 12), range(90, 95), range(11, 13)])
    == Agreement { votes: 2, best: range(11, 12), places: [range(11, 12)], majority: range(11, 12) }
}

test "ranges that only touch agree on that tick" {
  expect find([range(5, 9), range(0, 5)])?.best == range(5, 5)
}

test "a tie covers both places, and has no majority" {
  expect find([range(20, 30), range(0, 10)]) == Agreement {
    votes: 1,
    best: range(0, 30),
    places: [range(0, 10), range(20, 30)],
    majority: none,
  }
}

test "a liar who overlaps pulls the best range off the truth, but not the majority's" {
  found = find([range(0, 10), range(2, 12), range(9, 20)]) else panic("there are ranges")
  expect found.best == range(9, 10) and found.majority == range(2, 12)
}

test "places may lie at the very ends of time" {
  (first, last) = (-1_000_000_000_000_000, 1_000_000_000_000_000)
  expect find([range(last, last), range(first, first)])?.places
    == [range(first, first), range(last, last)]
}

type Small = Int where 0 <= it <= 12

test "the agreement matches counting the votes for every tick" (ends: List<(Small, Small)>) {
  given = ends.map(((a, b)) => range(min(a, b), max(a, b)))
  var tally = List.filled(13, 0)
  for one in given {
    for tick in one.earliest..=one.latest { tally[tick] += 1 }
  }

  found = find(given) else {
    expect given.is_empty()
    return
  }

  expect found.votes == tally.max()
  expect found.best.earliest == tally.find(found.votes)
  expect found.best.latest == tally.find_last_where(count => count == found.votes)
  expect found.majority?.earliest == tally.find_where(count => 2 * count > given.size)
  expect found.majority?.latest == tally.find_last_where(count => 2 * count > given.size)

  var places = List<Range>()
  for tick, count in tally {
    if count != found.votes { continue }
    if places.last()?.latest == tick - 1 {
      places[places.size - 1].latest = tick
    } else {
      places.push(range(tick, tick))
    }
  }

  expect found.places == places
}

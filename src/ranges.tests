// Other modules' tests use this too.
pub fn range(earliest: Tick, latest: Tick) -> Range { Range { earliest, latest } }

expect on_arrival(around(1_000, 10), 70) == Range { earliest: 990, latest: 1_080 }
expect on_arrival(around(1_000, 0), 0) == Range { earliest: 1_000, latest: 1_000 }
expect around(0, 5).overlaps(around(each(-10, 10), 5))
expect not around(0, 5).overlaps(around(each(-11, 11), 5))

test "a narrower range earns more" {
  expect points(around(7, 0), 7) == 1_000
  expect points(around(7, 50), 7) == 500
  expect points(around(7, 450), 7) == 100
  expect points(around(7, ticks_per_day), 7) == 1
}

test "both ends of a range count, and one tick beyond them doesn't" {
  expect points(around(0, 50), each(-50, 50)) == 500
  expect points(around(0, 50), each(-51, 51)) == -500
}

// Someone who knows only that the time is within `known` of 0 is best off saying just that.
test "claiming more than you know doesn't pay on average" {
  known = each(5, 50, 500, 5_000)
  var honest = 0, bold = 0
  boast = known * each(0, 2, 5, 8) / 10
  for true_time in -known..=known {
    honest += points(around(0, known), true_time)
    bold += points(around(0, boast), true_time)
  }

  expect bold < honest
}

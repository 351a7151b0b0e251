fn perfect(kind: Kind) -> Timepiece { Timepiece { kind, face: 0, bias: 0 } }

// How many ticks the clock gains in a day.
fn gain(take clock: Timepiece, temperature: Temperature) -> Int {
  start = clock.face
  _ = clock.run(ticks_per_day, temperature)
  clock.face - start - ticks_per_day
}

test "a pendulum loses in the heat, and gains in the cold" {
  expect -840 <= gain(perfect(:pendulum), 30) <= -760
  expect 760 <= gain(perfect(:pendulum), 10) <= 840
}

test "a chronometer gains more as it ages" {
  var clock = perfect(:chronometer)
  for _ in 0..100 { clock.grow_older(0) }
  expect 5_800 <= gain(clock, mild) <= 6_200
}

test "a trim cancels a bias" {
  var clock = Timepiece { kind: :pendulum, face: 0, bias: 1_500 }
  expect 1_460 <= gain(clock, mild) <= 1_540
  clock.adjust(0, -1_500)
  expect -40 <= gain(clock, mild) <= 40
}

test "a fault lasts for a day" {
  var clock = perfect(:maser)
  clock.grow_older(-3_000)
  expect -3_008 <= gain(clock, mild) <= -2_992
  clock.grow_older(0)
  expect -8 <= gain(clock, mild) <= 8
}

test "a correction is fed in slowly, and then stops" {
  sign = each(-1, 1)
  var clock = perfect(:maser)
  clock.adjust(sign * 7, 0)
  expect clock.face == 0 and clock.corrected_face() == sign * 7

  _ = clock.run(10_000, mild)
  expect clock.face == 10_000 + sign * 5 and clock.correction == sign * 2

  _ = clock.run(10_000, mild)
  expect clock.face == 20_000 + sign * 7 and clock.correction == 0
}

test "the slowest clock, set back by a day, still goes forward" {
  var clock = Timepiece { kind: :pendulum, face: 0, bias: -2_000, fault: -5_000 }
  clock.adjust(-ticks_per_day, -43_200)
  _ = clock.run(each(1, 1_999, 2_000, ticks_per_day), 40)
  expect clock.face > 0
}

test "a step puts in what's left of a correction, once a day" {
  var clock = perfect(:maser)
  clock.adjust(7, 0)
  _ = clock.run(10_000, mild)
  clock.step()
  expect clock.face == 10_007 and clock.correction == 0

  clock.adjust(1, 0)
  expect clock.step() fails :already_stepped
  clock.grow_older(0)
  clock.step()
  expect clock.face == 10_008
}

test "a step never sets a clock back" {
  var clock = perfect(:quartz)
  clock.adjust(each(-1, -ticks_per_day), 0)
  before = clock
  expect clock.step() fails :backward
  expect clock == before
}

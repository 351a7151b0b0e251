import ./ranges { range }

fn reading_that_said(from: Str, said: Range, round_trip: ranges.Span = 0) -> Reading {
  Reading { from, round_trip, said, range: ranges.on_arrival(said, round_trip) }
}

// Each range is a different island's, which is named by its position from 1.
fn agreement_of(given: [Range]) -> AgreementView {
  readings = List.filled_by(given.size, at => reading_that_said("{at + 1}", given[at]))
  describe_agreement(readings) else panic("an island was asked")
}

// What's suggested for a clock that shows 1000. A maser is the one kind that's set exactly.
fn suggestion(agreed: AgreementView) -> Int? {
  describe_clock(Timepiece(:maser, 1_000), agreed.agreed_time()).suggested_correction
}

test "nothing is suggested between two places that tie" {
  agreed = agreement_of([range(100, 200), range(4_000, 4_100), range(0, 9_000)])
  expect agreed.votes == 2 and agreed.best == range(100, 4_100) and agreed.majority == agreed.best
  expect agreed.places == [range(100, 200), range(4_000, 4_100)]
  expect suggestion(agreed) is none
}

test "a fourth island settles a tie" {
  agreed = agreement_of([range(100, 200), range(4_000, 4_100), range(0, 9_000), range(150, 300)])
  expect agreed.votes == 3 and agreed.best == range(150, 200) and agreed.majority == agreed.best
  expect agreed.places == [agreed.best] and agreed.outvoted == ["2"]
  expect suggestion(agreed) == -825
}

test "the middle of a tie is suggested if it's in one of the places" {
  agreed = agreement_of([range(0, 1_000), range(100, 700), range(800, 900)])
  expect agreed.best == range(100, 900) and agreed.places == [range(100, 700), range(800, 900)]
  expect suggestion(agreed) == -500
}

test "it takes a tick between two stretches to make them two places" {
  joined = agreement_of([range(0, 1_000), range(100, 200), range(201, 300)])
  expect joined.places == [range(100, 300)] and suggestion(joined) == -800

  apart = agreement_of([range(0, 1_000), range(100, 199), range(201, 300)])
  expect apart.places == [range(100, 199), range(201, 300)] and suggestion(apart) is none
}

test "with no majority there are places, but no suggestion" {
  agreed = agreement_of([range(100, 300), range(301, 500)])
  expect agreed.votes == 1 and agreed.places == [range(100, 500)] and agreed.majority is none
  expect suggestion(agreed) is none
}

test "a middle that a majority hold isn't suggested if other places have more votes" {
  wide = range(0, 1_000)
  agreed = agreement_of([wide, wide, wide, range(100, 200), range(800, 900)])
  expect agreed.votes == 4 and agreed.majority == wide and suggestion(agreed) is none
}

test "an island holds the middle only by the reading that it votes with" {
  agreed = describe_agreement([
    reading_that_said("gannet", range(100, 200)),
    reading_that_said("bo", range(4_000, 4_100)),
    reading_that_said("cy", range(0, 9_000)),
    reading_that_said("bo", range(0, 100), 8_900),
  ]) else panic("an island was asked")
  expect agreed.places.size == 2 and suggestion(agreed) is none
}

test "neighbors who are asked again vote with their new answers" {
  first: List<Reading> = [
    reading_that_said("mull", range(11_900, 12_100), 30),
    reading_that_said("iona", range(11_900, 12_100), 20),
    reading_that_said("gannet", range(9_950, 9_970), 90),
  ]
  misled = describe_agreement(first) else panic("an island was asked")
  expect misled.majority == range(11_900, 12_120) and misled.outvoted == ["gannet"]

  again: List<Reading> = [
    reading_that_said("mull", range(9_790, 10_190), 30),
    reading_that_said("iona", range(9_780, 10_180), 34),
  ]
  agreed = describe_agreement(first + again) else panic("an island was asked")
  expect agreed.asked == 3 and agreed.votes == 3 and agreed.outvoted.is_empty()
  expect agreed.best == range(9_950, 10_060) and agreed.majority == range(9_790, 10_214)
  expect suggestion(agreed) == 9_005
}

test "an earlier reading votes only if it's as wide as the latest, and overlaps it by that much" {
  first = reading_that_said("mull", range(9_890, 10_090), 20)
  for (next, best) in [
    (reading_that_said("mull", range(9_910, 10_110), 40), range(9_890, 10_110)),
    (reading_that_said("mull", range(9_911, 10_111), 40), range(9_911, 10_151)),
    (reading_that_said("mull", range(9_790, 10_190), 30), range(9_790, 10_220)),
  ] {
    expect describe_agreement([first, next])?.best == best
  }
}

test "a slow way back makes the reply look early, and the range still covers sunset" {
  got = reading("gannet", ranges.around(1_000, 10), Trip { way_out: 5, way_back: 65 })
  expect got.round_trip == 70 and got.said == ranges.around(935, 10)
  expect got.range == Range { earliest: 925, latest: 1_015 }
}

test "a link that's slow one way is quick the other" (here: Harbor, there: Harbor) {
  expect 15 <= percent_out(here, there) <= 85
  expect percent_out(here, there) + percent_out(there, here) == 100
}

test "a round trip takes from one to two times the quickest" (here: Harbor, there: Harbor) {
  trip = draw_trip(here, there)
  quickest = here.distance + there.distance
  expect quickest <= trip.way_out + trip.way_back <= 2 * quickest
}

// A reading from an island that answers `middle`, give or take 10.
fn reading_around(from: Str, middle: Int, round_trip: Span) -> Reading {
  reading(from, ranges.around(middle, 10), Trip { way_out: round_trip, way_back: 0 })
}

test "each island's narrowest current reading counts, and its latest if they tie" {
  readings = [
    reading_around("a", 0, 30),
    reading_around("b", 0, 50),
    reading_around("a", 0, 20),
    reading_around("a", 0, 40),
    reading_around("b", 7, 50),
  ]
  expect one_for_each_island(readings) == [reading_around("a", 0, 20), reading_around("b", 7, 50)]
  expect one_for_each_island([]).is_empty()
}

test "an island that changes its answer votes with the new one, and keeps its place" {
  moved = reading_around("a", each(-500, 500), 40)
  expect one_for_each_island([reading_around("a", 0, 20), reading_around("b", 0, 50), moved])
    == [moved, reading_around("b", 0, 50)]
}

test "a reading is current again if its island goes back to that answer" {
  readings = [reading_around("a", 0, 20), reading_around("a", 500, 30), reading_around("a", 0, 40)]
  expect one_for_each_island(readings) == [reading_around("a", 0, 20)]
}

test "an answer with no margin stays current only while the ranges touch" {
  exact = [0, 20, 21].map(time => reading("a", ranges.around(time, 0), Trip {
    way_out: 20 + time,
    way_back: 0,
  }))

  expect one_for_each_island([exact[0], exact[1]]) == [exact[0]]
  expect one_for_each_island([exact[0], exact[2]]) == [exact[2]]
}

test "a slow way back makes the reply look early, and the range still covers sunset" {
  got = reading("gannet", ranges.around(1_000, 10), Trip { way_out: 5, way_back: 65 })
  expect got.round_trip == 70 and got.said == ranges.around(935, 10)
  expect got.range == Range { earliest: 925, latest: 1_015 }
}

test "a link that's slow one way is quick the other" (here: Harbor, there: Harbor) {
  expect 15 <= percent_out(here, there) <= 85
  expect percent_out(here, there) + percent_out(there, here) == 100
}

test "a round trip takes from one to two times the quickest" (here: Harbor, there: Harbor) {
  trip = draw_trip(here, there)
  quickest = here.distance + there.distance
  expect quickest <= trip.way_out + trip.way_back <= 2 * quickest
}

import ./hotel { Seed }
import ./season { Season }
import ./thaw { Day, morning_count }

test "the cheapest tour doesn't just go to the nearest place" {
  costs: List<List<Int>> = [[0, 1, 2, 9], [9, 0, 9, 1], [9, 1, 0, 9], [1, 9, 9, 0]]
  expect cheapest_tour(costs, [0]) == Tour { order: [0, 2, 1, 3, 0], cost: 5 }
}

test "every round can really be skated, well inside a minute" {
  set_time_limit(120s)
  season = Season(each(1..=12))
  for day in 0..morning_count {
    expect skate_round(season.morning(day)).time() is some(400..=2500)
  }
}

// slow/every_hotel.stet tries them all.
test "a round of any hotel can really be skated" (seed: Seed, day: Day) {
  set_time_limit(120s)
  expect skate_round(Season(seed).morning(day)).time() is some(400..=2500)
}

test "the head waiter gets out of a nook that he has overshot into" {
  expect skate_round(Season(2065).morning(4)).time() is some(400..=2500)
}

// Stars are worked out afresh for saved runs, so a change to these times has to be deliberate.
test "the head waiter sets the times that he always has" {
  (seed, expected) = each(
    (11, [1750, 1546, 1457, 1230, 1283, 1126, 972, 940]),
    (8, [1421, 1484, 1345, 1395, 1071, 1057, 964, 895]),
  )

  season = Season(seed)
  times = List.filled_by(morning_count, day => skate_round(season.morning(day)).time() else 0)
  expect times == expected
}

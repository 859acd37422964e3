import ./hotel { Seed }
import ./season { Season }
import ./thaw { Day, morning_count }

fn room_order(today: Morning) -> List<Int> {
  skate_round(today).deliveries().map(it => today.round.stops[it.stop].guest.room.number)
}

// Whether a night ever reorders the rooms that were already on the round. It doesn't count that a
// guest joins, or that the round is skated backward.
fn changes_order(season: Season) -> Bool {
  orders = List.filled_by(morning_count, day => room_order(season.morning(day)))
  for day in 1..morning_count {
    before = orders[day - 1]
    after = orders[day].filter(room => before.has(room))
    if after != before and after != before.reversed() { return true }
  }

  false
}

test "the cheapest tour doesn't just go to the nearest place" {
  costs: List<List<Int>> = [[0, 1, 2, 9], [9, 0, 9, 1], [9, 1, 0, 9], [1, 9, 9, 0]]
  expect cheapest_tour(costs, [0]) == Tour { order: [0, 2, 1, 3, 0], cost: 5 }
}

test "every round can really be skated, well inside a minute" {
  set_time_limit(120s)
  season = Season(each(1..=12))
  for day in 0..morning_count {
    expect skate_round(season.morning(day)).time() is some(400..=2500)
  }
}

// slow/every_hotel.stet tries them all.
test "a round of any hotel can really be skated" (seed: Seed, day: Day) {
  set_time_limit(120s)
  expect skate_round(Season(seed).morning(day)).time() is some(400..=2500)
}

test "the head waiter gets out of a nook that he has overshot into" {
  expect skate_round(Season(2065).morning(4)).time() is some(400..=2500)
}

// The spec has no exceptions. README.md asks the owner about hotels like No. 8.
test "the thaw changes the best order of the rooms, in most hotels" {
  set_time_limit(120s)
  seed = each(1..=12)
  expect changes_order(Season(seed)) == (seed != 8)
}

// Stars are worked out afresh for saved runs, so a change to these times has to be deliberate.
test "the head waiter sets the times that he always has" {
  season = Season(11)
  times = List.filled_by(morning_count, day => skate_round(season.morning(day)).time() else 0)
  expect times == [1750, 1546, 1457, 1230, 1283, 1126, 972, 940]
}

// A hotel is lively if at least two of its nights change the head waiter's order.
import ./head_waiter
import ./hotel { Seed }
import ./season { Morning, Season }
import ./thaw { Day, morning_count }

// This skates the whole season.
pub fn is_lively(seed: Seed) -> Bool { reordered_mornings(Season(seed)).size >= 2 }

fn reordered_mornings(season: Season) -> List<Day> {
  orders = List.filled_by(morning_count, day => room_order(season.morning(day)))
  var days = List<Day>()
  for day in 1..morning_count {
    if is_reordered(orders[day - 1], orders[day]) { days.push(day) }
  }

  days
}

fn room_order(morning: Morning) -> List<Int> {
  deliveries = head_waiter.skate_round(morning).deliveries()
  deliveries.map(it => morning.round.stops[it.stop].guest.room.number)
}

// It doesn't count that a guest joins, or that the round is skated backward. No guest ever leaves.
fn is_reordered(yesterday: [Int], today: [Int]) -> Bool {
  shared = today.filter(room => yesterday.has(room))
  shared != yesterday and shared != yesterday.reversed()
}

// How one run compares with another.
import ./run { Run }

// Three stars for matching the head waiter, and two for being within a quarter of his time.
pub fn stars(ticks: Int, head_waiters_ticks: Int) -> Int {
  if ticks <= head_waiters_ticks { 3 } else if ticks * 4 <= head_waiters_ticks * 5 { 2 } else { 1 }
}

// How many ticks a run is behind a rival's, at its finish or its latest delivery. The two may take
// the rooms in different orders, so a third delivery is compared with the rival's third.
pub fn ticks_behind(run: Run, rival: Run) -> Int? {
  if run.time() is some(ticks) { return ticks - (try rival.time()) }
  made = run.deliveries()
  latest = try made.last()
  latest.ticks - (try rival.deliveries().get(made.size - 1)).ticks
}

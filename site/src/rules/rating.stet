// How one run compares with another.
import ./run { Run, most_ticks }

// Three stars for matching the head waiter, and two for being within a quarter of his time.
pub fn stars(ticks: Int, head_waiters_run: Run) -> Int {
  claim 1 <= result <= 3
  claim (result == 3) == (head_waiters_run.time() is some(his) and ticks <= his)
  claim (result >= 2) == (head_waiters_run.time() is some(his) and (ticks - his) * 4 <= his)

  // If he didn't finish, there's nothing to match.
  par = head_waiters_run.time() else return 1
  if ticks <= par { 3 } else if ticks * 4 <= par * 5 { 2 } else { 1 }
}

pub proof fn speed_never_costs_a_star(faster: Int, slower: Int, head_waiters_run: Run) {
  require 0 <= faster <= slower <= most_ticks
  claim stars(faster, head_waiters_run) >= stars(slower, head_waiters_run)
}

// How many ticks a run is behind a rival's, at its finish or its latest delivery. The two may take
// the rooms in different orders, so a third delivery is compared with the rival's third.
pub fn ticks_behind(run: Run, rival: Run) -> Int? {
  if run.time() is some(ticks) { return ticks - (try rival.time()) }
  made = run.deliveries()
  latest = try made.last()
  latest.ticks - (try rival.deliveries().get(made.size - 1)).ticks
}

// The challenge that the player has taken up, if any. Nothing here is saved.
import ./rules/challenge { Challenge }
import ./rules/run { Run }

pub var current: Challenge? = none

// The player's best since they opened the link.
pub var best: Run? = none

// Whether the page has just refused a link.
pub var is_link_damaged = false

// `found` is none if the link was refused.
pub fn take_up(found: Challenge?) {
  @current = found
  @best = none
  @is_link_damaged = found is none
}

pub fn leave() {
  @current = none
  @best = none
  dismiss_notice()
}

pub fn dismiss_notice() { @is_link_damaged = false }

pub fn hand_in(run: Run) {
  ticks = run.time() else return
  if @current is none or (@best is some(earlier) and earlier.trail.size <= ticks) { return }
  @best = run
}

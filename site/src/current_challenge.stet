// The challenge that the player has taken up, if any. Nothing here is saved.
import ./rules/challenge { Challenge }
import ./rules/run { Run }

pub var taken: Challenge? = none
pub live is_on = @taken is not none
pub live sender: Text? = @taken?.sender()
pub live senders_run: Run? = @taken?.run

// The player's best since they opened the link.
pub var own_best: Run? = none

// Whether the page has just refused a link.
pub var is_link_damaged = false

pub fn take_up(found: Challenge) {
  @taken = found
  @own_best = none
  dismiss_notice()
}

pub fn leave() {
  @taken = none
  @own_best = none
  dismiss_notice()
}

pub fn refuse_link() { @is_link_damaged = true }

pub fn dismiss_notice() { @is_link_damaged = false }

pub fn hand_in(run: Run) {
  ticks = run.time() else return
  if not @is_on or (@own_best is some(earlier) and earlier.trail.size <= ticks) { return }
  @own_best = run
}

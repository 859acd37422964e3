// The runs that the player is up against on the morning on show, and which of them are drawn.
import ./career
import ./current_challenge
import ./game
import ./rules/head_waiter
import ./rules/run { Run }

pub live head_waiters_run = head_waiter.skate_round(game.morning)

// A challenger takes yesterday's place.
pub live yesterdays_run: Run? = if current_challenge.is_on {
  none
} else {
  career.records.get(game.day - 1)
}

pub live dashed_run: Run? = current_challenge.senders_run else @yesterdays_run

// A locked morning has no record, but it may have been skated in this challenge.
pub live own_best: Run? = if career.records.get(game.day) is some(record) {
  record
} else {
  current_challenge.own_best
}

// On the first morning there's no yesterday, so the head waiter shows the player round.
pub live ghost = @dashed_run else @head_waiters_run

pub var shows_hint = false

pub fn toggle_hint() { @shows_hint = not @shows_hint }

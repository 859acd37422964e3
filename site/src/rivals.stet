// The runs that the player is racing.
import ./career
import ./game
import ./rules/head_waiter
import ./rules/run { Run }

pub live head_waiters_run = head_waiter.skate_round(game.morning)
pub live yesterdays_run: Run? = career.records.get(game.day - 1)

// On the first morning there's no yesterday, so the head waiter shows the player round.
pub live ghost = @yesterdays_run else @head_waiters_run

pub var shows_hint = false

pub fn toggle_hint() { @shows_hint = not @shows_hint }

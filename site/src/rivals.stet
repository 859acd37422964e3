// The runs that the player is racing.
import ./career
import ./game
import ./racing
import ./rules/head_waiter
import ./rules/run { Run }

pub live head_waiters_run = head_waiter.skate_round(game.morning)

// A challenger takes yesterday's place.
pub live yesterdays_run: Run? = if racing.current is none {
  career.records.get(game.day - 1)
} else {
  none
}

pub live dashed_run: Run? = if racing.current is some(rival) { rival.run } else { @yesterdays_run }
pub live challenger: Text? = racing.current?.sender()

// A locked morning has no record, but it may have been skated in this challenge.
pub live own_best: Run? = if career.records.get(game.day) is some(record) {
  record
} else {
  racing.best
}

// On the first morning there's no yesterday, so the head waiter shows the player round.
pub live ghost = @dashed_run else @head_waiters_run

pub var shows_hint = false

pub fn toggle_hint() { @shows_hint = not @shows_hint }

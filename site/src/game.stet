// The state of play: the morning on show, the run on it, and each change of phase.
import ./career
import ./current_challenge
import ./rules/attempt { Attempt }
import ./rules/challenge { Challenge }
import ./rules/hotel { Seed }
import ./rules/skater { Controls }
import ./rules/thaw { Day, last_day }
import ./steering
import ./ticker
import ./time_lapse

const night_milliseconds = 2400.0

pub type Phase = loading | night | ready | skating | paused | over | closed

pub var phase = Phase.loading
pub live is_run_under_way = @phase is :skating | :paused
pub live is_between_runs = @phase is :ready | :over

// The clock waits for the player to push off, both at the start and after a pause.
pub live is_waiting_for_push = @phase is :ready | :paused

pub var day: Day = 0
pub live morning = career.mornings[@day]
pub var lap = Attempt(@morning)

tested claim @lap.run.is_of(@morning)
tested claim current_challenge.senders_run is not some(run) or run.is_of(@morning)

// The share of the night that's still to come.
pub var night_left = 0.0

// The moment of the run that's on the screen. It's between the last two ticks, so motion is smooth.
pub live shown_ticks = F64(@lap.run.trail.size - 1) + ticker.spare_ticks

// The moment of the thaw that's on the screen.
pub live shown_days = if @phase == :closed {
  time_lapse.thawed_days
} else {
  F64(@day) - @night_left
}

// Runs can be erased while the page is open.
task leave_what_is_locked {
  run while match @phase {
    :loading => false
    :closed => not career.is_complete
    else => not current_challenge.is_on and not career.is_open(@day)
  }

  pick_up_season()
}

pub fn begin_loading() { @phase = :loading }

// Goes to the first morning that has no time, or to the time lapse if they all have one.
pub fn pick_up_season() {
  go_to(min(career.records.size, last_day))
  if career.is_complete { close_hotel() }
}

pub fn change_hotel(seed: Seed) {
  await career.move_to(seed)
  pick_up_season()
}

// Goes to a challenge's morning, even if that's locked.
pub fn take_up(found: Challenge) {
  current_challenge.take_up(found)
  @day = found.run.shift.day
  start_over()
}

pub fn advance(milliseconds: F64, controls: Controls, is_steering_afresh: Bool) {
  if @is_waiting_for_push and is_steering_afresh {
    @phase = :skating
    current_challenge.dismiss_notice()
  }

  if @phase == :skating { skate(milliseconds, controls) }
  if @phase == :night { pass_night(milliseconds) }
  if @phase == :closed { time_lapse.advance(milliseconds) }
}

fn skate(milliseconds: F64, controls: Controls) {
  for _ in 0..ticker.advance(milliseconds) { @lap.advance(controls, @morning) }
  if @lap.run.is_over() {
    @phase = :over
    career.hand_in(@morning, @lap.run)
    current_challenge.hand_in(@lap.run)
  }
}

fn pass_night(milliseconds: F64) {
  @night_left -= milliseconds / night_milliseconds
  if @night_left <= 0.0 { start_over() }
}

// Keeps the waiter still until the player steers afresh. A run that's being skated is paused, and
// one that's already waiting can't be set off by a key or a finger that's down now.
pub fn halt() {
  steering.forget_fresh_keys_and_grip()
  if @phase == :skating { @phase = :paused }
}

pub fn take_back() {
  if not @is_run_under_way or not @lap.take_back() { return }
  halt()

  // The penalty can use up the last of the three minutes.
  if @lap.run.is_over() { @phase = :over }
}

pub fn start_over() {
  steering.forget_fresh_keys_and_grip()
  @lap = Attempt(@morning)
  ticker.reset()
  @night_left = 0.0
  @phase = :ready
}

pub fn go_to(chosen: Day) {
  if not career.is_open(chosen) { return }
  current_challenge.leave()
  @day = chosen
  start_over()
}

// Lets the night pass, if this morning's round has been served.
pub fn move_on() {
  tomorrow = Day.of(@day + 1) else return close_hotel()
  if not career.is_open(tomorrow) { return }
  go_to(tomorrow)
  @phase = :night
  @night_left = 1.0
}

// Shows the time lapse, if every morning has been served.
pub fn close_hotel() {
  if not career.is_complete { return }
  current_challenge.leave()
  @phase = :closed
  time_lapse.play_from_start()
}

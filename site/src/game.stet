// The state of play.
import ./rules/attempt { Attempt }
import ./rules/season { Season }
import ./rules/skater { Controls, ticks_per_second }
import ./rules/thaw { Day }
import ./steering

pub type Phase = ready | skating | paused | over

pub var season = Season(11)
pub var day: Day = 0
pub live morning = @season.morning(@day)

pub var phase = Phase.ready
pub var lap = Attempt(@morning.round)

// The part of a tick that has gone by since the last whole one.
var spare_ticks = 0.0

// The moment of the run that's on the screen. It's between the last two ticks, so motion is smooth.
pub live shown_ticks = F64(@lap.run.trail.size - 1) + @spare_ticks

// The clock waits for the player to push off, both at the start and after a pause.
pub fn advance(milliseconds: F64, controls: Controls) {
  if @phase is :ready | :paused and controls.aim is not none { @phase = :skating }
  if @phase == :skating { skate(milliseconds, controls) }
}

fn skate(milliseconds: F64, controls: Controls) {
  @spare_ticks += milliseconds * F64(ticks_per_second) / 1000.0
  while @spare_ticks >= 1.0 {
    @spare_ticks -= 1.0
    @lap.advance(controls, @morning)
  }

  if @lap.run.is_over() { @phase = :over }
}

pub fn pause() {
  steering.let_go()
  if @phase == :skating { @phase = :paused }
}

pub fn start_over() {
  steering.let_go()
  @lap = Attempt(@morning.round)
  @spare_ticks = 0.0
  @phase = :ready
}

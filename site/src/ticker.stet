// Turns the real time that a run is skated for into the rules' ticks.
import ./rules/skater { ticks_per_second }

// The part of a tick that has gone by since the last whole one.
pub var spare_ticks = 0.0

// Lets some time pass, and returns how many ticks have fallen due.
pub fn advance(milliseconds: F64) -> Int {
  @spare_ticks += milliseconds * F64(ticks_per_second) / 1000.0
  var due = 0
  while @spare_ticks >= 1.0 {
    @spare_ticks -= 1.0
    due += 1
  }

  due
}

pub fn reset() { @spare_ticks = 0.0 }

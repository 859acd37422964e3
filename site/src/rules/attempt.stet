// One try at a morning's round: a skater, and the referee who watches them.
import ./round { Round }
import ./run { Mark, Run }
import ./season { Morning }
import ./skater { Controls, Skater }

pub type Attempt { pub readonly skater: Skater, pub readonly run: Run }

pub fn Attempt.new(morning: Morning) -> Attempt {
  // The referee asks for just the rooms that are on the round.
  claim result.run.spots == morning.round.stops.map(stop => stop.guest.room.spot())
  claim result.run.kitchen == morning.round.kitchen and result.run.trail.is_empty()
  claim result.run.shift == morning.shift

  round = morning.round
  Attempt {
    skater: Skater { position: round.kitchen.center(), heading: way_out(round) },
    run: Run(morning.shift, round.kitchen, round.spots()),
  }
}

// Moves on by one tick.
pub fn Attempt.advance(edit self, controls: Controls, morning: Morning) {
  if @run.is_over() { return }
  @skater.skate(controls, morning.round.obstacles, morning.puddles)
  @run.advance(Mark.at(@skater.position))
}

fn way_out(round: Round) -> F64 {
  ahead = round.stops.first()?.route.get(8) else return 0.0
  (ahead.center() - round.kitchen.center()).angle()
}

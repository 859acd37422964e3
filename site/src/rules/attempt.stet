// One try at a morning's round: a skater, and the referee who watches them.
import ./field { is_on_grid }
import ./round { Round }
import ./run { Mark, Run }
import ./season { Morning }
import ./skater { Controls, Skater }
import ./vector { Vector }

pub type Attempt { pub readonly skater: Skater, pub readonly run: Run }
  claim is_on_grid(@skater.position)
  // The skater is where the referee last saw them, or in the kitchen if they haven't set off.
  claim match @run.trail.last() {
    some(mark) => mark == Mark.at(@skater.position)
    none => identical(@skater.position, @run.kitchen.center())
  }

pub fn Attempt.new(morning: Morning) -> Attempt {
  // The referee asks for just the rooms that are on the round.
  claim result.run.spots == morning.round.stops.map(stop => stop.guest.room.spot())
  claim result.run.kitchen == morning.round.kitchen and result.run.trail.is_empty()
  claim result.run.shift == morning.shift and result.skater.velocity == Vector {}

  round = morning.round
  Attempt {
    skater: Skater { position: round.kitchen.center(), heading: way_out(round) },
    run: Run(morning.shift, round.kitchen, round.spots()),
  }
}

// Moves on by one tick.
pub fn Attempt.advance(edit self, controls: Controls, morning: Morning) {
  require @run.shift == morning.shift
  claim @run.shift == old @run.shift
    and @run.kitchen == old @run.kitchen
    and @run.spots == old @run.spots

  // The skater takes one tick on this morning's floor, and the referee is told once where they end
  // up.
  claim if old @run.is_over() {
    identical(self, old self)
  } else {
    identical(@skater, skated(old @skater, controls, morning))
      and @run.trail == old @run.trail + [Mark.at(@skater.position)]
  }

  if @run.is_over() { return }
  @skater.skate(controls, morning.round.obstacles, morning.puddles)
  @run.advance(Mark.at(@skater.position))
}

spec fn skated(before: Skater, controls: Controls, morning: Morning) -> Skater {
  var after = before
  after.skate(controls, morning.round.obstacles, morning.puddles)
  after
}

fn way_out(round: Round) -> F64 {
  ahead = round.stops.first()?.route.get(8) else return 0.0
  (ahead.center() - round.kitchen.center()).angle()
}

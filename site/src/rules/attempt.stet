// One try at a morning's round: a skater, and the referee who watches them.
import ./field { is_on_grid }
import ./round { Round }
import ./run { Mark, Run }
import ./season { Morning }
import ./skater { Controls, Skater, ticks_per_second }
import ./vector { Vector }

const ticks_taken_back = 2 * ticks_per_second

// The skater and the clock, as a tick of skating began.
data Snapshot { skater: Skater, clock: Int }

pub type Attempt {
  pub readonly skater: Skater,
  pub readonly run: Run,
  // Each take-back costs one of these.
  pub readonly penalty_seconds: Int,
  // There's one for each tick of skating that hasn't been taken back.
  history: List<Snapshot>,
}
  claim is_on_grid(@skater.position)
  // The skater is where the referee last saw them, or in the kitchen if they haven't set off.
  claim match @run.trail.last() {
    some(mark) => mark == Mark.at(@skater.position)
    none => identical(@skater.position, @run.kitchen.center())
  }

pub fn Attempt.new(morning: Morning) -> Attempt {
  // The referee asks for just the rooms that are on the round.
  claim result.run.spots == morning.round.stops.map(stop => stop.guest.room.spot())
  claim result.run.kitchen == morning.round.kitchen and result.run.trail.is_empty()
  claim result.run.shift == morning.shift and result.skater.velocity == Vector {}

  round = morning.round
  Attempt {
    skater: Skater { position: round.kitchen.center(), heading: way_out(round) },
    run: Run(morning.shift, round.kitchen, round.spots()),
    penalty_seconds: 0,
    history: [],
  }
}

// Moves on by one tick.
pub fn Attempt.advance(edit self, controls: Controls, morning: Morning) {
  require @run.shift == morning.shift
  claim @run.shift == old @run.shift
    and @run.kitchen == old @run.kitchen
    and @run.spots == old @run.spots

  // The skater takes one tick on this morning's floor, and the referee is told once where they end
  // up.
  claim if old @run.is_over() {
    identical(self, old self)
  } else {
    identical(@skater, skated(old @skater, controls, morning))
      and @run.trail == old @run.trail + [Mark.at(@skater.position)]
  }

  if @run.is_over() { return }
  @history.push(Snapshot { skater: @skater, clock: @run.trail.size })
  @skater.skate(controls, morning.round.obstacles, morning.puddles)
  @run.advance(Mark.at(@skater.position))
}

// Takes back the last two seconds of skating, or as much as there is. Returns false if there's
// none, or the run is over.
pub fn Attempt.take_back(edit self) -> Bool {
  if @run.is_over() or @history.is_empty() { return false }
  kept = max(@history.size - ticks_taken_back, 0)
  then = @history[kept]
  @history.truncate(kept)
  @skater = then.skater
  @run.rewind(then.clock)
  @penalty_seconds += 1

  // A time is the length of a trail, so a penalty is spent standing still. Any earlier ones that
  // have just been rewound are spent here again.
  for _ in then.clock..kept + @penalty_seconds * ticks_per_second {
    @run.advance(Mark.at(@skater.position))
  }

  true
}

spec fn skated(before: Skater, controls: Controls, morning: Morning) -> Skater {
  var after = before
  after.skate(controls, morning.round.obstacles, morning.puddles)
  after
}

fn way_out(round: Round) -> F64 {
  ahead = round.stops.first()?.route.get(8) else return 0.0
  (ahead.center() - round.kitchen.center()).angle()
}

// One try at a morning's round: a skater, and the referee who watches them.
//
// The claims write out their numbers, so that a slip in a constant can't move them. A second is 50
// ticks, a take-back undoes 100, and a run lasts 180 seconds at most.
import ./field { is_on_grid }
import ./round { Round }
import ./run { Mark, Run, completes }
import ./season { Morning }
import ./skater { Controls, Skater, ticks_per_second }
import ./vector { Vector }
import ./wedge { is_skated_or_stepped_out }

const ticks_taken_back = 2 * ticks_per_second

// The skater and the clock, as a tick of skating began.
pub data Snapshot { skater: Skater, clock: Int }

pub type Attempt {
  pub readonly skater: Skater,
  pub readonly run: Run,
  // Each take-back costs one of these.
  pub readonly penalty_seconds: Int,
  // There's one for each tick of skating that hasn't been taken back.
  history: List<Snapshot>,
}
  claim is_on_grid(@skater.position)
  // The skater is where the referee last saw them, or in the kitchen if they haven't set off.
  claim was_at(@run, @run.trail.size, @skater.position)
  // The clock is the skating that stands, plus a second for every take-back that there's ever been.
  claim @penalty_seconds >= 0 and @run.trail.size <= @history.size + 50 * @penalty_seconds
  claim if needs_skating(@run) { @run.trail.size == @history.size + 50 * @penalty_seconds }
  // Each snapshot is of a moment on the trail, and they're in order.
  claim every i, then in @history {
    is_on_grid(then.skater.position)
      and 0 <= then.clock < @run.trail.size
      and then.clock <= i + 50 * @penalty_seconds
      and was_at(@run, then.clock, then.skater.position)
  }
  claim every later in 0..@history.size {
    every earlier in 0..later { @history[earlier].clock < @history[later].clock }
  }

spec fn was_at(run: Run, clock: Int, position: Vector) -> Bool {
  if 1 <= clock <= run.trail.size {
    run.trail[clock - 1] == Mark.at(position)
  } else {
    identical(position, run.kitchen.center())
  }
}

// Some room is out of reach from the middle of the kitchen, as it is on every real round.
spec fn needs_skating(run: Run) -> Bool {
  not completes([Mark.at(run.kitchen.center())], run.spots, run.kitchen)
}

pub fn Attempt.new(morning: Morning) -> Attempt {
  // The referee asks for just the rooms that are on the round.
  claim result.run.spots == morning.round.stops.map(stop => stop.guest.room.spot())
  claim result.run.kitchen == morning.round.kitchen and result.run.trail.is_empty()
  claim result.run.shift == morning.shift and result.skater.velocity == Vector {}
  claim result.penalty_seconds == 0 and result.history.is_empty()

  round = morning.round
  Attempt {
    skater: Skater { position: round.kitchen.center(), heading: starting_heading(round) },
    run: Run(morning.shift, round.kitchen, round.spots()),
    penalty_seconds: 0,
    history: [],
  }
}

// The skater starts out facing a little way along the first guest's route.
fn starting_heading(round: Round) -> F64 {
  ahead = round.stops.first()?.route.get(8) else return 0.0
  (ahead.center() - round.kitchen.center()).angle()
}

spec fn skated(before: Skater, controls: Controls, morning: Morning) -> Skater {
  var after = before
  after.skate(controls, morning.round.obstacles, morning.puddles)
  after
}

// Moves on by one tick.
pub fn Attempt.advance(edit self, controls: Controls, morning: Morning) {
  require @run.shift == morning.shift
  claim @run.shift == old @run.shift
    and @run.kitchen == old @run.kitchen
    and @run.spots == old @run.spots

  // The skater takes one tick on this morning's floor, or one step back out of a wedge, and the
  // referee is told once where they end up.
  claim if old @run.is_over() {
    identical(self, old self)
  } else {
    is_skated_or_stepped_out(@skater, skated(old @skater, controls, morning), @history)
      and @run.trail == old @run.trail + [Mark.at(@skater.position)]
      and identical(
        @history,
        old @history + [Snapshot { skater: old @skater, clock: old @run.trail.size }],
      )
  }

  claim @penalty_seconds == old @penalty_seconds

  if @run.is_over() { return }
  @history.push(Snapshot { skater: @skater, clock: @run.trail.size })
  @skater.skate(controls, morning.round.obstacles, morning.puddles)
  wedge.step_out(edit @skater, @history)
  @run.advance(Mark.at(@skater.position))
}

// Takes back the last two seconds of skating, or as much as there is. Returns false if there's
// none, or the run is over.
pub fn Attempt.take_back(edit self) -> Bool {
  claim result == (not old @run.is_over() and old @history.size > 0)
  claim if not result { identical(self, old self) }
  claim @run.shift == old @run.shift
    and @run.kitchen == old @run.kitchen
    and @run.spots == old @run.spots

  // The skater is just as they were. The trail is cut there, and goes on only by standing still.
  spec taken = min(old @history.size, 100)
  spec left = old @history.size - taken
  claim if result {
    identical(@skater, (old @history)[left].skater)
      and identical(@history, (old @history)[..left])
      and (old @run.trail)[..(old @history)[left].clock].is_prefix_of(@run.trail)
      and every tick in (old @history)[left].clock..@run.trail.size {
        @run.trail[tick] == Mark.at(@skater.position)
      }
  }

  // It costs exactly one second, and never hands out a time.
  claim if result { @penalty_seconds == old @penalty_seconds + 1 }
  claim if result and needs_skating(@run) {
    @run.trail.size == old @run.trail.size - taken + 50 and @run.time() is none
  }

  if @run.is_over() or @history.is_empty() { return false }
  kept = max(@history.size - ticks_taken_back, 0)
  then = @history[kept]
  @history.truncate(kept)
  @skater = then.skater
  @run.rewind(then.clock)
  @penalty_seconds += 1

  // A time is the length of a trail, so a penalty is spent standing still. Any earlier ones that
  // have just been rewound are spent here again.
  stand_still(edit @run, @skater.position, kept + @penalty_seconds * ticks_per_second)

  true
}

fn stand_still(edit run: Run, position: Vector, until: Int) {
  proved require was_at(run, run.trail.size, position) and run.trail.size < until
  proved require not run.is_over()
  claim run.shift == old run.shift and run.kitchen == old run.kitchen and run.spots == old run.spots
  claim (old run.trail).is_prefix_of(run.trail) and old run.trail.size < run.trail.size <= until
  claim every tick in old run.trail.size..run.trail.size { run.trail[tick] == Mark.at(position) }
  claim if needs_skating(run) {
    run.trail.size == min(until, 180 * 50) and run.time() is none
  }

  for clock in run.trail.size..until {
    invariant was_at(run, run.trail.size, position)
    invariant if needs_skating(run) {
      run.trail.size == min(clock, 180 * 50) and not completes(run.trail, run.spots, run.kitchen)
    }

    run.advance(Mark.at(position))
  }
}

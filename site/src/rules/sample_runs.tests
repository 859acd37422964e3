import random
import ./attempt { Attempt }
import ./field { Cell }
import ./head_waiter { Pilot }
import ./logbook { Logbook }
import ./run { Mark, Run }
import ./season { Morning, Season, Shift }
import ./skater { Controls }
import ./vector { Vector }

// A run that dawdles in the kitchen, and then jumps from room to room, to take just so long.
pub fn run_taking(ticks: Int, morning: Morning) -> Run {
  (kitchen, spots) = (morning.round.kitchen, morning.round.spots())
  var run = Run(morning.shift, kitchen, spots)
  for cell in List.filled(ticks - spots.size - 1, kitchen) + spots + [kitchen] {
    run.advance(Mark.at(cell.center()))
  }

  run
}

// The logbook of someone who has skated these runs on a season's first mornings.
pub fn book_of(runs: [Run], season: Season) -> Logbook {
  var book = Logbook {}
  for day, run in runs { book.offer(season.morning(day), run) }
  book
}

// The same, for runs that took these numbers of ticks.
pub fn book_after(times: [Int], season: Season) -> Logbook {
  book_of(List.filled_by(times.size, day => run_taking(times[day], season.morning(day))), season)
}

// The kitchen is at 10, and the rooms are at 30 and 50, all along one line.
pub fn run_through(places: [F64]) -> Run {
  shift = Shift { seed: 1, day: 0 }
  var run = Run(shift, Cell { x: 10, y: 10 }, [Cell { x: 30, y: 10 }, Cell { x: 50, y: 10 }])
  for x in places { run.advance(Mark.at(Vector(x, 10.0))) }
  run
}

// The head waiter's run, after enough of a wait in the kitchen to make it take just so long.
pub fn dawdling_run(ticks: Int, morning: Morning) -> Run {
  his = head_waiter.skate_round(morning).trail
  waiting = List.filled(ticks - his.size, Mark.at(morning.round.kitchen.center()))
  run.replay(waiting + his, morning)
}

// A run that's really skated, by someone who never brakes, and who keeps veering off at random.
// They do that for about a quarter of every two seconds, and so scrape and hit the walls.
pub fn reckless_run(morning: Morning, seed: Int) -> Run {
  pilot = Pilot(morning)
  var lap = Attempt(morning), rng = random.new(seed), veer = 0.0
  while not lap.run.is_over() {
    ticks = lap.run.trail.size
    if ticks % 25 == 0 {
      veer = if ticks % 100 == 75 { rng.float() * 4.0 - 2.0 } else { 0.0 }
    }

    aim = pilot.steer(lap, morning.round.obstacles).aim.map(it => it + veer)
    lap.advance(Controls { aim }, morning)
  }

  lap.run
}

pub fn every_other(trail: [Mark]) -> List<Mark> {
  List.filled_by((trail.size + 1) / 2, i => trail[(trail.size + 1) % 2 + 2 * i])
}

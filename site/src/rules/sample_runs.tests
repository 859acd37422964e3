import ./field { Cell }
import ./run { Mark, Run }
import ./season { Morning, Shift }
import ./vector { Vector }

// A run that dawdles in the kitchen, and then jumps from room to room, to take just so long.
pub fn run_taking(ticks: Int, morning: Morning) -> Run {
  (kitchen, spots) = (morning.round.kitchen, morning.round.spots())
  var run = Run(morning.shift, kitchen, spots)
  for cell in List.filled(ticks - spots.size - 1, kitchen) + spots + [kitchen] {
    run.advance(Mark.at(cell.center()))
  }

  run
}

// The kitchen is at 10, and the rooms are at 30 and 50, all along one line.
pub fn run_through(places: [F64]) -> Run {
  shift = Shift { seed: 1, day: 0 }
  var run = Run(shift, Cell { x: 10, y: 10 }, [Cell { x: 30, y: 10 }, Cell { x: 50, y: 10 }])
  for x in places { run.advance(Mark.at(Vector(x, 10.0))) }
  run
}

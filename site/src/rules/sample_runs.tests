import ./run { Mark, Run }
import ./season { Morning }

// A run that dawdles in the kitchen, and then jumps from room to room, to take just so long.
pub fn run_taking(ticks: Int, morning: Morning) -> Run {
  (kitchen, spots) = (morning.round.kitchen, morning.round.spots())
  var run = Run(kitchen, spots)
  for cell in List.filled(ticks - spots.size - 1, kitchen) + spots + [kitchen] {
    run.advance(Mark.at(cell.center()))
  }

  run
}

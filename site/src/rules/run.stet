// The referee. It's told where the waiter is at each tick, and it alone gives out times.
import ./field { Cell, is_on_grid }
import ./season { Morning, Shift }
import ./skater { ticks_per_second }
import ./vector { Vector }

// A delivery is made by coming within this many cells of a room's spot.
pub const reach = 5

// After three minutes, breakfast is cold and the run is over.
pub const most_ticks = 180 * ticks_per_second

const marks_per_cell = 32

// A position in whole numbers, so that a saved run is judged exactly as it was when it was skated.
pub data Mark { x: i16, y: i16 }

pub fn Mark.at(position: Vector) -> Mark {
  // Anywhere on the grid, a mark is within a 32nd of a cell of the truth.
  claim if is_on_grid(position) {
    (F64(result.x) - position.x * 32.0).abs() <= 1.001
      and (F64(result.y) - position.y * 32.0).abs() <= 1.001
  }

  scaled = position * F64(marks_per_cell)
  Mark { x: i16(scaled.x.to_int_clamped(0, 32767)), y: i16(scaled.y.to_int_clamped(0, 32767)) }
}

pub fn Mark.position(self) -> Vector { Vector(F64(@x), F64(@y)) / F64(marks_per_cell) }

fn Mark.is_at(self, spot: Cell) -> Bool {
  spec across = @x - spot.x * 32
  spec down = @y - spot.y * 32
  claim result == (across * across + down * down <= 160 * 160)

  (x, y) = (Int(@x) - spot.x * marks_per_cell, Int(@y) - spot.y * marks_per_cell)
  x * x + y * y <= reach * marks_per_cell * reach * marks_per_cell
}

pub type Run {
  pub readonly shift: Shift,
  pub readonly kitchen: Cell,
  pub readonly spots: List<Cell>,
  // Where the waiter was at the end of each tick.
  pub readonly trail: List<Mark>,
  // For each spot, how many ticks had gone when it was served.
  pub readonly served_at: List<Int?>,
}
  claim @served_at.size == @spots.size
  // The clock stops at the finish, or after three minutes.
  claim every ticks in 0..@trail.size { not completes(@trail[..ticks], @spots, @kitchen) }
  claim @trail.size <= 180 * 50
  // A room counts as served exactly if the waiter has been there.
  claim every i in 0..@spots.size {
    match @served_at[i] {
      some(ticks) => 1 <= ticks <= @trail.size and @trail[ticks - 1].is_at(@spots[i])
      none => every mark in @trail { not mark.is_at(@spots[i]) }
    }
  }
  // It's the first visit that counts.
  claim every i in 0..@spots.size {
    if @served_at[i] is some(ticks) {
      every earlier in 0..ticks - 1 { not @trail[earlier].is_at(@spots[i]) }
    }
  }

// The trail calls at every spot, and ends in the kitchen.
pub spec fn completes(trail: [Mark], spots: [Cell], kitchen: Cell) -> Bool {
  trail.size > 0 and trail[trail.size - 1].is_at(kitchen) and every spot in spots {
    any mark in trail { mark.is_at(spot) }
  }
}

pub fn Run.new(shift: Shift, kitchen: Cell, take spots: List<Cell>) -> Run {
  Run { shift, kitchen, trail: [], served_at: List<Int?>.filled(spots.size, none), spots }
}

// Two mornings can have the same rooms, and different walls between them.
pub fn Run.is_of(self, morning: Morning) -> Bool {
  @shift == morning.shift and @kitchen == morning.round.kitchen and @spots == morning.round.spots()
}

// The time that counts, in ticks.
pub fn Run.time(self) -> Int? {
  // There's a time only after every listed delivery is made, and the waiter is back.
  claim (result is not none) == completes(@trail, @spots, @kitchen)
  claim result is none or result == @trail.size

  here = try @trail.last()
  if @is_all_served() and here.is_at(@kitchen) { @trail.size } else { none }
}

pub fn Run.is_all_served(self) -> Bool { @served_at.all(ticks => ticks is not none) }

pub fn Run.is_over(self) -> Bool {
  claim result == (completes(@trail, @spots, @kitchen) or @trail.size == 180 * 50)

  @time() is not none or @trail.size >= most_ticks
}

pub fn Run.advance(edit self, mark: Mark) {
  claim @shift == old @shift and @kitchen == old @kitchen and @spots == old @spots

  // Every tick is counted, and nothing changes a run once it's over.
  claim if old @is_over() { identical(self, old self) } else { @trail == old @trail + [mark] }

  if @is_over() { return }
  @trail.push(mark)
  for i in 0..@spots.size {
    if @served_at[i] is none and mark.is_at(@spots[i]) { @served_at[i] = @trail.size }
  }
}

// Forgets all but the first ticks, and the deliveries that were made after them.
pub fn Run.rewind(edit self, ticks: Int) {
  require 0 <= ticks <= @trail.size
  claim @shift == old @shift and @kitchen == old @kitchen and @spots == old @spots
  claim @trail == (old @trail)[..ticks]

  @trail.truncate(ticks)
  for i in 0..@spots.size {
    if @served_at[i] is some(served) and served > ticks { @served_at[i] = none }
  }
}

// The referee follows a trail until the run is over, and ignores the rest.
pub fn replay(trail: [Mark], morning: Morning) -> Run {
  claim result.is_of(morning) and result.trail.is_prefix_of(trail)
  claim result.trail.size == trail.size or result.is_over()

  var run = Run(morning.shift, morning.round.kitchen, morning.round.spots())
  for mark in trail { run.advance(mark) }
  run
}

// Where the waiter was after some ticks, which needn't be whole.
pub fn Run.position_at(self, ticks: F64) -> Vector {
  whole = ticks.floor().to_int_clamped(-1, @trail.size)
  @position_after(whole).toward(@position_after(whole + 1), ticks - ticks.floor())
}

// The way that the waiter was going. One who stands still, as for a penalty, faces the way that
// they came.
pub fn Run.heading_at(self, ticks: F64) -> F64 {
  ahead = @position_at(ticks + 5.0)
  var earlier = ticks - 2.0
  while earlier > 0.0 and @position_at(earlier) == ahead { earlier -= 1.0 }

  (ahead - @position_at(earlier)).angle()
}

fn Run.position_after(self, ticks: Int) -> Vector {
  known = min(ticks, @trail.size)
  if known <= 0 { @kitchen.center() } else { @trail[known - 1].position() }
}

pub data Delivery { stop: Int, ticks: Int }

// The deliveries so far, in the order that they were made.
pub fn Run.deliveries(self) -> List<Delivery> {
  var made = List<Delivery>()
  for stop, served in @served_at {
    if served is some(ticks) { made.push(Delivery { stop, ticks }) }
  }

  made.sorted_by(delivery => delivery.ticks)
}

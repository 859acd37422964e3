// Meltwater spreads out from where the ice was, and shows as puddles where the floor is low.
import random
import ./field { Depth, Field, cell_count, columns, deepest, depth_per_cell }

// The floor rises and falls at random, between knots that are this many cells apart.
const knot_spacing = 8
const knots_across = columns / knot_spacing + 2

// For each cell, how much water lies on it, and how much it takes to make a puddle there.
pub type Meltwater { amounts: List<Int>, floor_heights: List<Int> }

pub fn Meltwater.new(seed: Int) -> Meltwater {
  var rng = random.stream(seed, 1)
  knots = List.filled_by(knots_across * knots_across, _ => rng.between(45, 330))
  Meltwater {
    amounts: List.filled(cell_count, 0),
    floor_heights: List.filled_by(cell_count, i => floor_height(knots, i % columns, i / columns)),
  }
}

// One night, in which some old water drains away and the ice that has gone becomes new water.
pub fn Meltwater.collect(edit self, before: Field, after: Field) {
  for i in 0..cell_count {
    @amounts[i] = @amounts[i] * 4 / 5 + icy_share(before.depths[i]) - icy_share(after.depths[i])
  }

  @amounts = spread(spread(@amounts, 1), columns)
}

pub fn Meltwater.puddles(self) -> Field {
  depths = List<Depth>.filled_by(cell_count, i => {
    ((@amounts[i] - @floor_heights[i]) * 20).clamp(-deepest, deepest)
  })

  Field { depths }
}

// How much of a cell is ice, in thousandths.
fn icy_share(depth: Depth) -> Int { (depth + depth_per_cell / 2).clamp(0, depth_per_cell) }

// Averages each cell with two on either side, along the rows or down the columns.
fn spread(amounts: [Int], stride: Int) -> List<Int> {
  var averages = List.filled(cell_count, 0)
  for i in 2 * stride..cell_count - 2 * stride {
    before = amounts[i - 2 * stride] + amounts[i - stride]
    after = amounts[i + stride] + amounts[i + 2 * stride]
    averages[i] = (before + amounts[i] + after) / 5
  }

  averages
}

fn floor_height(knots: [Int], x: Int, y: Int) -> Int {
  above = y / knot_spacing * knots_across + x / knot_spacing
  below = above + knots_across
  mix(mix(knots[above], knots[above + 1], x), mix(knots[below], knots[below + 1], x), y)
}

fn mix(from: Int, to: Int, position: Int) -> Int {
  from + (to - from) * (position % knot_spacing) / knot_spacing
}

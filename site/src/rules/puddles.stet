// Meltwater spreads out from where the ice was, and shows as puddles where the floor is low.
import random
import ./field { Depth, Field, cell_count, columns, deepest, share_covered }

// The floor rises and falls at random, between knots that are this many cells apart.
const knot_spacing = 8
const knots_across = columns / knot_spacing + 2

// For each cell, how much water lies on it, and how much it takes to make a puddle there.
pub type Meltwater { amounts: List<Int>, floor_heights: List<Int> }

pub fn Meltwater.new(seed: Int) -> Meltwater {
  var rng = random.stream(seed, 1)
  knots = List.filled_by(knots_across * knots_across, _ => rng.between(10, 330))
  Meltwater {
    amounts: List.filled(cell_count, 0),
    floor_heights: List.filled_by(cell_count, i => floor_height(knots, i % columns, i / columns)),
  }
}

// One night, in which some old water drains away and the ice that has gone becomes new water.
pub fn Meltwater.collect(edit self, before: Field, after: Field) {
  for i in 0..cell_count {
    melted = share_covered(before.depths[i]) - share_covered(after.depths[i])
    @amounts[i] = @amounts[i] * 4 / 5 + melted
  }

  @amounts = blurred(@amounts)
}

pub fn Meltwater.puddles(self) -> Field {
  levels = blurred(List.filled_by(cell_count, i => (@amounts[i] - @floor_heights[i]) * 20))
  Field { depths: List<Depth>.filled_by(cell_count, i => levels[i].clamp(-deepest, deepest)) }
}

fn blurred(amounts: [Int]) -> List<Int> { spread(spread(amounts, 1), columns) }

// Averages each cell with two on either side, along the rows or down the columns.
fn spread(amounts: [Int], stride: Int) -> List<Int> {
  var averages: List<Int> = amounts
  for i in 2 * stride..cell_count - 2 * stride {
    before = amounts[i - 2 * stride] + amounts[i - stride]
    after = amounts[i + stride] + amounts[i + 2 * stride]
    averages[i] = (before + amounts[i] + after) / 5
  }

  averages
}

fn floor_height(knots: [Int], x: Int, y: Int) -> Int {
  above = y / knot_spacing * knots_across + x / knot_spacing
  below = above + knots_across
  mix(mix(knots[above], knots[above + 1], x), mix(knots[below], knots[below + 1], x), y)
}

fn mix(from: Int, to: Int, position: Int) -> Int {
  from + (to - from) * (position % knot_spacing) / knot_spacing
}

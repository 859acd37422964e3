// The whole season's melting, which follows from the hotel alone.
import ./field { Cell, Field, cell_count, depth_per_cell, rows }
import ./hotel { Heat, Hotel }
import ./ice { Ice, Warmth, is_within }
import ./puddles { Meltwater }
import ./vector { Vector }

pub const morning_count = 8
pub const last_day = morning_count - 1
pub type Day = Int where 0 <= it < morning_count

const spells_per_night = 3

// The state of the hotel on one morning.
pub data Stage { ice: Field, puddles: Field }

pub fn thaw(building: Hotel) -> List<Stage> {
  claim result.size == morning_count and result[0].ice == building.walls()

  // No cell has more ice on a later morning than on any earlier one.
  claim every later in 0..result.size {
    every earlier in 0..later { is_within(result[later].ice, result[earlier].ice) }
  }

  warmth = warmth_in(building)
  var walls = Ice(building.walls()), water = Meltwater(building.seed), stages = List<Stage>()
  for day in 0..morning_count {
    if day > 0 {
      walls = overnight(walls, warmth)
      water.collect(stages[day - 1].ice, walls.field)
    }

    stages.push(Stage { ice: walls.field, puddles: water.puddles() })
  }

  stages
}

fn overnight(take evening: Ice, warmth: Warmth) -> Ice {
  claim is_within(result.field, evening.field)

  var walls = evening
  for _ in 0..spells_per_night { walls = walls.melted(warmth) }
  walls
}

fn warmth_in(building: Hotel) -> Warmth {
  // The spring air reaches everything, and the south side gets the most sun.
  var nightly = List.filled_by(cell_count, i => 0.08 + 0.1 * F64(Cell.at_index(i).y) / F64(rows))
  for heat in building.stoves + building.sunbeams { radiate(edit nightly, heat) }
  scale = F64(depth_per_cell) / F64(spells_per_night)
  Warmth { losses: nightly.map(cells => u16((cells * scale).to_int_clamped(0, field.deepest))) }
}

fn radiate(edit nightly: List<F64>, heat: Heat) {
  reach = Vector(heat.reach, heat.reach)
  (first, last) = (Cell.nearest(heat.center - reach), Cell.nearest(heat.center + reach))
  for y in first.y..=last.y {
    for x in first.x..=last.x {
      cell = Cell { x, y }
      nearness = max(1.0 - cell.center().distance_to(heat.center) / heat.reach, 0.0)
      nightly[cell.index()] += heat.power * nearness * nearness
    }
  }
}

// A hotel's last eight mornings.
import ./blueprint
import ./field { Field }
import ./hotel { Hotel, Seed }
import ./ice { is_within }
import ./pathfinding { Terrain }
import ./round { Round }
import ./thaw { Day, Stage, morning_count }

pub type Season { pub readonly building: Hotel, pub readonly stages: List<Stage>, furniture: Field }
  claim @stages.size == morning_count
  claim @furniture == @building.furniture() and @building.is_furnished_in(@furniture)
  // Ice never grows back.
  claim every later in 0..@stages.size {
    every earlier in 0..later { is_within(@stages[later].ice, @stages[earlier].ice) }
  }

// Which morning it is, and at which hotel.
pub data Shift { seed: Seed, day: Day }

// All that matters to a skater on one morning. Only a season can make one.
pub type Morning {
  pub readonly shift: Shift,
  pub readonly round: Round,
  pub readonly puddles: Field,
  pub readonly terrain: Terrain,
}

// This can't reach the clock, chance or anything else outside, so a seed always melts the same way.
pub fn Season.new(seed: Seed) -> Season uses nothing {
  claim result.building.seed == seed
  claim result.stages[0].ice == result.building.walls()

  building = blueprint.design(seed)
  Season { stages: thaw.thaw(building), furniture: building.furniture(), building }
}

pub fn Season.morning(self, day: Day) -> Morning uses nothing {
  claim result.shift == Shift { seed: @building.seed, day }
  claim result.round.kitchen == @building.kitchen.spot() and result.round.is_for(@building.guests)
  claim result.puddles == @stages[day].puddles and result.terrain.is_of(result.round.obstacles)

  // The round is checked against all of this morning's ice, and every bed and stove.
  claim is_within(@stages[day].ice, result.round.obstacles)
  claim @building.is_furnished_in(result.round.obstacles)
  claim result.round.obstacles == @stages[day].ice.union(@furniture)

  stage = @stages[day]
  obstacles = stage.ice.union(@furniture)
  terrain = Terrain(obstacles, stage.puddles)
  kitchen = @building.kitchen.spot()
  Morning {
    shift: Shift { seed: @building.seed, day },
    round: Round(obstacles, kitchen, @building.guests, terrain),
    puddles: stage.puddles,
    terrain,
  }
}

// The thaw never closes a route, or takes a guest off the round.
pub proof fn Season.strands_nobody(self, earlier: Day, later: Day) {
  require earlier <= later
  claim if @morning(earlier) returns before and @morning(later) returns after {
    after.round.carries_on_from(before.round)
  }

  if @morning(earlier) returns before and @morning(later) returns after {
    round.melting_keeps_stops(before.round, after.round, @building.guests)
  }
}

// The hotel at any moment, counted in days from the first morning.
pub fn Season.stage_at(self, days: F64) -> Stage {
  // A picture between two mornings has no more ice than the first, and no less than the second.
  claim every night in 0..thaw.last_day {
    if F64(night) <= days < F64(night + 1) {
      is_within(result.ice, @stages[night].ice) and is_within(@stages[night + 1].ice, result.ice)
    }
  }

  day = days.to_int_clamped(0, thaw.last_day - 1)
  (before, after, share) = (@stages[day], @stages[day + 1], days - F64(day))
  Stage {
    ice: before.ice.toward(after.ice, share),
    puddles: before.puddles.toward(after.puddles, share),
  }
}

// The night and the time lapse never show ice growing back, however their pictures are spaced.
pub proof fn Season.melts_steadily(self, earlier: F64, later: F64) {
  require 0.0 <= earlier <= later <= F64(thaw.last_day)
  claim if @stage_at(earlier) returns before and @stage_at(later) returns after {
    is_within(after.ice, before.ice)
  }

  first = earlier.to_int_clamped(0, thaw.last_day - 1)
  last = later.to_int_clamped(0, thaw.last_day - 1)
  prove first <= last
  if first == last {
    field.shrinks_steadily(
      @stages[first].ice,
      @stages[first + 1].ice,
      earlier - F64(first),
      later - F64(first),
    )
  } else {
    prove is_within(@stages[last].ice, @stages[first + 1].ice)
  }
}

// How much of the first morning's ice is still standing, to the nearest percent.
pub fn Season.percent_left(self, day: Day) -> Int {
  (left, whole) = (@stages[day].ice.area(), @stages[0].ice.area())
  (left * 100 + whole / 2) / whole
}

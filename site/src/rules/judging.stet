// Whether a trail from somebody else could have been skated. The limits leave room for a bounce,
// and for the rounding of a mark.
import ./field { Field }
import ./hotel { rink }
import ./outline
import ./run { Mark, Run, completes, replay }
import ./season { Morning }
import ./skater { ticks_per_second }
import ./vector { Vector }

// These are in cells.
const most_in_a_tick = 2.0
const most_in_a_second = 42.0
const least_clearance = 1.4

// The numbers are written out, so that a slip in a constant can't move them.
pub spec fn passes(trail: [Mark], morning: Morning) -> Bool {
  (kitchen, spots) = (morning.round.kitchen, morning.round.spots())
  completes(trail, spots, kitchen)
    and trail.size <= 180 * 50
    and every ticks in 0..trail.size { not completes(trail[..ticks], spots, kitchen) }
    and every tick in 0..trail.size {
      keeps_pace(kitchen.center(), trail, tick)
        and has_room_at(morning.round.obstacles, trail[tick].position())
    }
}

spec fn keeps_pace(start: Vector, trail: [Mark], tick: Int) -> Bool {
  place_after(start, trail, tick).distance_to(place_after(start, trail, tick + 1)) <= 2.0
    and covered(start, trail, max(tick - 49, 0), tick + 1) <= 42.0
}

spec fn has_room_at(obstacles: Field, place: Vector) -> Bool {
  rink.depth_at(place.x, place.y) >= 1.4
    and not obstacles.covers(place)
    and outline.nearest(obstacles, place, 1.4) is none
}

// How far a trail goes in the ticks from `first` up to, but not including, `end`.
spec fn covered(start: Vector, trail: [Mark], first: Int, end: Int) -> F64 {
  if not (0 <= first < end <= trail.size) { return 0.0 }
  covered(start, trail, first, end - 1)
    + place_after(start, trail, end - 1).distance_to(place_after(start, trail, end))
}

spec fn place_after(start: Vector, trail: [Mark], ticks: Int) -> Vector {
  if 1 <= ticks <= trail.size { trail[ticks - 1].position() } else { start }
}

// The run that a trail makes on this morning's ice, unless it's refused.
pub fn judge(trail: [Mark], morning: Morning) -> Run? {
  claim (result is not none) == passes(trail, morning)
  claim if result is some(run) {
    run.is_of(morning) and run.trail == trail and run.time() == trail.size
  }

  run = replay(trail, morning)
  if run.time() != trail.size { return none }
  start = morning.round.kitchen.center()
  for tick, mark in trail {
    if not (is_in_pace(start, trail, tick) and is_clear(morning.round.obstacles, mark.position())) {
      return none
    }
  }

  run
}

// Whether neither this tick nor the second that ends with it goes too far.
fn is_in_pace(start: Vector, trail: [Mark], tick: Int) -> Bool {
  claim result == keeps_pace(start, trail, tick)

  first = max(tick + 1 - ticks_per_second, 0)
  var distance = 0.0
  for each_tick in first..tick + 1 {
    invariant identical(distance, covered(start, trail, first, each_tick))

    distance += step(start, trail, each_tick)
  }

  step(start, trail, tick) <= most_in_a_tick and distance <= most_in_a_second
}

fn step(start: Vector, trail: [Mark], tick: Int) -> F64 {
  from = if tick == 0 { start } else { trail[tick - 1].position() }
  from.distance_to(trail[tick].position())
}

// The obstacles' edge is the one that a skater hits. A place that's well away from it is on the
// same side as its nearest cell.
fn is_clear(obstacles: Field, place: Vector) -> Bool {
  rink.depth_at(place.x, place.y) >= least_clearance
    and not obstacles.covers(place)
    and outline.nearest(obstacles, place, least_clearance) is none
}

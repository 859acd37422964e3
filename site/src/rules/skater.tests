import ./season { Season }
import ./shape
import ./thaw { Day }

const east = Controls { aim: 0.0 }
const south = Controls { aim: pi / 2.0 }

fn moving_east(speed: F64) -> Skater {
  Skater { position: Vector(20.0, 50.0), heading: 0.0, velocity: Vector(speed, 0.0) }
}

fn region(left: F64, right: F64) -> Field {
  var strip = Field.empty()
  strip.add(shape.box(left, -10.0, right, 130.0))
  strip
}

fn Skater.after(
  self,
  ticks: Int,
  controls: Controls,
  walls: Field = Field.empty(),
  puddles: Field = Field.empty(),
) -> Skater {
  var skater = self
  for _ in 0..ticks { skater.skate(controls, walls, puddles) }
  skater
}

test "a skater gathers speed, glides a long way, and brakes to a stop in half a second" {
  expect 35.0 < moving_east(0.0).after(150, east).speed() < top_speed
  expect moving_east(40.0).after(50, Controls {}).speed() > 35.0
  expect moving_east(40.0).after(25, Controls { is_braking: true }).speed() == 0.0
}

test "a fast turn runs much wider than a slow one" {
  expect moving_east(10.0).after(50, south).position.x < 24.0
  expect moving_east(40.0).after(50, south).position.x > 35.0
}

test "a puddle halves the pace" {
  expect moving_east(0.0).after(150, east, puddles: region(0.0, 170.0)).speed() < 18.0
}

test "a wall that's a sliver thick still stops a skater at top speed" {
  stopped = moving_east(top_speed).after(100, east, walls: region(29.95, 30.05))
  expect stopped.position.x <= 29.95 - radius
}

test "a gap lets a skater through only if it's wider than they are" {
  (gap, gets_through) = each((2.8, false), (3.3, true))
  var wall = region(30.0, 34.0)
  wall.carve(shape.box(20.0, 50.0 - gap / 2.0, 40.0, 50.0 + gap / 2.0))
  expect (moving_east(30.0).after(100, east, walls: wall).position.x > 34.0) == gets_through
}

test "wild skating never ends up in a wall or over the curb" (
  seed: hotel.Seed,
  day: Day,
  moves: List<(u8, u8)>,
) {
  set_time_limit(120s)
  today = Season(seed).morning(day)
  var skater = Skater { position: today.round.kitchen.center(), heading: 0.0 }
  for (angle, ticks) in moves {
    controls = Controls { aim: F64(angle), is_braking: ticks % 8 == 0 }
    for _ in 0..ticks {
      skater.skate(controls, today.round.obstacles, today.puddles)
      expect not today.round.obstacles.covers(skater.position)
      expect rink.depth_at(skater.position.x, skater.position.y) >= radius
      expect skater.speed() <= top_speed
    }
  }
}

// A slow, plain search of the whole edge that the page draws.
fn distance_to_edge(loops: [List<Vector>], point: Vector) -> F64 {
  var least = 1000.0
  for points in loops {
    for i, from in points {
      along = points[(i + 1) % points.size] - from
      share = ((point - from).dot(along) / max(along.dot(along), 1e-12)).clamp(0.0, 1.0)
      least = min(least, point.distance_to(from + along * share))
    }
  }

  least
}

// A step that starts and ends a radius from every edge is too short to have crossed one.
test "a charge at top speed never touches or skips a wall that the page draws" (
  seed: hotel.Seed,
  day: Day,
  angle: u8,
) {
  set_time_limit(120s)
  today = Season(seed).morning(day)
  (loops, heading) = (outline.loops(today.round.obstacles), F64(angle))
  for spot in today.round.spots() {
    velocity = Vector.at_angle(heading) * top_speed
    var skater = Skater { position: spot.center(), heading, velocity }
    for _ in 0..40 {
      start = skater.position
      skater.skate(Controls { aim: heading }, today.round.obstacles, today.puddles)
      expect distance_to_edge(loops, skater.position) > 1.499
      expect start.distance_to(skater.position) < 1.5
    }
  }
}

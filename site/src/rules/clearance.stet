// What it means for a route to be wide enough.
import ./field { Cell, Field }
import ./hotel { rink_east, rink_north, rink_south, rink_west }
import ./ice { is_within }

// A route needs this many clear cells on every side. The waiter's radius is one and a half.
const elbow_room = 2

spec fn is_clear(obstacles: Field, x: Int, y: Int) -> Bool {
  rink_west <= x <= rink_east
    and rink_north <= y <= rink_south
    and obstacles.depths[y * field.columns + x] <= 0
}

pub spec fn is_clear_around(obstacles: Field, cell: Cell) -> Bool {
  every y in cell.y - 2..=cell.y + 2 {
    every x in cell.x - 2..=cell.x + 2 { is_clear(obstacles, x, y) }
  }
}

// The route joins its ends one step at a time, and is five clear cells wide all the way.
pub spec fn is_wide_route(obstacles: Field, route: [Cell], from: Cell, to: Cell) -> Bool {
  route.size > 0
    and route[0] == from
    and route[route.size - 1] == to
    and every i in 0..route.size { is_clear_around(obstacles, route[i]) }
    and every i in 1..route.size {
      -1 <= route[i].x - route[i - 1].x <= 1 and -1 <= route[i].y - route[i - 1].y <= 1
    }
}

pub spec fn is_reachable(obstacles: Field, from: Cell, to: Cell) -> Bool {
  any route: List<Cell> { is_wide_route(obstacles, route, from, to) }
}

pub fn has_elbow_room(obstacles: Field, cell: Cell) -> Bool {
  claim result == is_clear_around(obstacles, cell)

  if not (rink_west + elbow_room <= cell.x <= rink_east - elbow_room) { return false }
  if not (rink_north + elbow_room <= cell.y <= rink_south - elbow_room) { return false }
  for y in cell.y - elbow_room..=cell.y + elbow_room {
    for x in cell.x - elbow_room..=cell.x + elbow_room {
      if obstacles.depth(x, y) > 0 { return false }
    }
  }

  true
}

pub fn is_passable(obstacles: Field, route: [Cell], from: Cell, to: Cell) -> Bool {
  claim result == is_wide_route(obstacles, route, from, to)

  if route.first() != from or route.last() != to { return false }
  if not route.all(cell => has_elbow_room(obstacles, cell)) { return false }
  for i in 1..route.size {
    if (route[i].x - route[i - 1].x).abs() > 1 { return false }
    if (route[i].y - route[i - 1].y).abs() > 1 { return false }
  }

  true
}

// Melting never closes a way that was open, so it can't strand a guest.
pub proof fn melting_keeps_routes_open(
  earlier: Field,
  later: Field,
  route: [Cell],
  from: Cell,
  to: Cell,
) {
  require is_within(later, earlier) and is_wide_route(earlier, route, from, to)
  claim is_wide_route(later, route, from, to)
}

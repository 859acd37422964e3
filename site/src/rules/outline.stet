// The edge of a field, found by marching squares. The page draws the same edge that a skater hits.
import ./field { Cell, Field, cell_count, columns, deepest, rows }
import ./vector { Vector }

// A square lies between four cells. Its corners and sides are counted clockwise from the top left.
const corners = [(0, 0), (1, 0), (1, 1), (0, 1), (0, 0)]
const neighbors = [(0, -1), (1, 0), (0, 1), (-1, 0)]

data Side { x: Int, y: Int, number: Int }

// Every closed loop of the edge. A hole's loop runs the other way from an island's.
pub fn loops(region: Field) -> List<List<Vector>> {
  var found = List<List<Vector>>(), is_traced = List.filled(cell_count, false)
  for index, depth in region.depths {
    if depth <= 0 or is_traced[index] { continue }
    start = Side { x: index % columns, y: index / columns, number: 0 }
    if leaves(region, start) { found.push(follow(region, start, edit is_traced)) }
  }

  found
}

// The nearest point of the edge, if one is within reach.
pub fn nearest(region: Field, point: Vector, reach: F64) -> Vector? {
  margin = Vector(reach + 1.0, reach + 1.0)
  (first, last) = (Cell.nearest(point - margin), Cell.nearest(point + margin))
  var candidates = List<Vector>()
  for y in first.y..last.y {
    for x in first.x..last.x {
      for number in 0..4 {
        side = Side { x, y, number }
        if not leaves(region, side) { continue }
        (from, to) = (crossing(region, side), crossing(region, way_back_in(region, side)))
        candidates.push(nearest_between(from, to, point))
      }
    }
  }

  candidates.filter(it => it.distance_to(point) < reach).min_by(it => it.distance_to(point))
}

fn follow(region: Field, start: Side, edit is_traced: List<Bool>) -> List<Vector> {
  var points = List<Vector>(), side = start
  loop {
    points.push(crossing(region, side))
    if side.number == 0 { is_traced[side.y * columns + side.x] = true }
    number = way_back_in(region, side).number
    (across, down) = neighbors[number]
    side = Side { x: side.x + across, y: side.y + down, number: (number + 2) % 4 }
    if side == start { return points }
  }
}

// Whatever is off the grid counts as outside, so that every loop closes.
fn corner_depth(region: Field, side: Side, corner: Int) -> Int {
  x = side.x + corners[corner].0
  y = side.y + corners[corner].1
  if 0 <= x < columns and 0 <= y < rows { region.depth(x, y) } else { -deepest }
}

// Whether a side starts inside the region and ends outside it.
fn leaves(region: Field, side: Side) -> Bool {
  corner_depth(region, side, side.number) > 0 and corner_depth(region, side, side.number + 1) <= 0
}

// The next side of the square that ends inside the region, after one that leaves it.
fn way_back_in(region: Field, side: Side) -> Side {
  var number = side.number
  while corner_depth(region, side, number + 1) <= 0 { number = (number + 1) % 4 }
  Side { ..side, number }
}

// The point along a side at which the depth is zero.
fn crossing(region: Field, side: Side) -> Vector {
  (start, end) = (corners[side.number], corners[side.number + 1])
  depth = corner_depth(region, side, side.number)
  share = F64(depth) / F64(depth - corner_depth(region, side, side.number + 1))
  from = Vector(F64(side.x + start.0), F64(side.y + start.1))
  from.toward(Vector(F64(side.x + end.0), F64(side.y + end.1)), share)
}

fn nearest_between(from: Vector, to: Vector, point: Vector) -> Vector {
  along = to - from
  if along.dot(along) == 0.0 { return from }
  from.toward(to, ((point - from).dot(along) / along.dot(along)).clamp(0.0, 1.0))
}

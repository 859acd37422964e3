import ./shape

// A wall runs north and south, with a gap whose clear cells are those from 48 to `last_clear`.
fn wall_with_gap(last_clear: F64) -> Field {
  var wall = Field.empty()
  wall.add(shape.box(48.0, 0.0, 52.0, 120.0))
  wall.carve(shape.box(40.0, 47.5, 60.0, last_clear + 0.5))
  wall
}

const straight = List.filled_by(21, i => Cell { x: 40 + i, y: 50 })

test "a gap of five cells is wide enough, and a gap of four isn't" {
  expect is_passable(wall_with_gap(52.0), straight, straight[0], straight[20])
  expect not is_passable(wall_with_gap(51.0), straight, straight[0], straight[20])
}

test "a route can't jump a wall, stop short or be empty" {
  (from, to) = (straight[0], straight[20])
  expect not is_passable(wall_with_gap(51.0), [from, to], from, to)
  expect not is_passable(Field.empty(), straight[..20], from, to)
  expect not is_passable(Field.empty(), [], from, from)
}

test "there's no room beyond the curb" {
  expect has_elbow_room(Field.empty(), Cell { x: 8, y: 108 })
  expect not has_elbow_room(Field.empty(), Cell { x: 7, y: 108 })
  expect not has_elbow_room(Field.empty(), Cell { x: 8, y: 109 })
}

import ./shape

const middle = Vector(50.0, 50.0)

test "a ring has a loop at each of its two radii" {
  var ring = Field.empty()
  ring.add(shape.circle(middle, 12.3))
  ring.carve(shape.circle(middle, 6.7))
  found = loops(ring)
  expect found.size == 2
  expect found[0].all(point => point.distance_to(middle).is_near(12.3, 0.03))
  expect found[1].all(point => point.distance_to(middle).is_near(6.7, 0.03))
}

test "an empty field has no loops, and a full one has one" {
  expect loops(Field.empty()).is_empty()
  expect loops(Field { depths: List<field.Depth>.filled(cell_count, 1) }).size == 1
}

test "the nearest point of a wall is straight ahead, if it's within reach" {
  var wall = Field.empty()
  wall.add(shape.box(51.25, 0.0, 60.0, 100.0))
  expect nearest(wall, Vector(50.0, 50.5), 1.5) == Vector(51.25, 50.5)
  expect nearest(wall, Vector(49.7, 50.5), 1.5) is none
}

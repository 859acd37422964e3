import ./shape

test "a field holds each cell's depth in what was added, less what was carved" {
  var field = Field.empty()
  field.add(shape.box(10.0, 10.0, 30.0, 20.0))
  field.carve(shape.circle(Vector(20.0, 15.0), 2.5))
  expect field.depth(12, 15) == 2000
  expect field.depth(7, 6) == -5000
  expect field.depth(20, 15) == -2500
  expect field.depth(23, 15) == 500
  expect field.covers(Vector(12.2, 14.8)) and not field.covers(Vector(-50.0, 500.0))
}

test "an area counts the parts of cells" {
  var field = Field.empty()
  field.add(shape.box(9.5, -10.0, 12.0, 200.0))
  expect field.area() == rows * 5 / 2
}

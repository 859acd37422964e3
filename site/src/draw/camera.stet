import ../rules/field { columns, rows }
import ../rules/vector { Vector }

pub const world = Vector(F64(columns - 1), F64(rows - 1))

// What part of the hotel a canvas shows. `size` is in pixels, and `scale` in pixels to a cell.
pub data Camera { size: Vector, center: Vector, scale: F64 }

pub fn Camera.overview(size: Vector) -> Camera {
  Camera { size, center: world / 2.0, scale: min(size.x / world.x, size.y / world.y) }
}

pub fn Camera.to_world(self, pixel: Vector) -> Vector { @center + (pixel - @size / 2.0) / @scale }

test "the overview fits the whole hotel, in the middle" {
  camera = Camera.overview(Vector(1000.0, 580.0))
  expect camera.to_world(Vector(70.0, 0.0)) == Vector(0.0, 0.0)
  expect camera.to_world(Vector(930.0, 580.0)) == world
}

import ../rules/field { columns, rows }
import ../rules/vector { Vector }

pub const world = Vector(F64(columns - 1), F64(rows - 1))

// With fewer pixels to a cell than this, the doors are too small to aim for.
const playable_scale = 4.0

// What part of the hotel a canvas shows. `size` is in pixels, and `scale` in pixels to a cell.
pub data Camera { size: Vector, center: Vector, scale: F64 }

// With a `closeness` of 0 the whole hotel is in view. At 1, a small screen follows the subject.
pub fn Camera.new(size: Vector, subject: Vector, closeness: F64) -> Camera {
  scale = overview_scale(size) + (closest_scale(size) - overview_scale(size)) * closeness
  slack = (world - size / scale) / 2.0
  Camera { size, center: within(subject, world / 2.0, slack), scale }
}

pub fn closest_scale(size: Vector) -> F64 { max(overview_scale(size), playable_scale) }

fn overview_scale(size: Vector) -> F64 { min(size.x / world.x, size.y / world.y) }

pub fn Camera.to_world(self, pixel: Vector) -> Vector { @center + (pixel - @size / 2.0) / @scale }

// The nearest place to this one that's at least `margin` cells inside the view.
pub fn Camera.keep_in_view(self, place: Vector, margin: F64) -> Vector {
  within(place, @center, @size / (2.0 * @scale) - Vector(margin, margin))
}

fn within(place: Vector, middle: Vector, slack: Vector) -> Vector {
  (across, down) = (max(slack.x, 0.0), max(slack.y, 0.0))
  Vector(
    place.x.clamp(middle.x - across, middle.x + across),
    place.y.clamp(middle.y - down, middle.y + down),
  )
}

test "a large screen always fits the whole hotel, in the middle" {
  camera = Camera(Vector(1000.0, 580.0), Vector(20.0, 20.0), each(0.0, 1.0))
  expect camera.to_world(Vector(70.0, 0.0)) == Vector(0.0, 0.0)
  expect camera.to_world(Vector(930.0, 580.0)) == world
}

test "a small screen follows the subject, as far as the hotel's edge" {
  camera = Camera(Vector(400.0, 400.0), Vector(100.0, 10.0), 1.0)
  expect camera.center == Vector(100.0, 50.0)
  expect camera.keep_in_view(Vector(20.0, 30.0), 4.0) == Vector(54.0, 30.0)
}

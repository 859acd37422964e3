import ./vector { Vector }

// This is several times the size of the grid. The limit keeps rounding errors far below a cell.
type Length = F64 where -1000.0 <= it <= 1000.0

// A rectangle with rounded corners. Everything in the hotel is cut to this shape, even a circle.
pub data Shape { center: Vector, width: Length, height: Length, rounding: Length = 0.0 }
  where center.x.abs() <= 1000.0 and center.y.abs() <= 1000.0

pub fn box(left: F64, top: F64, right: F64, bottom: F64) -> Shape {
  center = Vector((left + right) / 2.0, (top + bottom) / 2.0)
  Shape { center, width: right - left, height: bottom - top }
}

pub fn circle(center: Vector, radius: F64) -> Shape {
  Shape { center, width: radius * 2.0, height: radius * 2.0, rounding: radius }
}

pub fn Shape.left(self) -> F64 { @center.x - @width / 2.0 }

pub fn Shape.top(self) -> F64 { @center.y - @height / 2.0 }

// How far a point is inside the shape's edge. It's negative for a point outside.
pub fn Shape.depth_at(self, x: F64, y: F64) -> F64 {
  // What's inside is within the shape's width and height.
  claim if x.abs() <= 1000.0 and y.abs() <= 1000.0 and result > 0.0 {
    (x - @center.x).abs() <= @width / 2.0 + 0.01 and (y - @center.y).abs() <= @height / 2.0 + 0.01
  }

  across = overhang(x, @center.x, @width, @rounding)
  down = overhang(y, @center.y, @height, @rounding)
  @rounding - distance_outside(across, down)
}

// How far a point is past the end of a side's straight part.
fn overhang(position: F64, middle: F64, size: Length, rounding: Length) -> F64 {
  claim if position.abs() <= 1000.0 and middle.abs() <= 1000.0 {
    result.abs() <= 4000.0
      and (result > rounding + 0.005 or (position - middle).abs() <= size / 2.0 + 0.01)
  }

  (position - middle).abs() - size / 2.0 + rounding
}

fn distance_outside(across: F64, down: F64) -> F64 {
  claim if across.abs() <= 4000.0 and down.abs() <= 4000.0 {
    across - 0.001 <= result and down - 0.001 <= result and result <= 6000.0
  }

  is_by_corner = across > 0.0 and down > 0.0
  if is_by_corner { (across * across + down * down).sqrt() } else { max(across, down) }
}

import ./vector { Vector }

// A rectangle with rounded corners. Everything in the hotel is cut to this shape, even a circle.
pub data Shape { center: Vector, width: F64, height: F64, rounding: F64 = 0.0 }

pub fn box(left: F64, top: F64, right: F64, bottom: F64) -> Shape {
  center = Vector((left + right) / 2.0, (top + bottom) / 2.0)
  Shape { center, width: right - left, height: bottom - top }
}

pub fn circle(center: Vector, radius: F64) -> Shape {
  Shape { center, width: radius * 2.0, height: radius * 2.0, rounding: radius }
}

pub fn Shape.left(self) -> F64 { @center.x - @width / 2.0 }

pub fn Shape.top(self) -> F64 { @center.y - @height / 2.0 }

// How far a point is inside the shape's edge. It's negative for a point outside.
pub fn Shape.depth_at(self, x: F64, y: F64) -> F64 {
  across = (x - @center.x).abs() - @width / 2.0 + @rounding
  down = (y - @center.y).abs() - @height / 2.0 + @rounding
  is_by_corner = across > 0.0 and down > 0.0
  @rounding
    - (if is_by_corner { (across * across + down * down).sqrt() } else { max(across, down) })
}

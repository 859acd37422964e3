// Short ways to draw the few shapes that the pictures are made of.
import browser
import math { tau }
import ../rules/shape { Shape }
import ../rules/vector { Vector }

pub type Pen = CanvasRenderingContext2D

const font = "700 20px system-ui, sans-serif"

pub data Color { red: F64, green: F64, blue: F64 }
pub Color is vector

pub fn Color.new(red: F64, green: F64, blue: F64) -> Color { Color { red, green, blue } }

pub fn Color.toward(self, other: Color, share: F64) -> Color { self + (other - self) * share }

pub fn Color.css(self, opacity: F64 = 1.0) -> Text {
  "rgb({@red.to_fixed(0)} {@green.to_fixed(0)} {@blue.to_fixed(0)} / {opacity.to_fixed(3)})"
}

pub fn disc(pen: Pen, center: Vector, radius: F64, color: Str) {
  oval(pen, center, radius, radius, color)
}

pub fn oval(pen: Pen, center: Vector, across: F64, down: F64, color: Str) {
  pen.fill_style = color
  pen.begin_path()
  pen.ellipse(center.x, center.y, across, down, 0, 0, tau)
  pen.fill()
}

pub fn ring(pen: Pen, center: Vector, radius: F64, width: F64, color: Str) {
  set_stroke(pen, width, color)
  pen.begin_path()
  pen.arc(center.x, center.y, radius, 0, tau)
  pen.stroke()
}

pub fn line(pen: Pen, points: [Vector], width: F64, color: Str) {
  set_stroke(pen, width, color)
  pen.begin_path()
  for point in points { pen.line_to(point.x, point.y) }
  pen.stroke()
}

pub fn set_stroke(pen: Pen, width: F64, color: Str) {
  pen.line_width = width
  pen.stroke_style = color
}

// A pool of light that fades out toward its rim.
pub fn glow(pen: Pen, center: Vector, radius: F64, color: Color, strength: F64) {
  light = pen.create_radial_gradient(center.x, center.y, 0, center.x, center.y, radius)
  light.add_color_stop(0, color.css(strength))
  light.add_color_stop(0.45, color.css(strength * 0.4))
  light.add_color_stop(1, color.css(0.0))
  pen.fill_style = light
  pen.fill_rect(center.x - radius, center.y - radius, radius * 2.0, radius * 2.0)
}

pub fn fill_shape(pen: Pen, shape: Shape, color: Str) {
  pen.fill_style = color
  pen.fill(shape_path(shape))
}

pub fn shape_path(shape: Shape) -> Path2D {
  path = Path2D()
  path.round_rect(shape.left(), shape.top(), shape.width, shape.height, shape.rounding)
  path
}

pub fn loops_path(loops: [List<Vector>]) -> Path2D {
  path = Path2D()
  for points in loops {
    path.move_to(points[0].x, points[0].y)
    for point in points[1..] { path.line_to(point.x, point.y) }
    path.close_path()
  }

  path
}

pub fn text_width(pen: Pen, text: Str, size: F64) -> F64 {
  pen.font = font
  pen.measure_text(text).width * size / 20.0
}

// Centered text. Browsers round tiny fonts badly, so this scales a large one down.
pub fn write(pen: Pen, text: Str, center: Vector, size: F64, color: Str) {
  pen.save()
  pen.translate(center.x, center.y)
  pen.scale(size / 20.0, size / 20.0)
  pen.font = font
  pen.text_align = :center
  pen.fill_style = color
  pen.fill_text(text, 0, 7)
  pen.restore()
}

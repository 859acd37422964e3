// The name that a challenger's ghost wears.
import browser
import ./camera { Camera, world }
import ./pen { Pen, fill_shape, text_width, write }
import ../rules/shape { Shape }
import ../rules/vector { Vector }

// In cells. The tag is beyond the reach of a waiter's skates, since both start in the same place.
const gap = 4.0

// The letters are never smaller than this, in pixels.
const smallest_letters = 11.0

pub fn draw(pen: Pen, camera: Camera, name: Str, wearer: Vector) {
  if camera.keep_in_view(wearer, 0.0) != wearer { return }
  usual_size = max(2.4, smallest_letters / camera.scale)

  // A very wide name shrinks, and any name slides along, to stay in view.
  length = text_width(pen, name, 1.0) + 1.0
  size = min(usual_size, min(camera.size.x / camera.scale, world.x) / length)
  (width, height) = (size * length, size * 1.5)
  above = wearer - Vector(0.0, gap + height / 2.0)
  center =
    Vector(camera.keep_in_view(above, width / 2.0).x, camera.keep_in_view(above, height / 2.0).y)

  fill_shape(pen, Shape { center, width, height, rounding: size / 2.0 }, "rgb(52 32 112 / 0.8)")
  write(pen, name, center, size, "#f4efff")
}

// The land around the hotel, which turns from snow to meadow.
import browser
import random { Rng }
import ./camera { world }
import ./pen { Color, Pen, disc, oval }
import ../rules/hotel
import ../rules/vector { Vector }

// How far the trees and drifts go on beyond the hotel, in cells.
pub const margin = 36.0

const petals = ["#ffe9a8", "#ffffff", "#f7b6d8", "#c9b8ff"]

// `spring` goes from 0 on the first morning to 1 on the last.
pub fn ground_color(spring: F64) -> Color {
  Color(66.0, 90.0, 142.0).toward(Color(52.0, 104.0, 72.0), spring * spring.sqrt())
}

pub fn draw(pen: Pen, seed: Int, spring: F64) {
  var rng = random.stream(seed, 2)
  for place in scatter(edit rng, 260, -6.0) {
    size = max(2.5 + rng.float() * 4.5 - spring * 6.5, 0.0)
    oval(pen, place, size * 1.3, size * 0.6, "rgb(190 212 250 / 0.12)")
  }

  for i, place in scatter(edit rng, 900, -2.0) {
    bloom = ((spring - 0.4 - rng.float() * 0.5) * 6.0).clamp(0.0, 1.0)
    if bloom > 0.0 { disc(pen, place, bloom * 0.42, petals[i % petals.size]) }
  }

  for place in scatter(edit rng, 420, 6.5).sorted_by(it => it.y) {
    draw_fir(pen, place, 2.4 + rng.float() * 1.4, spring)
  }
}

// Random places that are at least `distance` outside the hotel's walls.
fn scatter(edit rng: Rng, tries: Int, distance: F64) -> List<Vector> {
  spread = margin - 10.0
  places = List.filled_by(tries, _ => {
    x = rng.float() * (world.x + 2.0 * spread) - spread
    Vector(x, rng.float() * (world.y + 2.0 * spread) - spread)
  })

  places.filter(place => hotel.block.depth_at(place.x, place.y) < -distance)
}

fn draw_fir(pen: Pen, foot: Vector, size: F64, spring: F64) {
  oval(pen, foot + Vector(0.6, 0.3), size * 1.1, size * 0.4, "rgb(8 18 40 / 0.3)")
  needles = Color(20.0, 58.0, 66.0)
  tip = Color(196.0, 216.0, 244.0).toward(Color(58.0, 132.0, 92.0), min(spring * 1.3, 1.0))
  for tier in [0.0, 1.0, 2.0] {
    (half_width, base) = (size * (1.0 - tier * 0.24), foot.y - size * tier * 0.6)
    pen.fill_style = needles.toward(tip, tier * 0.38).css()
    pen.begin_path()
    pen.move_to(foot.x - half_width, base)
    pen.line_to(foot.x, base - size * 1.2)
    pen.line_to(foot.x + half_width, base)
    pen.quadratic_curve_to(foot.x, base + size * 0.3, foot.x - half_width, base)
    pen.fill()
  }
}

// The lines that runs have taken.
import browser
import ./pen { Pen, disc, line }
import ../rules/run { Run }
import ../rules/vector { Vector }

// The mornings go from the colors of winter to those of spring.
pub const day_colors: List<Literal> = [
  "#ffffff", "#c3a6ff", "#5fd4ff", "#4ff0c0", "#b4f25c", "#ffe14d", "#ffa047", "#ff6f9f",
]

// This is in cells.
const arrow_spacing = 18.0

// Every day's route up to a moment of the season, with a spark at the tip of the latest.
pub fn draw_season(pen: Pen, runs: [Run], days: F64) {
  for day, run in runs {
    share = min(days - F64(day), 1.0)
    if share <= 0.0 { return }
    ticks = share * F64(run.trail.size)
    width = if share < 1.0 { 0.95 } else { 0.55 }
    draw(pen, run, ticks, width + 0.4, "rgb(10 22 52 / 0.55)")
    draw(pen, run, ticks, width, day_colors[day])
    if share < 1.0 { disc(pen, run.position_at(ticks), 1.5, day_colors[day]) }
  }
}

// The part of a run's line that was skated in its first `ticks`.
pub fn draw(pen: Pen, run: Run, ticks: F64, width: F64, color: Str) {
  line(pen, points(run, ticks), width, color)
}

// A whole run, with arrowheads, in dashes that creep along in its direction as the seconds go by.
pub fn draw_dashed(pen: Pen, run: Run, seconds: F64, color: Str) {
  pen.save()
  pen.set_line_dash([0.9, 1.3])
  pen.line_dash_offset = -seconds * 3.0
  draw(pen, run, F64(run.trail.size), 0.36, color)
  pen.restore()

  pen.fill_style = color
  pen.begin_path()
  for (place, ahead) in arrowheads(run) {
    side = Vector(-ahead.y, ahead.x) * 1.2
    pen.move_to(place.x + ahead.x * 1.8, place.y + ahead.y * 1.8)
    for corner in [place - ahead + side, place - ahead * 0.4, place - ahead - side] {
      pen.line_to(corner.x, corner.y)
    }
  }

  pen.fill()
}

// The place and the direction of each. They go by distance, so they don't pile up at a standstill.
pub fn arrowheads(run: Run) -> List<(Vector, Vector)> {
  var found = List<(Vector, Vector)>(), last = run.kitchen.center(), distance = 0.0
  for mark in run.trail {
    // A shorter stride has no clear direction.
    stride = mark.position() - last
    if stride.length() < 1.0 { continue }
    last = mark.position()
    distance += stride.length()
    if distance >= arrow_spacing {
      found.push((last, stride.with_length(1.0)))
      distance = 0.0
    }
  }

  found
}

fn points(run: Run, ticks: F64) -> List<Vector> {
  count = (ticks / 2.0).to_int_clamped(0, run.trail.size) + 2
  List.filled_by(count, i => run.position_at(min(F64(i * 2), ticks)))
}

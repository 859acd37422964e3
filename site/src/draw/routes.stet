// The lines that runs have taken.
import browser
import ./pen { Pen, line }
import ../rules/run { Run }
import ../rules/vector { Vector }

// The part of a run's line that was skated in its first `ticks`.
pub fn draw(pen: Pen, run: Run, ticks: F64, width: F64, color: Str) {
  line(pen, points(run, ticks), width, color)
}

// A whole run, in dashes that creep along in its direction as the seconds go by.
pub fn draw_dashed(pen: Pen, run: Run, seconds: F64, color: Str) {
  pen.save()
  pen.set_line_dash([0.9, 1.3])
  pen.line_dash_offset = -seconds * 3.0
  draw(pen, run, F64(run.trail.size), 0.36, color)
  pen.restore()
}

fn points(run: Run, ticks: F64) -> List<Vector> {
  count = (ticks / 2.0).to_int_clamped(0, run.trail.size) + 2
  List.filled_by(count, i => run.position_at(min(F64(i * 2), ticks)))
}

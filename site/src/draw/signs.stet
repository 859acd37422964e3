// The signs that show where to go.
import browser
import ./pen { Color, Pen, disc, glow, line, ring, write }
import ../rules/round { Round }
import ../rules/run { Run }
import ../rules/vector { Vector }

const gold = Color(255.0, 205.0, 92.0)
const mint = Color(126.0, 240.0, 186.0)
const frost = Color(205.0, 235.0, 255.0)
const ink = "#1b2238"
const reach = F64(run.reach)

// `pulse` swings between 0 and 1.
pub fn draw(pen: Pen, round: Round, progress: Run, pulse: F64) {
  for i, stop in round.stops {
    spot = stop.guest.room.spot().center()
    if progress.served_at[i] is none {
      draw_call(pen, spot, gold, pulse)
      write(pen, "{stop.guest.room.number}", spot, 2.5, ink)
    } else {
      draw_tick(pen, spot)
    }
  }

  for guest in round.frozen_in {
    draw_frozen(pen, guest.room.spot().center(), guest.room.number)
  }

  draw_kitchen(pen, round.kitchen.center(), progress.is_all_served(), pulse)
}

fn draw_call(pen: Pen, spot: Vector, color: Color, pulse: F64) {
  disc(pen, spot, reach, color.css(0.1 + pulse * 0.14))
  ring(pen, spot, reach, 0.25, color.css(0.8))
  disc(pen, spot, 3.3 + pulse * 0.15, color.css())
}

fn draw_tick(pen: Pen, spot: Vector) {
  ring(pen, spot, 3.0, 0.25, mint.css(0.6))
  line(
    pen,
    [Vector(-1.3, 0.1), Vector(-0.4, 1.0), Vector(1.4, -1.0)].map(it => spot + it),
    0.6,
    mint.css(),
  )
}

fn draw_frozen(pen: Pen, spot: Vector, number: Int) {
  glow(pen, spot, 9.0, frost, 0.3)
  write(pen, "{number}", spot + Vector(0.0, -1.2), 2.5, frost.css())
  write(pen, "frozen in", spot + Vector(0.0, 1.4), 1.8, frost.css())
}

fn draw_kitchen(pen: Pen, spot: Vector, is_next: Bool, pulse: F64) {
  if is_next {
    glow(pen, spot, 10.0 + pulse * 3.0, mint, 0.7)
    disc(pen, spot, reach, mint.css())
  }

  ring(pen, spot, reach, 0.3, mint.css(0.9))
  write(pen, "KITCHEN", spot + Vector(0.0, reach + 1.7), 1.8, mint.css())
}

// The signs that show where to go.
import browser
import math { tau }
import ./camera { Camera }
import ./pen { Color, Pen, disc, glow, line, ring, write }
import ../rules/hotel { Hotel }
import ../rules/round { Round }
import ../rules/run { Run }
import ../rules/vector { Vector }

const gold = Color(255.0, 205.0, 92.0)
const mint = Color(126.0, 240.0, 186.0)
const frost = Color(205.0, 235.0, 255.0)
const ink = "#1b2238"
const reach = F64(run.reach)

// A place that's still to be visited has its sign at the edge of the view, if it's out of sight.
// `pulse` swings between 0 and 1.
pub fn draw(pen: Pen, camera: Camera, round: Round, progress: Run, pulse: F64) {
  for i, stop in round.stops {
    (spot, number) = (stop.guest.room.spot().center(), stop.guest.room.number)
    shown = camera.keep_in_view(spot, reach)
    if progress.served_at[i] is some(ticks) {
      draw_tick(pen, spot)
      if not progress.is_over() {
        draw_tips(pen, spot, F64(progress.trail.size - ticks) / 25.0)
      }
    } else if shown == spot {
      draw_call(pen, spot, number, pulse)
    } else {
      draw_pointer(pen, shown, spot, number)
    }
  }

  for guest in round.frozen_in {
    draw_frozen(pen, guest.room.spot().center(), guest.room.number)
  }

  (kitchen, is_next) = (round.kitchen.center(), progress.is_all_served())
  draw_kitchen(
    pen,
    if is_next { camera.keep_in_view(kitchen, reach) } else { kitchen },
    is_next,
    pulse,
  )
}

// Plain names for the places on the round, which leave room for the routes.
pub fn draw_names(pen: Pen, building: Hotel) {
  for room in building.guests.map(guest => guest.room) + [building.kitchen] {
    (name, color) = if room == building.kitchen {
      ("KITCHEN", mint)
    } else {
      ("{room.number}", gold)
    }

    disc(pen, room.spot().center(), reach, "rgb(16 26 51 / 0.55)")
    write(
      pen,
      name,
      room.spot().center(),
      if room == building.kitchen { 1.7 } else { 2.5 },
      color.css(),
    )
  }
}

fn draw_call(pen: Pen, spot: Vector, number: Int, pulse: F64) {
  disc(pen, spot, reach, gold.css(0.1 + pulse * 0.14))
  ring(pen, spot, reach, 0.25, gold.css(0.8))
  disc(pen, spot, 3.3 + pulse * 0.15, gold.css())
  write(pen, "{number}", spot, 2.5, ink)
}

fn draw_pointer(pen: Pen, place: Vector, spot: Vector, number: Int) {
  ahead = (spot - place).with_length(1.0)
  (base, side) = (place + ahead * 3.5, Vector(-ahead.y, ahead.x))
  line(pen, [base - side, base + ahead, base + side], 0.5, gold.css())
  disc(pen, place, 2.8, ink)
  write(pen, "{number}", place, 2.2, gold.css())
}

fn draw_tick(pen: Pen, spot: Vector) {
  ring(pen, spot, 3.0, 0.25, mint.css(0.6))
  line(
    pen,
    [Vector(-1.3, 0.1), Vector(-0.4, 1.0), Vector(1.4, -1.0)].map(it => spot + it),
    0.6,
    mint.css(),
  )
}

// A ring of coins bursts from a room as it's served, and has faded when `age` reaches 1.
fn draw_tips(pen: Pen, spot: Vector, age: F64) {
  if age >= 1.0 { return }
  for coin in 0..12 {
    outward = Vector.at_angle(F64(coin) * tau / 12.0)
    disc(pen, spot + outward * (3.0 + 8.0 * age.sqrt()), 0.7, gold.css(1.0 - age))
  }
}

fn draw_frozen(pen: Pen, spot: Vector, number: Int) {
  glow(pen, spot, 9.0, frost, 0.3)
  write(pen, "{number}", spot + Vector(0.0, -1.2), 2.5, frost.css())
  write(pen, "frozen in", spot + Vector(0.0, 1.4), 1.8, frost.css())
}

fn draw_kitchen(pen: Pen, spot: Vector, is_next: Bool, pulse: F64) {
  if is_next {
    glow(pen, spot, 10.0 + pulse * 3.0, mint, 0.7)
    disc(pen, spot, reach, mint.css())
  }

  ring(pen, spot, reach, 0.3, mint.css(0.9))
  write(pen, "KITCHEN", spot + Vector(0.0, reach + 1.7), 1.8, mint.css())
}

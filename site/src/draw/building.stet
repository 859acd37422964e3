// The hotel itself: its floor, puddles, furniture, walls and light.
import browser
import ./camera { world }
import ./pen { Color, Pen, disc, fill_shape, glow, loops_path, ring, set_stroke, shape_path, write }
import ../rules/field { Field }
import ../rules/hotel { Hotel, Room }
import ../rules/outline
import ../rules/shape { Shape }
import ../rules/thaw { Stage }
import ../rules/vector { Vector }

const firelight = Color(255.0, 96.0, 0.0)
const sunlight = Color(255.0, 190.0, 50.0)
const blankets = ["#b5505c", "#c98b4a", "#7468b0", "#4f9484"]

pub fn draw(pen: Pen, building: Hotel, stage: Stage) {
  draw_floor(pen, building)
  draw_light(pen, building, 0.6)
  draw_puddles(pen, stage.puddles)
  for room in building.rooms {
    if room == building.kitchen { draw_counter(pen, room.bed) } else { draw_bed(pen, room) }
  }

  set_stroke(pen, 0.9, "#8a6647")
  pen.stroke(shape_path(grown(hotel.rink, 0.45)))
  draw_walls(pen, stage.ice)
  draw_light(pen, building, 0.14)
  for stove in building.stoves { draw_stove(pen, stove.center) }
}

fn grown(shape: Shape, by: F64) -> Shape {
  Shape { ..shape, width: shape.width + by * 2.0, height: shape.height + by * 2.0 }
}

fn draw_floor(pen: Pen, building: Hotel) {
  fill_shape(pen, hotel.rink, "#24608f")
  for corridor in building.corridors { fill_shape(pen, corridor, "#2b6e9f") }
  fill_shape(pen, building.hall, "#2b6e9f")
  for radius in [2.0, 8.0, 13.0, 13.8] {
    ring(pen, building.hall.center, radius, 0.25, "rgb(200 235 255 / 0.2)")
  }

  for room in building.rooms {
    set_stroke(pen, 0.2, "rgb(200 235 255 / 0.13)")
    pen.stroke(shape_path(room.floor))
    if room == building.kitchen or building.guests.any(guest => guest.room == room) { continue }
    write(pen, "{room.number}", room.floor.center, 2.4, "rgb(200 235 255 / 0.25)")
  }
}

fn draw_light(pen: Pen, building: Hotel, strength: F64) {
  pen.global_composite_operation = :lighter
  for beam in building.sunbeams { glow(pen, beam.center, beam.reach, sunlight, strength * 0.6) }
  for stove in building.stoves { glow(pen, stove.center, 13.0, firelight, strength * 1.5) }
  pen.global_composite_operation = :source_over
}

fn draw_puddles(pen: Pen, puddles: Field) {
  water = loops_path(outline.loops(puddles))
  pen.save()
  pen.clip(shape_path(hotel.rink))
  pen.fill_style = "rgb(0 112 128 / 0.9)"
  pen.fill(water)
  set_stroke(pen, 0.25, "rgb(130 240 235 / 0.75)")
  pen.stroke(water)
  pen.clip(water)
  set_stroke(pen, 0.2, "rgb(130 240 235 / 0.5)")
  pen.begin_path()
  for place in staggered(5.0, 2.4) {
    pen.move_to(place.x, place.y)
    pen.bezier_curve_to(
      place.x + 0.7,
      place.y - 0.8,
      place.x + 1.3,
      place.y + 0.8,
      place.x + 2.0,
      place.y,
    )
  }

  pen.stroke()
  pen.restore()
}

// Places all over the hotel, in rows that are offset like bricks.
fn staggered(across: F64, down: F64) -> List<Vector> {
  var places = List<Vector>()
  for row in 0..(world.y / down).to_int_clamped() {
    for column in 0..(world.x / across).to_int_clamped() {
      places.push(Vector((F64(column) + F64(row % 2) / 2.0) * across, F64(row) * down))
    }
  }

  places
}

// A wall is its shadow, its side and its top. Thick ice has a white core, and thin ice is clear.
fn draw_walls(pen: Pen, ice: Field) {
  walls = loops_path(outline.loops(ice))
  pen.save()
  pen.translate(0, 1.0)
  pen.fill_style = "rgb(6 24 54 / 0.28)"
  pen.fill(walls)
  pen.translate(0, -1.0)
  pen.fill_style = "#58aedb"
  pen.fill(walls)
  pen.translate(0, -0.8)
  pen.fill_style = "#a9e0f7"
  pen.fill(walls)
  pen.fill_style = "#def4fe"
  pen.fill(loops_path(outline.loops(ice.core(800))))
  set_stroke(pen, 0.2, "#f4fcff")
  pen.stroke(walls)
  pen.clip(walls)
  draw_joints(pen)
  pen.restore()
}

fn draw_joints(pen: Pen) {
  set_stroke(pen, 0.14, "rgb(70 150 200 / 0.28)")
  pen.begin_path()
  for place in staggered(5.0, 2.0) {
    pen.move_to(place.x, place.y + 3.0)
    pen.line_to(place.x, place.y + 1.0)
    pen.line_to(place.x + 5.0, place.y + 1.0)
  }

  pen.stroke()
}

fn draw_bed(pen: Pen, room: Room) {
  bed = room.bed
  headward = Vector(0.0, (bed.center.y - room.floor.center.y).sign())
  fill_shape(pen, bed, "#6d4f3a")
  fill_shape(pen, grown(bed, -0.35), "#d9d2c4")
  fill_shape(
    pen,
    Shape { ..bed, center: bed.center + headward * 2.2, width: 2.8, height: 1.4 },
    "#fff",
  )
  blanket = Shape { ..bed, center: bed.center - headward, width: 4.0, height: 4.4, rounding: 0.5 }
  fill_shape(pen, blanket, blankets[room.number % blankets.size])
  fill_shape(pen, Shape { ..blanket, height: 0.6, rounding: 0.0 }, "rgb(255 255 255 / 0.5)")
}

fn draw_counter(pen: Pen, counter: Shape) {
  fill_shape(pen, counter, "#aab7c4")
  for offset in [-2.2, 0.0, 2.2] {
    disc(pen, counter.center + Vector(0.0, offset), 0.95, "#a85a2c")
    disc(pen, counter.center + Vector(0.0, offset), 0.6, "#f3d9a0")
  }
}

fn draw_stove(pen: Pen, center: Vector) {
  disc(pen, center, hotel.stove_radius, "#2a2230")
  disc(pen, center, 1.1, "#ff7a2f")
  disc(pen, center, 0.6, "#ffe08a")
}

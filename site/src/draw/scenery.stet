// All that stands still during a run. It's slow to paint, so it's kept on a canvas of its own.
import browser
import ./building
import ./camera { Camera, closest_scale, world }
import ./grounds { margin }
import ./pen { Pen }
import ../rules/season { Season }
import ../rules/thaw { last_day }
import ../rules/vector { Vector }

const extent = world + Vector(margin, margin) * 2.0

// Some phones refuse a canvas that's much larger than this makes.
const most_pixels_per_cell = 16.0

// A browser wipes its canvases when its graphics restart.
var wipe_count = 0

data Subject { seed: Int, days: F64, pixels_per_cell: F64, wipe_count: Int }

pub type Scenery { sheet: HTMLCanvasElement, painted: Subject? = none }

pub fn Scenery.new() -> Scenery {
  sheet = document.create_element("canvas")
  sheet.on_contextrestored(_ => @wipe_count += 1)
  Scenery { sheet }
}

// Fills the canvas with the hotel as it is after some days, and leaves the pen working in cells.
pub fn Scenery.draw(edit self, pen: Pen, camera: Camera, season: Season, days: F64) {
  density = F64(pen.canvas.width) / camera.size.x
  subject = Subject {
    seed: season.building.seed,
    days,
    pixels_per_cell: min((closest_scale(camera.size) * density).ceil(), most_pixels_per_cell),
    wipe_count: scenery.wipe_count,
  }

  if @painted != subject { @paint(season, subject) }

  pen.reset_transform()
  pen.fill_style = grounds.ground_color(days / F64(last_day)).css()
  pen.fill_rect(0, 0, pen.canvas.width, pen.canvas.height)
  work_in_cells(pen, camera.to_world(Vector {}), camera.scale * density)
  pen.draw_image(@sheet, -margin, -margin, extent.x, extent.y)
}

fn Scenery.paint(edit self, season: Season, subject: Subject) {
  if @painted?.pixels_per_cell != subject.pixels_per_cell {
    @sheet.width = extent.x * subject.pixels_per_cell
    @sheet.height = extent.y * subject.pixels_per_cell
  }

  pen = @sheet.get_context("2d") else return
  work_in_cells(pen, Vector(-margin, -margin), subject.pixels_per_cell)
  pen.clear_rect(-margin, -margin, extent.x, extent.y)
  grounds.draw(pen, subject.seed, subject.days / F64(last_day))
  building.draw(pen, season.building, season.stage_at(subject.days))
  @painted = subject
}

fn work_in_cells(pen: Pen, top_left: Vector, scale: F64) {
  pen.set_transform(scale, 0, 0, scale, -top_left.x * scale, -top_left.y * scale)
  pen.line_cap = :round
  pen.line_join = :round
}

// Ways for a page test to read back what the page shows.
import test_tabs { BrowserTab, TestColor, css, role }
import ../rules/run { Run }
import ../rules/vector { Vector }

pub fn clock(tab: BrowserTab) -> Text { tab.texts(role(:timer)).join("") }

pub fn headline(tab: BrowserTab) -> Text { tab.texts(css(".caption h2")).join("") }

// The date that the calendar marks, or "Spring" in the time lapse.
pub fn on_show(tab: BrowserTab) -> Text { tab.texts(css("nav [aria-current] small")).join("") }

// Each morning's best time, or a dash.
pub fn calendar_row(tab: BrowserTab) -> List<Text> { tab.texts(css("nav b")) }

pub fn times(tab: BrowserTab) -> List<Text> { calendar_row(tab).filter(time => time != "–") }

// The times to beat, which are under the clock.
pub fn targets(tab: BrowserTab) -> List<Text> { tab.texts(css(".targets div")) }

// How far the player is ahead of the ghost, or behind it.
pub fn lead(tab: BrowserTab) -> Text { tab.texts(css(".lead")).join("") }

// Where a place in the hotel is on the canvas, while the whole hotel is in view.
pub fn pixel_of(tab: BrowserTab, place: Vector) -> Vector {
  box = tab.bounding_box(css("canvas"))
  scale = min(box.width / 172.0, box.height / 116.0)
  Vector(box.width, box.height) / 2.0 + (place - Vector(86.0, 58.0)) * scale
}

pub fn color_of(tab: BrowserTab, place: Vector) -> TestColor {
  pixel = pixel_of(tab, place)
  tab.color_at(css("canvas"), pixel.x, pixel.y)
}

const waiters_hair = TestColor { r: 58, g: 36, b: 24, a: 255 }

pub fn is_waiter_at(tab: BrowserTab, place: Vector) -> Bool { color_of(tab, place) == waiters_hair }

// Where a run's waiter should be drawn, since the picture is a tick behind the clock.
pub fn drawn_place(run: Run) -> Vector { run.position_at(F64(run.trail.size - 1)) }

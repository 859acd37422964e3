// Ways for a page test to read back what the page shows.
import test_tabs { BrowserTab, TestColor, css, role }
import ../rules/vector { Vector }

pub fn clock(tab: BrowserTab) -> Text { tab.texts(role(:timer)).join("") }

pub fn headline(tab: BrowserTab) -> Text { tab.texts(css(".caption h2")).join("") }

pub fn on_show(tab: BrowserTab) -> Text { tab.texts(css("nav [aria-current] small")).join("") }

pub fn times(tab: BrowserTab) -> List<Text> { tab.texts(css("nav b")).filter(time => time != "–") }

// Where a place in the hotel is on the canvas, while the whole hotel is in view.
pub fn pixel_of(tab: BrowserTab, place: Vector) -> Vector {
  box = tab.bounding_box(css("canvas"))
  scale = min(box.width / 172.0, box.height / 116.0)
  Vector(box.width, box.height) / 2.0 + (place - Vector(86.0, 58.0)) * scale
}

pub fn color_of(tab: BrowserTab, place: Vector) -> TestColor {
  pixel = pixel_of(tab, place)
  tab.color_at(css("canvas"), pixel.x, pixel.y)
}

pub const waiters_hair = TestColor { r: 58, g: 36, b: 24, a: 255 }

import test_tabs { BoundingBox, BrowserTab, css, role, wait }
import ./playing/keyboard { skate_quickly, skate_stretch }
import ./playing/links { follow, his_run, link_to, wandas_link }
import ./playing/opening { open_after, open_mar_17, open_phone, open_with_runs }
import ./playing/reading { clock, headline, pixel_of }
import ./rules/season { Season }
import ./rules/vector { Vector }

with test_tabs

// Each reads 100.00, which is as wide as a time gets.
fn wide_times(count: Int) -> List<Int> { List.filled(count, 5000) }

fn is_inside(inner: BoundingBox, outer: BoundingBox) -> Bool {
  outer.x <= inner.x
    and inner.x + inner.width <= outer.x + outer.width
    and outer.y <= inner.y
    and inner.y + inner.height <= outer.y + outer.height
}

fn screen_of(width: Int, height: Int) -> BoundingBox {
  BoundingBox { x: 0.0, y: 0.0, width: F64(width), height: F64(height) }
}

fn expect_apart(parts: [BoundingBox]) {
  for part in parts { expect parts.count(it => it.overlaps(part)) == 1 }
}

fn expect_inside_and_apart(tab: BrowserTab, selector: Str, outer: BoundingBox) {
  parts = tab.bounding_boxes(css(selector))
  for part in parts { expect is_inside(part, outer) }
  expect_apart(parts)
}

fn any_phone_on_its_side() -> (Int, Int) { each((640, 360), (667, 375), (800, 380), (932, 430)) }

// Mar 16 has the longest caption.
test "every phone on its side has room to skate" {
  set_time_limit(5m)
  (width, height) = any_phone_on_its_side()
  (mornings_served, progress) = each((0, "5 rooms to go"), (3, "6 rooms to go"))
  tab = open_phone(width, height, wide_times(mornings_served))
  screen = screen_of(width, height)
  rink = tab.bounding_box(css("canvas"))
  expect rink.height >= 260.0 and is_inside(rink, screen)
  covers = tab.bounding_boxes(css("header, .prompt, .caption, aside"))
  for room in Season(11).building.rooms {
    half = Vector(room.floor.width, room.floor.height) / 2.0
    corner = pixel_of(tab, room.floor.center - half)
    size = pixel_of(tab, room.floor.center + half) - corner
    box = BoundingBox { x: rink.x + corner.x, y: rink.y + corner.y, width: size.x, height: size.y }
    expect not covers.any(cover => cover.overlaps(box))
  }

  expect is_inside(tab.bounding_box(css(".prompt")), screen)
  tab.key_down("up")
  wait(500ms)
  expect headline(tab) == progress and tab.bounding_box(css("canvas")) == rink
  for target in [role(:timer), css(".caption h2"), "Pause", "Back 2 s", "Start over"] {
    expect is_inside(tab.bounding_box(target), screen)
  }
}

test "every control is within reach on a phone on its side" {
  set_time_limit(5m)
  (width, height) = any_phone_on_its_side()
  tab = open_phone(width, height, wide_times(8))
  screen = screen_of(width, height)
  for choice in ["Spring", "Mar 16 100.00"] {
    tab.tap(choice)
    expect tab.bounding_box(css("canvas")).height >= 260.0
    expect not tab.overflows_horizontally(css("html, aside, nav button"))
    expect_inside_and_apart(tab, ":is(header, .caption) :is(button, input)", screen)
  }

  tab.scroll_by(css("aside"), 0.0, 1000.0)
  expect is_inside(tab.bounding_box(role(:switch)), screen)
  tab.tap(role(:switch))
  expect tab.is_checked(role(:switch))
  expect is_inside(tab.bounding_box(role(:timer)), tab.bounding_box(css("aside")))

  tab.tap("Hotel No. 11")
  for control in tab.bounding_boxes(css("dialog :is(button, input)")) {
    expect is_inside(control, screen)
  }
}

// A phone that's upright may be scrolled, but one on its side has all of this in view at once.
fn expect_challenge_to_fit(tab: BrowserTab, width: Int, height: Int) {
  tab.resize(width, height)
  page = screen_of(width, if width < height { 9999 } else { height })
  expect not tab.overflows_horizontally(css("html, .caption, .caption *, aside, .lead, dt"))
  expect_inside_and_apart(tab, "header, canvas, .caption :is(h2, p, button), [role=timer]", page)
  expect_apart(tab.bounding_boxes(css("[role=timer], .lead, .targets > div, .ticket")))
  expect tab.is_visible("Leave the challenge") and tab.bounding_box(css("canvas")).height >= 260.0
}

test "a challenge from the widest name fits a phone either way up, from start to finish" {
  set_time_limit(10m)
  tab = open_phone(800, 380, wide_times(each(0, 5)))
  tab.tap("Sound")
  follow(tab, link_to(his_run(4), "W".repeat(20)))
  sizes = [(390, 800), (640, 360), (800, 380)]
  for (width, height) in sizes { expect_challenge_to_fit(tab, width, height) }
  skate_quickly(tab, 2, () => {
    if clock(tab) != "7.00" { return }
    expect tab.has_text(css(".lead"), "behind WWW")
    for (width, height) in sizes { expect_challenge_to_fit(tab, width, height) }
  })

  expect tab.has_text(css(".verdict"), "WWW wins")
  for (width, height) in sizes { expect_challenge_to_fit(tab, width, height) }
  tab.tap("Leave the challenge")
  expect tab.address() == "/?hotel=11"
}

test "Back 2 s is in view on a phone either way up, and a second tap finds it in the same place" {
  set_time_limit(5m)
  (is_challenge, (width, height)) = (each(true, false), each((390, 800), (800, 380)))
  tab = open_phone(width, height, wide_times(4))
  if is_challenge { follow(tab, link_to(his_run(4), "W".repeat(20))) }
  screen = screen_of(width, height)
  skate_stretch(tab, 0, to: 30)
  button = tab.bounding_box("Back 2 s")
  for shown in ["3.00", "2.00"] {
    expect clock(tab) == shown and tab.bounding_box("Back 2 s") == button
    expect is_inside(button, screen) and is_inside(tab.bounding_box(role(:timer)), screen)
    if is_challenge { expect_challenge_to_fit(tab, width, height) }
    tab.tap("Back 2 s")
    wait(500ms)
  }
}

test "a finish with penalties fits a phone either way up, in a challenge from the widest name" {
  set_time_limit(10m)
  tab = open_phone(640, 360, wide_times(each(0, 5)))
  tab.tap("Sound")
  follow(tab, link_to(his_run(4), "W".repeat(20)))
  for _ in 0..2 {
    skate_stretch(tab, 0, to: 1)
    tab.tap("Back 2 s")
  }

  skate_stretch(tab, 0)
  expect tab.has_text(css(".verdict"), "WWW wins") and tab.is_visible("Includes 2 s of penalties")
  for (width, height) in [(390, 800), (800, 380), (640, 360)] {
    expect_challenge_to_fit(tab, width, height)
  }
}

test "a link can be written and copied on a phone either way up" {
  set_time_limit(2m)
  (width, height) = each((390, 800), (640, 360), (800, 380))
  tab = open_with_runs([his_run(0)], has_touch_screen: true)
  tab.resize(width, height)
  tab.tap("Mar 13 35.00")
  tab.tap("Challenge a friend")
  tab.type("Your name", "W".repeat(20))
  tab.tap("Copy link")
  expect_inside_and_apart(tab, "dialog :is(h2, p, input, button)", screen_of(width, height))
  expect tab.is_visible("Copied.")
}

test "the whole clock is in view during a challenge at 320 by 640" {
  tab = open_phone(320, 640, wide_times(0))
  follow(tab, link_to(his_run(4), "\u{200b}"))
  expect headline(tab) == "Anonymous challenges you: 25.66 s on Mar 17"
  tab.key_down("up")
  wait(500ms)
  screen = screen_of(320, 640)
  for target in [role(:timer), "Back 2 s"] { expect is_inside(tab.bounding_box(target), screen) }
  expect_challenge_to_fit(tab, 320, 640)
}

test "starting a run doesn't shrink the rink at 860 or 900 by 700" {
  tab = open_mar_17()
  tab.resize(each(860, 900), 700)
  before = tab.bounding_box(css("canvas"))
  tab.key_down("up")
  wait(500ms)
  expect clock(tab) == "0.50" and tab.bounding_box(css("canvas")) == before
}

// Phones either way up, and every 16th width in which the ticket is beside the rink.
fn window_sizes() -> List<(Int, Int)> {
  var sizes: List<(Int, Int)> = [(640, 360), (800, 380), (932, 430)]
  for width in [320, 360, 390, 760] {
    for height in [640, 667, 701, 800] { sizes.push((width, height)) }
  }

  sizes + List.filled_by(28, i => (761 + 16 * i, 700))
}

test "in any window a run has as much rink as before it, and its clock and buttons in view" {
  set_time_limit(5m)
  (mornings_served, is_challenge) = each((0, false), (4, false), (4, true))
  tab = open_after(wide_times(mornings_served), has_touch_screen: each(false, true))
  if is_challenge { follow(tab, link_to(his_run(4), "Al")) }
  rinks = window_sizes().map(((width, height)) => {
    tab.resize(width, height)
    tab.bounding_box(css("canvas"))
  })

  tab.key_down("up")
  wait(500ms)
  for is_paused in [false, true] {
    if is_paused { tab.press("p") }
    for i, (width, height) in window_sizes() {
      tab.resize(width, height)
      screen = screen_of(width, height)
      expect is_inside(rinks[i], tab.bounding_box(css("canvas")))
      expect_inside_and_apart(tab, "canvas, .caption :is(h2, p, button), [role=timer]", screen)
    }
  }
}

test "a paused run's advice shows just where there's room for it beside the buttons" {
  set_time_limit(2m)
  (tab, is_challenge) = (open_mar_17(), each(false, true))
  if is_challenge { follow(tab, wandas_link()) }
  tab.key_down("up")
  wait(500ms)
  tab.press("p")
  for (width, height, is_shown) in [
    (1280, 700, true),
    (1000, 700, not is_challenge),
    (860, 700, false),
    (390, 800, true),
    (390, 667, not is_challenge),
    (800, 380, true),
  ] {
    tab.resize(width, height)
    expect (width, height, tab.is_visible("Steer to carry on.")) == (width, height, is_shown)
  }
}

// Ways for a page test to play the game.
import json
import math { pi }
import test_tabs { BrowserTab, TestColor, css, open_blank_tab, role, wait }
import ./rules/attempt { Attempt }
import ./rules/head_waiter { Pilot }
import ./rules/logbook { Logbook }
import ./rules/run { Run }
import ./rules/sample_runs { run_taking }
import ./rules/season { Morning, Season }
import ./rules/skater { Controls }
import ./rules/vector { Vector }

// At ten frames a second, each frame is exactly five ticks.
pub fn open_game(address: Str = "/", saved: Str? = none) -> BrowserTab {
  tab = open_blank_tab()
  tab.set_frame_rate(10)
  tab.store(:local, "logbook", saved)
  tab.visit(address)
  wait(300ms)
  tab
}

// Opens the game for someone who has skated these runs on hotel 11's first mornings.
pub fn open_with_runs(runs: [Run]) -> BrowserTab {
  season = Season(11)
  var book = Logbook {}
  for day, run in runs { book.offer(season.morning(day), run) }
  open_game(saved: json.encode(book))
}

// The same, for runs that took these numbers of ticks.
pub fn open_after(times: [Int]) -> BrowserTab {
  season = Season(11)
  open_with_runs(List.filled_by(times.size, day => run_taking(times[day], season.morning(day))))
}

pub fn clock(tab: BrowserTab) -> Text { tab.texts(role(:timer)).join("") }

pub fn headline(tab: BrowserTab) -> Text { tab.texts(css(".caption h2")).join("") }

// Where a place in the hotel is on the canvas, while the whole hotel is in view.
pub fn pixel_of(tab: BrowserTab, place: Vector) -> Vector {
  box = tab.bounding_box(css("canvas"))
  scale = min(box.width / 172.0, box.height / 116.0)
  Vector(box.width, box.height) / 2.0 + (place - Vector(86.0, 58.0)) * scale
}

pub fn color_of(tab: BrowserTab, place: Vector) -> TestColor {
  pixel = pixel_of(tab, place)
  tab.color_at(css("canvas"), pixel.x, pixel.y)
}

// Skates a whole round by the keyboard. It steers by its own copy of the run, which it returns.
pub fn skate_round(tab: BrowserTab, morning: Morning) -> Run {
  pilot = Pilot(morning)
  var lap = Attempt(morning), held = List<Text>()
  while not lap.run.is_over() {
    wanted = pilot.steer(lap, morning.round.obstacles)
    exact = Vector.at_angle(((wanted.aim else 0.0) * 4.0 / pi).round() * pi / 4.0)
    way = Vector(exact.x.round() + 0.0, exact.y.round() + 0.0)
    keys = keys_for(way, wanted.is_braking)
    for key in held.filter(it => not keys.has(it)) { tab.key_up(key) }
    for key in keys.filter(it => not held.has(it)) { tab.key_down(key) }
    held = keys
    wait(100ms)
    for _ in 0..5 {
      lap.advance(Controls { ..wanted, aim: way.angle() }, morning)
    }
  }

  for key in held { tab.key_up(key) }
  lap.run
}

fn keys_for(way: Vector, is_braking: Bool) -> List<Text> {
  var keys = List<Text>()
  if way.x != 0.0 {
    keys.push(if way.x < 0.0 { "left" } else { "right" })
  }

  if way.y != 0.0 {
    keys.push(if way.y < 0.0 { "up" } else { "down" })
  }

  if is_braking { keys.push("space") }
  keys
}

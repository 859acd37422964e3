// Keys that stay down through a pause or a fresh start. These are all at hotel 11, on Mar 17.
import math { pi }
import random { Rng }
import test_tabs { BrowserTab, css, role, wait }
import ./playing/keyboard { quick_lap, skate_stretch }
import ./playing/opening { open_mar_17 }
import ./playing/reading { clock, drawn_place, headline, is_waiter_at }
import ./rules/attempt { Attempt }
import ./rules/season { Morning, Season }
import ./rules/skater { Controls }
import ./rules/vector { Vector }
import ./wording { seconds }

with test_tabs

// Holds a key through B at 4.50 of the quick round.
fn take_back_holding(key: Str, is_released: Bool) -> BrowserTab {
  tab = open_mar_17()
  skate_stretch(tab, 0, to: 45)
  tab.key_down(key)
  tab.press("b")
  wait(1s)
  expect clock(tab) == "3.50" and headline(tab) == "Paused"
  if is_released { tab.key_up(key) }
  tab
}

// Where the waiter should be drawn, after carrying on from that take-back.
fn place_after(controls: Controls, ticks: Int) -> Vector {
  morning = Season(11).morning(4)
  var lap = quick_lap(25)
  for _ in 0..ticks { lap.advance(controls, morning) }
  drawn_place(lap.run)
}

test "a brake that's held through B brakes, unless it comes up in the pause" {
  set_time_limit(2m)
  is_released = each(false, true)
  tab = take_back_holding("space", is_released)
  tab.key_down("left")
  wait(800ms)
  expect clock(tab) == "4.30"
  expect is_waiter_at(tab, place_after(Controls { aim: pi, is_braking: not is_released }, 40))
}

test "an arrow that's held through B steers, unless it comes up in the pause" {
  set_time_limit(2m)
  is_released = each(false, true)
  tab = take_back_holding("up", is_released)
  tab.key_down("left")
  wait(300ms)
  expect clock(tab) == "3.80"
  aim = if is_released { pi } else { -0.75 * pi }
  expect is_waiter_at(tab, place_after(Controls { aim }, 15))
}

test "after the tab is left, the brake's repeats hold it again, and an arrow's don't" {
  (tab, key, morning) = (open_mar_17(), each("space", "right"), Season(11).morning(4))
  tab.key_down(key)
  tab.hide()
  tab.show()
  tab.key_repeat(key)
  tab.key_down("down")
  wait(500ms)
  var lap = Attempt(morning)
  for _ in 0..25 {
    lap.advance(Controls { aim: pi / 2.0, is_braking: key == "space" }, morning)
  }

  expect clock(tab) == "0.50" and is_waiter_at(tab, drawn_place(lap.run))
}

test "after P, keys that were already down can't start a run, though there was none to pause" {
  (tab, is_p_pressed) = (open_mar_17(), each(false, true))
  for key in ["left", "right"] { tab.key_down(key) }
  if is_p_pressed { tab.press("p") }
  tab.key_up("left")
  wait(500ms)
  expect clock(tab) == if is_p_pressed { "0.00" } else { "0.50" }
}

// What should be so. `fresh` has the keys that went down since the last B, P or R, and still are.
data Model {
  morning: Morning,
  lap: Attempt,
  is_skating: Bool = false,
  down: List<Text> = [],
  fresh: List<Text> = [],
}

fn way_of(keys: [Text]) -> Vector {
  (east, south) = (keys.count(it => it == "right"), keys.count(it => it is "down" | "s"))
  (west, north) = (keys.count(it => it == "left"), keys.count(it => it == "up"))
  Vector(F64(east - west), F64(min(south, 1) - north))
}

fn Model.toggle(edit self, tab: BrowserTab, key: Str) {
  if @down.has(key) {
    tab.key_up(key)
    @down.retain(it => it != key)
    @fresh.retain(it => it != key)
  } else {
    tab.key_down(key)
    @down.push(key)
    @fresh.push(key)
  }
}

fn Model.stop(edit self) {
  @is_skating = false
  @fresh = []
}

fn Model.interrupt(edit self, tab: BrowserTab, edit rng: Rng) {
  (key, label) = [("b", "Back 2 s"), ("p", "Pause"), ("r", "Start over")][rng.below(3)]
  has_button = tab.texts(css(".caption button:enabled")).has(label)
  if has_button and rng.chance(0.5) { tab.click(role(:button, label)) } else { tab.press(key) }
  if key == "r" { @lap = Attempt(@morning) }
  if key != "b" or @lap.take_back() { @stop() }
}

// A key can come up while a dialog has the focus.
fn Model.let_go_in_dialog(edit self, tab: BrowserTab) {
  tab.click("Hotel No. 11")
  @stop()
  if @down.first() is some(key) { @toggle(tab, copy key) }
  tab.click("Cancel")
  tab.focus(css("main"))
}

fn Model.pass_frame(edit self) {
  if way_of(@fresh).length() > 0.0 { @is_skating = true }
  if not @is_skating { return }
  way = way_of(@down)
  aim: F64? = if way.length() > 0.0 { way.angle() } else { none }
  for _ in 0..5 {
    @lap.advance(Controls { aim, is_braking: @down.has("space") }, @morning)
  }
}

test "just the keys that are down count while skating, and just fresh steering sets off" {
  set_time_limit(5m)
  (tab, morning) = (open_mar_17(), Season(11).morning(4))
  tab.click("Sound")
  tab.focus(css("main"))
  var rng = random.new(each(1..=3)), model = Model { morning, lap: Attempt(morning) }
  for _ in 0..150 {
    match rng.below(20) {
      0..=2 => model.interrupt(tab, edit rng)
      3 => model.let_go_in_dialog(tab)
      4 => if model.down.last() is some(key) { tab.key_repeat(key) }
      else => model.toggle(tab, ["left", "right", "up", "down", "s", "space"][rng.below(6)])
    }

    for _ in 0..2 {
      wait(100ms)
      model.pass_frame()
    }

    expect clock(tab) == seconds(model.lap.run.trail.size)
    expect is_waiter_at(tab, drawn_place(model.lap.run))
  }
}

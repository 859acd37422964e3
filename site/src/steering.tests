import math { pi }
import test_tabs { becomes_true, css, role, wait }
import ./playing/keyboard { Player }
import ./playing/opening { open_after, open_game, open_mar_17, shrink_window }
import ./playing/reading { clock, color_of, drawn_place, headline, is_waiter_at, on_show, pixel_of }
import ./rules/attempt { Attempt }
import ./rules/season { Morning, Season }

with test_tabs

test "the waiter skates to a pointer that's held down, and not to one that hovers" {
  tab = open_game()
  door = Season(11).building.kitchen.door.center
  (pixel, bare) = (pixel_of(tab, door), color_of(tab, door))
  tab.point_at(css("canvas"), pixel.x, pixel.y)
  wait(500ms)
  expect clock(tab) == "0.00"
  tab.pointer_down()
  wait(3s)
  expect clock(tab) == "3.00" and color_of(tab, door) != bare
}

test "an arrow that's pressed with Ctrl doesn't steer, and the mouse overrules one that does" {
  (tab, morning) = (open_mar_17(), Season(11).morning(4))
  for key in ["ctrl", "up"] { tab.key_down(key) }
  wait(500ms)
  expect clock(tab) == "0.00"
  for key in ["up", "ctrl"] { tab.key_up(key) }

  start = morning.round.kitchen.center()
  pixel = pixel_of(tab, start + Vector(0.0, 20.0))
  tab.point_at(css("canvas"), pixel.x, pixel.y)
  tab.key_down("up")
  tab.pointer_down()
  var lap = Attempt(morning)
  skate_along(edit lap, morning, Controls { aim: pi / 2.0 })
  place = drawn_place(lap.run)
  expect clock(tab) == "0.50" and is_waiter_at(tab, place) and place.y > start.y + 1.0
}

test "a finger has to slide to start a run, and a canceled touch lets go" {
  tab = open_game()
  bare = tab.color_at(css("canvas"), 200.0, 200.0)
  tab.finger_down(css("canvas"), 200.0, 160.0)
  wait(500ms)
  expect clock(tab) == "0.00"
  tab.finger_move(css("canvas"), 200.0, 200.0)
  wait(300ms)
  expect tab.color_at(css("canvas"), 200.0, 200.0) != bare
  tab.cancel_touch()
  wait(200ms)
  expect tab.color_at(css("canvas"), 200.0, 200.0) == bare
  tab.click("Pause")
  wait(500ms)
  expect clock(tab) == "0.50" and headline(tab) == "Paused"
}

test "pointing backward brakes, until the waiter is slow enough to turn" {
  fast = Skater { position: Vector {}, heading: 0.0, velocity: Vector(30.0, 0.0) }
  expect is_doubling_back(fast, Vector(-1.0, 1.0))
  expect not is_doubling_back(fast, Vector(1.0, 1.0))
  expect not is_doubling_back(Skater { ..fast, velocity: Vector(3.0, 0.0) }, Vector(-1.0, 0.0))
}

test "braking out of a pause doesn't press the morning's button again" {
  tab = open_after([1563])
  tab.click("Mar 13 31.26")
  tab.key_down("up")
  wait(1s)
  tab.key_up("up")
  tab.press("p")
  tab.key_down("space")
  tab.key_down("left")
  wait(500ms)
  tab.key_up("space")
  wait(500ms)
  expect clock(tab) == "2.00"
}

// Skates for half a second in the tab, and in a copy of its run.
fn skate_along(edit lap: Attempt, morning: Morning, controls: Controls) {
  wait(500ms)
  for _ in 0..25 { lap.advance(controls, morning) }
}

test "Space that's held as a run starts or carries on only brakes, whichever control has the focus" {
  set_time_limit(5m)
  is_paused = each(false, true)
  control = each(
    "Hotel No. 11",
    "Sound",
    "Mar 13 31.26",
    "Mar 14 –",
    if is_paused { "Start over" } else { "Next morning" },
    role(:switch),
  )

  (tab, morning) = (open_after([1563]), Season(11).morning(0))
  var lap = Attempt(morning)
  tab.click("Mar 13 31.26")
  if is_paused {
    tab.key_down("up")
    skate_along(edit lap, morning, Controls { aim: -pi / 2.0 })
    tab.key_up("up")
    tab.press("p")
  }

  tab.focus(control)
  tab.key_down("space")
  tab.key_down("down")
  skate_along(edit lap, morning, Controls { aim: pi / 2.0, is_braking: true })
  expect is_waiter_at(tab, lap.skater.position)
  tab.key_up("space")
  skate_along(edit lap, morning, Controls { aim: pi / 2.0 })
  expect clock(tab) == if is_paused { "1.50" } else { "1.00" }
  expect tab.attribute("Sound", "aria-pressed") == "true" and not tab.is_checked(role(:switch))
}

test "once a run has begun, no stray key presses the button that led to it, or scrolls the page" {
  set_time_limit(2m)
  (is_paused, key) = (each(false, true), each("space", "enter"))
  tab = open_after([1563])
  tab.resize(600, 500)
  tab.click("Mar 13 31.26")
  tab.key_down("up")
  wait(1s)
  if is_paused { tab.press("p") }
  stage = tab.bounding_box(css("canvas"))
  tab.press(key)
  wait(500ms)
  expect clock(tab) == if is_paused { "1.00" } else { "1.50" }
  expect tab.bounding_box(css("canvas")) == stage
}

test "between runs, Space still presses the button that has the focus" {
  tab = open_after([1563])
  tab.press_in("Mar 13 31.26", "space")
  expect on_show(tab) == "Mar 13"
  tab.key_down("up")
  wait(500ms)
  tab.press("p")
  tab.press_in("Start over", "space")
  expect clock(tab) == "0.00"
}

test "a brake that's held over the finish doesn't press Next morning" {
  set_time_limit(5m)
  tab = open_after(List.filled(6, 100))
  shrink_window(tab)
  var player = Player(Season(11).morning(6))
  while not player.lap.run.is_over() {
    player.steer(tab)
    if player.lap.run.is_over() { tab.key_down("space") }
    wait(100ms)
  }

  expect becomes_true(1s, () => tab.is_focused("Next morning"))
  tab.key_repeat("space")
  tab.key_up("space")
  expect headline(tab).starts_with("Served in")
  tab.press("space")
  expect headline(tab) == "Drip, drip, drip…"
}

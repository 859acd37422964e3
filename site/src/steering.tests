import test_tabs { css, wait }
import ./playing { clock, color_of, headline, open_after, open_game, pixel_of }
import ./rules/season { Season }

with test_tabs

test "the waiter skates to a pointer that's held down, and not to one that hovers" {
  tab = open_game()
  door = Season(11).building.kitchen.door.center
  (pixel, bare) = (pixel_of(tab, door), color_of(tab, door))
  tab.point_at(css("canvas"), pixel.x, pixel.y)
  wait(500ms)
  expect clock(tab) == "0.00"
  tab.pointer_down()
  wait(3s)
  expect clock(tab) == "3.00" and color_of(tab, door) != bare
}

test "a finger has to slide to start a run, and a canceled touch lets go" {
  tab = open_game()
  bare = tab.color_at(css("canvas"), 200.0, 200.0)
  tab.finger_down(css("canvas"), 200.0, 160.0)
  wait(500ms)
  expect clock(tab) == "0.00"
  tab.finger_move(css("canvas"), 200.0, 200.0)
  wait(300ms)
  expect tab.color_at(css("canvas"), 200.0, 200.0) != bare
  tab.cancel_touch()
  wait(200ms)
  expect tab.color_at(css("canvas"), 200.0, 200.0) == bare
  tab.click("Pause")
  wait(500ms)
  expect clock(tab) == "0.50" and headline(tab) == "Paused"
}

test "pointing backward brakes, until the waiter is slow enough to turn" {
  fast = Skater { position: Vector {}, heading: 0.0, velocity: Vector(30.0, 0.0) }
  expect is_doubling_back(fast, Vector(-1.0, 1.0))
  expect not is_doubling_back(fast, Vector(1.0, 1.0))
  expect not is_doubling_back(Skater { ..fast, velocity: Vector(3.0, 0.0) }, Vector(-1.0, 0.0))
}

test "braking out of a pause doesn't press the morning's button again" {
  tab = open_after([1563])
  tab.click("Mar 13 31.26")
  tab.key_down("up")
  wait(1s)
  tab.key_up("up")
  tab.press("p")
  tab.key_down("space")
  tab.key_down("left")
  wait(500ms)
  tab.key_up("space")
  wait(500ms)
  expect clock(tab) == "2.00"
}

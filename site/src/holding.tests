// Keys that stay down through a pause or a fresh start. These are all at hotel 11, on Mar 17.
import math { pi }
import test_tabs { BrowserTab, wait }
import ./playing { clock, color_of, headline, open_after, quick_lap, skate_stretch, waiters_hair }
import ./rules/season { Season }
import ./rules/skater { Controls }

with test_tabs

// Holds a key through B at 4.50 of the quick round.
fn take_back_holding(key: Str, is_released: Bool) -> BrowserTab {
  tab = open_after(List.filled(4, 100))
  skate_stretch(tab, 0, to: 45)
  tab.key_down(key)
  tab.press("b")
  wait(1s)
  expect clock(tab) == "3.50" and headline(tab) == "Paused"
  if is_released { tab.key_up(key) }
  tab
}

fn is_waiter_after(tab: BrowserTab, controls: Controls, ticks: Int) -> Bool {
  morning = Season(11).morning(4)
  var lap = quick_lap(25)
  for _ in 0..ticks { lap.advance(controls, morning) }

  // The picture is a tick behind the clock.
  color_of(tab, lap.run.position_at(F64(lap.run.trail.size - 1))) == waiters_hair
}

test "a brake that's held through B brakes, unless it comes up in the pause" {
  set_time_limit(2m)
  is_released = each(false, true)
  tab = take_back_holding("space", is_released)
  tab.key_down("left")
  wait(800ms)
  expect clock(tab) == "4.30"
  expect is_waiter_after(tab, Controls { aim: pi, is_braking: not is_released }, 40)
}

test "an arrow that's held through B steers, unless it comes up in the pause" {
  set_time_limit(2m)
  is_released = each(false, true)
  tab = take_back_holding("up", is_released)
  tab.key_down("left")
  wait(300ms)
  expect clock(tab) == "3.80"
  expect is_waiter_after(tab, Controls { aim: if is_released { pi } else { -0.75 * pi } }, 15)
}

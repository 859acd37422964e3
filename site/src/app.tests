import test_tabs { css, wait }
import ./playing/keyboard { skate_round }
import ./playing/opening { open_after, open_game, shrink_window }
import ./playing/reading { calendar_row, clock, color_of, headline, lead, on_show, targets }
import ./rules/head_waiter
import ./rules/season { Season }
import ./rules/vector { Vector }
import ./wording { seconds }

with test_tabs

test "a first visit starts as README.md says" {
  tab = open_game()
  expect tab.address() == "/?hotel=11" and tab.is_visible("Hotel No. 11")
  expect on_show(tab) == "Mar 13"
    and headline(tab) == "Breakfast is ready, and the hotel is melting"
  expect clock(tab) == "0.00" and targets(tab) == ["Head waiter 35.00"]
  expect tab.texts(css(".ticket b")) == ["103", "106", "202", "302", "305", "Last"]
  tab.key_down("down")
  wait(500ms)
  expect clock(tab) == "0.50" and headline(tab) == "5 rooms to go"
}

test "the pillar of ice is drawn in the middle of the hall" {
  tab = open_game()
  expect color_of(tab, Vector(86.0, 58.0)).r > 170 and color_of(tab, Vector(96.0, 58.0)).r < 120
}

test "the clock waits for the first push, and stops for a pause" {
  tab = open_game()
  wait(1s)
  expect clock(tab) == "0.00"
  tab.key_down("a")
  wait(1s)
  tab.press("p")
  tab.key_repeat("a")
  wait(1s)
  expect clock(tab) == "1.00" and headline(tab) == "Paused"
  tab.key_down("up")
  wait(500ms)
  expect clock(tab) == "1.50" and headline(tab) == "5 rooms to go"
}

test "a key that's still held doesn't start the next run" {
  tab = open_game()
  tab.key_down("down")
  wait(1s)
  tab.press("r")
  tab.key_repeat("down")
  wait(1s)
  expect clock(tab) == "0.00"
}

test "a whole round ticks off each room, and gets a time" {
  set_time_limit(5m)
  (tab, morning) = (open_game(), Season(11).morning(0))
  signs = morning.round.spots().map(spot => spot.center() + Vector(0.0, -2.2))
  for sign in signs { expect color_of(tab, sign).r == 255 }

  run = skate_round(tab, morning)
  behind = run.trail.size - head_waiter.skate_round(morning).trail.size
  expect headline(tab) == "Served in {seconds(run.trail.size)} s ★★☆"
  expect lead(tab) == "{seconds(behind)} s behind the ghost"
  expect tab.texts(css(".ticket i")) == (run.served_at + [run.time()]).map(it => seconds(it else 0))
  for sign in signs { expect color_of(tab, sign).r < 250 }
  wait(1s)
  expect clock(tab) == seconds(run.trail.size)
  expect tab.is_focused("Next morning")
  tab.reload()
  expect calendar_row(tab)[..2] == [seconds(run.trail.size), "–"]
}

test "the sound stays off once it's turned off" {
  tab = open_game()
  expect tab.attribute("Sound", "aria-pressed") == "true"
  tab.click("Sound")
  tab.reload()
  expect tab.attribute("Sound", "aria-pressed") == "false"
}

test "a run that never serves anyone goes cold, and gets no time" {
  set_time_limit(5m)
  tab = open_game()
  shrink_window(tab)
  tab.key_down("up")
  wait(181s)
  expect clock(tab) == "180.00" and headline(tab) == "Breakfast has gone cold"
  expect calendar_row(tab)[0] == "–" and not tab.is_visible("Next morning")
}

test "the first screen and the last fit a phone" {
  tab = open_after(List.filled(each(0, 8), 1500))
  tab.resize(360, 740)
  expect not tab.overflows_horizontally(css("html"))
}

test "random use never breaks the page" {
  set_time_limit(5m)
  open_after(List.filled(each(2, 8), 100)).run_random_steps(25)
}

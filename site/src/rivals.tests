import test_tabs { css, wait }
import ./playing { clock, color_of, open_after, open_game, open_with_runs, skate_round }
import ./rules/season { Season }
import ./wording { seconds }

with test_tabs

test "the times to beat are yesterday's, the head waiter's and the player's best" {
  (tab, season) = (open_after([1563, 1400]), Season(11))
  pars = [0, 1, 2].map(day => seconds(head_waiter.skate_round(season.morning(day)).trail.size))
  expect tab.texts(css(".targets div")) == ["Yesterday 28.00", "Head waiter {pars[2]}"]
  tab.click("Mar 14 28.00")
  expect tab.texts(css(".targets div"))
    == ["Yesterday 31.26", "Head waiter {pars[1]}", "Your best 28.00"]
  tab.click("Mar 13 31.26")
  expect tab.texts(css(".targets div")) == ["Head waiter {pars[0]}", "Your best 31.26"]
}

test "the ghost is where yesterday's run was at the same time" {
  yesterday = head_waiter.skate_round(Season(11).morning(0))
  tab = open_with_runs([yesterday])
  place = yesterday.position_at(199.0)
  bare = color_of(tab, place)
  tab.key_down("up")
  wait(4s)
  expect color_of(tab, place).r > max(bare.r, 180)
  wait(1s)
  expect color_of(tab, place).r < 180
}

test "the hint draws the head waiter's line, until it's turned off" {
  line = head_waiter.skate_round(Season(11).morning(1))
  tab = open_after([100])
  tab.set_reduced_motion(true)  // This stops yesterday's dashes from creeping.
  wait(100ms)
  places = List.filled_by(8, i => line.position_at(120.0 + F64(i)))
  bare = places.map(place => color_of(tab, place))
  tab.click("Show the head waiter’s line")
  wait(100ms)
  expect places.map(place => color_of(tab, place)) != bare
  tab.press("h")
  wait(100ms)
  expect places.map(place => color_of(tab, place)) == bare
}

test "holding H leaves the hint on" {
  tab = open_game()
  tab.key_down("h")
  tab.key_repeat("h")
  expect tab.is_checked("Show the head waiter’s line")
}

test "on the morning that a guest thaws out, the finish says that the ghost had one room fewer" {
  set_time_limit(5m)
  tab = open_after([100, 100, 1457])
  tab.resize(320, 300)
  _ = skate_round(tab, Season(11).morning(3))
  expect clock(tab) == "26.28"
  expect tab.texts(css(".lead")) == ["2.86 s ahead of the ghost, who had one room fewer"]
}

import json
import test_tabs { css, open_blank_tab, role, wait }
import ./playing/keyboard { Player, skate_round }
import ./playing/opening { open_after, open_game, prepare_to_skate, shrink_window }
import ./playing/reading { calendar_row, on_show, times }
import ./playing/saved_runs { is_filed, save_the_old_way }
import ./rules/head_waiter
import ./rules/sample_runs { book_of }
import ./rules/thaw { last_day }
import ./wording { seconds }

with test_tabs

test "two tabs that skate at the same time both keep their runs" {
  set_time_limit(10m)
  hotel = Season(11)
  first = open_after(List.filled(last_day, 5000))
  first.click("Sound")
  second = open_blank_tab()
  second.set_frame_rate(10)
  second.visit("/")
  second.click("Mar 19 100.00")
  for tab in [first, second] { shrink_window(tab) }
  wait(300ms)

  var one = Player(hotel.morning(last_day)), other = Player(hotel.morning(last_day - 1))
  while not (one.lap.run.is_over() and other.lap.run.is_over()) {
    if not one.lap.run.is_over() { one.steer(first) }
    if not other.lap.run.is_over() { other.steer(second) }
    wait(100ms)
  }

  runs = [other.lap.run, one.lap.run]
  for tab in [first, second] {
    expect is_filed(tab, other.morning, runs[0]) and is_filed(tab, one.morning, runs[1])
    expect calendar_row(tab)[5..] == ["100.00"] + runs.map(run => seconds(run.trail.size))
  }
}

test "a run still counts when it can't be saved, and the player is told" {
  set_time_limit(10m)
  hotel = Season(11)
  tab = open_after(List.filled(last_day, 5000))
  prepare_to_skate(tab)
  tab.set_storage_full(true)
  run = skate_round(tab, hotel.morning(last_day))
  expect calendar_row(tab)[last_day] == seconds(run.trail.size)
  expect tab.is_visible("Close the hotel")
  expect tab.has_text(css("body"), "couldn't be saved")
}

// Each hotel gets the head waiter's trails from No. 8, which are only a record there.
fn whole_seasons(seeds: [Int]) -> Logbook {
  hotel = Season(8)
  runs = List.filled_by(morning_count, day => head_waiter.skate_round(hotel.morning(day)))
  his = book_of(runs, hotel)
  var all = Logbook {}
  for seed in seeds {
    for day, trail in his.trails.values() { all.trails["{seed}/{day}"] = trail }
  }

  all
}

const times_at_8: List<Text> = [
  "28.42", "29.68", "26.90", "27.90", "21.42", "21.14", "19.28", "17.90",
]

test "a new run outlasts a reload, though the old runs had filled local storage" {
  set_time_limit(10m)
  var full = whole_seasons([8] + List.filled_by(100, i => 100 + i))
  full.trails["200/0"] = "A".repeat(5 * 1024 * 1024 - 100 - json.encode(full).size)
  tab = open_game(saved: full)
  shrink_window(tab)
  run = skate_round(tab, Season(11).morning(0))
  expect not tab.is_visible(role(:alert))
  tab.reload()
  expect times(tab) == [seconds(run.trail.size)]
  tab.visit("/?hotel=8")
  expect times(tab) == times_at_8
}

test "300 whole seasons are kept, and leave room for more" {
  set_time_limit(10m)
  tab = open_game()
  prepare_to_skate(tab)
  seeds = [8] + List.filled_by(299, i => 100 + i)
  for batch in seeds.chunks(60) { save_the_old_way(tab, whole_seasons(batch)) }
  run = skate_round(tab, Season(11).morning(0))
  expect not tab.is_visible(role(:alert))
  tab.reload()
  expect times(tab) == [seconds(run.trail.size)] and not tab.is_visible(role(:alert))
  expect on_show(tab) == "Mar 14"
  tab.visit("/?hotel=8")
  expect times(tab) == times_at_8
}

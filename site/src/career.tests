import test_tabs { css, open_blank_tab, wait }
import ./playing { Player, open_with_runs, saved_logbook, skate_round }
import ./rules/sample_runs { run_taking }
import ./rules/thaw { last_day }
import ./wording { seconds }

with test_tabs

test "two tabs that skate at the same time both keep their runs" {
  set_time_limit(10m)
  hotel = Season(11)
  first = open_with_runs(List.filled_by(last_day, day => run_taking(5000, hotel.morning(day))))
  first.click("Sound")
  second = open_blank_tab()
  second.set_frame_rate(10)
  second.visit("/")
  second.click("Mar 19 100.00")
  for tab in [first, second] { tab.resize(320, 300) }
  wait(300ms)

  var one = Player(hotel.morning(last_day)), other = Player(hotel.morning(last_day - 1))
  while not (one.lap.run.is_over() and other.lap.run.is_over()) {
    if not one.lap.run.is_over() { one.steer(first) }
    if not other.lap.run.is_over() { other.steer(second) }
    wait(100ms)
  }

  runs = [other.lap.run, one.lap.run]
  for tab in [first, second] {
    expect saved_logbook(tab).records([other.morning, one.morning]) == runs
    expect tab.texts(css("nav b"))[5..] == ["100.00"] + runs.map(run => seconds(run.trail.size))
  }
}

test "a run still counts when it can't be saved, and the player is told" {
  set_time_limit(10m)
  hotel = Season(11)
  tab = open_with_runs(List.filled_by(last_day, day => run_taking(5000, hotel.morning(day))))
  tab.click("Sound")
  tab.resize(320, 300)
  tab.set_storage_full(true)
  run = skate_round(tab, hotel.morning(last_day))
  expect tab.texts(css("nav b"))[last_day] == seconds(run.trail.size)
  expect tab.is_visible("Close the hotel")
  expect tab.has_text(css("body"), "couldn't be saved")
}

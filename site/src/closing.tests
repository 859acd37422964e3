import test_tabs { BrowserTab, css, wait }
import ./playing/links { his_run }
import ./playing/opening { open_after, open_with_runs, shrink_window }
import ./playing/reading { color_of, headline }
import ./rules/run { Mark }
import ./rules/season { Season }
import ./rules/vector { Vector }

with test_tabs

// A place in the outer wall that only this day's route goes to.
fn landmark(day: Int) -> Vector { Vector(20.0 + 15.0 * F64(day), 111.0) }

// A run that jumps to its landmark, and then serves the rooms from the highest number down.
fn run_by_landmark(morning: Morning) -> Run {
  (kitchen, spots) = (morning.round.kitchen, morning.round.spots())
  var run = Run(morning.shift, kitchen, spots)
  for _ in 0..4 { run.advance(Mark.at(landmark(morning.shift.day))) }
  for cell in spots.reversed() + [kitchen] { run.advance(Mark.at(cell.center())) }
  run
}

fn days_drawn(tab: BrowserTab) -> List<Int> {
  wait(100ms)
  List.filled_by(morning_count, day => day).filter(day => {
    color = color_of(tab, landmark(day))
    "#{color.r.hex(2)}{color.g.hex(2)}{color.b.hex(2)}" == day_colors[day]
  })
}

test "the hotel closes only once the last morning has a time" {
  tab = open_after(List.filled(7, 100))
  expect not tab.is_visible("Close the hotel") and tab.is_disabled("Spring")
}

test "the results add up the season" {
  tab = open_after([100, 2000, 5000, 200, 300, 400, 500, 6001])
  expect tab.texts(css(".results h2")) == ["Your season: 290.02 s"]
  times: List<Text> = ["2.00", "40.00", "100.00", "4.00", "6.00", "8.00", "10.00", "120.02"]
  expect tab.texts(css(".results .time")) == times
  expect tab.texts(css(".results .stars"))[..3] == ["★★★", "★☆☆", "★☆☆"]
  expect tab.texts(css(".results > p")) == ["18 of 24 stars"]

  tab.click("Mar 20 120.02")
  expect not tab.is_visible(css(".results"))
  tab.click("Close the hotel")
  tab.press("r")
  expect headline(tab) == "Closed for the season"
}

test "the time lapse adds each day's route as the ice melts" {
  set_time_limit(3m)
  season = Season(11)
  tab = open_with_runs(List.filled_by(morning_count, day => run_by_landmark(season.morning(day))))
  plug = season.building.sunbeams[0].center
  expect tab.texts(css(".results small"))[0] == "305 › 302 › 202 › 106 › 103"
  tab.type("Time lapse", "0")
  expect days_drawn(tab).is_empty() and color_of(tab, plug).b > 240
  tab.type("Time lapse", "3")
  expect days_drawn(tab) == [0, 1, 2] and color_of(tab, plug).b < 200
  expect tab.texts(css(".playback b")) == ["Mar 16"]

  tab.type("Time lapse", "7.5")
  tab.click("Play")
  wait(2s)
  expect days_drawn(tab).size == 8
  tab.click("Replay")
  expect days_drawn(tab).is_empty()
}

// The button's label, and the date that the time lapse has reached.
fn playback(tab: BrowserTab) -> Text { tab.texts(css(".playback :is(button, b)")).join(" / ") }

test "the time lapse can be paused and played to its end, and the results sorted by time" {
  set_time_limit(5m)
  tab = open_with_runs(List.filled_by(morning_count, day => his_run(day)))
  shrink_window(tab)
  expect tab.texts(css(".results h2")) == ["Your season: 206.08 s"]
  tab.click("Spring")
  wait(6s)
  expect playback(tab) == "Pause / Mar 15"
  tab.click("Pause")
  wait(5s)
  expect playback(tab) == "Play / Mar 15"
  tab.click("Play")
  wait(13s)
  expect playback(tab) == "Pause / Mar 20"
  wait(2s)
  expect playback(tab) == "Replay / Mar 20"

  tab.click("Time")
  expect tab.texts(css(".results .time")).join(" ")
    == "18.80 19.44 22.52 24.60 25.66 29.14 30.92 35.00"
}

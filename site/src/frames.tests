// The other page tests run at ten frames a second. These run at real screens' rates, where a frame
// is never a whole number of ticks. A wait ends halfway through a tick, so its answer is exact.
import test_tabs { wait }
import ./playing/keyboard { skate_round }
import ./playing/opening { open_after, open_game, open_with_runs, prepare_to_skate, shrink_window }
import ./playing/reading { clock, color_of, headline, lead }
import ./playing/saved_runs { is_filed }
import ./rules/run { Mark, Run }
import ./rules/season { Morning, Season }
import ./rules/thaw { last_day }
import ./rules/vector { Vector }
import ./wording { seconds }

with test_tabs

test "the clock keeps real time on any screen, through a pause and a fresh start" {
  set_time_limit(2m)
  tab = open_game(frame_rate: each(30, 60, 75, 144))
  shrink_window(tab)
  tab.key_down("up")
  wait(3010ms)
  expect clock(tab) == "3.00"

  // The half tick that was left over still counts after the pause.
  tab.press("p")
  wait(500ms)
  tab.key_down("left")
  wait(515ms)
  expect clock(tab) == "3.52"

  tab.press("r")
  tab.key_down("down")
  wait(1015ms)
  expect clock(tab) == "1.00"
}

test "leaving the tab pauses the clock, and the time away isn't charged" {
  set_time_limit(2m)
  tab = open_game(frame_rate: 60)
  shrink_window(tab)
  tab.key_down("up")
  wait(510ms)
  tab.hide()
  wait(5s)
  tab.show()
  wait(500ms)
  expect clock(tab) == "0.50" and headline(tab) == "Paused"
  tab.key_down("left")
  wait(500ms)
  expect clock(tab) == "1.00"
}

// Yesterday's run dashes along the north corridor, so fast that a tick's error is plain to see.
fn place_after(ticks: F64) -> Vector { Vector(15.0 + 8.0 * (ticks - 50.0), 37.0) }

fn dash(morning: Morning) -> Run {
  (kitchen, spots) = (morning.round.kitchen, morning.round.spots())
  var run = Run(morning.shift, kitchen, spots)
  for ticks in 1..=60 { run.advance(Mark.at(place_after(F64(max(ticks, 50))))) }
  for cell in spots + [kitchen] { run.advance(Mark.at(cell.center())) }
  run
}

test "the ghost keeps pace with the clock on any screen, and glides between ticks" {
  set_time_limit(2m)
  tab = open_with_runs([dash(Season(11).morning(0))], frame_rate: each(60, 144))
  tab.key_down("up")
  wait(1070ms)
  tab.press("p")
  wait(100ms)
  expect clock(tab) == "1.06"

  // The picture is a tick behind the clock's 53 and a half, so that it needn't guess ahead.
  moments = List.filled_by(13, i => 51.0 + F64(i) / 4.0)
  expect moments.filter(it => color_of(tab, place_after(it) + Vector(0.0, 0.5)).r > 200) == [52.5]
}

test "a round on any screen is timed and saved just as it was skated" {
  set_time_limit(10m)
  tab = open_after(List.filled(last_day, 1000), frame_rate: each(60, 144))
  morning = Season(11).morning(last_day)
  prepare_to_skate(tab)
  run = skate_round(tab, morning, head_start: 10ms)
  ticks = run.time() else panic("the round wasn't finished")
  wait(500ms)
  expect clock(tab) == seconds(ticks) and headline(tab).starts_with("Served in {seconds(ticks)} s")
  expect lead(tab) == "{seconds(ticks - 1000)} s behind the ghost"
  expect is_filed(tab, morning, run)
}

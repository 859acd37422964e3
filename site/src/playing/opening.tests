// Ways for a page test to open the game.
import json
import test_tabs { BrowserTab, open_blank_tab, wait }
import ../rules/logbook { Logbook }
import ../rules/run { Run }
import ../rules/sample_runs { run_taking }
import ../rules/season { Season }

// At ten frames a second, each frame is exactly five ticks.
pub fn open_game(
  address: Str = "/",
  saved: Str? = none,
  frame_rate: Int = 10,
  has_touch_screen: Bool = false,
) -> BrowserTab {
  tab = open_blank_tab()
  tab.set_frame_rate(frame_rate)
  if has_touch_screen { tab.add_touch_screen() }
  tab.store(:local, "logbook", saved)
  tab.visit(address)
  wait(300ms)
  tab
}

// Opens the game for someone who has skated these runs on hotel 11's first mornings.
pub fn open_with_runs(
  runs: [Run],
  frame_rate: Int = 10,
  has_touch_screen: Bool = false,
) -> BrowserTab {
  season = Season(11)
  var book = Logbook {}
  for day, run in runs { book.offer(season.morning(day), run) }
  open_game(saved: json.encode(book), frame_rate: frame_rate, has_touch_screen: has_touch_screen)
}

// The same, for runs that took these numbers of ticks.
pub fn open_after(times: [Int], has_touch_screen: Bool = false) -> BrowserTab {
  season = Season(11)
  runs = List.filled_by(times.size, day => run_taking(times[day], season.morning(day)))
  open_with_runs(runs, has_touch_screen: has_touch_screen)
}

// Silence and a small canvas make a whole round quicker to test.
pub fn prepare_to_skate(tab: BrowserTab) {
  tab.click("Sound")
  tab.resize(320, 300)
}

// Ways for a page test to open the game.
import json
import test_tabs { BrowserTab, open_blank_tab, wait }
import ../rules/logbook { Logbook }
import ../rules/run { Run }
import ../rules/sample_runs { book_after, book_of }
import ../rules/season { Season }

// At ten frames a second, each frame is exactly five ticks.
pub fn open_game(
  address: Str = "/",
  saved: Logbook? = none,
  frame_rate: Int = 10,
  has_touch_screen: Bool = false,
) -> BrowserTab {
  tab = open_blank_tab()
  tab.set_frame_rate(frame_rate)
  if has_touch_screen { tab.add_touch_screen() }
  tab.store(:local, "logbook", saved.map(book => json.encode(book)))
  tab.visit(address)
  wait(300ms)
  tab
}

// Opens the game for someone who has skated these runs on hotel 11's first mornings.
pub fn open_with_runs(
  runs: [Run],
  frame_rate: Int = 10,
  has_touch_screen: Bool = false,
) -> BrowserTab {
  book = book_of(runs, Season(11))
  open_game(saved: book, frame_rate: frame_rate, has_touch_screen: has_touch_screen)
}

// The same, for runs that took these numbers of ticks.
pub fn open_after(
  times: [Int],
  frame_rate: Int = 10,
  has_touch_screen: Bool = false,
) -> BrowserTab {
  book = book_after(times, Season(11))
  open_game(saved: book, frame_rate: frame_rate, has_touch_screen: has_touch_screen)
}

// Mar 17 is the first morning without a time, and the one that the quick round is for.
pub fn open_mar_17() -> BrowserTab { open_after(List.filled(4, 100)) }

pub fn open_phone(width: Int, height: Int, times: [Int]) -> BrowserTab {
  tab = open_after(times, has_touch_screen: true)
  tab.resize(width, height)
  wait(100ms)
  tab
}

// A small canvas is quicker to paint, which counts in a test of many frames.
pub fn shrink_window(tab: BrowserTab) { tab.resize(320, 300) }

// Silence makes a whole round quicker still.
pub fn prepare_to_skate(tab: BrowserTab) {
  tab.click("Sound")
  shrink_window(tab)
}

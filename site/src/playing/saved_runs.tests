// Ways for a page test to read and change the runs that the browser has saved.
import json
import test_tabs { BrowserTab, wait }
import ../archive
import ../rules/logbook { Logbook }
import ../rules/run { Run }
import ../rules/sample_runs { run_taking }
import ../rules/season { Morning, Season }

pub fn key_of(morning: Morning, run: Run) -> Text {
  var page = Logbook {}
  page.offer(morning, run)
  archive.file_key(page.trails.keys()[0], page.trails.values()[0])
}

// Whether the browser has a file that reads back as just this run.
pub fn is_filed(tab: BrowserTab, morning: Morning, run: Run) -> Bool {
  file = tab.stored_file(key_of(morning, run)) else return false
  json.decode<Logbook>(file.text()).best(morning) == run
}

// Adds runs to the slot that once held them all, as a tab that still has that page would.
pub fn save_the_old_way(tab: BrowserTab, runs: Logbook) {
  var book = json.try_decode<Logbook>(tab.stored(:local, "logbook") else "") else Logbook {}
  for name, trail in runs.trails { book.trails[name] = trail }
  tab.store(:local, "logbook", json.encode(book))
  wait(100ms)
}

// Erases the runs that `open_after` saved for these mornings, as another tab might.
pub fn erase_runs(tab: BrowserTab, days: [Int], ticks: Int = 100) {
  season = Season(11)
  for morning in days.map(day => season.morning(day)) {
    tab.store_file(key_of(morning, run_taking(ticks, morning)), none)
  }

  wait(100ms)
}

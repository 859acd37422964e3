// Where the runs are kept. Each has a file in the browser's larger store, which is named after its
// trail, so that no tab ever writes one run over another. A hotel's files are read on their own.
import browser
import fnv
import json
import storage
import ./career
import ./rules/hotel { Seed }
import ./rules/logbook { Logbook, entry_name }
import ./rules/run { Run }
import ./rules/season { Morning }

const folder = "runs/"

// Runs wait here until they're filed, since a slot is written at once, and may work where files
// don't. Earlier versions of the page left all their runs here. If a run doesn't fit, the slot
// tells the player, and takes that back once the run has been filed and dropped.
live tray = storage.slot("logbook", Logbook {}, on.outside_change: hear_of_change())

live other_tabs = storage.watch(folder, on.outside_change: career.read_again())

task carry_over { empty_tray() }

fn hear_of_change() {
  career.read_again()
  empty_tray()
}

// Every logbook that may have a run at this hotel. `fallback` stands in for what the browser fails
// to read, since that hasn't been erased.
pub fn read(seed: Seed, fallback: Logbook) -> List<Logbook> {
  // The tray comes first, or a run that's filed meanwhile would be missed.
  waiting = copy @tray.value
  filed = await read_files("{seed}", fallback) else return [waiting, fallback]
  filed.values() + [waiting]
}

pub action keep(morning: Morning, run: Run) {
  overlap if running

  @tray.change(book => book.offer(morning, run))

  // Another tab may write over the tray at this very moment, so the run is filed from a copy.
  var page = Logbook {}
  page.offer(morning, run)
  await file_away(page)
  empty_tray()
  await remove_beaten(morning)
}

action empty_tray() {
  restart if running

  if not @tray.value.trails.is_empty() { await file_away(copy @tray.value) }
}

// A run leaves the tray only once its file is on the disk.
fn file_away(runs: Logbook) {
  var filed = Logbook {}
  for name, trail in runs.trails {
    var page = Logbook {}
    page.trails[name] = trail
    file = File([json.encode(page)], "run.json")
    if await Storage.set_file(file_key(name, trail), file) { filed.trails[name] = trail }
  }

  @tray.change(book => book.drop_copied(filed))
}

pub fn file_key(entry: Str, trail: Str) -> Text {
  "{folder}{entry}/{trail.size}-{fnv.hash_32(trail)}"
}

fn remove_beaten(morning: Morning) {
  filed = await read_files(entry_name(morning.shift), Logbook {}) else return
  for key, page in filed {
    if page.is_beaten(morning, filed.values()) { _ = await Storage.set_file(key, none) }
  }
}

fn read_files(subfolder: Str, fallback: Logbook) -> Map<Text, Logbook>? {
  var pages = Map<Text, Logbook>()
  for (key, file) in try await Storage.files("{folder}{subfolder}/") {
    pages[key] = match await Files.read_bytes(file) {
      some(bytes) => json.try_decode<Logbook>(bytes.utf8_lossy()) else continue
      none => fallback
    }
  }

  pages
}

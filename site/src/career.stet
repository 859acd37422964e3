// The hotel that the player works at, and what they've done there.
import router
import storage
import ./archive
import ./rules/hotel { Seed }
import ./rules/logbook { Logbook }
import ./rules/run { Run }
import ./rules/season { Morning, Season }
import ./rules/thaw { Day, morning_count }

const usual_hotel = 11

live last_hotel = storage.slot("hotel", usual_hotel)
pub var season = Season(hotel_for_address())
pub live mornings = List.filled_by(morning_count, day => @season.morning(day))

// This hotel's best runs.
var book = Logbook {}

// The best run of each morning that has been served, in order.
pub live records = @book.records(@mornings)

pub live is_complete = @records.size == morning_count

// The browser doesn't announce that it has cleared a site's files.
task read_again_on_return {
  loop {
    await Window.wait_for(["focus"])
    read_again()
  }
}

fn linked_hotel() -> Seed? { Seed.of((router.query("hotel") else "").to_int() else 0) }

pub fn is_at_linked_hotel() -> Bool { linked_hotel() == @season.building.seed }

fn hotel_for_address() -> Seed {
  linked_hotel() else Seed.of(@last_hotel.value) else usual_hotel
}

// Opens the hotel that the address names, or else the one that the player last chose.
pub fn open_hotel() {
  seed = hotel_for_address()
  if seed == @season.building.seed { await load() } else { await show(seed) }
}

fn load() {
  take_in(await archive.read(@season.building.seed, copy @book))
}

pub fn move_to(seed: Seed) {
  await show(seed)
  @last_hotel.set(seed)
}

// The old hotel stays on show until the new one's runs have been read.
fn show(seed: Seed) {
  found = await archive.read(seed, copy @book)
  @season = Season(seed)
  take_in(found)

  // Any reading that's under way is of the old hotel.
  read_again()
}

fn take_in(found: [Logbook]) {
  var best = Logbook {}
  for morning in @mornings { best.take_best(morning, found) }
  @book = best
}

pub action read_again() {
  restart if running

  await load()
}

pub fn is_open(day: Day) -> Bool { day <= @records.size }

// A challenge lets a locked morning be skated, but that doesn't count.
pub fn hand_in(morning: Morning, run: Run) {
  if not is_open(morning.shift.day) { return }
  @book.offer(morning, run)
  if @book.best(morning) != run { return }
  archive.keep(morning, run)

  // Any reading that's under way would miss this run.
  if read_again.running { read_again() }
}

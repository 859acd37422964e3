// The hotel that the player works at, and what they've done there.
import router
import storage
import ./archive
import ./rules/hotel { Seed }
import ./rules/logbook { Logbook }
import ./rules/run { Run }
import ./rules/season { Morning, Season }
import ./rules/thaw { Day, morning_count }

const usual_hotel = 11

live last_hotel = storage.slot("hotel", usual_hotel)
pub var season = Season(first_hotel())
pub live mornings = List.filled_by(morning_count, day => @season.morning(day))

// This hotel's best runs.
var book = Logbook {}

// The best run of each morning that has been served, in order.
pub live records = @book.records(@mornings)

pub live is_complete = @records.size == morning_count

// The address always names the hotel, so that it can be sent to a friend.
task name_hotel_in_address {
  restart on @season.building.seed

  router.replace("?hotel={@season.building.seed}")
}

// The browser doesn't announce that it has cleared a site's files.
task read_again_on_return {
  loop {
    await Window.wait_for(["focus"])
    read_again()
  }
}

fn first_hotel() -> Seed {
  linked = Seed.of((router.query("hotel") else "").to_int() else 0)
  linked else Seed.of(@last_hotel.value) else usual_hotel
}

pub fn load() {
  take_in(await archive.read(@season.building.seed, copy @book))
}

// The old hotel stays on show until the new one's runs have been read.
pub fn move_to(seed: Seed) {
  found = await archive.read(seed, copy @book)
  @season = Season(seed)
  @last_hotel.set(seed)
  take_in(found)

  // Any reading that's under way is of the old hotel.
  read_again()
}

fn take_in(found: [Logbook]) {
  var best = Logbook {}
  for morning in @mornings { best.take_best(morning, found) }
  @book = best
}

pub action read_again() {
  restart if running

  await load()
}

pub fn is_open(day: Day) -> Bool { day <= @records.size }

pub fn hand_in(morning: Morning, run: Run) {
  @book.offer(morning, run)
  if @book.best(morning) != run { return }
  archive.keep(morning, run)

  // Any reading that's under way would miss this run.
  if read_again.running { read_again() }
}

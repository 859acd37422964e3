// The hotel that the player works at, and what they've done there.
import router
import storage
import ./rules/hotel { Seed }
import ./rules/logbook { Logbook }
import ./rules/run { Run }
import ./rules/season { Morning, Season }
import ./rules/thaw { Day, morning_count }

const usual_hotel = 11

live last_hotel = storage.slot("hotel", usual_hotel)
pub var season = Season(first_hotel())
pub live mornings = List.filled_by(morning_count, day => @season.morning(day))

live saved = storage.slot("logbook", Logbook {})

// The best run of each morning that has been served, in order.
pub live records = @saved.value.records(@mornings)

pub live is_complete = @records.size == morning_count

// The address always names the hotel, so that it can be sent to a friend.
task name_hotel_in_address {
  restart on @season.building.seed

  router.replace("?hotel={@season.building.seed}")
}

fn first_hotel() -> Seed {
  linked = Seed.of((router.query("hotel") else "").to_int() else 0)
  linked else Seed.of(@last_hotel.value) else usual_hotel
}

pub fn move_to(seed: Seed) {
  @season = Season(seed)
  @last_hotel.set(seed)
}

pub fn is_open(day: Day) -> Bool { day <= @records.size }

pub fn hand_in(morning: Morning, run: Run) { @saved.change(book => book.offer(morning, run)) }

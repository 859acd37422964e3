// The hotel that the player works at, and what they've done there.
import storage
import ./rules/logbook { Logbook }
import ./rules/run { Run }
import ./rules/season { Morning, Season }
import ./rules/thaw { Day, morning_count }

pub var season = Season(11)
pub live mornings = List.filled_by(morning_count, day => @season.morning(day))

live saved = storage.slot("logbook", Logbook {})

// The best run of each morning that has been served, in order.
pub live records = @saved.value.records(@season.building.seed, @mornings)

pub live is_complete = @records.size == morning_count

pub fn is_open(day: Day) -> Bool { day <= @records.size }

pub fn hand_in(morning: Morning, run: Run) {
  seed = @season.building.seed
  @saved.change(book => book.offer(seed, morning, run))
}

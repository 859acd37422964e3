// The playback of the whole season, once the hotel has closed.
import ./rules/thaw { last_day, morning_count }

const milliseconds_per_day = 2500.0
const end = F64(morning_count)

// This counts days. Each morning's route is drawn as its day goes by.
pub var moment = 0.0
pub var is_playing = false

pub live is_at_end = @moment >= end
pub live day = @moment.to_int_clamped(0, last_day)

// The ice moves in small jumps, as in a real time lapse, which saves painting it on every frame.
pub live thawed_days = min((@moment * 20.0).floor() / 20.0, F64(last_day))

pub fn advance(milliseconds: F64) {
  if not @is_playing { return }
  @moment = min(@moment + milliseconds / milliseconds_per_day, end)
  @is_playing = not @is_at_end
}

pub fn play_from_start() {
  @moment = 0.0
  @is_playing = true
}

pub fn play_or_pause() {
  if @is_at_end { play_from_start() } else { @is_playing = not @is_playing }
}

pub fn seek(days: F64) {
  @moment = days.clamp(0.0, end)
  @is_playing = false
}

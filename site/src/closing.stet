// What's shown around the time lapse: its controls, and the season's results.
import fields
import extra/data_table
import ./career
import ./draw/routes { day_colors }
import ./rules/head_waiter
import ./rules/rating
import ./rules/run { Run }
import ./rules/season { Morning }
import ./rules/thaw { Day, morning_count }
import ./stars { Stars }
import ./thumb_button { ThumbButton }
import ./time_lapse
import ./wording { date, seconds }

data Result { day: Day, order: Text, ticks: Int, stars: Int }
Result is fields.Fields

fn result_of(morning: Morning, run: Run) -> Result {
  rooms = run.deliveries().map(it => "{morning.round.stops[it.stop].guest.room.number}")
  Result {
    day: morning.shift.day,
    order: rooms.join(" › "),
    ticks: run.trail.size,
    stars: rating.stars(run.trail.size, head_waiter.skate_round(morning)),
  }
}

pub view Results() {
  live results =
    List.filled_by(career.records.size, day => result_of(career.mornings[day], career.records[day]))
  live columns = [
    data_table.column("day", "Morning and order", sortable: false),
    data_table.column("ticks", "Time", numeric: true),
    data_table.column("stars", "Stars"),
  ]
  live table = data_table.table(@results, row => "{row.day}", @columns)

  <section class="results">
    <h2>"Your season: {seconds(@results.sum(row => row.ticks))} s"</h2>
    <p>"{@results.sum(row => row.stars)} of {morning_count * 3} stars"</p>
    <data_table.Table table={@table} label="Each morning’s best run" cards={false}>
      view cell(row, field) {
        match field {
          "day" => {
            <b style.color={day_colors[row.day]}>"● {date(row.day)}"</b>
            <small>{row.order}</small>
          }
          "ticks" => <span class="time">{seconds(row.ticks)}</span>
          else => <Stars count={row.stars}/>
        }
      }
    </data_table.Table>
  </section>
}

pub view Playback() {
  <div class="playback">
    <ThumbButton autofocus on.press={time_lapse.play_or_pause()}>
      if time_lapse.is_playing { "Pause" } else if time_lapse.is_at_end { "Replay" } else { "Play" }
    </ThumbButton>
    <input
      type="range"
      aria-label="Time lapse"
      aria-valuetext={date(time_lapse.day)}
      min="0"
      max="{morning_count}"
      step="0.05"
      value={time_lapse.moment}
      on.input={time_lapse.seek(value)}
    />
    <b style.color={day_colors[time_lapse.day]}>{date(time_lapse.day)}</b>
  </div>
}

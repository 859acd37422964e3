// The row of mornings, each with its best time. Any that has been reached can be skated again.
import icons { Icon }
import ./career
import ./game
import ./rules/thaw { morning_count }
import ./wording { date, seconds }

pub view Calendar() {
  <nav class="calendar" aria-label="Mornings">
    for day in 0..morning_count {
      <button
        class="plain"
        aria-current={if day == game.day and game.phase != :closed { "date" }}
        disabled={not career.is_open(day)}
        on.click={game.go_to(day)}
      >
        <small>{date(day)}</small>
        " "
        <b>
          if career.records.get(day) is some(best) { {seconds(best.trail.size)} } else { "–" }
        </b>
      </button>
    }
    <button
      class="plain"
      aria-current={if game.phase == :closed { "date" }}
      disabled={not career.is_complete}
      on.click={game.close_hotel()}
    >
      <small>"Spring"</small>
      <Icon name={icons.sprout}/>
    </button>
  </nav>
}

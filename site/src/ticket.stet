// The kitchen's ticket, which lists the round, and the clock above it.
import icons { Icon }
import ./game
import ./wording { seconds }

pub view Stopwatch() {
  <div class="stopwatch">
    <p role="timer" aria-label="Your time">{seconds(game.lap.run.trail.size)}</p>
  </div>
}

pub view Ticket() {
  <section class="ticket">
    <h2>"This morning’s round"</h2>
    <ul>
      for i, stop in game.morning.round.stops key stop.guest.room.number {
        <Order
          room="{stop.guest.room.number}"
          errand={stop.guest.dish.label}
          done_at={game.lap.run.served_at[i]}
        />
      }
      <Order room="Last" errand="Back to the kitchen" done_at={game.lap.run.time()}/>
    </ul>
    for guest in game.morning.round.frozen_in key guest.room.number {
      <p class="frozen">
        <Icon name={icons.snowflake}/>
        "Room {guest.room.number} is frozen in. It joins the round once a tray can get through."
      </p>
    }
  </section>
}

view Order(room: Str, errand: Str, done_at: Int?) {
  <li class.done={done_at is not none}>
    <b>{room}</b>
    " "
    <span>{errand}</span>
    if done_at is some(ticks) { " " <i>{seconds(ticks)}</i> }
  </li>
}

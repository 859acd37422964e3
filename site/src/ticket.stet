// The kitchen's ticket, which lists the round, and the clock above it.
import icons { Icon }
import ./current_challenge
import ./game
import ./rules/rating
import ./runs_to_beat
import ./wording { seconds, standing, the_ghost }

pub view Stopwatch() {
  live behind = rating.ticks_behind(game.lap.run, runs_to_beat.ghost)

  <div class="stopwatch">
    <p role="timer" aria-label="Your time">{seconds(game.lap.run.trail.size)}</p>
    <p class="lead" class.ahead={(@behind else 0) <= 0}>
      if standing(game.lap.run, runs_to_beat.ghost, name: current_challenge.sender else the_ghost)
          is some(words) {
        {words}
      }
    </p>
    <dl class="targets">
      if current_challenge.sender is some(name) {
        <Target label={name} ticks={runs_to_beat.ghost.time()}/>
      }
      <Target label="Yesterday" ticks={runs_to_beat.yesterdays_run?.time()}/>
      <Target label="Head waiter" ticks={runs_to_beat.head_waiters_run.time()}/>
      <Target label="Your best" ticks={runs_to_beat.own_best?.time()}/>
    </dl>
  </div>
}

view Target(label: Str, ticks: Int?) {
  time = ticks else return

  <div><dt>{label}</dt>" "<dd>{seconds(time)}</dd></div>
}

pub view Ticket() {
  <section class="ticket">
    <h2>"This morning’s round"</h2>
    <ul>
      for i, stop in game.morning.round.stops key stop.guest.room.number {
        <Order
          room="{stop.guest.room.number}"
          errand={stop.guest.dish.label}
          done_at={game.lap.run.served_at[i]}
        />
      }
      <Order room="Last" errand="Back to the kitchen" done_at={game.lap.run.time()}/>
    </ul>
    for guest in game.morning.round.frozen_in key guest.room.number {
      <p class="frozen">
        <Icon name={icons.snowflake}/>
        "Room {guest.room.number} is frozen in. It joins the round once a tray can get through."
      </p>
    }
  </section>
}

view Order(room: Str, errand: Str, done_at: Int?) {
  <li class.done={done_at is not none}>
    <b>{room}</b>
    " "
    <span>{errand}</span>
    if done_at is some(ticks) { " " <i>{seconds(ticks)}</i> }
  </li>
}

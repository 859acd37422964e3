// The bar under the hotel, which says what's happening and what to do next.
import ./brake_guard
import ./career
import ./closing { Playback }
import ./current_challenge
import ./game
import ./rules/challenge { Challenge }
import ./rules/rating
import ./rules/thaw { last_day }
import ./runs_to_beat
import ./sending { ChallengeButton }
import ./stars { Stars }
import ./thumb_button { ThumbButton }
import ./wording { date, seconds, verdict }

pub view Caption() {
  <div
    class="caption"
    class.in-challenge={current_challenge.is_on}
    class.running={game.is_run_under_way}
  >
    <div class="message" role="status">
      if current_challenge.is_link_damaged {
        <p class="warning">"This challenge link is damaged"</p>
      }
      match game.phase {
        :loading => {}
        :night => {
          <h2>"Drip, drip, drip…"</h2>
          <p>"The sun works on the walls all day, and the stoves all night."</p>
        }
        :ready if current_challenge.taken is some(rival) => <Invitation rival={rival}/>
        :ready if game.day == 0 => <Welcome/>
        :ready => <Briefing/>
        :skating => <Progress/>
        :paused => {
          <h2>"Paused"</h2>
          <p class="advice">"Steer to carry on."</p>
        }
        :over => <Outcome/>
        :closed => {
          <h2>"Closed for the season"</h2>
          <p>
            "Here’s every morning’s best route, laid over the thaw. For a new season, change the hotel’s number."
          </p>
        }
      }
      if game.is_between_runs and current_challenge.is_on and not career.is_open(game.day) {
        <p class="warning">
          "{date(game.day)} is still locked for you, so this run won’t count toward your season."
        </p>
      }
    </div>
    if game.phase == :closed { <Playback/> } else { <Buttons/> }
  </div>
}

view Buttons() {
  if game.phase == :skating { <ThumbButton on.press={game.halt()}>"Pause"</ThumbButton> }

  // Pause keeps its place, or a second tap on "Back 2 s" could land on "Start over".
  if game.phase == :paused { <button class="spacer" disabled>"Pause"</button> }
  if game.is_run_under_way {
    <ThumbButton
      on.press={
        game.take_back()
        brake_guard.take_focus()
      }
    >
      "Back 2 s"
    </ThumbButton>
  }
  if game.is_run_under_way or game.phase == :over {
    <ThumbButton on.press={game.start_over()}>"Start over"</ThumbButton>
  }
  if game.is_between_runs and game.day < career.records.size {
    <ThumbButton class="primary" autofocus={game.phase == :over} on.press={game.move_on()}>
      if game.day == last_day { "Close the hotel" } else { "Next morning" }
    </ThumbButton>
  }
  if game.is_between_runs and runs_to_beat.own_best is some(best) {
    <ChallengeButton key={game.day} best={best}/>
  }
  if current_challenge.is_on {
    <ThumbButton on.press={game.pick_up_season()}>"Leave the challenge"</ThumbButton>
  }
}

view Invitation(rival: Challenge) {
  <h2>
    <bdi>{rival.sender()}</bdi>" challenges you: {seconds(rival.ticks())} s on {date(game.day)}"
  </h2>
  <p>
    "You’re the waiter in red. "
    "Skate to every gold room, in any order, and back to the kitchen before their ghost."
  </p>
}

view Welcome() {
  <h2>"Breakfast is ready, and the hotel is melting"</h2>
  <p>
    "You’re the waiter in red. Skate to every gold room, in any order, and back to the kitchen. "
    "The clock starts when you do, and today the head waiter’s ghost sets the pace."
  </p>
}

view Briefing() {
  <h2>"{date(game.day)}: {career.season.percent_left(game.day)}% of the ice is left"</h2>
  <p>
    for guest in career.mornings[max(game.day - 1, 0)].round.frozen_in key guest.room.number {
      if game.morning.round.frozen_in.has(guest) { continue }
      <strong>"Room {guest.room.number} has thawed out, and joins the round. "</strong>
    }
    "Your ghost will take yesterday’s dashed line. Look for new gaps by the stoves and in the sun, "
    "but mind the puddles."
  </p>
}

view Progress() {
  live left = game.lap.run.served_at.count(ticks => ticks is none)

  <h2>
    if @left == 0 { "Back to the kitchen!" } else { "{@left.with_noun("room", "rooms")} to go" }
  </h2>
  <p class="advice">"Brake to turn tightly. Walls and puddles cost you speed."</p>
}

view Outcome() {
  if game.lap.run.time() is some(ticks) {
    stars = rating.stars(ticks, runs_to_beat.head_waiters_run)
    <h2>"Served in {seconds(ticks)} s " <Stars count={stars}/></h2>
    if current_challenge.taken is some(rival) { <p class="verdict">{verdict(ticks, rival)}</p> }
    if game.lap.penalty_seconds > 0 { <p>"Includes {game.lap.penalty_seconds} s of penalties"</p> }
    <p>{review(stars)}</p>
  } else {
    <h2>"Breakfast has gone cold"</h2>
    <p>"A round has to be finished in three minutes, so this one doesn’t count."</p>
  }
}

table review(stars: Int) -> Str {
  3    => "Piping hot! The head waiter couldn’t have done it faster."
  2    => "Still warm. Match the head waiter for a third star."
  else => "Everyone is fed. Get within a quarter of the head waiter’s time for a second star."
}

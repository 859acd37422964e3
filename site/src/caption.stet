// The bar under the hotel, which says what's happening and what to do next.
import ./game
import ./wording { seconds }

pub view Caption() {
  <div class="caption">
    <div role="status">
      match game.phase {
        :ready => <Briefing/>
        :skating => <Progress/>
        :paused => {
          <h2>"Paused"</h2>
          <p>"Steer to carry on."</p>
        }
        :over => <Outcome/>
      }
    </div>
    if game.phase != :ready { <button on.click={game.start_over()}>"Start over"</button> }
  </div>
}

view Briefing() {
  <h2>"Breakfast is ready, and the hotel is melting"</h2>
  <p>
    "Skate to every gold room, in any order, and then back to the kitchen. The clock starts when you do."
  </p>
}

view Progress() {
  live left = game.lap.run.served_at.count(ticks => ticks is none)

  <h2>
    if @left == 0 { "Back to the kitchen!" } else { "{@left.with_noun("room", "rooms")} to go" }
  </h2>
  <p>"Brake to turn tightly. Walls and puddles cost you speed."</p>
}

view Outcome() {
  if game.lap.run.time() is some(ticks) {
    <h2>"Served in {seconds(ticks)} s"</h2>
  } else {
    <h2>"Breakfast has gone cold"</h2>
    <p>"A round has to be finished in three minutes, so this one doesn’t count."</p>
  }
}

import widgets/shortcuts
import ./address  // Its tasks open the game.
import ./archive
import ./calendar { Calendar }
import ./caption { Caption }
import ./career
import ./closing { Results }
import ./game
import ./hotels { HotelChooser }
import ./keys { commands, shortcut_for }
import ./rink { Rink }
import ./runs_to_beat
import ./sounds { SoundButton }
import ./steering
import ./ticket { Stopwatch, Ticket }

// A run is saved only as the player finishes skating, so no link can save one or open a morning.
claim never uses archive.keep except [career.hand_in]
claim never uses career.hand_in except [game.advance]

// A locked morning's run is never saved.
claim before archive.keep(morning, _) { career.is_open(morning.shift.day) returned true }

var listener = shortcuts.Listener()

fn press(key: KeyEvent) {
  if game.phase is :loading | :closed { return }
  match shortcut_for(key, edit @listener) {
    some(:start_over) => game.start_over()
    some(:pause) => game.halt()
    some(:take_back) => game.take_back()
    some(:hint) => runs_to_beat.toggle_hint()
    none => steering.press(key)
  }
}

// A page that's left by Back, or hidden on a phone, may not hear that it has lost the focus.
task pause_when_away {
  loop {
    await Window.wait_for(["blur", "pagehide", "visibilitychange"])
    steering.forget_all_that_is_held()
    game.halt()
  }
}

view Page() {
  <main
    id="game"
    tabindex="-1"
    class="game dark"
    class.closed={game.phase == :closed}
    on.keydown={press(event)}
    on.keyup={steering.release(event)}
  >
    if game.phase == :loading {
      <p class="loading" role="status">"Opening the logbook…"</p>
    } else {
      <Workplace/>
    }
  </main>
}

view Workplace() {
  <header>
    <h1>"Room Service " <em>"Until Spring"</em></h1>
    <div class="tools"><HotelChooser/><SoundButton/></div>
    <Calendar/>
  </header>
  <div class="stage">
    <Rink/>
    if game.is_waiting_for_push { <Prompt/> }
  </div>
  <Caption/>
  <aside>
    if game.phase == :closed { <Results/> } else { <Duties/> }
  </aside>
}

view Duties() {
  <Stopwatch/>
  <Ticket/>
  <label>
    <input
      type="checkbox"
      role="switch"
      checked={runs_to_beat.shows_hint}
      on.change={runs_to_beat.toggle_hint()}
    />
    "Show the head waiter’s line"
  </label>
  <Keys/>
}

view Prompt() {
  <p class="prompt">
    <span class="for-keys">
      "Hold an arrow key to skate, or hold the mouse down where you want to go"
    </span>
    <span class="for-touch">"Slide a finger to skate, and pull back to brake"</span>
  </p>
}

view Keys() {
  <section class="keys for-keys" aria-label="Keys">
    <dl class="shortcuts">
      <div>
        <dt>"Skate"</dt>
        <dd>
          <kbd class="shortcut">
            for arrow in ["←", "↑", "↓", "→"] { <kbd>{arrow}</kbd> }
          </kbd>
        </dd>
      </div>
      <div><dt>"Brake"</dt><dd><shortcuts.KeyCaps keys="space"/></dd></div>
    </dl>
    <shortcuts.Sheet commands={commands}/>
  </section>
}

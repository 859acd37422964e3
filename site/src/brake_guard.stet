// Braking never presses a button. Space is the brake, but a browser takes it as a press of
// whichever button has the focus, and most of those end the run. So a run keeps the focus off the
// buttons, and the browser is told to ignore a press of Space that's meant as braking.
import ./game

// Whether the browser has to ignore this press of Space, until the key comes up.
var is_space_taken = false

task take_focus_for_run {
  run while game.phase == :skating

  take_focus()
}

// A button that's still there in the pause that it makes, as "Back 2 s" is, has to call this too.
pub fn take_focus() { Window.focus("game") }

// Unless the waiter is skating, a new press is left for any control that has the focus.
pub fn hear_space_down(key: KeyEvent) {
  if game.phase == :skating or key.target_is_self { @is_space_taken = true }
  if @is_space_taken { key.prevent_default() }
}

// Some browsers click the focused button as Space comes up.
pub fn hear_space_up(key: KeyEvent) {
  if @is_space_taken { key.prevent_default() }
  forget_space()
}

pub fn forget_space() { @is_space_taken = false }

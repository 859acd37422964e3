// Turns what the player is holding down into a skater's controls.
import ./rules/skater { Controls }
import ./rules/vector { Vector }

type Move = north | south | west | east | brake

// Keys go by their place on the keyboard, so that WASD works in any layout.
table move_for(code: Str) -> Move? {
  "ArrowUp" or "KeyW"    => :north
  "ArrowDown" or "KeyS"  => :south
  "ArrowLeft" or "KeyA"  => :west
  "ArrowRight" or "KeyD" => :east
  "Space"                => :brake
  else                   => none
}

var held_keys = Set<Text>()

pub fn press(key: KeyEvent, is_skating: Bool) {
  move = move_for(key.code) else return
  if key.ctrl or key.alt or key.meta { return }

  // Between runs, a fresh press of Space is left for whichever button has the focus.
  if move == :brake and not is_skating and not is_held(:brake) { return }
  key.prevent_default()

  // A key that's still down from the last run mustn't start the next one.
  if move == :brake or not key.repeat { @held_keys.add(key.code) }
}

pub fn release(key: KeyEvent) {
  // Some browsers click the focused button as Space comes up.
  if @held_keys.has(key.code) { key.prevent_default() }
  @held_keys.swap_remove(key.code)
}

pub fn let_go() { @held_keys = Set<Text>() }

pub fn controls() -> Controls {
  direction = Vector(axis(:west, :east), axis(:north, :south))
  Controls {
    aim: if direction.length() > 0.0 { direction.angle() } else { none },
    is_braking: is_held(:brake),
  }
}

fn axis(backward: Move, forward: Move) -> F64 {
  (if is_held(forward) { 1.0 } else { 0.0 }) - (if is_held(backward) { 1.0 } else { 0.0 })
}

fn is_held(move: Move) -> Bool { @held_keys.any(code => move_for(code) == move) }

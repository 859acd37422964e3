// Turns what the player is holding down into a skater's controls.
import ./draw/camera { Camera }
import ./rules/skater { Controls, Skater }
import ./rules/vector { Vector }

type Move = north | south | west | east | brake

// Keys go by their place on the keyboard, so that WASD works in any layout.
table move_for(code: Str) -> Move? {
  "ArrowUp" or "KeyW"    => :north
  "ArrowDown" or "KeyS"  => :south
  "ArrowLeft" or "KeyA"  => :west
  "ArrowRight" or "KeyD" => :east
  "Space"                => :brake
  else                   => none
}

pub fn uses_key(key: KeyEvent) -> Bool { move_for(key.code) is not none }

// A mouse leads the waiter to where it is. A finger would hide that place, so it works a joystick
// instead, whose anchor starts where the finger came down.
pub data Grip { id: Int, pixel: Vector, anchor: Vector? }

// These are in pixels.
pub const stick_length = 36.0
const stick_slack = 8.0

var held_keys = Set<Text>()

// Those that went down after the last `interrupt`. Only they can start a run, or end a pause.
var fresh_keys = Set<Text>()

// Whether the browser has to ignore this press of Space. It brakes either way.
var is_space_taken = false

pub var grip: Grip? = none

pub fn press(key: KeyEvent, is_skating: Bool) {
  move = move_for(key.code) else return
  if key.ctrl or key.alt or key.meta { return }

  // Between runs, a fresh press of Space is left for whichever button has the focus.
  if move == :brake and (is_skating or key.target_is_self) { @is_space_taken = true }
  if move != :brake or @is_space_taken { key.prevent_default() }

  if move == :brake or not key.repeat { @held_keys.add(key.code) }
  if not key.repeat { @fresh_keys.add(key.code) }
}

pub fn release(key: KeyEvent) {
  @held_keys.swap_remove(key.code)
  @fresh_keys.swap_remove(key.code)

  // Some browsers click the focused button as Space comes up.
  if move_for(key.code) == :brake and @is_space_taken {
    key.prevent_default()
    @is_space_taken = false
  }
}

pub fn grab(event: PointerEvent) {
  if event.button != 0 or @grip is not none { return }
  pixel = Vector(event.x, event.y)
  @grip = Grip { id: event.id, pixel, anchor: if event.touch { pixel } else { none } }
}

pub fn drag(event: PointerEvent) {
  held = @grip else return
  if held.id != event.id { return }
  pixel = Vector(event.x, event.y)
  @grip = Grip { ..held, pixel, anchor: held.anchor.map(anchor => trailing(anchor, pixel)) }
}

// The stick's anchor is towed behind the finger, so that a turn never takes a long slide.
fn trailing(anchor: Vector, finger: Vector) -> Vector {
  finger + (anchor - finger).with_length(min(anchor.distance_to(finger), stick_length))
}

pub fn lift(event: PointerEvent) {
  if @grip?.id == event.id { @grip = none }
}

// The player has to steer afresh to set off. Any keys that are still down count again after that.
pub fn interrupt() {
  @fresh_keys = Set<Text>()
  @grip = none
}

// This is for when the page won't hear the keys come up.
pub fn let_go() {
  interrupt()
  @held_keys = Set<Text>()
  @is_space_taken = false
}

pub fn is_fresh(waiter: Skater, camera: Camera) -> Bool {
  direction_of(@fresh_keys, waiter, camera).length() > 0.0
}

pub fn controls(waiter: Skater, camera: Camera) -> Controls {
  direction = direction_of(@held_keys, waiter, camera)
  must_brake = @grip is not none and is_doubling_back(waiter, direction)
  Controls {
    aim: if direction.length() > 0.0 { direction.angle() } else { none },
    is_braking: must_brake or has_move(@held_keys, :brake),
  }
}

// A pointer overrules the keys.
fn direction_of(keys: Set<Text>, waiter: Skater, camera: Camera) -> Vector {
  held = @grip else return Vector(axis(keys, :west, :east), axis(keys, :north, :south))
  match held.anchor {
    some(anchor) if anchor.distance_to(held.pixel) < stick_slack => Vector {}
    some(anchor) => held.pixel - anchor
    none => camera.to_world(held.pixel) - waiter.position
  }
}

// A pointer has no brake key, so pointing backward does that job.
fn is_doubling_back(waiter: Skater, direction: Vector) -> Bool {
  waiter.speed() > 10.0 and waiter.velocity.dot(direction) < 0.0
}

fn axis(keys: Set<Text>, backward: Move, forward: Move) -> F64 {
  (if has_move(keys, forward) { 1.0 } else { 0.0 })
    - (if has_move(keys, backward) { 1.0 } else { 0.0 })
}

fn has_move(keys: Set<Text>, move: Move) -> Bool { keys.any(code => move_for(code) == move) }

// Turns what the player is holding down into a skater's controls.
import ./brake_guard
import ./draw/camera { Camera }
import ./rules/skater { Controls, Skater }
import ./rules/vector { Vector }

type Move = north | south | west | east | brake

// Keys go by their place on the keyboard, so that WASD works in any layout.
table move_for(code: Str) -> Move? {
  "ArrowUp" or "KeyW"    => :north
  "ArrowDown" or "KeyS"  => :south
  "ArrowLeft" or "KeyA"  => :west
  "ArrowRight" or "KeyD" => :east
  "Space"                => :brake
  else                   => none
}

pub fn uses_key(key: KeyEvent) -> Bool { move_for(key.code) is not none }

// A mouse leads the waiter to where it is. A finger would hide that place, so it works a joystick
// instead, whose anchor starts where the finger came down.
pub data Grip { id: Int, pixel: Vector, anchor: Vector? }

// These are in pixels.
pub const stick_length = 36.0
const stick_slack = 8.0

var held_keys = Set<Text>()

// The direction keys that went down since the game last stopped the waiter. Only they can start a
// run, or end a pause.
var fresh_keys = Set<Text>()

pub var grip: Grip? = none

pub fn press(key: KeyEvent) {
  move = move_for(key.code) else return
  if key.ctrl or key.alt or key.meta { return }
  if move == :brake { press_brake(key) } else { press_direction(key) }
}

// The page hears only the repeats of a key that went down elsewhere, as in another window. That's
// enough for the brake, since it takes the waiter nowhere.
fn press_brake(key: KeyEvent) {
  brake_guard.hear_space_down(key)
  @held_keys.add(key.code)
}

// A direction needs a press of its own, so a key that was held for something else never steers.
fn press_direction(key: KeyEvent) {
  key.prevent_default()
  if key.repeat { return }
  @held_keys.add(key.code)
  @fresh_keys.add(key.code)
}

pub fn release(key: KeyEvent) {
  @held_keys.swap_remove(key.code)
  @fresh_keys.swap_remove(key.code)
  if move_for(key.code) == :brake { brake_guard.hear_space_up(key) }
}

pub fn grab(event: PointerEvent) {
  if event.button != 0 or @grip is not none { return }
  pixel = Vector(event.x, event.y)
  @grip = Grip { id: event.id, pixel, anchor: if event.touch { pixel } else { none } }
}

pub fn drag(event: PointerEvent) {
  held = @grip else return
  if held.id != event.id { return }
  pixel = Vector(event.x, event.y)
  @grip = Grip { ..held, pixel, anchor: held.anchor.map(anchor => trailing(anchor, pixel)) }
}

// The stick's anchor is towed behind the finger, so that a turn never takes a long slide.
fn trailing(anchor: Vector, finger: Vector) -> Vector {
  finger + (anchor - finger).with_length(min(anchor.distance_to(finger), stick_length))
}

pub fn lift(event: PointerEvent) {
  if @grip?.id == event.id { @grip = none }
}

// The player has to steer afresh to set off. Any keys that are still down count again after that.
pub fn forget_fresh_keys_and_grip() {
  @fresh_keys = Set<Text>()
  @grip = none
}

// This is for when the page won't hear the keys come up.
pub fn forget_all_that_is_held() {
  forget_fresh_keys_and_grip()
  @held_keys = Set<Text>()
  brake_guard.forget_space()
}

pub fn is_fresh(waiter: Skater, camera: Camera) -> Bool {
  direction_of(@fresh_keys, waiter, camera).length() > 0.0
}

pub fn controls(waiter: Skater, camera: Camera) -> Controls {
  direction = direction_of(@held_keys, waiter, camera)
  must_brake = @grip is not none and is_doubling_back(waiter, direction)
  Controls {
    aim: if direction.length() > 0.0 { direction.angle() } else { none },
    is_braking: must_brake or has_move(@held_keys, :brake),
  }
}

// A pointer overrules the keys.
fn direction_of(keys: Set<Text>, waiter: Skater, camera: Camera) -> Vector {
  held = @grip else return Vector(axis(keys, :west, :east), axis(keys, :north, :south))
  match held.anchor {
    some(anchor) if anchor.distance_to(held.pixel) < stick_slack => Vector {}
    some(anchor) => held.pixel - anchor
    none => camera.to_world(held.pixel) - waiter.position
  }
}

// A pointer has no brake key, so pointing backward does that job.
fn is_doubling_back(waiter: Skater, direction: Vector) -> Bool {
  waiter.speed() > 10.0 and waiter.velocity.dot(direction) < 0.0
}

fn axis(keys: Set<Text>, backward: Move, forward: Move) -> F64 {
  (if has_move(keys, forward) { 1.0 } else { 0.0 })
    - (if has_move(keys, backward) { 1.0 } else { 0.0 })
}

fn has_move(keys: Set<Text>, move: Move) -> Bool { keys.any(code => move_for(code) == move) }

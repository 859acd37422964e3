// How a waiter moves on skates. Speeds are in cells a second.
import math { pi, tau }
import ./field { Field, is_on_grid }
import ./hotel { rink }
import ./outline
import ./vector { Vector }

// Skating goes in fixed ticks, so that a time doesn't depend on the screen's frame rate.
pub const ticks_per_second = 50
const tick = 1.0 / F64(ticks_per_second)

pub const radius = 1.5

// At this speed a tick covers about half of the radius, so nobody can skip through a thin wall.
pub const top_speed = 42.0
const push = 46.0
const braking = 85.0

// Each of these is the share of some speed that's lost in a second, at first.
const ice_drag = 0.1
const puddle_drag = 1.7
const edge_grip = 9.0

// `aim` is the angle that the skater wants to travel at. Without one, they glide.
pub data Controls { aim: F64? = none, is_braking: Bool = false }

pub data Skater {
  position: Vector,
  heading: F64,
  velocity: Vector = Vector {},
  // These say what happened in the last tick, for the picture and the sound.
  is_pushing: Bool = false,
  is_wet: Bool = false,
  skid_speed: F64 = 0.0,
  impact_speed: F64 = 0.0,
}

pub fn Skater.speed(self) -> F64 { @velocity.length() }

// The numbers are written out, so that a slip in the radius or the rink's shape can't move them.
// The curb runs from 6 to 166 across, and from 6 to 110 down.
spec fn has_room_at(obstacles: Field, position: Vector) -> Bool {
  is_on_grid(position)
    and rink.depth_at(position.x, position.y) >= 1.5
    and 7.49 <= position.x <= 164.51
    and 7.49 <= position.y <= 108.51
    and outline.nearest(obstacles, position, 1.5) is none
}

// Moves on by one tick.
pub fn Skater.skate(edit self, controls: Controls, obstacles: Field, puddles: Field) {
  // A skater never moves to a place where they overlap the curb or an obstacle's outline.
  claim identical(@position, old @position) or has_room_at(obstacles, @position)

  @steer(controls)
  if controls.is_braking { @brake() } else { @carve() }
  @is_wet = puddles.covers(@position)
  @velocity = @velocity * (1.0 - tick * (if @is_wet { puddle_drag } else { ice_drag }))
  @travel(obstacles)
}

// The shorter way to turn from one angle to another.
pub fn turn_between(from: F64, to: F64) -> F64 { (to - from + pi).floor_mod(tau) - pi }

// A faster skater turns more slowly, unless they throw their skates sideways to brake.
fn Skater.steer(edit self, controls: Controls) {
  @is_pushing = false
  aim = controls.aim else return
  turn_rate = if controls.is_braking { 10.0 } else { 10.0 / (1.0 + @speed() / 14.0) }
  turn = turn_between(@heading, aim)
  @heading += turn.clamp(-turn_rate * tick, turn_rate * tick)
  @is_pushing = not controls.is_braking and turn.abs() < 1.0
}

fn Skater.brake(edit self) {
  @skid_speed = @speed()
  @velocity = @velocity.with_length(max(@speed() - braking * tick, 0.0))
}

// The blades swing the velocity round to the heading, and keep most of the speed as they do.
fn Skater.carve(edit self) {
  forward = Vector.at_angle(@heading)
  slip = @velocity - forward * max(@velocity.dot(forward), 0.0)
  gripped = @velocity - slip * (edge_grip * tick)
  @skid_speed = slip.length()
  @velocity = gripped.with_length(gripped.length() * 0.4 + @speed() * 0.6)
  if @is_pushing {
    @velocity = @velocity + forward * (push * tick * (1.0 - @speed() / top_speed))
  }
}

fn Skater.travel(edit self, obstacles: Field) {
  start = @position
  @position = start + @velocity * tick
  @impact_speed = 0.0
  for _ in 0..6 {
    wall = touching(obstacles, @position) else return
    @bounce_off(wall)
  }

  // Each wall pushes the skater into another, so this gap is too narrow for them.
  @position = start
  @velocity = Vector {}
}

fn Skater.bounce_off(edit self, wall: Vector) {
  away = (@position - wall).with_length(1.0)
  impact = max(-@velocity.dot(away), 0.0)
  @position = wall + away * (radius + 0.01)
  @velocity = (@velocity + away * (impact * 1.25)) * (1.0 - 0.8 * impact / top_speed)
  @impact_speed = max(@impact_speed, impact)
}

fn touching(obstacles: Field, position: Vector) -> Vector? {
  claim if result is none { has_room_at(obstacles, position) }

  proof rink_is_on_grid(position)
  if rink.depth_at(position.x, position.y) >= radius {
    return outline.nearest(obstacles, position, radius)
  }

  curbs = [
    Vector(rink.left(), position.y),
    Vector(rink.left() + rink.width, position.y),
    Vector(position.x, rink.top()),
    Vector(position.x, rink.top() + rink.height),
  ]

  curbs.min_by(curb => curb.distance_to(position))
}

proof fn rink_is_on_grid(point: Vector) {
  claim if rink.depth_at(point.x, point.y) >= radius { is_on_grid(point) }

  prove rink.center.x == 86.0
    and rink.center.y == 58.0
    and rink.width == 160.0
    and rink.height == 104.0
    and rink.rounding == 0.0
  prove if rink.depth_at(point.x, point.y) >= radius {
    (point.x - 86.0).abs() - 80.0 + 0.0 <= 0.0 and (point.y - 58.0).abs() - 52.0 + 0.0 <= 0.0
  }
}

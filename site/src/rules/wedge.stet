// Speed can carry a skater into a gap that's too tight to push out of. So one who's wedged steps
// back onto their own tracks, which never takes them anywhere new.
import math { pi }
import ./attempt { Snapshot }
import ./skater { Skater, radius, turn_between }
import ./vector { Vector }

// A skater who has pushed one way for this many ticks, and stayed within this many cells, is
// wedged.
const wedged_ticks = 20
const wedged_play = 0.25

// Headings that are less than this many radians apart count as one way. It's half of what a skater
// at rest turns in a tick, so a hand may wobble, but one who's still turning isn't wedged.
const heading_play = 0.1

// A skater ends a tick as their skates left them, unless they've pushed for 20 ticks and got
// nowhere. Then they may instead stand at a place nearby where they've already been. The numbers
// are written out, so that a slip in a constant can't move them.
pub spec fn is_skated_or_stepped_out(next: Skater, plain: Skater, history: [Snapshot]) -> Bool {
  identical(next, plain)
    or (identical(next, Skater { ..plain, position: next.position, velocity: Vector {} })
      and plain.position.distance_to(next.position) < 1.5
      and (any then in history { identical(then.skater.position, next.position) })
      and history.size >= 20
      and every then in history[history.size - 20..] {
        then.skater.is_pushing and then.skater.position.distance_to(plain.position) <= 0.25
      })
}

// Stands a wedged skater on the earliest of their own tracks that's just ahead, if any is.
pub fn step_out(edit skater: Skater, history: [Snapshot]) {
  if not is_wedged(skater, history) { return }
  then = history.first_where(it => is_just_ahead(skater, it.skater.position)) else return
  skater.position = then.skater.position
  skater.velocity = Vector {}
}

fn is_wedged(skater: Skater, history: [Snapshot]) -> Bool {
  skater.is_pushing
    and history.size >= wedged_ticks
    and history[history.size - wedged_ticks..].all(then => {
      then.skater.is_pushing
        and turn_between(then.skater.heading, skater.heading).abs() < heading_play
        and then.skater.position.distance_to(skater.position) <= wedged_play
    })
}

// Both ends of the step are a radius from any wall, so it's too short to cross one. The angle is
// wide enough that one of the keys' eight directions always faces the place.
fn is_just_ahead(skater: Skater, place: Vector) -> Bool {
  wedged_play < skater.position.distance_to(place) < radius
    and turn_between(skater.heading, (place - skater.position).angle()).abs() < pi / 6.0
}

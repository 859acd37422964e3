import math
import random
import ./field { Cell }
import ./head_waiter { Pilot }
import ./judging { judge }
import ./outline
import ./pathfinding { Survey }
import ./season { Season }
import ./thaw { Day }
import ./hotel

// The head waiter skates Mar 17 for some ticks. He serves room 103 on the 195th.
fn after_skating(ticks: Int) -> Attempt {
  var lap = Attempt(Season(11).morning(4))
  skate_on(edit lap, ticks)
  lap
}

fn skate_on(edit lap: Attempt, ticks: Int) {
  morning = Season(11).morning(4)
  pilot = Pilot(morning)
  for _ in 0..ticks {
    lap.advance(pilot.steer(lap, morning.round.obstacles), morning)
  }
}

test "each press goes back two seconds and costs one, until there's nothing left" {
  var lap = after_skating(210)
  for (clock, skated) in [(160, 110), (110, 10), (150, 0)] {
    expect lap.take_back() and lap.run.trail.size == clock
    expect lap.skater == after_skating(skated).skater
  }

  before = lap
  expect not lap.take_back() and lap == before and lap.penalty_seconds == 3
}

test "going back past an earlier penalty doesn't refund it" {
  var lap = after_skating(150)
  expect lap.take_back()
  skate_on(edit lap, 75)
  expect lap.take_back()
  early = after_skating(25)
  expect lap.skater == early.skater
  expect lap.run.trail == early.run.trail + List.filled(100, Mark.at(early.skater.position))
}

test "a delivery stays just if it was made by the moment that's returned to" {
  (ticks, served) = each((294, none), (295, some(195)))
  var lap = after_skating(ticks)
  expect lap.take_back() and lap.run.served_at[0] == served
  skate_on(edit lap, 9000)
  expect lap.run.served_at[0] == (served else 245) and lap.run.time() == 1283 + 50
}

test "nothing is taken back before a run or after it" {
  before = after_skating(each(0, 1283))
  var lap = copy before
  expect not lap.take_back() and lap == before
}

test "penalties alone can let breakfast go cold" {
  morning = Season(11).morning(4)
  var lap = Attempt(morning)
  for _ in 0..180 {
    lap.advance(Controls { aim: 0.0 }, morning)
    expect lap.take_back()
  }

  expect lap.run.trail.size == 9000 and lap.run.is_over() and lap.run.time() is none
}

// The model is the list of controls that haven't been taken back, skated afresh.
test "a run with take-backs is the skating that's left plus a second for each, and can be sent" (
  seed: hotel.Seed,
  day: Day,
  luck: u16,
) {
  set_time_limit(120s)
  morning = Season(seed).morning(day)
  pilot = Pilot(morning)
  var lap = Attempt(morning), rng = random.new(luck), kept = List<Controls>(), presses = 0
  while not lap.run.is_over() {
    if rng.below(400) == 0 {
      for _ in 0..=rng.below(2) {
        expect lap.take_back() == not kept.is_empty()
        if not kept.is_empty() { presses += 1 }
        kept.truncate(max(kept.size - 100, 0))
      }
    }

    if lap.run.is_over() { break }
    controls = pilot.steer(lap, morning.round.obstacles)
    lap.advance(controls, morning)
    kept.push(controls)
  }

  var plain = Attempt(morning)
  for controls in kept { plain.advance(controls, morning) }
  expect lap.skater == plain.skater and lap.penalty_seconds == presses
  expect lap.run.trail.size == kept.size + 50 * presses
  expect lap.run.time() == plain.run.time().map(ticks => ticks + 50 * presses)
  expect lap.run.deliveries().map(it => it.stop) == plain.run.deliveries().map(it => it.stop)
  if lap.run.time() is not none { expect judge(lap.run.trail, morning) == lap.run }
}

fn has_room(morning: Morning, place: Vector, room: F64) -> Bool {
  not morning.round.obstacles.covers(place)
    and outline.nearest(morning.round.obstacles, place, room) is none
    and hotel.rink.depth_at(place.x, place.y) >= room
}

// A gap that's about as wide as a skater. `along` points through it.
data Gap { middle: Vector, along: Vector }

fn tight_gaps(morning: Morning) -> List<Gap> {
  var gaps = List<Gap>()
  for index, depth in morning.round.obstacles.depths {
    if not (-2500 < depth < -500) { continue }
    place = Cell.at_index(index).center()
    wall = outline.nearest(morning.round.obstacles, place, 2.0) else continue
    across = (place - wall).with_length(1.0)
    gap = Gap { middle: wall + across * 1.5, along: Vector(-across.y, across.x) }
    is_tight =
      has_room(morning, gap.middle, 1.45) and not has_room(morning, wall + across * 1.7, 1.42)
    if is_tight and [-1.5, 1.5].all(on => has_room(morning, gap.middle + gap.along * on, 1.2)) {
      gaps.push(gap)
    }
  }

  gaps
}

// Holds an aim, and checks that every step could be sent and is too short to cross a wall.
fn hold(edit lap: Attempt, morning: Morning, aim: F64, ticks: Int) {
  for _ in 0..ticks {
    start = lap.skater.position
    lap.advance(Controls { aim }, morning)
    expect has_room(morning, lap.skater.position, 1.5)
    expect start.distance_to(lap.skater.position) <= 2.0
  }
}

// Whether holding the keys' eight directions in some order leads to a wide route from the kitchen.
// Each has three seconds to gain three cells, since a player would give up on one that didn't.
fn keys_lead_home(lap: Attempt, morning: Morning, home: Survey, turns: Int) -> Bool {
  for eighths in 0..8 {
    var onward = copy lap
    for _ in 0..15 {
      hold(edit onward, morning, F64(eighths) * math.pi / 4.0, 10)
      if home.route_to(Cell.nearest(onward.skater.position)) is not none { return true }
    }

    has_gained = onward.skater.position.distance_to(lap.skater.position) >= 3.0
    if turns > 1 and has_gained and keys_lead_home(onward, morning, home, turns - 1) { return true }
  }

  false
}

test "wherever a charge at a tight gap ends, the keys lead back to the kitchen" {
  set_time_limit(5m)
  seed = each(1..=60)
  season = Season(seed)
  var rng = random.new(seed)
  for morning in List.filled_by(8, day => season.morning(day)) {
    home = morning.terrain.survey(morning.round.kitchen)
    for gap in tight_gaps(morning) {
      for _ in 0..100 {
        run_up = gap.along * (if rng.chance(0.5) { 5.0 } else { -5.0 })
        start = Cell.nearest(gap.middle + run_up + Vector.at_angle(rng.float() * 7.0) * 2.0)
        if home.route_to(start) is none { continue }
        heading = (gap.middle - start.center()).angle() + rng.float() * 0.4 - 0.2
        velocity = Vector.at_angle(heading) * (rng.float() * 38.0)
        var lap = Attempt {
          skater: Skater { position: start.center(), heading, velocity },
          run: Run(morning.shift, start, morning.round.spots()),
          penalty_seconds: 0,
          history: [],
        }

        hold(edit lap, morning, heading, 5 + rng.below(30))
        while lap.skater.speed() > 0.0 { lap.advance(Controls { is_braking: true }, morning) }
        expect keys_lead_home(lap, morning, home, 3)
      }
    }
  }
}

// The clock in ticks, and the skater's place to two decimals.
fn moment(lap: Attempt) -> Text {
  "{lap.run.trail.size}: {lap.skater.position.x.to_fixed(2)}, {lap.skater.position.y.to_fixed(2)}"
}

// Holds Down for two seconds, and returns the moments at which that wasn't left to the skates.
fn back_out(edit lap: Attempt, morning: Morning) -> List<Text> {
  controls = Controls { aim: math.pi / 2.0 }
  var steps = List<Text>()
  for _ in 0..100 {
    var plain = copy lap.skater
    plain.skate(controls, morning.round.obstacles, morning.puddles)
    lap.advance(controls, morning)
    if lap.skater == plain { continue }
    expect lap.skater.speed() == 0.0
    steps.push(moment(lap))
  }

  steps
}

test "one step frees a skater who's wedged by a stove, and does so again after a take-back" {
  morning = Season(542).morning(3)
  var lap = Attempt(morning)
  hold(edit lap, morning, math.pi / 4.0, 35)
  hold(edit lap, morning, -math.pi / 2.0, 55)
  expect moment(lap) == "90: 27.53, 58.74"
  expect back_out(edit lap, morning) == ["126: 27.52, 60.21"] and moment(lap) == "190: 25.12, 68.59"

  expect lap.take_back() and moment(lap) == "140: 27.53, 58.74"
  expect back_out(edit lap, morning) == ["176: 27.52, 60.21"] and moment(lap) == "240: 25.12, 68.59"
}

import ./head_waiter
import ./sample_runs { dawdling_run, every_other, reckless_run, run_taking }
import ./season { Season }
import ./shape
import ./thaw { Day }

fn his_trail(day: Day) -> List<Mark> { head_waiter.skate_round(Season(11).morning(day)).trail }

test "a trail is judged on the morning that it's given for" {
  season = Season(11)
  expect judge(his_trail(0), season.morning(1))?.time() == 1750

  // The first misses room 201, and the second cuts through ice that hasn't melted yet.
  expect judge(his_trail(2), season.morning(3)) is none
  expect replay(his_trail(1), season.morning(0)).time() is not none
  expect judge(his_trail(1), season.morning(0)) is none
}

test "a trail that's hurried, jumps, stops short or goes on after its finish is refused" {
  (morning, trail) = (Season(11).morning(4), his_trail(4))
  expect judge(trail, morning)?.time() == 1283
  hurried = replay(every_other(trail), morning)
  expect hurried.time() is not none
  last = trail.size - 1
  for forged in [
    hurried.trail,
    run_taking(1283, morning).trail,
    trail[..last] + [],
    trail + [trail[last]],
    [],
  ] {
    expect judge(forged, morning) is none
  }
}

test "a trail may take three minutes, and no longer" {
  morning = Season(11).morning(0)
  trail = dawdling_run(9000, morning).trail
  expect judge(trail, morning)?.time() == 9000
  expect judge([trail[0]] + trail, morning) is none
}

// The waiter shuffles east and west by these numbers of marks, from the middle of the kitchen. Then
// he goes back there, rests for a second, and skates the round.
fn passes_after_shuffling(steps: [Int]) -> Bool {
  morning = Season(11).morning(0)
  home = Mark.at(morning.round.kitchen.center())
  var trail = List<Mark>(), here = home
  for marks in steps {
    here.x = i16(if here.x > home.x { here.x - marks } else { here.x + marks })
    trail.push(here)
  }

  judge(trail + List.filled(50, here) + List.filled(50, home) + his_trail(0), morning) is not none
}

test "a tick may cover 2 cells and no more, even the first" {
  resting = List.filled(each(0, 7), 0)
  expect passes_after_shuffling(resting + [64, 1]) and not passes_after_shuffling(resting + [65, 2])
}

test "any 50 ticks may cover 42 cells and no more, though they get nowhere" {
  steps = List.filled(each(0, 1, 33), 0) + List.filled(48, 27) + [24]
  expect passes_after_shuffling(steps + [24]) and not passes_after_shuffling(steps + [25])
  expect passes_after_shuffling(steps + [24, 27]) and not passes_after_shuffling(steps + [24, 28])
}

test "a place has to be 1.4 cells clear of a wall and of the curb, on the right side" {
  var wall = Field.empty()
  wall.add(shape.box(50.0, 0.0, 70.0, 116.0))
  for x in [7.41, 48.59, 71.41, 164.59] { expect is_clear(wall, Vector(x, 50.0)) }
  for x in [-900.0, 2.0, 7.39, 48.61, 60.0, 71.39, 164.61, 900.0] {
    expect not is_clear(wall, Vector(x, 50.0))
  }
}

test "no bed or stove is clear" {
  season = Season(11)
  (hotel, obstacles) = (season.building, season.morning(7).round.obstacles)
  for place in hotel.rooms.map(room => room.bed.center) + hotel.stoves.map(stove => stove.center) {
    expect not is_clear(obstacles, place) and not is_clear(obstacles, place + Vector(2.5, 0.0))
  }
}

test "a run that's really skated passes, however it scrapes and crashes" (
  seed: hotel.Seed,
  day: Day,
  luck: u16,
) {
  set_time_limit(120s)
  morning = Season(seed).morning(day)
  run = reckless_run(morning, luck)
  if run.time() is not none { expect judge(run.trail, morning) == run }
}

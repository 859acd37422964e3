import random
import ./head_waiter { Pilot }
import ./judging { judge }
import ./season { Season }
import ./thaw { Day }
import ./hotel

// The head waiter skates Mar 17 for some ticks. He serves room 103 on the 195th.
fn after_skating(ticks: Int) -> Attempt {
  var lap = Attempt(Season(11).morning(4))
  skate_on(edit lap, ticks)
  lap
}

fn skate_on(edit lap: Attempt, ticks: Int) {
  morning = Season(11).morning(4)
  pilot = Pilot(morning)
  for _ in 0..ticks {
    lap.advance(pilot.steer(lap, morning.round.obstacles), morning)
  }
}

test "each press goes back two seconds and costs one, until there's nothing left" {
  var lap = after_skating(210)
  for (clock, skated) in [(160, 110), (110, 10), (150, 0)] {
    expect lap.take_back() and lap.run.trail.size == clock
    expect lap.skater == after_skating(skated).skater
  }

  before = lap
  expect not lap.take_back() and lap == before and lap.penalty_seconds == 3
}

test "going back past an earlier penalty doesn't refund it" {
  var lap = after_skating(150)
  expect lap.take_back()
  skate_on(edit lap, 75)
  expect lap.take_back()
  early = after_skating(25)
  expect lap.skater == early.skater
  expect lap.run.trail == early.run.trail + List.filled(100, Mark.at(early.skater.position))
}

test "a delivery stays just if it was made by the moment that's returned to" {
  (ticks, served) = each((294, none), (295, some(195)))
  var lap = after_skating(ticks)
  expect lap.take_back() and lap.run.served_at[0] == served
  skate_on(edit lap, 9000)
  expect lap.run.served_at[0] == (served else 245) and lap.run.time() == 1283 + 50
}

test "nothing is taken back before a run or after it" {
  before = after_skating(each(0, 1283))
  var lap = copy before
  expect not lap.take_back() and lap == before
}

test "penalties alone can let breakfast go cold" {
  morning = Season(11).morning(4)
  var lap = Attempt(morning)
  for _ in 0..180 {
    lap.advance(Controls { aim: 0.0 }, morning)
    expect lap.take_back()
  }

  expect lap.run.trail.size == 9000 and lap.run.is_over() and lap.run.time() is none
}

// The model is the list of controls that haven't been taken back, skated afresh.
test "a run with take-backs is the skating that's left plus a second for each, and can be sent" (
  seed: hotel.Seed,
  day: Day,
  luck: u16,
) {
  set_time_limit(120s)
  morning = Season(seed).morning(day)
  pilot = Pilot(morning)
  var lap = Attempt(morning), rng = random.new(luck), kept = List<Controls>(), presses = 0
  while not lap.run.is_over() {
    if rng.below(400) == 0 {
      for _ in 0..=rng.below(2) {
        expect lap.take_back() == not kept.is_empty()
        if not kept.is_empty() { presses += 1 }
        kept.truncate(max(kept.size - 100, 0))
      }
    }

    if lap.run.is_over() { break }
    controls = pilot.steer(lap, morning.round.obstacles)
    lap.advance(controls, morning)
    kept.push(controls)
  }

  var plain = Attempt(morning)
  for controls in kept { plain.advance(controls, morning) }
  expect lap.skater == plain.skater and lap.penalty_seconds == presses
  expect lap.run.trail.size == kept.size + 50 * presses
  expect lap.run.time() == plain.run.time().map(ticks => ticks + 50 * presses)
  expect lap.run.deliveries().map(it => it.stop) == plain.run.deliveries().map(it => it.stop)
  if lap.run.time() is not none { expect judge(lap.run.trail, morning) == lap.run }
}

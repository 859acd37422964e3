import ./head_waiter
import ./sample_runs { reckless_run }
import ./season { Season }

const home = Mark { x: 100, y: 200 }

// Friends have links like this one, so a change to how they're written has to be deliberate. The
// misses are 1 and 0, then 2 and -1, and then 0 and 0. So the digits are 1 0 3 0, and 2 0 0 3.
test "a trail is written as it always has been" {
  trail = [Mark { x: 101, y: 200 }, Mark { x: 104, y: 199 }, Mark { x: 107, y: 198 }]
  expect write(home, trail) == "TIM" and read(home, "TIM") == trail
}

test "the wildest trail reads back" {
  trail = [Mark { x: 32767, y: -32768 }, Mark { x: -32768, y: 32767 }, Mark { x: 32767, y: 0 }]
  expect read(home, write(home, trail)) == trail and read(home, write(home, [])) == []
}

test "text that isn't base64, has half a mark or runs off the edge can't be read" {
  runaway = "V".repeat(2000)
  for text in ["T!M", "Pw", runaway] { expect read(home, text) is none }
}

// That leaves 400 of a link's 2,000 characters for the site's address and the name.
test "40 seconds of skating take at most 1,600 characters, even with crashes" {
  set_time_limit(120s)
  season = Season(each(1..=12))
  for day in [0, 7] {
    morning = season.morning(day)
    start = Mark.at(morning.round.kitchen.center())
    for run in [head_waiter.skate_round(morning), reckless_run(morning, day)] {
      expect write(start, run.trail).size * 2000 <= 1600 * run.trail.size
    }
  }
}

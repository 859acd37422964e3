import ./rules/sample_runs { run_taking }
import ./rules/season { Season }
import ./rules/thaw { morning_count }

test "Room 201 joins on Mar 16, and by Mar 17 the ghost serves it too" {
  season = Season(11)
  runs =
    [(2, 1457), (3, 1314), (4, 1364)].map(((day, ticks)) => run_taking(ticks, season.morning(day)))
  expect standing(runs[1], runs[0]) == "2.86 s ahead of the ghost, who had one room fewer"
  expect standing(runs[2], runs[1]) == "1.00 s behind the ghost"
}

test "the shorter round is named only at the finish, on the morning that a guest thaws out" {
  set_time_limit(120s)
  season = Season(each(1..=12))
  for day in 1..morning_count {
    (yesterday, today) = (season.morning(day - 1), season.morning(day))
    has_thawed_out = today.round.frozen_in != yesterday.round.frozen_in
    ghost = run_taking(20, yesterday)
    for ticks in [19, 20, 21] {
      var run = Run(today.shift, today.round.kitchen, today.round.spots())
      for mark in run_taking(ticks, today).trail {
        expect standing(run, ghost) is not some(words) or words.ends_with(" the ghost")
        run.advance(mark)
      }

      ending = if has_thawed_out { " the ghost, who had one room fewer" } else { " the ghost" }
      expect standing(run, ghost) is some(words) and words.ends_with(ending)
    }
  }
}

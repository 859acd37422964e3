import ./sample_runs { run_taking }
import ./season { Season }

test "the fastest run is kept, exactly as it was skated" {
  morning = Season(3).morning(0)
  var book = Logbook {}
  for ticks in [30, 20, 25] { book.offer(3, morning, run_taking(ticks, morning)) }
  expect json.decode<Logbook>(json.encode(book)).best(3, morning) == run_taking(20, morning)
  expect book.best(4, morning) is none
}

test "a saved trail that's damaged or skips a room is no record, and can be replaced" {
  morning = Season(3).morning(0)
  trail = run_taking(6, morning).trail
  var book = Logbook {}
  book.trails["3/0"] = each("", "not a trail", "AAAA", pack(trail[1..]), pack(trail[..5]))
  expect book.best(3, morning) is none
  book.offer(3, morning, run_taking(50, morning))
  expect book.best(3, morning)?.time() == 50
}

test "the records stop at the first morning without one" {
  season = Season(3)
  mornings = [season.morning(0), season.morning(1), season.morning(2)]
  var book = Logbook {}
  for day in [0, 2] { book.offer(3, mornings[day], run_taking(20, mornings[day])) }
  expect book.records(3, mornings).size == 1
}

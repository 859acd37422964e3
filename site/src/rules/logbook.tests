import ./sample_runs { book_after, run_taking }
import ./season { Season }

test "the fastest run is kept, exactly as it was skated" {
  morning = Season(3).morning(0)
  var book = Logbook {}
  for ticks in [30, 20, 25] { book.offer(morning, run_taking(ticks, morning)) }
  expect json.decode<Logbook>(json.encode(book)).best(morning) == run_taking(20, morning)
  expect book.best(Season(4).morning(0)) is none
}

test "a saved trail that's damaged or skips a room is no record, and can be replaced" {
  morning = Season(3).morning(0)
  trail = run_taking(6, morning).trail
  var book = Logbook {}
  book.trails["3/0"] = each("", "not a trail", "AAAA", pack(trail[1..]), pack(trail[..5]))
  expect book.best(morning) is none
  book.offer(morning, run_taking(50, morning))
  expect book.best(morning)?.time() == 50
}

test "the records stop at the first morning without one" {
  season = Season(3)
  mornings = [season.morning(0), season.morning(1), season.morning(2)]
  var book = Logbook {}
  for day in [0, 2] { book.offer(mornings[day], run_taking(20, mornings[day])) }
  expect book.records(mornings).size == 1
}

test "a run of some other round leaves a record alone" {
  (season, other_hotel) = (Season(11), Season(12))
  morning = season.morning(0)
  var book = Logbook {}
  book.offer(morning, run_taking(1750, morning))

  var no_rooms = Run(morning.shift, morning.round.kitchen, [])
  no_rooms.advance(Mark.at(morning.round.kitchen.center()))
  same_rooms = run_taking(20, season.morning(1))
  expect same_rooms.spots == morning.round.spots()
  for stray in [no_rooms, same_rooms, run_taking(20, other_hotel.morning(0))] {
    expect stray.time() is not none
    book.offer(morning, stray)
    expect book.best(morning)?.time() == 1750
  }
}

// Players have logbooks like this one, so a change to how they're written has to be deliberate.
test "a logbook is read and written as it always has been" {
  morning = Season(11).morning(0)
  saved = `{"trails":{"11/0":"DoAHQAkgAkATIAJABwAHQAWgDEAPwAxADoAHQA=="}}`
  var book = Logbook {}
  book.offer(morning, run_taking(7, morning))
  expect json.encode(book) == saved
  expect json.decode<Logbook>(saved).best(morning) == run_taking(7, morning)
}

test "the fastest run of several logbooks is taken, and only slower ones are beaten" {
  season = Season(3)
  morning = season.morning(0)
  var damaged = Logbook {}, book = Logbook {}
  damaged.trails["3/0"] = "AAAAAA=="
  others = [damaged] + [30, 20, 25, 20].map(ticks => book_after([ticks], season))
  book.take_best(morning, others)
  expect book == book_after([20], season)
  expect others.map(it => it.is_beaten(morning, others)) == [false, true, false, true, false]
}

test "a run isn't dropped for a copy of the one that it replaced" {
  season = Season(3)
  var book = book_after([20], season)
  book.drop_copied(book_after([30], season))
  expect book == book_after([20], season)
  book.drop_copied(book_after([20], season))
  expect book == Logbook {}
}

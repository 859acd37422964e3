import ./liveliness { is_lively }

test "the choices are the 6,001 lively hotels, less the one on show" {
  expect choices(8).size == 6001 and choices(11).size == 6000
  expect choices(11).filter(seed => seed <= 12) == [1, 3, 4, 6, 7, 10, 12]
}

// slow/every_hotel.stet tries them all.
test "the chart agrees with the head waiter, from the first hotel to the last" {
  set_time_limit(5m)
  seed = max(101 * each(0..100), 1)
  expect is_charted_as_lively(seed) == is_lively(seed)
}

test "a guest who joins, or a round that's skated backward, is no change of order" {
  expect not is_reordered([1, 2, 3], [1, 4, 2, 3]) and not is_reordered([1, 2, 3], [3, 2, 4, 1])
  expect is_reordered([1, 2, 3], [2, 3, 1]) and is_reordered([1, 2, 3], [1, 3, 4, 2])
}

test "it takes two nights of change to be lively" {
  set_time_limit(120s)
  expect reordered_mornings(Season(3)) == [3, 5]
  for seed in [2, 5, 9] { expect reordered_mornings(Season(seed)).size == 1 }
  expect reordered_mornings(Season(8)).is_empty()
}

test "eight of the first twelve hotels are lively" {
  set_time_limit(120s)
  seed = each(1..=12)
  expect is_lively(seed) == [1, 3, 4, 6, 7, 10, 11, 12].has(seed)
}

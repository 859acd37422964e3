import ./sample_runs { run_through }

test "stars are for matching the head waiter, or coming within a quarter of his time" {
  his = run_through(List.filled(997, 20.0) + [30.0, 50.0, 10.0])
  expect [999, 1000, 1001, 1250, 1251].map(ticks => stars(ticks, his)) == [3, 3, 2, 2, 1]
}

test "a head waiter who never finished isn't matched by just any time" {
  expect stars(8000, run_through(List.filled(9000, 20.0))) == 1
}

test "runs in different orders are compared delivery for delivery" {
  rival = run_through([30.0, 40.0, 40.0, 50.0, 40.0, 20.0, 10.0])
  expect ticks_behind(run_through([20.0]), rival) is none
  expect ticks_behind(run_through([20.0, 50.0]), rival) == 1
  expect ticks_behind(run_through([20.0, 50.0, 30.0]), rival) == -1
  expect ticks_behind(run_through([20.0, 50.0, 30.0, 10.0]), rival) == -3
}

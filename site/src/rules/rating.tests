import ./sample_runs { run_through }

expect [999, 1000, 1001, 1250, 1251].map(ticks => stars(ticks, 1000)) == [3, 3, 2, 2, 1]

test "runs in different orders are compared delivery for delivery" {
  rival = run_through([30.0, 40.0, 40.0, 50.0, 40.0, 20.0, 10.0])
  expect ticks_behind(run_through([20.0]), rival) is none
  expect ticks_behind(run_through([20.0, 50.0]), rival) == 1
  expect ticks_behind(run_through([20.0, 50.0, 30.0]), rival) == -1
  expect ticks_behind(run_through([20.0, 50.0, 30.0, 10.0]), rival) == -3
}

import math { pi }
import ./sample_runs { run_through }

test "a time needs every delivery, and then the kitchen" {
  expect run_through([]).time() is none
  expect run_through([30.0, 30.0, 10.0]).time() is none
  expect run_through([30.0, 10.0, 50.0]).time() is none
  expect run_through([30.0, 10.0, 50.0, 10.0]).time() == 4
}

test "a delivery is made from five cells away, and no further" {
  expect run_through([24.9, 45.0]).served_at == [none, some(2)]
}

test "deliveries are listed in the order of the first visits" {
  made = run_through([50.0, 40.0, 30.0, 50.0]).deliveries()
  expect made == [Delivery { stop: 1, ticks: 1 }, Delivery { stop: 0, ticks: 3 }]
}

test "the clock stops in the kitchen" { expect run_through([30.0, 50.0, 10.0, 20.0]).time() == 3 }

test "a run can finish on the last tick of three minutes, but not after it" {
  expect run_through(List.filled(8997, 20.0) + [30.0, 50.0, 10.0]).time() == 9000
  late = run_through(List.filled(8998, 20.0) + [30.0, 50.0, 10.0])
  expect late.is_over() and late.time() is none
}

test "a replay starts in the kitchen, moves between ticks, and rests at its end" {
  run = run_through([20.0, 40.0])
  expect [-3.5, 0.5, 1.25, 99.5].map(ticks => run.position_at(ticks).x) == [10.0, 15.0, 25.0, 40.0]
}

test "a replay that stands still faces the way that it came, until it sets off again" {
  run = run_through([20.0, 19.0] + List.filled(50, 18.0) + [19.0, 20.0])
  expect [5.0, 25.5, 47.0, 48.0].map(ticks => run.heading_at(ticks)) == [pi, pi, pi, 0.0]
}

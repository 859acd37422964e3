import ./clearance { has_elbow_room }
import ./field { Cell }
import ./thaw { last_day }

// A slow, plain search for every cell that a wide route reaches.
fn flood(round: Round) -> Set<Cell> {
  var reached = Set.of([round.kitchen]), waiting: List<Cell> = [round.kitchen]
  while waiting.pop() is some(cell) {
    for i in 0..9 {
      next = Cell { x: cell.x + i % 3 - 1, y: cell.y + i / 3 - 1 }
      if reached.has(next) or not has_elbow_room(round.obstacles, next) { continue }
      reached.add(next)
      waiting.push(next)
    }
  }

  reached
}

fn fingerprint(season: Season) -> Int {
  var hash = 0
  for stage in season.stages {
    for depth in stage.ice.depths + stage.puddles.depths {
      hash = (hash * 31 + depth).floor_mod(1_000_000_007)
    }
  }

  hash
}

test "the round has just the guests that a plain search reaches" {
  set_time_limit(120s)
  season = Season(each(1, 77, 9999))
  for day in 0..morning_count {
    today = season.morning(day).round
    reached = flood(today)
    guests = season.building.guests
    expect today.stops.map(it => it.guest) == guests.filter(it => reached.has(it.room.spot()))
    expect today.frozen_in == guests.filter(it => not reached.has(it.room.spot()))
  }
}

test "one guest starts frozen in, and is freed before the hotel closes" {
  set_time_limit(120s)
  season = Season(each(1..12))
  expect season.morning(0).round.frozen_in.size == 1
  expect season.morning(last_day).round.frozen_in.is_empty()
}

test "a seed melts the same way twice, and another seed melts differently" {
  expect fingerprint(Season(77)) == fingerprint(Season(77))
  expect fingerprint(Season(78)) != fingerprint(Season(77))
}

test "the moments between mornings meet each morning, and gain no ice either" {
  season = Season(77)
  for day in 0..morning_count { expect season.stage_at(F64(day)) == season.stages[day] }
  for step in 0..21 {
    (earlier, later) = (season.stage_at(F64(step) / 3.0), season.stage_at(F64(step + 1) / 3.0))
    expect later.ice != earlier.ice and later.ice.union(earlier.ice) == earlier.ice
  }
}

// Saved runs and shared links rely on this, so a change to the melting has to be deliberate.
test "a seed melts as it always has" { expect fingerprint(Season(77)) == 209963690 }

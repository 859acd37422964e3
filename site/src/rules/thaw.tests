import ./blueprint { design }

test "every night takes some ice, but most of a hotel lasts until the middle of the season" {
  areas = thaw(design(each(1, 77, 9999))).map(stage => stage.ice.area())
  for day in 1..morning_count { expect areas[day] < areas[day - 1] }
  expect areas[3] * 2 > areas[0]
  expect areas[0] / 5 < areas[last_day] < areas[0] * 3 / 5
}

test "the floor starts dry, and then has puddles without flooding" {
  areas = thaw(design(each(1, 77, 9999))).map(stage => stage.puddles.area())
  expect areas[0] == 0
  for day in 2..morning_count { expect 0 < areas[day] < cell_count / 4 }
}

test "ice melts faster beside a stove" {
  building = design(5)
  by_stove = Cell.nearest(building.stoves[0].center).index()
  unheated = Hotel { ..building, stoves: [] }
  expect warmth_in(building).losses[by_stove] > warmth_in(unheated).losses[by_stove] + 100
  expect thaw(building)[3].ice.area() < thaw(unheated)[3].ice.area()
}

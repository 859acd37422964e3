test "a hotel has sixteen rooms, and six guests who each have their own" (seed: Seed) {
  made = design(seed)
  expect Set.of(made.rooms.map(room => room.number)).size == 16
  expect Set.of(made.guests.map(guest => guest.room.number)).size == 6
  expect made.guests.all(guest => guest.room != made.kitchen and made.rooms.has(guest.room))
  expect made.guests.count(guest => guest.room.door.width == frozen_door_width) == 1
}

test "no bed or stove stands where a delivery is made" (seed: Seed) {
  made = design(seed)
  for room in made.rooms {
    spot = room.spot().center()
    expect room.bed.depth_at(spot.x, spot.y) < -3.0
    expect made.stoves.all(stove => stove.center.distance_to(spot) > 3.0 + hotel.stove_radius)
  }
}

test "two seeds make different hotels" { expect design(1).rooms != design(2).rooms }

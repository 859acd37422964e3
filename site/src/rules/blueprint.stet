// Draws up a hotel from its seed. Each has three rows of rooms with two long corridors between
// them. Those are joined by a round hall in the middle, and by a passage in each wing.
import random { Rng }
import ./hotel { Dish, Guest, Heat, Hotel, Room, Seed }
import ./shape { Shape }
import ./vector { Vector }

const wall = 4.0
const west = 9.0
const east = 163.0
const corridor_width = 12.0
const north_corridor = shape.box(west, 31.0, east, 43.0)
const south_corridor = shape.box(west, 73.0, east, 85.0)
const hall = shape.circle(Vector(86.0, 58.0), 17.0)
const door_width = 8.5
const frozen_door_width = 1.2

// The way that a room's door faces.
table Facing | sign: F64 {
  north      | -1.0
  south      | 1.0
}

// The middle row of a wing.
data Wing { passage: Shape, rooms: List<Room> }

pub fn design(seed: Seed) -> Hotel {
  claim result.seed == seed

  var rng = random.new(seed)
  north = outer_row(edit rng, 101, 9.0, :south)
  south = outer_row(edit rng, 301, 89.0, :north)
  wings = [middle_row(edit rng, 201, west), middle_row(edit rng, 203, 107.0)]
  var middle = wings[0].rooms + wings[1].rooms
  rng.shuffle(edit middle)

  var taken =
    [middle[1], middle[2]] + one_in_each_wing(edit rng, north) + one_in_each_wing(edit rng, south)
  rng.shuffle(edit taken)

  // One guest is frozen in, until their stove has widened the crack that's left of their door.
  taken[0].door.width = frozen_door_width
  rescue = Heat { center: stove_by_door(taken[0]), reach: 15.0, power: between(edit rng, 0.9, 1.3) }
  others = (north + middle + south).filter(room => room.number != taken[0].number)
  rooms = others + [taken[0]]
  plugs = wings.filter_map(wing => plug(edit rng, wing, rooms))

  Hotel {
    seed,
    hall,
    corridors: [north_corridor, south_corridor, wings[0].passage, wings[1].passage],
    barriers: plugs + [shape.circle(hall.center, 5.0)],
    rooms,
    kitchen: middle[0],
    guests: check_in(taken),
    stoves: light_stoves(edit rng, middle[0], taken[1..]) + [rescue],
    sunbeams: let_sun_in(edit rng, plugs, middle),
  }
}

fn between(edit rng: Rng, low: F64, high: F64) -> F64 { low + (high - low) * rng.float() }

fn outer_row(edit rng: Rng, first_number: Int, top: F64, facing: Facing) -> List<Room> {
  pitch = (east - west + wall) / 6.0
  var rooms = List<Room>(), left = west
  for i in 0..6 {
    shift = if i == 5 { 0.0 } else { between(edit rng, -2.0, 2.0) }
    right = (west + pitch * F64(i + 1) - wall + shift).round()
    rooms.push(furnish(edit rng, first_number + i, shape.box(left, top, right, top + 18.0), facing))
    left = right + wall
  }

  rooms
}

fn middle_row(edit rng: Rng, first_number: Int, start: F64) -> Wing {
  // The passage is never next to the hall, which does the same job.
  rooms_before = rng.below(2) + (if start == west { 0 } else { 1 })
  pitch = 18.0 + wall
  var rooms = List<Room>()
  for i in 0..2 {
    left = start + pitch * F64(i) + (if i < rooms_before { 0.0 } else { corridor_width + wall })
    facing: Facing = if rng.chance(0.5) { :north } else { :south }
    rooms.push(
      furnish(edit rng, first_number + i, shape.box(left, 47.0, left + 18.0, 69.0), facing)
    )
  }

  left = start + pitch * F64(rooms_before)
  passage = shape.box(left, north_corridor.center.y, left + corridor_width, south_corridor.center.y)
  Wing { passage, rooms }
}

// The bed is on the same side as the door and the hearth is opposite, which leaves the middle
// clear.
fn furnish(edit rng: Rng, number: Int, floor: Shape, facing: Facing) -> Room {
  side = if rng.chance(0.5) { 1.0 } else { -1.0 }
  (across, forward) = (floor.width / 2.0, floor.height / 2.0)
  door = floor.center + Vector(side * (across - 6.5), facing.sign * (forward + wall / 2.0))
  bed = floor.center + Vector(side * (across - 2.8), -facing.sign * (forward - 4.1))
  Room {
    number,
    floor,
    door: Shape { center: door, width: door_width, height: wall * 3.0 },
    bed: Shape { center: bed, width: 4.4, height: 7.0, rounding: 0.8 },
    hearth: floor.center + Vector(-side * (across - 2.6), between(edit rng, -4.0, 4.0)),
  }
}

fn one_in_each_wing(edit rng: Rng, row: [Room]) -> List<Room> {
  [row[rng.below(3)], row[3 + rng.below(3)]]
}

fn check_in(rooms: [Room]) -> List<Guest> {
  guests = List.filled_by(rooms.size, i => Guest { room: rooms[i], dish: Dish.all[i] })
  guests.sorted_by(guest => guest.room.number)
}

fn stove_by_door(room: Room) -> Vector {
  inward = room.floor.center - room.door.center
  room.door.center + Vector(inward.x.sign() * 8.0, inward.y.sign() * 4.4)
}

// A wall across one of a wing's corridors, clear of every door. The other corridor stays open, so
// this lengthens the way to some rooms without cutting any off.
fn plug(edit rng: Rng, wing: Wing, rooms: [Room]) -> Shape? {
  inward = (hall.center.x - wing.passage.center.x).sign()
  first = wing.passage.center.x + inward * 9.0
  last = hall.center.x - inward * 12.0
  for _ in 0..30 {
    corridor = if rng.chance(0.5) { north_corridor } else { south_corridor }
    center = Vector(between(edit rng, first, last).round(), corridor.center.y)
    if rooms.all(room => room.door.center.distance_to(center) > 11.0) {
      return Shape { center, width: wall, height: corridor_width + wall }
    }
  }

  none
}

// The stoves differ in strength, so that the walls behind them give way on different nights.
fn light_stoves(edit rng: Rng, kitchen: Room, bedrooms: [Room]) -> List<Heat> {
  var powers = [0.4, 0.5, 0.6, 0.75, 0.95, 1.3]
  rng.shuffle(edit powers)
  rooms = [kitchen] + bedrooms
  List.filled_by(rooms.size, i => Heat { center: rooms[i].hearth, reach: 17.0, power: powers[i] })
}

// Sun falls on the walls that are most in the way: the plugs, and the backs of the middle rooms.
fn let_sun_in(edit rng: Rng, plugs: [Shape], middle: [Room]) -> List<Heat> {
  var targets = plugs.map(it => it.center) + middle.map(back_wall)

  // The strongest beam goes to a plug, so that the very first night opens a corridor.
  rng.shuffle(edit targets[..plugs.size])
  rng.shuffle(edit targets[1..])
  powers = [3.6, 1.6, 0.85, 0.55, 0.38, 0.27]
  List.filled_by(targets.size, i => Heat { center: targets[i], reach: 12.0, power: powers[i] })
}

fn back_wall(room: Room) -> Vector { room.floor.center * 2.0 - room.door.center }

// A hotel as it stands on the first morning. blueprint.stet draws one up from a seed.
import ./field { Cell, Field }
import ./shape { Shape }
import ./vector { Vector }

pub type Seed = Int where 1 <= it <= 9999, "Choose a number from 1 to 9999."

// The block of ice that the hotel is cut from.
pub const block = Shape { ..shape.box(3.0, 3.0, 169.0, 113.0), rounding: 6.0 }

// The frozen floor. Its curb lies inside the outer wall, and keeps a skater in once that has gone.
pub const rink_west = 6
pub const rink_north = 6
pub const rink_east = 166
pub const rink_south = 110
pub const rink = shape.box(F64(rink_west), F64(rink_north), F64(rink_east), F64(rink_south))

pub table Dish | label: Str {
  pancakes     | "Pancakes"
  cocoa        | "Hot cocoa"
  eggs         | "Poached eggs"
  buns         | "Cinnamon buns"
  porridge     | "Porridge"
  waffles      | "Waffles"
}

pub data Room { number: Int, floor: Shape, door: Shape, bed: Shape, hearth: Vector }

// The middle of the room, where a delivery is made.
pub fn Room.spot(self) -> Cell {
  spec middle = @floor.center
  claim if 0.0 <= middle.x <= F64(field.columns - 1) { (F64(result.x) - middle.x).abs() <= 0.51 }
  claim if 0.0 <= middle.y <= F64(field.rows - 1) { (F64(result.y) - middle.y).abs() <= 0.51 }

  Cell.nearest(@floor.center)
}

pub data Guest { room: Room, dish: Dish }

// A source of heat. Its power is the cells of ice that it melts in a night, at its center.
pub data Heat { center: Vector, reach: F64, power: F64 }

pub data Hotel {
  seed: Seed,
  hall: Shape,
  corridors: List<Shape>,
  // Ice that stands in the hall and the corridors.
  barriers: List<Shape>,
  // This includes the kitchen, whose bed is its counter.
  rooms: List<Room>,
  kitchen: Room,
  guests: List<Guest>,
  stoves: List<Heat>,
  sunbeams: List<Heat>,
}

pub const stove_radius = 1.7

pub fn Hotel.walls(self) -> Field {
  var walls = Field.empty()
  walls.add(block)
  walls.carve(@hall)
  for corridor in @corridors { walls.carve(corridor) }
  for barrier in @barriers { walls.add(barrier) }
  for room in @rooms {
    walls.carve(room.floor)
    walls.carve(room.door)
  }

  walls
}

pub spec fn Hotel.is_furnished_in(self, obstacles: Field) -> Bool {
  (every room in @rooms { obstacles.includes(room.bed) })
    and every stove in @stoves { obstacles.includes(shape.circle(stove.center, stove_radius)) }
}

// The things that are in a skater's way, and never melt.
pub fn Hotel.furniture(self) -> Field {
  claim @is_furnished_in(result)

  var furniture = Field.empty()
  for room in @rooms { furniture.add(room.bed) }
  for stove in @stoves { furniture.add(shape.circle(stove.center, stove_radius)) }
  furniture
}

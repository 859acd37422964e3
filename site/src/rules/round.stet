// The rooms that are to be served on one morning.
import ./clearance { is_passable, is_wide_route }
import ./field { Cell, Field }
import ./hotel { Guest }
import ./pathfinding { Survey }

// A guest on the round, with a route that shows that they can be reached.
pub data Stop { guest: Guest, route: List<Cell> }

pub type Round {
  pub readonly obstacles: Field,
  pub readonly kitchen: Cell,
  pub readonly stops: List<Stop> = [],
  pub readonly frozen_in: List<Guest> = [],
}
  // A room is on the round only if a wide enough route reaches it from the kitchen.
  claim every stop in @stops {
    is_wide_route(@obstacles, stop.route, @kitchen, stop.guest.room.spot())
  }

// The survey proposes a route to each guest, and the proved check decides.
pub fn Round.new(take obstacles: Field, kitchen: Cell, guests: [Guest], survey: Survey) -> Round {
  claim result.obstacles == obstacles and result.kitchen == kitchen

  // Nobody is forgotten.
  claim result.stops.size + result.frozen_in.size == guests.size

  var stops = List<Stop>(), frozen_in = List<Guest>()
  for guest in guests {
    route = survey.route_to(guest.room.spot()) else []
    if is_passable(obstacles, route, kitchen, guest.room.spot()) {
      stops.push(Stop { guest, route })
    } else {
      frozen_in.push(guest)
    }
  }

  Round { obstacles, kitchen, stops, frozen_in }
}

pub fn Round.spots(self) -> List<Cell> { @stops.map(stop => stop.guest.room.spot()) }

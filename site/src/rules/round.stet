// The rooms that are to be served on one morning.
import ./clearance { is_passable, is_reachable, is_wide_route, melting_keeps_routes_open }
import ./field { Cell, Field }
import ./hotel { Guest }
import ./ice { is_within }
import ./pathfinding { Terrain }

// A guest on the round, with a route that shows that they can be reached.
pub data Stop { guest: Guest, route: List<Cell> }

pub type Round {
  pub readonly obstacles: Field,
  pub readonly kitchen: Cell,
  pub readonly stops: List<Stop> = [],
  pub readonly frozen_in: List<Guest> = [],
}
  // A room is on the round only if a wide enough route reaches it from the kitchen.
  claim every stop in @stops {
    is_wide_route(@obstacles, stop.route, @kitchen, stop.guest.room.spot())
  }

spec fn in_reach(guests: [Guest], obstacles: Field, kitchen: Cell) -> [Guest] {
  guests.filter(guest => is_reachable(obstacles, kitchen, guest.room.spot()))
}

spec fn cut_off(guests: [Guest], obstacles: Field, kitchen: Cell) -> [Guest] {
  guests.filter(guest => not is_reachable(obstacles, kitchen, guest.room.spot()))
}

// Each of the guests is listed once: on the round if a wide route reaches them, or else frozen in.
pub spec fn Round.is_for(self, guests: [Guest]) -> Bool {
  identical(@stops.map(stop => stop.guest), in_reach(guests, @obstacles, @kitchen))
    and identical(@frozen_in, cut_off(guests, @obstacles, @kitchen))
}

// A survey proposes a route to each guest, and the proved check decides.
pub fn Round.new(take obstacles: Field, kitchen: Cell, guests: [Guest], terrain: Terrain) -> Round {
  proved require terrain.is_of(obstacles)
  claim result.obstacles == obstacles and result.kitchen == kitchen

  // Nobody is forgotten.
  claim result.is_for(guests)

  survey = terrain.survey(kitchen)
  var stops = List<Stop>(), frozen_in = List<Guest>()
  for at, guest in guests {
    invariant identical(stops.map(stop => stop.guest), in_reach(guests[..at], obstacles, kitchen))
    invariant identical(frozen_in, cut_off(guests[..at], obstacles, kitchen))

    spot = guest.room.spot()
    route = survey.route_to(spot) else []

    // If any route would pass the check, the survey's does.
    prove every other: List<Cell> {
      if is_wide_route(obstacles, other, kitchen, spot) {
        is_wide_route(obstacles, route, kitchen, spot)
      }
    } by {
      survey.misses_nothing(terrain, obstacles, other, kitchen, spot)
    }

    if is_passable(obstacles, route, kitchen, spot) {
      stops.push(Stop { guest, route })
    } else {
      frozen_in.push(guest)
    }
  }

  Round { obstacles, kitchen, stops, frozen_in }
}

pub fn Round.spots(self) -> List<Cell> {
  claim result.size == @stops.size
  claim every i, stop in @stops { result[i] == stop.guest.room.spot() }

  @stops.map(stop => stop.guest.room.spot())
}

// Each guest on the earlier round is on this one too, and the old route to them is still wide.
pub spec fn Round.carries_on_from(self, earlier: Round) -> Bool {
  every stop in earlier.stops {
    is_wide_route(@obstacles, stop.route, @kitchen, stop.guest.room.spot())
      and any kept in @stops { identical(kept.guest, stop.guest) }
  }
}

pub proof fn melting_keeps_stops(earlier: Round, later: Round, guests: [Guest]) {
  require earlier.is_for(guests) and later.is_for(guests) and earlier.kitchen == later.kitchen
  require is_within(later.obstacles, earlier.obstacles)
  claim later.carries_on_from(earlier)

  prove every i, stop in earlier.stops {
    is_wide_route(later.obstacles, stop.route, later.kitchen, stop.guest.room.spot())
      and any kept in later.stops { identical(kept.guest, stop.guest) }
  } by {
    melting_keeps_routes_open(
      earlier.obstacles,
      later.obstacles,
      stop.route,
      later.kitchen,
      stop.guest.room.spot(),
    )

    // The guest is one of the hotel's, so the later round lists them too.
    prove identical(earlier.stops.map(it => it.guest)[i], stop.guest)
    prove any guest in guests { identical(guest, stop.guest) }
    prove any guest in later.stops.map(it => it.guest) { identical(guest, stop.guest) }
  }
}

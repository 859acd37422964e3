// The head waiter plans each round and skates it, on the same skates as the player.
import ./attempt { Attempt }
import ./field { Cell, Field }
import ./pathfinding { Survey }
import ./run { Run }
import ./season { Morning }
import ./skater { Controls, Skater, ticks_per_second, turn_between }
import ./vector { Vector }

pub fn skate_round(morning: Morning) -> Run {
  claim result.is_of(morning) and result.is_over()

  pilot = Pilot(morning)
  var lap = Attempt(morning)
  while not lap.run.is_over() {
    lap.advance(pilot.steer(lap, morning.round.obstacles), morning)
  }

  lap.run
}

// The kitchen is place 0, and the stops follow it. Each place has a survey of the ways to it.
pub type Pilot { surveys: List<Survey>, order: List<Int> }

pub fn Pilot.new(morning: Morning) -> Pilot {
  places = [morning.round.kitchen] + morning.round.spots()
  surveys = places.map(place => morning.terrain.survey(place))
  costs = surveys.map(survey => places.map(place => survey.cost_to(place)))
  Pilot { surveys, order: cheapest_tour(costs, [0]).order }
}

pub fn Pilot.steer(self, lap: Attempt, obstacles: Field) -> Controls {
  (here, speed) = (lap.skater.position, lap.skater.speed())
  goal = @order.first_where(place => place > 0 and lap.run.served_at[place - 1] is none) else 0
  var line = way_to(@surveys[goal], here, 1)

  // When he overshoots every route he carries on, unless that has wedged him in a nook.
  if line.is_empty() and is_stuck(lap.run) { line = way_to(@surveys[goal], here, 2) }
  lookahead = (5.0 + speed * 0.25).to_int_clamped(0, line.size)
  target = line[..lookahead].last_where(point => is_in_view(obstacles, here, point))
    else line.first()
    else return Controls { aim: lap.skater.heading }
  aim = (target - here).angle()
  is_sharp_turn = turn_between(lap.skater.velocity.angle(), aim).abs() > 0.9
  Controls { aim, is_braking: is_sharp_turn and speed > 12.0 }
}

// Whether the last two seconds have got him nowhere.
fn is_stuck(run: Run) -> Bool {
  now = F64(run.trail.size)
  earlier = now - F64(2 * ticks_per_second)
  earlier > 0.0 and run.position_at(earlier).distance_to(run.position_at(now)) < 0.5
}

// A skater fits closer to a wall than a route does, so this starts from the best cell nearby.
fn way_to(goal: Survey, here: Vector, reach: Int) -> List<Vector> {
  side = 2 * reach + 1
  nearby = List.filled_by(side * side, i => {
    Cell.nearest(here + Vector(F64(i % side - reach), F64(i / side - reach)))
  })

  start = nearby.min_by(cell => goal.cost_to(cell)) else panic("his own cell is nearby")
  (goal.route_to(start) else []).reversed().map(cell => cell.center())
}

// Whether a point can be skated to in a straight line.
fn is_in_view(obstacles: Field, from: Vector, to: Vector) -> Bool {
  [0.2, 0.4, 0.6, 0.8].all(share => {
    obstacles.depths[Cell.nearest(from.toward(to, share)).index()] < -2 * field.depth_per_cell
  })
}

data Tour { order: List<Int>, cost: Int }

// Tries every way of going on from some places, through the rest, and back to place 0.
fn cheapest_tour(costs: [List<Int>], visited: [Int]) -> Tour {
  here = visited[visited.size - 1]
  var options = List<Tour>()
  for next in 0..costs.size {
    if visited.has(next) { continue }
    rest = cheapest_tour(costs, visited + [next])
    options.push(Tour { ..rest, cost: costs[here][next] + rest.cost })
  }

  options.min_by(tour => tour.cost) else Tour { order: visited + [0], cost: costs[here][0] }
}

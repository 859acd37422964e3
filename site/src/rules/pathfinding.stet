// Finds quick routes. It's proved to find one wherever there's a wide route, but not that it's the
// quickest.
import ./clearance { has_elbow_room, is_clear_around, is_wide_route }
import ./field { Cell, Field, cell_count, columns, depth_per_cell }

const blocked = 0
const slowest = 40
const unreached = 1_000_000_000

// The eight moves from a cell, each as a change of index and a length in tenths of a cell.
const moves = [
  (1, 10), (-1, 10), (columns, 10), (-columns, 10),
  (columns + 1, 14), (columns - 1, 14), (1 - columns, 14), (-1 - columns, 14),
]

spec fn is_move(offset: Int) -> Bool {
  offset.abs() == 1 or columns - 1 <= offset.abs() <= columns + 1
}

// The cell has all eight of its neighbors, so no move from it wraps round to another row.
spec fn is_inland(index: Int) -> Bool {
  0 < index % columns < columns - 1 and columns <= index < cell_count - columns
}

// How slow it is to cross each cell.
pub type Terrain { slowness: List<Int> }
  claim @slowness.size == cell_count
  claim every i in 0..cell_count {
    0 <= @slowness[i] <= slowest and (@slowness[i] == blocked or is_inland(i))
  }

// The open cells are just those that a wide route may use.
pub spec fn Terrain.is_of(self, obstacles: Field) -> Bool {
  every cell: Cell {
    (@slowness[cell.y * columns + cell.x] != blocked) == is_clear_around(obstacles, cell)
  }
}

// The quickest way from one cell to each of the others.
pub type Survey { start: Cell, costs: List<Int>, came_from: List<Int> }
  claim leads_back(@costs, @came_from, @start.index())

// Each cell that has been reached is one move on from a cheaper one, apart from the start.
spec fn leads_back(costs: [Int], came_from: [Int], start: Int) -> Bool {
  costs.size == cell_count
    and came_from.size == cell_count
    and 0 <= start < cell_count
    and costs[start] == 0
    and every i in 0..cell_count {
      0 <= costs[i] <= unreached
        and 0 <= came_from[i] < cell_count
        and if i != start and costs[i] < unreached {
          is_inland(i) and is_move(i - came_from[i]) and costs[came_from[i]] < costs[i]
        }
    }
}

// The survey has gone as far as it can over open cells, and over no others.
pub spec fn Survey.is_of(self, terrain: Terrain, from: Cell) -> Bool {
  @start == from and every i in 0..cell_count {
    if @costs[i] < unreached {
      terrain.is_explored(@costs, i) and (i == from.index() or terrain.slowness[i] != blocked)
    }
  }
}

// Every open cell beside this one has been reached.
spec fn Terrain.is_explored(self, costs: [Int], index: Int) -> Bool {
  every next in 0..cell_count {
    if is_move(next - index) and @slowness[next] != blocked { costs[next] < unreached }
  }
}

data Visit { cost: Int, index: Int }

pub fn Terrain.new(obstacles: Field, puddles: Field) -> Terrain {
  claim result.is_of(obstacles)

  Terrain { slowness: List.filled_by(cell_count, i => slowness_at(obstacles, puddles, i)) }
}

// Puddles are slow, and so is brushing past a wall.
fn slowness_at(obstacles: Field, puddles: Field, index: Int) -> Int {
  claim 0 <= result <= slowest
  claim (result != blocked) == is_clear_around(obstacles, Cell.at_index(index))

  if not has_elbow_room(obstacles, Cell.at_index(index)) { return blocked }
  tightness = max(obstacles.depths[index] + 5 * depth_per_cell, 0) * 2 / depth_per_cell
  10 + tightness + (if puddles.depths[index] > 0 { 8 } else { 0 })
}

pub fn Terrain.is_open(self, index: Int) -> Bool { @slowness[index] != blocked }

// This is Dijkstra's algorithm.
pub fn Terrain.survey(self, from: Cell) -> Survey {
  claim result.is_of(self, from)

  var costs = List.filled(cell_count, unreached), came_from = List.filled(cell_count, 0)
  var frontier = Heap<Visit>()
  costs[from.index()] = 0
  frontier.push(Visit { cost: 0, index: from.index() }, is_cheaper)
  while frontier.pop(is_cheaper) is some(visit) {
    invariant leads_back(costs, came_from, from.index())
    invariant @is_under_way(costs, frontier.items(), from.index())
    invariant every i in 0..cell_count { @is_in_hand(costs, frontier.items(), i) }

    if visit.cost > costs[visit.index] { continue }
    for at, (offset, length) in moves {
      invariant leads_back(costs, came_from, from.index()) and costs[visit.index] == visit.cost
      invariant @is_under_way(costs, frontier.items(), from.index())
      invariant every i in 0..cell_count {
        i == visit.index or @is_in_hand(costs, frontier.items(), i)
      }

      invariant every done in 0..at { @is_settled(costs, visit.index + moves[done].0) }

      index = visit.index + offset
      cost = visit.cost + length * (@slowness[visit.index] + @slowness[index])
      if not @is_open(index) or cost >= costs[index] { continue }
      costs[index] = cost
      came_from[index] = visit.index
      frontier.push(Visit { cost, index }, is_cheaper)
    }

    // The eight moves go to every neighbor.
    prove @is_explored(costs, visit.index)
  }

  Survey { start: from, costs, came_from }
}

// Only reached cells wait for a visit, and only open cells are reached. Each adds at most one
// move's cost, so no real cost is mistaken for `unreached`.
spec fn Terrain.is_under_way(self, costs: [Int], frontier: [Visit], start: Int) -> Bool {
  dearest = 14 * 2 * slowest * costs.count(cost => cost < unreached)
  every visit in frontier {
    0 <= visit.index < cell_count and costs[visit.index] <= visit.cost < unreached
  }
    and every i in 0..cell_count {
      if costs[i] < unreached {
        costs[i] <= dearest and (i == start or @slowness[i] != blocked)
      }
    }
}

// If the cell has been reached, it has been explored or is waiting for a visit.
spec fn Terrain.is_in_hand(self, costs: [Int], frontier: [Visit], index: Int) -> Bool {
  costs[index] == unreached
    or @is_explored(costs, index)
    or frontier.has(Visit { cost: costs[index], index })
}

spec fn Terrain.is_settled(self, costs: [Int], index: Int) -> Bool {
  0 <= index < cell_count and (@slowness[index] == blocked or costs[index] < unreached)
}

fn is_cheaper(a: Visit, b: Visit) -> Bool { a.cost < b.cost }

pub fn Survey.cost_to(self, to: Cell) -> Int { @costs[to.index()] }

pub fn Survey.route_to(self, to: Cell) -> List<Cell>? {
  claim (result is none) == (@cost_to(to) == unreached)
  claim if result is some(route) { @follows(route, @start, to) }

  if @cost_to(to) == unreached { return none }
  var route: List<Cell> = [to], index = to.index()
  while @costs[index] > 0 {
    invariant 0 <= index < cell_count and @follows(route, to, Cell.at_index(index))

    index = @came_from[index]
    route.push(Cell.at_index(index))
  }

  route.reversed()
}

// The route joins its ends one step at a time, over cells that the survey reached.
spec fn Survey.follows(self, route: [Cell], from: Cell, to: Cell) -> Bool {
  route.size > 0
    and route[0] == from
    and route[route.size - 1] == to
    and every i in 0..route.size { @costs[route[i].y * columns + route[i].x] < unreached }
    and every i in 1..route.size {
      -1 <= route[i].x - route[i - 1].x <= 1 and -1 <= route[i].y - route[i - 1].y <= 1
    }
}

// Wherever there's a wide route, the survey finds one.
pub proof fn Survey.misses_nothing(
  self,
  terrain: Terrain,
  obstacles: Field,
  route: [Cell],
  from: Cell,
  to: Cell,
) {
  require terrain.is_of(obstacles) and @is_of(terrain, from)
  require is_wide_route(obstacles, route, from, to)
  claim if @route_to(to) returns found {
    found is some(way) and is_wide_route(obstacles, way, from, to)
  }

  // Each of the route's cells is open and beside the last, so the survey got there too.
  prove every i in 0..route.size { @costs[route[i].y * columns + route[i].x] < unreached }
}

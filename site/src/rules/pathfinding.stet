// Finds quick routes. Nothing here is proved, so the round checks each route that it's given.
import ./clearance { has_elbow_room }
import ./field { Cell, Field, cell_count, columns, depth_per_cell }

const blocked = 0
const unreached = 1_000_000_000

// The eight moves from a cell, each as a change of index and a length in tenths of a cell.
const moves = [
  (1, 10), (-1, 10), (columns, 10), (-columns, 10),
  (columns + 1, 14), (columns - 1, 14), (1 - columns, 14), (-1 - columns, 14),
]

// How slow it is to cross each cell.
pub type Terrain { slowness: List<Int> }

// The quickest way from one cell to each of the others.
pub type Survey { costs: List<Int>, came_from: List<Int> }

data Visit { cost: Int, index: Int }

pub fn Terrain.new(obstacles: Field, puddles: Field) -> Terrain {
  Terrain { slowness: List.filled_by(cell_count, i => slowness_at(obstacles, puddles, i)) }
}

// Puddles are slow, and so is brushing past a wall.
fn slowness_at(obstacles: Field, puddles: Field, index: Int) -> Int {
  if not has_elbow_room(obstacles, Cell.at_index(index)) { return blocked }
  tightness = max(obstacles.depths[index] + 5 * depth_per_cell, 0) * 2 / depth_per_cell
  10 + tightness + (if puddles.depths[index] > 0 { 8 } else { 0 })
}

pub fn Terrain.is_open(self, index: Int) -> Bool { @slowness[index] != blocked }

// This is Dijkstra's algorithm.
pub fn Terrain.survey(self, from: Cell) -> Survey {
  var costs = List.filled(cell_count, unreached), came_from = List.filled(cell_count, 0)
  var frontier = Heap<Visit>()
  costs[from.index()] = 0
  frontier.push(Visit { cost: 0, index: from.index() }, is_cheaper)
  while frontier.pop(is_cheaper) is some(visit) {
    if visit.cost > costs[visit.index] { continue }
    for (offset, length) in moves {
      index = visit.index + offset
      cost = visit.cost + length * (@slowness[visit.index] + @slowness[index])
      if not @is_open(index) or cost >= costs[index] { continue }
      costs[index] = cost
      came_from[index] = visit.index
      frontier.push(Visit { cost, index }, is_cheaper)
    }
  }

  Survey { costs, came_from }
}

fn is_cheaper(a: Visit, b: Visit) -> Bool { a.cost < b.cost }

pub fn Survey.cost_to(self, to: Cell) -> Int { @costs[to.index()] }

pub fn Survey.route_to(self, to: Cell) -> List<Cell>? {
  if @cost_to(to) == unreached { return none }
  var route: List<Cell> = [to], index = to.index()
  while @costs[index] > 0 {
    index = @came_from[index]
    route.push(Cell.at_index(index))
  }

  route.reversed()
}

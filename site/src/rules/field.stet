// The grid that the hotel stands on, and the shapes that are laid over it.
import ./shape { Shape }
import ./vector { Vector }

pub const columns = 173
pub const rows = 117
pub const cell_count = columns * rows

// Depths are whole thousandths of a cell, so that every machine melts them alike.
pub const depth_per_cell = 1000
pub const deepest = 6 * depth_per_cell
pub type Depth = Int where -deepest <= it <= deepest

// How much of a cell at this depth is inside its region, in thousandths.
pub fn share_covered(depth: Depth) -> Int { (depth + depth_per_cell / 2).clamp(0, depth_per_cell) }

pub data Cell { x: Int, y: Int } where 0 <= x < columns and 0 <= y < rows

pub spec fn is_on_grid(point: Vector) -> Bool {
  0.0 <= point.x <= F64(columns) and 0.0 <= point.y <= F64(rows)
}

pub fn Cell.nearest(point: Vector) -> Cell {
  Cell {
    x: point.x.round().to_int_clamped(0, columns - 1),
    y: point.y.round().to_int_clamped(0, rows - 1),
  }
}

pub fn Cell.at_index(index: Int) -> Cell { Cell { x: index % columns, y: index / columns } }

pub fn Cell.index(self) -> Int { @y * columns + @x }

pub fn Cell.center(self) -> Vector { Vector(F64(@x), F64(@y)) }

// A region of any outline, such as the ice or the puddles. Each cell holds how deep inside the
// region it is, or how far outside if that's negative, so an edge can lie between two cells.
pub data Field { depths: List<Depth> } where depths.size == cell_count

pub fn Field.empty() -> Field { Field { depths: List<Depth>.filled(cell_count, -deepest) } }

pub fn Field.depth(self, x: Int, y: Int) -> Depth { @depths[y * columns + x] }

pub fn Field.covers(self, point: Vector) -> Bool { @depths[Cell.nearest(point).index()] > 0 }

pub fn Field.area(self) -> Int { @depths.sum(depth => share_covered(depth)) / depth_per_cell }

// The cell is inside the shape by more than a hair.
spec fn is_inside(shape: Shape, cell: Cell) -> Bool {
  shape.depth_at(F64(cell.x), F64(cell.y)) >= 0.01
}

pub spec fn Field.includes(self, shape: Shape) -> Bool {
  every cell: Cell {
    if is_inside(shape, cell) { @depths[cell.y * columns + cell.x] > 0 }
  }
}

pub fn Field.add(edit self, shape: Shape) {
  claim @includes(shape)
  claim every i in 0..cell_count { @depths[i] >= (old @depths)[i] }

  near = depths_near(shape)
  for at, (index, depth) in near {
    invariant every done in near[..at] { 0 <= done.0 < cell_count and @depths[done.0] >= done.1 }

    @depths[index] = max(@depths[index], depth)
  }
}

pub fn Field.carve(edit self, shape: Shape) {
  for (index, depth) in depths_near(shape) { @depths[index] = min(@depths[index], -depth) }
}

pub fn Field.union(self, other: Field) -> Field {
  claim every i in 0..cell_count { result.depths[i] == max(@depths[i], other.depths[i]) }

  Field { depths: List<Depth>.filled_by(cell_count, i => max(@depths[i], other.depths[i])) }
}

// The region as it is some share of the way to becoming another.
pub fn Field.toward(self, other: Field, share: F64) -> Field {
  claim every i in 0..cell_count {
    min(@depths[i], other.depths[i]) <= result.depths[i] <= max(@depths[i], other.depths[i])
  }

  parts = (share * 256.0).to_int_clamped(0, 256)
  depths = List<Depth>.filled_by(cell_count, i => {
    @depths[i] + (other.depths[i] - @depths[i]) * parts / 256
  })

  Field { depths }
}

pub proof fn shrinks_steadily(from: Field, to: Field, earlier: F64, later: F64) {
  require every i in 0..cell_count { to.depths[i] <= from.depths[i] }
  require 0.0 <= earlier <= later <= 1.0
  claim every i in 0..cell_count {
    from.toward(to, later).depths[i] <= from.toward(to, earlier).depths[i]
  }

  fewer = (earlier * 256.0).to_int_clamped(0, 256)
  more = (later * 256.0).to_int_clamped(0, 256)
  prove fewer <= more
}

// The part of the region that's at least this deep inside it.
pub fn Field.core(self, margin: u16) -> Field {
  Field { depths: List<Depth>.filled_by(cell_count, i => max(@depths[i] - Int(margin), -deepest)) }
}

spec fn lists(found: [(Int, Depth)], cell: Cell) -> Bool {
  any entry in found { entry.0 == cell.y * columns + cell.x and entry.1 > 0 }
}

// The index and the depth of each cell that's near enough to a shape for it to matter.
fn depths_near(shape: Shape) -> List<(Int, Depth)> {
  claim every cell: Cell {
    if is_inside(shape, cell) { lists(result, cell) }
  }

  (first, last) = corners_around(shape)
  var found = List<(Int, Depth)>()
  for y in first.y..last.y + 1 {
    invariant every cell: Cell {
      if is_inside(shape, cell) and cell.y < y { lists(found, cell) }
    }

    for x in first.x..last.x + 1 {
      invariant every cell: Cell {
        if is_inside(shape, cell) and (cell.y < y or (cell.y == y and cell.x < x)) {
          lists(found, cell)
        }
      }

      depth = shape.depth_at(F64(x), F64(y)) * F64(depth_per_cell)
      found.push((y * columns + x, depth.to_int_clamped(-deepest, deepest)))
    }
  }

  found
}

fn corners_around(shape: Shape) -> (Cell, Cell) {
  claim every cell: Cell {
    if is_inside(shape, cell) {
      result.0.x <= cell.x <= result.1.x and result.0.y <= cell.y <= result.1.y
    }
  }

  margin = F64(deepest / depth_per_cell)
  reach = Vector(shape.width / 2.0 + margin, shape.height / 2.0 + margin)
  (first, last) = (Cell.nearest(shape.center - reach), Cell.nearest(shape.center + reach))
  prove every cell: Cell {
    if is_inside(shape, cell) { first.x <= cell.x <= last.x and first.y <= cell.y <= last.y }
  } by {
    spans(cell.x, shape.center.x, shape.width, columns - 1)
    spans(cell.y, shape.center.y, shape.height, rows - 1)
  }

  (first, last)
}

proof fn spans(at: Int, middle: F64, size: F64, most: Int) {
  require 0 <= at <= most <= 1000 and middle.abs() <= 1000.0 and size.abs() <= 1000.0
  require (F64(at) - middle).abs() <= size / 2.0 + 0.01
  claim (middle - (size / 2.0 + 6.0)).round().to_int_clamped(0, most) <= at
  claim (middle + (size / 2.0 + 6.0)).round().to_int_clamped(0, most) >= at
}

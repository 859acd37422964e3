// Ice, and the one thing that can happen to it.
import ./field { Field, cell_count, columns, deepest }

// How much depth each cell loses in a spell of warmth.
pub data Warmth { losses: List<u16> } where losses.size == cell_count

// Other files can't write `field`, so melting is the only way to change some ice.
pub type Ice { pub readonly field: Field }

pub fn Ice.new(take field: Field) -> Ice { Ice { field } }

pub spec fn is_within(inner: Field, outer: Field) -> Bool {
  every i in 0..cell_count { inner.depths[i] <= outer.depths[i] }
}

// What's left after one spell of warmth.
pub fn Ice.melted(self, warmth: Warmth) -> Ice {
  // Ice never grows back.
  claim is_within(result.field, @field)

  depths = List<field.Depth>.filled_by(cell_count, i => {
    max(@field.depths[i] - Int(warmth.losses[i]) - bulge(@field, i) / 8, -deepest)
  })

  Ice { field: Field { depths } }
}

// How far a cell stands out from its neighbors. A corner has air on two sides, and so melts first.
fn bulge(ice: Field, index: Int) -> Int {
  claim 0 <= result <= 2 * deepest

  if index < columns or index >= cell_count - columns { return 0 }
  beside = ice.depths[index - 1] + ice.depths[index + 1]
  above_and_below = ice.depths[index - columns] + ice.depths[index + columns]
  max(ice.depths[index] - (beside + above_and_below) / 4, 0)
}

import ./shape

fn block() -> Ice {
  var block = Field.empty()
  block.add(shape.box(20.0, 20.0, 60.0, 60.0))
  Ice(block)
}

fn even_warmth(loss: u16) -> Warmth { Warmth { losses: List.filled(cell_count, loss) } }

test "warmth moves a flat wall back by its loss" {
  expect block().field.depth(21, 40) == 1000
  expect block().melted(even_warmth(300)).field.depth(21, 40) == 700
}

test "a corner melts faster than a flat wall" {
  after = block().melted(even_warmth(300)).field
  expect block().field.depth(21, 21) == 1000
  expect after.depth(21, 21) < after.depth(21, 40)
}

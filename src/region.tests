import ./testing/cells { Block, Place, cells_of, encloses_nothing, is_connected }

fn region_of(blocks: [Block]) -> Region { Region(blocks.map(block => block.rect())) }

test "a region covers what its rects cover, once" (blocks: List<Block>) {
  expected = cells_of(blocks.map(block => block.rect()))
  expect cells_of(region_of(blocks).rects) == expected
  expect region_of(blocks).area() == expected.size
}

test "a shape has the same rects however it was given" (blocks: List<Block>) {
  region = region_of(blocks)
  expect Region(cells_of(region.rects).map(((x, y)) => Rect(x, y, x + 1, y + 1))) == region
}

test "clipping keeps the cells in the window" (blocks: List<Block>, window: Block) {
  region = region_of(blocks)
  expect cells_of(region.clip(window.rect()).rects)
    == cells_of(region.rects).intersection(cells_of([window.rect()]))
}

test "each part is connected, and no two are" (blocks: List<Block>) {
  region = region_of(blocks)
  parts = region.parts()
  expect Region(parts.flat_map(part => part.rects)) == region
  for i, part in parts {
    expect is_connected(cells_of(part.rects))
    expect Region(part.rects) == part
    for other in parts[..i] { expect not is_connected(cells_of(part.rects + other.rects)) }
  }
}

test "the holes are just what a shape goes round" (removed: List<(Place, Place)>) {
  var region = Region([Rect(-3, -3, 7, 7), Rect(7, 0, 8, 1)])
  for (x, y) in removed { region = region.without(Rect(x, y, x + 1, y + 1)) }

  cells = cells_of(region.rects)
  holes = region.holes().map(hole => cells_of(hole.rects))
  var filled = copy cells
  for hole in holes {
    expect not encloses_nothing(filled) and not filled.has_any(hole)
    filled.add_all(hole)
  }

  expect encloses_nothing(filled)
}

expect Region([Rect(0, 0, 2, 2), Rect(2, 0, 5, 2)]).rects == [Rect(0, 0, 5, 2)]
expect Region([Rect(0, 0, 2, 2), Rect(2, 2, 4, 4)]).parts().size == 2
expect Region([Rect(1, 0, 2, 2), Rect(-3, 5, 0, 6)]).bounds() == Rect(-3, 0, 2, 6)

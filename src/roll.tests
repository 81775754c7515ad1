import ./cells { Block, Cell, cells_of }

fn plain(width: Int, length: Int) -> Region { Region([Rect(0, 0, width, length)]) }

test "a narrow piece goes beside a wide one, if it fits to the centimeter" {
  var roll = Roll(400)
  expect roll.cut_out(plain(300, 500)) == Point { x: 0, y: 0 }
  expect roll.cut_out(plain(101, 200)) == Point { x: 0, y: 500 }
  expect roll.cut_out(plain(100, 400)) == Point { x: 300, y: 0 }
  expect roll.length == 700
}

test "a piece comes out of the spare corner of an L" {
  var roll = Roll(400)
  _ = roll.cut_out(Region([Rect(0, 0, 400, 200), Rect(0, 200, 250, 500)]))
  expect roll.longest_offcut(150) == 300 and roll.longest_offcut(151) == 0
  expect roll.cut_out(plain(150, 300)) == Point { x: 250, y: 200 }
  expect roll.length == 500
}

// Tries every place in reading order.
fn first_free_place(used: Set<Cell>, roll_width: Int, size: Rect) -> Rect {
  var y = 0
  loop {
    for x in 0..=roll_width - size.width() {
      place = Rect(x, y, x + size.width(), y + size.height())
      if not used.has_any(cells_of([place])) { return place }
    }

    y += 1
  }
}

test "each shape goes in the first place where its bounds are free" (shapes: [[Block; 2]; 6]) {
  var roll = Roll(20), used = Set<Cell>()
  for blocks in shapes {
    shape = Region(blocks.map(block => block.rect()))
    shift = roll.cut_out(shape)
    expect shape.bounds().moved(shift) == first_free_place(used, 20, shape.bounds())

    used.add_all(cells_of(shape.rects.map(rect => rect.moved(shift))))
    expect roll.length == used.map(((_, y)) => y + 1).max()
  }
}

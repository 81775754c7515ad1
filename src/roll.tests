import ./pattern { plain }
import ./testing/cells { Block, Cell, Place, cells_of }
import ./testing/repeats { Repeats, look_alike }

const anywhere = Alignment.settled(Point { x: 0, y: 0 })  // on plain carpet

fn oblong(width: Int, length: Int) -> Region { Region([Rect(0, 0, width, length)]) }

test "a narrow piece goes beside a wide one, if it fits to the centimeter" {
  var roll = Roll(400, plain)
  expect roll.cut_out(oblong(300, 500), anywhere) == Point { x: 0, y: 0 }
  expect roll.cut_out(oblong(101, 200), anywhere) == Point { x: 0, y: 500 }
  expect roll.cut_out(oblong(100, 400), anywhere) == Point { x: 300, y: 0 }
  expect roll.length == 700
}

test "a piece comes out of the spare corner of an L" {
  var roll = Roll(400, plain)
  _ = roll.cut_out(Region([Rect(0, 0, 400, 200), Rect(0, 200, 250, 500)]), anywhere)
  expect roll.longest_offcut(Rect(0, 0, 150, 900), anywhere) == 300
  expect roll.longest_offcut(Rect(0, 0, 151, 900), anywhere) == 0
  expect roll.cut_out(oblong(150, 300), anywhere) == Point { x: 250, y: 200 }
  expect roll.length == 500
}

test "an offcut gives less where the pattern has to match" {
  alignment = Alignment.settled(Point { x: 0, y: 0 })
  var roll = Roll(400, Pattern { across: 40, along: 64 })
  _ = roll.cut_out(Region([Rect(0, 0, 400, 200), Rect(0, 200, 250, 500)]), alignment)
  expect roll.longest_offcut(Rect(0, 0, 120, 900), alignment) == 500 - 256
  expect roll.longest_offcut(Rect(0, 0, 121, 900), alignment) == 0
}

// Tries every place in reading order. `matches` is asked about the shift to each.
fn first_free_place(
  used: Set<Cell>,
  roll_width: Int,
  size: Rect,
  matches: fn(Cell) -> Bool,
) -> Rect {
  var y = 0
  loop {
    for x in 0..=roll_width - size.width() {
      place = Rect(x, y, x + size.width(), y + size.height())
      if matches((x - size.left, y - size.top)) and not used.has_any(cells_of([place])) {
        return place
      }
    }

    y += 1
  }
}

test "each shape goes in the first place where its bounds are free" (shapes: [[Block; 2]; 6]) {
  var roll = Roll(20, plain), used = Set<Cell>()
  for blocks in shapes {
    shape = Region(blocks.map(block => block.rect()))
    shift = roll.cut_out(shape, anywhere)
    expect shape.bounds().moved(shift) == first_free_place(used, 20, shape.bounds(), _ => true)

    used.add_all(cells_of(shape.rects.map(rect => rect.moved(shift))))
    expect roll.length == used.map(((_, y)) => y + 1).max()
  }
}

test "with a pattern, each shape goes in the first free place that matches" (
  shapes: [([Block; 2], (Place, Place)?); 6],
  repeats: Repeats,
  drawn_phases: [u8; 2],
) {
  pattern = repeats.within(7, 8)
  phases = Set.of(drawn_phases.map(phase => Int(phase) % pattern.across)).keys().sorted()
  var roll = Roll(26, pattern), used = Set<Cell>()
  for (blocks, earlier) in shapes {
    shape = Region(blocks.map(block => block.rect()))
    expected = first_free_place(used, 26, shape.bounds(), shift => match earlier {
      some(other) => look_alike(pattern, shift, other)
      none => phases.has(shift.0.floor_mod(pattern.across))
    })

    shift = roll.cut_out(shape, match earlier {
      some((x, y)) => :settled(Point { x, y })
      none => :open(Frozen.of(phases))
    })

    expect shape.bounds().moved(shift) == expected
    used.add_all(cells_of(shape.rects.map(rect => rect.moved(shift))))
  }
}

import ./testing/cells { Cell, Extent, cells_of }

fn points(pairs: [(Int, Int)]) -> List<Point> { pairs.map(((x, y)) => Point { x, y }) }
fn outline(pairs: [(Int, Int)]) -> List<Rect> { enclosed_by(points(pairs)).rects }

test "an L, in either direction, closed or not, and with a corner in the middle of a wall" {
  l_shape = [(0, 0), (6, 0), (6, 2), (3, 2), (3, 5), (0, 5)]
  expected: List<Rect> = [Rect(0, 0, 6, 2), Rect(0, 2, 3, 5)]
  expect outline(l_shape) == expected
  expect outline(l_shape.reversed()) == expected
  expect outline([(0, 0), (6, 0), (6, 2), (3, 2), (3, 5), (0, 5), (0, 3), (0, 0)]) == expected
}

test "outlines that enclose no proper room" {
  expect outline([]) fails :too_few_corners
  expect outline([(0, 0), (4, 0), (4, 4), (0, 0)]) fails :too_few_corners
  expect outline([(0, 0), (4, 0), (4, 0), (4, 4), (0, 4)]) fails :repeated_corner(_)
  expect outline([(0, 0), (4, 0), (4, 4), (1, 4)]) fails :slanted_wall(_, _)
  expect outline([(0, 0), (1, 0), (2, 0), (3, 0)]) fails :walls_meet(_)
  expect outline([(0, 0), (6, 0), (4, 0), (4, 4), (0, 4)]) fails :walls_meet(_)
  expect outline([(0, 0), (2, 0), (2, 4), (4, 4), (4, 2), (0, 2)]) fails :walls_meet(Point {
    x: 2,
    y: 2,
  })
}

// One column of a room. Every column reaches above and below y = 0, so they're all joined.
data Column { width: Extent, above: Extent, below: Extent }

test "the outline of a row of columns encloses just those columns" (
  first: Column,
  rest: List<Column>,
  start: u8,
  is_on_its_side: Bool,
) {
  var upper = List<Cell>(), lower = List<Cell>(), rects = List<Rect>(), x = 0
  for column in [first] + rest {
    upper.extend([(x, -column.above), (x + column.width, -column.above)])
    lower.extend([(x, column.below), (x + column.width, column.below)])
    rects.push(Rect(x, -column.above, x + column.width, column.below))
    x += column.width
  }

  var corners = upper + lower.reversed(), expected = cells_of(rects)
  corners.dedup()
  turn = Int(start) % corners.size
  corners = corners[turn..] + corners[..turn]
  if is_on_its_side {
    corners = corners.map(((a, b)) => (b, a))
    expected = Set.of(expected.map(((a, b)) => (b, a)))
  }

  expect cells_of(outline(corners)) == expected
}

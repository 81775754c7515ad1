import ./rect { Point }

fn spares(shapes: [List<Rect>]) -> List<List<Int>> {
  pieces = shapes.map(cut => Piece { floor: cut, cut, shift: Point { x: 0, y: 0 } })
  cuts_for(Plan { pile: :down, pieces, length: 20 }).map(cut => cut.spare_goes_to)
}

// Its spare corner is from 4,4 to 10,10.
const l_shape: List<Rect> = [Rect(0, 0, 10, 4), Rect(0, 4, 4, 10)]

test "a spare corner goes to the piece that's in it, whichever is listed first" {
  expect spares([l_shape, [Rect(4, 4, 12, 12)]]) == [[1], []]
  expect spares([[Rect(4, 4, 12, 12)], l_shape]) == [[], [0]]
}

test "a blank that only borders a spare corner takes nothing from it" {
  expect spares([l_shape, [Rect(10, 4, 12, 12)]]) == [[], []]
}

test "a corner that neither piece needs goes to the later one" {
  opposite: List<Rect> = [Rect(12, 6, 16, 12), Rect(6, 12, 16, 16)]
  expect spares([l_shape, opposite]) == [[1], []]
  expect spares([opposite, l_shape]) == [[1], []]
}

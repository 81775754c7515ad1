import ./rect { Point }

fn seams_of(floors: [List<Rect>]) -> List<Seam> {
  seams_for(floors.map(floor => Piece { floor, cut: floor, shift: Point { x: 0, y: 0 } }))
}

test "a seam that passes several parts of a piece is listed once" {
  expect seams_of([[Rect(0, 0, 9, 4), Rect(5, 4, 9, 10)], [Rect(9, 0, 12, 10)]])
    == [Seam { line: Rect(9, 0, 9, 10), first: 0, second: 1 }]
}

test "a seam that turns a corner is listed as two" {
  seams = seams_of([[Rect(0, 0, 9, 4), Rect(0, 4, 4, 10)], [Rect(4, 4, 9, 10)]])
  expect seams.map(seam => (seam.line, seam.length()))
    == [(Rect(4, 4, 9, 4), 5), (Rect(4, 4, 4, 10), 6)]
}

test "pieces that meet only at a corner have no seam" {
  expect seams_of([[Rect(0, 0, 4, 4)], [Rect(4, 4, 9, 10)]]) == []
}

test "the shop cuts where each wide piece ends, but not at the end of the order" {
  blanks = [Rect(0, 0, 400, 510), Rect(0, 510, 400, 820)]
  expect lengths_for(blanks, 400, 820) == [510, 310]
  expect lengths_for(blanks.reversed(), 400, 820) == [510, 310]
  expect lengths_for(blanks[..1], 400, 510) == [510]
}

test "a piece is wide only if it's more than half the roll" {
  last = Rect(0, 300, 100, 500)
  expect lengths_for([Rect(0, 0, 200, 300), last], 400, 500) == [500]
  expect lengths_for([Rect(0, 0, 201, 300), last], 400, 500) == [300, 200]
  expect lengths_for([Rect(201, 0, 401, 300), last], 401, 500) == [500]
  expect lengths_for([Rect(200, 0, 401, 300), last], 401, 500) == [300, 200]
}

test "an unused stretch after a cut is part of the next length" {
  expect lengths_for([Rect(0, 0, 400, 510), Rect(0, 512, 400, 822)], 400, 822) == [510, 312]
}

test "a cut is left out if it would go through a piece, even by a centimeter" {
  wide = [Rect(0, 0, 300, 400), Rect(0, 400, 300, 700), Rect(0, 700, 300, 900)]
  expect lengths_for(wide + [Rect(300, 0, 400, 400)], 400, 900) == [400, 300, 200]
  expect lengths_for(wide + [Rect(300, 400, 400, 500)], 400, 900) == [400, 300, 200]
  expect lengths_for(wide + [Rect(300, 0, 400, 401)], 400, 900) == [700, 200]
  expect lengths_for(wide + [Rect(300, 399, 400, 500)], 400, 900) == [700, 200]
  expect lengths_for(wide + [Rect(300, 0, 400, 701)], 400, 900) == [900]
}

test "a wide piece may come from the spare corner of another" {
  (l_shape, last) = (Rect(0, 0, 400, 600), Rect(0, 700, 400, 900))
  expect lengths_for([l_shape, Rect(100, 200, 400, 500), last], 400, 900) == [600, 300]
  expect lengths_for([l_shape, Rect(100, 200, 400, 600), last], 400, 900) == [600, 300]
  expect lengths_for([l_shape, Rect(100, 200, 400, 700), last], 400, 900) == [700, 200]
}

import ./testing/jobs { areas_of }

const pillar = Rect(200, 100, 230, 130)

fn earliest_start(seams: HoleSeams, forbidden: [Rect], right: Int) -> Int {
  Hole(pillar, Rect(0, 0, 500, 300), areas_of(:forbid, forbidden), seams).earliest_start(right)
}

test "a strip goes round a hole only if a cross seam is allowed there" {
  expect earliest_start(:lines_only, [], 400) == 200
  expect earliest_start(:lines_or_cross_seams, [], 400) == 0
}

test "a strip that goes round a hole stops short of the areas that would block its cross seam" {
  beside = [Rect(0, 0, 50, 300), Rect(400, 0, 450, 300)]
  expect earliest_start(:lines_or_cross_seams, beside, 399) == 51
  expect earliest_start(:lines_or_cross_seams, beside, 400) == 200
}

test "a cross seam may meet a hole in the last centimeter that an area leaves clear" {
  expect earliest_start(:lines_or_cross_seams, [Rect(0, 0, 50, 129)], 400) == 0
  expect earliest_start(:lines_or_cross_seams, [Rect(0, 0, 50, 130)], 400) == 51
}

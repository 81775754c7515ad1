const straight = Pattern { across: 40, along: 64 }
const half_drop = Pattern { ..straight, is_half_drop: true }

fn Pattern.repeats_at(self, apart: (Int, Int)) -> Bool {
  @looks_alike(Point { x: 7, y: -3 }, Point { x: 7 + apart.0, y: -3 + apart.1 })
}

test "points look alike when they're whole repeats apart, both ways" {
  expect straight.repeats_at(each((0, 0), (40, 0), (0, -64), (-120, 128)))
  expect not straight.repeats_at(each((1, 0), (40, 63), (64, 40), (40, 32)))
}

test "with a half drop, every other column is half a repeat further along" {
  expect half_drop.repeats_at(each((0, 64), (40, 32), (-40, 96), (120, -32), (-80, 0)))
  expect not half_drop.repeats_at(each((0, 32), (40, 0), (-40, 64), (80, 32), (20, 32)))
}

import ./pattern { Pattern }
import ./rect { Point }
import ./region { Region }
import ./testing/cells { Place, cells_of, encloses_nothing }
import ./testing/jobs { areas_of, job_on }

// A room of 500 by 300, with a seam at x = 390.
fn room(forbidden: [Rect] = []) -> Job {
  job_on([Rect(0, 0, 500, 300)], areas_of(:forbid, forbidden))
}

fn piece(floor: Rect, x: Int, y: Int) -> Piece {
  shift = Point { x: x + 5 - floor.left, y: y + 5 - floor.top }
  Piece { floor: [floor], cut: [floor.grown(5).moved(shift)], shift }
}

fn plan_with(second: Piece, length: Int = 620) -> Plan {
  Plan { pile: :down, pieces: [piece(Rect(0, 0, 390, 300), 0, 0), second], length }
}

const fill = piece(Rect(390, 0, 500, 300), 0, 310)

test "accepts a sound plan" {
  expect find_fault(room(), plan_with(fill)) is none
  expect find_fault(room([Rect(391, 0, 450, 50), Rect(300, -9, 450, -1)]), plan_with(fill)) is none
}

test "refuses a plan that's wrong by one centimeter" {
  expect find_fault(room(), plan_with(piece(Rect(391, 0, 500, 300), 0, 310))) == :bare_floor
  expect find_fault(room(), plan_with(piece(Rect(389, 0, 500, 300), 0, 310))) == :double_layer
  expect find_fault(room(), plan_with(Piece { ..fill, cut: [Rect(0, 310, 119, 620)] }))
    == :short_allowance
  expect find_fault(room([Rect(390, 0, 450, 50)]), plan_with(fill)) == :forbidden_seam
  expect find_fault(room([Rect(300, -9, 450, 0)]), plan_with(fill)) == :forbidden_seam
  expect find_fault(room(), plan_with(piece(fill.floor[0], 281, 310))) == :off_the_roll
  expect find_fault(room(), plan_with(fill, 619)) == :off_the_roll
  expect find_fault(room(), plan_with(piece(fill.floor[0], 0, 309), 619)) == :overlapping_cuts
  expect find_fault(room(), plan_with(fill, 621)) == :inexact_order
}

test "refuses a piece that's turned to save carpet" {
  turned = Piece { ..fill, cut: [Rect(0, 310, 310, 430)] }
  expect find_fault(room(), plan_with(turned, 430)) == :short_allowance
}

test "refuses an unused centimeter at the start of the roll, or in the middle" {
  expect find_fault(room(), plan_with(piece(fill.floor[0], 0, 311), 621)) == :inexact_order

  pieces: List<Piece> = [piece(Rect(0, 0, 390, 300), 0, 1), piece(fill.floor[0], 0, 311)]
  expect find_fault(room(), Plan { pile: :down, pieces, length: 621 }) == :inexact_order
}

test "refuses a cut that's larger than its allowance" {
  longer = Piece { ..fill, cut: [Rect(0, 310, 120, 621)] }
  expect find_fault(room(), plan_with(longer, 621)) == :excess_carpet

  // Even a part with no area would widen the rectangle that the fitter cuts.
  extra = each(Rect(120, 310, 121, 311), Rect(300, 310, 300, 620))
  expect find_fault(room(), plan_with(Piece { ..fill, cut: fill.cut + [extra] })) == :excess_carpet
}

test "refuses a piece that reaches outside the rooms" {
  expect find_fault(room(), plan_with(piece(Rect(390, 0, 501, 300), 0, 310))) == :off_the_floor
}

test "refuses an extra piece that covers no floor" {
  extra = each(
    piece(Rect(600, 0, 700, 100), 200, 310),
    piece(Rect(100, 0, 100, 100), 200, 310),
    Piece { ..fill, floor: [], cut: [] },
  )

  sound = plan_with(fill)
  expect find_fault(room(), Plan { ..sound, pieces: sound.pieces + [extra] }) == :off_the_floor
}

test "refuses two L-shapes that reach into each other's rectangles" {
  shapes: List<List<Rect>> = [
    [Rect(0, 0, 200, 100), Rect(0, 100, 100, 200)],
    [Rect(201, 1, 301, 101), Rect(101, 101, 301, 201)],
  ]

  job = Job { ..room(), floor: Region(shapes[0] + shapes[1]), trim: 0 }
  pieces = shapes.map(floor => Piece { floor, cut: floor, shift: Point { x: 0, y: 0 } })
  expect find_fault(job, Plan { pile: :down, pieces, length: 201 }) == :interlocking_cuts
}

fn fault_in_one_piece(floor: Region) -> Fault? {
  bounds = floor.bounds()
  shift = Point { x: -bounds.left, y: -bounds.top }
  whole = Piece { floor: floor.rects, cut: floor.rects.map(rect => rect.moved(shift)), shift }
  find_fault(
    Job { ..room(), floor, trim: 0 },
    Plan { pile: :down, pieces: [whole], length: bounds.height() },
  )
}

test "refuses a piece that goes round a pillar, unless there's a way out, if only by a corner" {
  ring = Region([Rect(0, 0, 300, 300)]).without(Rect(100, 100, 130, 130))
  expect fault_in_one_piece(ring) == :closed_ring
  expect fault_in_one_piece(ring.without(Rect(0, 0, 100, 99))) == :closed_ring
  expect fault_in_one_piece(ring.without(Rect(0, 0, 100, 100))) is none
}

test "refuses just the pieces that go round something" (pillars: List<(Place, Place)>) {
  var floor = Region([Rect(-3, -3, 8, 8)])
  for (x, y) in pillars { floor = floor.without(Rect(x, y, x + 1, y + 1)) }

  expected: Fault? = if encloses_nothing(cells_of(floor.rects)) { none } else { :closed_ring }
  expect fault_in_one_piece(floor) == expected
}

const straight = Pattern { across: 40, along: 64 }

// Takes the fill piece from this place on a patterned roll.
fn fault_with_fill_at(pattern: Pattern, place: (Int, Int)) -> Fault? {
  (x, y) = place
  find_fault(Job { ..room(), pattern }, plan_with(piece(fill.floor[0], x, y), y + 310))
}

test "refuses a pattern that's a centimeter out at a seam" {
  expect fault_with_fill_at(straight, each((30, 320), (70, 320))) is none
  expect fault_with_fill_at(straight, each((29, 320), (31, 320), (30, 319), (30, 321), (30, 352)))
    == :unmatched_pattern
}

test "refuses a half drop that's matched as if it were straight" {
  half_drop = Pattern { ..straight, is_half_drop: true }
  expect fault_with_fill_at(half_drop, each((30, 352), (70, 320))) is none
  expect fault_with_fill_at(half_drop, each((30, 320), (70, 352))) == :unmatched_pattern
}

test "the pattern has to match at a cross join, but not at a corner or over a wall" {
  (second, expected) = each<(Rect, Fault?)>(
    (Rect(0, 100, 100, 200), :unmatched_pattern),
    (Rect(99, -100, 199, 0), :unmatched_pattern),
    (Rect(100, 100, 200, 200), none),
    (Rect(0, 101, 100, 201), none),
  )

  first = Rect(0, 0, 100, 100)
  job = Job { ..room(), floor: Region([first, second]), pattern: straight }
  pieces: List<Piece> = [piece(first, 0, 0), piece(second, 0, 110)]
  expect find_fault(job, Plan { pile: :down, pieces, length: 220 }) == expected
}

test "less than a repeat may go unused between two pieces, and nothing at either end" {
  expect fault_with_fill_at(Pattern { across: 39, along: 309 }, (0, 618)) is none
  expect fault_with_fill_at(Pattern { across: 39, along: 310 }, (0, 620)) == :inexact_order

  job = Job { ..room(), pattern: straight }
  expect find_fault(job, plan_with(piece(fill.floor[0], 30, 320), 631)) == :inexact_order

  pieces: List<Piece> = [piece(Rect(0, 0, 390, 300), 0, 1), piece(fill.floor[0], 30, 321)]
  expect find_fault(job, Plan { pile: :down, pieces, length: 631 }) == :inexact_order
}

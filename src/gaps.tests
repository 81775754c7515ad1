import ./weight
import ./testing/cells { Block }
import ./testing/jobs { areas_of }

test "the seamless spans hold just the lines that aren't allowed" (
  rooms: List<Block>,
  forbidden: List<Block>,
) {
  floor = Region(rooms.map(room => room.rect()))
  areas = areas_of(:forbid, forbidden.map(block => block.rect()))
  var expected = List<(Int, Int)>(), left = -7
  for x in -6..=15 {
    if weight.of_line(floor, areas, x) is none { continue }
    if x - left > 1 { expected.push((left, x)) }

    left = x
  }

  expect seamless_spans(floor, areas) == expected
}

// Turns the corners of a room into the floor that they enclose.
import ./rect { Point, Rect }
import ./region { Region, y_edges }

pub type OutlineError =
  | too_few_corners
  | repeated_corner(Point)
  | slanted_wall(from: Point, to: Point)
  | walls_meet(Point)

// The corners go round the room in either direction, and the first may be repeated at the end.
pub fn enclosed_by(corners: [Point]) -> Region {
  walls = walls_through(corners)
  check_is_simple(walls)

  // In each row, the upright walls lead in and out of the room by turns.
  upright = walls.filter(wall => wall.width() == 0).sorted_by(wall => wall.left)
  levels = y_edges(upright)
  var runs = List<Rect>()
  for i in 1..levels.size {
    (top, bottom) = (levels[i - 1], levels[i])
    crossed = upright.filter(wall => wall.top <= top and bottom <= wall.bottom)
    for pair in crossed.chunks(2) { runs.push(Rect(pair[0].left, top, pair[1].left, bottom)) }
  }

  Region(runs)
}

fn walls_through(corners: [Point]) -> List<Rect> {
  is_closed = corners.size > 1 and corners[0] == corners[corners.size - 1]
  count = if is_closed { corners.size - 1 } else { corners.size }
  if count < 4 { fail OutlineError.too_few_corners }

  var walls = List<Rect>()
  for i in 0..count {
    (from, to) = (corners[i], corners[(i + 1) % count])
    if from == to { fail OutlineError.repeated_corner(from) }
    if from.x != to.x and from.y != to.y { fail OutlineError.slanted_wall(from, to) }

    walls.push(Rect.between(from, to))
  }

  walls
}

// A wall may meet only the walls before and after it, and only at its ends.
fn check_is_simple(walls: [Rect]) {
  for i, wall in walls {
    for j, earlier in walls[..i] {
      is_adjacent = j == i - 1 or (j == 0 and i == walls.size - 1)
      meets = if is_adjacent { wall.contact(earlier) is not none } else { wall.touches(earlier) }
      if meets {
        place = Point { x: max(wall.left, earlier.left), y: max(wall.top, earlier.top) }
        fail OutlineError.walls_meet(place)
      }
    }
  }
}

// The places where a piece lies on both sides of a wall that's thinner than two allowances. No plan
// can avoid one that has a doorway in it, since no seam may touch a doorway.
import ./plan { Piece }
import ./rect { Rect }
import ./region { Region }

// `piece` is a position in the plan.
pub data ThinWall { piece: Int, rect: Rect, thickness: Int }

pub fn walls_for(pieces: [Piece], trim: Int) -> List<ThinWall> {
  var walls = List<ThinWall>()
  for index, piece in pieces {
    floor = Region(piece.floor)
    for gap in thin_gaps(floor, trim) {
      walls.push(ThinWall { piece: index, rect: gap, thickness: gap.width() })
    }

    // A quarter turn makes the walls that run across the page upright.
    for gap in thin_gaps(floor.turned_counterclockwise(), trim) {
      walls.push(ThinWall { piece: index, rect: gap.turned_clockwise(), thickness: gap.width() })
    }
  }

  walls.sorted_by(wall => (wall.piece, wall.rect.top, wall.rect.left))
}

// Returns just the walls that are upright.
fn thin_gaps(floor: Region, trim: Int) -> List<Rect> {
  floor.gaps().filter(gap => gap.width() < 2 * trim)
}

// The places where a piece lies on both sides of a wall that's thinner than two allowances. No plan
// can avoid one that has a doorway in it, since no seam may touch a doorway.
import ./pile { Pile }
import ./plan { Piece }
import ./rect { Rect }
import ./region { Region }

// `piece` is a position in the plan.
pub data ThinWall { piece: Int, rect: Rect, thickness: Int }

pub fn walls_for(pieces: [Piece], trim: Int) -> List<ThinWall> {
  var walls = List<ThinWall>()
  for index, piece in pieces {
    // A quarter turn makes the walls that run across the page upright.
    for turn in [Pile.down, Pile.left] {
      for gap in Region(piece.floor.map(rect => turn.to_roll(rect))).gaps() {
        if gap.width() < 2 * trim {
          walls.push(ThinWall { piece: index, rect: turn.to_floor(gap), thickness: gap.width() })
        }
      }
    }
  }

  walls.sorted_by(wall => (wall.piece, wall.rect.top, wall.rect.left))
}

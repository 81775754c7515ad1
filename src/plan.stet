// What the fitter gets back.
import ./pile { Pile }
import ./rect { Point, Rect, bounds_of }
import ./rules

// A piece's floor, rotated for the plan's pile and moved by `shift`, lies on its cut.
pub data Piece {
  floor: List<Rect>,  // what it covers once it's trimmed, on the floor plan
  cut: List<Rect>,    // what it takes from the roll, with its allowance
  shift: Point,
}

pub data Plan { pile: Pile, pieces: List<Piece>, length: Int }

// A fitter cuts a rectangle, and shapes it on the floor. This is that rectangle, on the roll.
pub fn Piece.blank(self) -> Rect { bounds_of(@cut) }

// Returns whether this piece needs none of the other's blank.
pub fn Piece.can_spare(self, other: Piece) -> Bool {
  claim result == rules.can_spare(self, other)

  blank = other.blank()
  prove every part in @cut {
    if part.overlaps(blank) {
      (x, y) = (max(part.left, blank.left), max(part.top, blank.top))
      rules.covers(@cut, x, y) and rules.spans(other.cut, x, y)
    }
  }

  not @cut.any(part => part.overlaps(blank))
}

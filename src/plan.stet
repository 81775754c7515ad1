// What the fitter gets back.
import ./pile { Pile }
import ./rect { Point, Rect, bounds_of }
import ./rules

// A piece's floor, rotated for the plan's pile and moved by `shift`, lies on its cut.
pub data Piece {
  floor: List<Rect>,  // what it covers once it's trimmed, on the floor plan
  cut: List<Rect>,    // what it takes from the roll, with its allowance
  shift: Point,
}

pub data Plan { pile: Pile, pieces: List<Piece>, length: Int }

// A straight seam between two pieces, which are given by their positions in the plan.
pub data Seam { line: Rect, first: Int, second: Int }

// Returns every seam, in order from left to right.
pub fn Plan.seams(self) -> List<Seam> {
  var seams = List<Seam>()
  for second, piece in @pieces {
    for first in 0..second {
      for line in shared_edges(@pieces[first], piece) { seams.push(Seam { line, first, second }) }
    }
  }

  seams.sorted_by(seam => (seam.line.left, seam.line.top))
}

fn shared_edges(a: Piece, b: Piece) -> List<Rect> {
  bits = a.floor.flat_map(rect => b.floor.filter_map(other => rect.contact(other)))
  var edges = List<Rect>()
  for bit in bits.sorted_by(bit => (bit.left, bit.top)) {
    if edges.find_where(edge => edge.touches(bit) and edge.hull(bit).area() == 0) is some(at) {
      edges[at] = edges[at].hull(bit)
    } else {
      edges.push(bit)
    }
  }

  edges
}

// A fitter cuts a rectangle, and shapes it on the floor. This is that rectangle, on the roll.
pub fn Piece.blank(self) -> Rect { bounds_of(@cut) }

// Returns whether this piece needs none of the other's blank.
pub fn Piece.can_spare(self, other: Piece) -> Bool {
  claim result == rules.can_spare(self, other)

  blank = other.blank()
  prove every part in @cut {
    if part.overlaps(blank) {
      (x, y) = (max(part.left, blank.left), max(part.top, blank.top))
      rules.covers(@cut, x, y) and rules.spans(other.cut, x, y)
    }
  }

  not @cut.any(part => part.overlaps(blank))
}

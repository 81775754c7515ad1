// What the fitter gets back.
import ./pile { Pile }
import ./rect { Point, Rect }

// A piece's floor, rotated for the plan's pile and moved by `shift`, lies on its cut.
pub data Piece {
  floor: List<Rect>,  // what it covers once it's trimmed, on the floor plan
  cut: List<Rect>,    // what it takes from the roll, with its allowance
  shift: Point,
}

pub data Plan { pile: Pile, pieces: List<Piece>, length: Int }

// The way that the pile runs on the floor plan, and how that turns the floor onto the roll.
//
// On the roll, x goes across, y goes along, and the pile always runs down. The floor is rotated to
// match. Swapping x and y would be simpler, but it would mirror every L-shaped piece.
import ./rect { Rect }

pub table Pile | arrow: Char {
  down         | '↓'
  right        | '→'
  up           | '↑'
  left         | '←'
}

// Rotates a part of the floor so that its pile runs down.
pub fn Pile.to_roll(self, rect: Rect) -> Rect {
  match self {
    :down => rect
    :right => rect.turned_clockwise()
    :up => Rect(-rect.right, -rect.bottom, -rect.left, -rect.top)
    :left => rect.turned_counterclockwise()
  }
}

// Undoes `to_roll`.
pub fn Pile.to_floor(self, rect: Rect) -> Rect {
  claim @to_roll(result) == rect

  match self {
    :down | :up => @to_roll(rect)
    :right => rect.turned_counterclockwise()
    :left => rect.turned_clockwise()
  }
}

test "a line that points along the pile points down the roll" {
  expect Pile.down.to_roll(Rect(0, 1, 0, 5)) == Rect(0, 1, 0, 5)
  expect Pile.right.to_roll(Rect(1, 0, 5, 0)) == Rect(0, 1, 0, 5)
  expect Pile.up.to_roll(Rect(0, -5, 0, -1)) == Rect(0, 1, 0, 5)
  expect Pile.left.to_roll(Rect(-5, 0, -1, 0)) == Rect(0, 1, 0, 5)
}

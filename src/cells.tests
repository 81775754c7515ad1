// The tests' slow and obvious view of a shape: the set of square centimeters that it covers.
import ./rect { Rect }

pub type Cell = (Int, Int)
pub type Place = Int where -6 <= it <= 6
pub type Extent = Int where 1 <= it <= 8

// A small rectangle for tests to generate. Two of them often meet.
pub data Block { x: Place, y: Place, width: Extent, height: Extent }

pub fn Block.rect(self) -> Rect { Rect(@x, @y, @x + @width, @y + @height) }

pub fn cells_of(rects: [Rect]) -> Set<Cell> {
  var cells = Set<Cell>()
  for rect in rects {
    for y in rect.top..rect.bottom {
      for x in rect.left..rect.right { cells.add((x, y)) }
    }
  }

  cells
}

// Returns whether there's a walk from each cell to every other, with no diagonal steps.
pub fn is_connected(cells: Set<Cell>) -> Bool {
  var reached = Set<Cell>(), waiting = copy cells.keys().first_items(1)
  while waiting.pop() is some((x, y)) {
    if not cells.has((x, y)) or reached.has((x, y)) { continue }

    reached.add((x, y))
    waiting.extend([(x - 1, y), (x + 1, y), (x, y - 1), (x, y + 1)])
  }

  reached.size == cells.size
}

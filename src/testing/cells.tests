// The tests' slow and obvious view of a shape: the set of square centimeters that it covers.
import ../rect { Rect, bounds_of }

pub type Cell = (Int, Int)
pub type Place = Int where -6 <= it <= 6
pub type Extent = Int where 1 <= it <= 8

// A small rectangle for tests to generate. Two of them often meet.
pub data Block { x: Place, y: Place, width: Extent, height: Extent }

pub fn Block.rect(self) -> Rect { Rect(@x, @y, @x + @width, @y + @height) }

pub fn cells_of(rects: [Rect]) -> Set<Cell> {
  var cells = Set<Cell>()
  for rect in rects {
    for y in rect.top..rect.bottom {
      for x in rect.left..rect.right { cells.add((x, y)) }
    }
  }

  cells
}

// Returns whether there's a walk from each cell to every other, with no diagonal steps.
pub fn is_connected(cells: Set<Cell>) -> Bool { connected_parts(cells).size <= 1 }

pub fn connected_parts(cells: Set<Cell>) -> List<Set<Cell>> {
  parts_joined_by(cells, (_, _) => true)
}

// Two cells that are side by side are in one part if they are joined.
pub fn parts_joined_by(cells: Set<Cell>, are_joined: fn(Cell, Cell) -> Bool) -> List<Set<Cell>> {
  var parts = List<Set<Cell>>(), unseen = copy cells
  for start in cells {
    var part = Set<Cell>(), waiting: List<Cell> = [start]
    while waiting.pop() is some((x, y)) {
      if not unseen.has((x, y)) { continue }

      _ = unseen.swap_remove((x, y))
      part.add((x, y))
      for next in [(x - 1, y), (x + 1, y), (x, y - 1), (x, y + 1)] {
        if unseen.has(next) and are_joined((x, y), next) { waiting.push(next) }
      }
    }

    if not part.is_empty() { parts.push(part) }
  }

  parts
}

// Returns whether there's a walk to the outside from every other cell. It may take diagonal steps,
// since nothing joins two cells that only share a corner.
pub fn encloses_nothing(cells: Set<Cell>) -> Bool {
  frame = bounds_of(cells.keys().map(((x, y)) => Rect(x, y, x + 1, y + 1))).grown(1)
  var unseen = cells_of([frame]).difference(cells), waiting: List<Cell> = [(frame.left, frame.top)]
  while waiting.pop() is some((x, y)) {
    if not unseen.has((x, y)) { continue }

    _ = unseen.swap_remove((x, y))
    for dx in -1..=1 {
      for dy in -1..=1 { waiting.push((x + dx, y + dy)) }
    }
  }

  unseen.is_empty()
}

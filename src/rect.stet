// Points and upright rectangles, in whole centimeters. x grows to the right and y grows downward.
import ./rules

pub data Point { x: Int, y: Int }

// A Rect with no width or no height is a line, such as a seam.
pub data Rect { left: Int, top: Int, right: Int, bottom: Int } where left <= right and top <= bottom

// Returns the Rect that has these opposite corners.
pub fn Rect.between(a: Point, b: Point) -> Rect {
  Rect { left: min(a.x, b.x), top: min(a.y, b.y), right: max(a.x, b.x), bottom: max(a.y, b.y) }
}

pub fn Rect.new(left: Int, top: Int, right: Int, bottom: Int) -> Rect {
  Rect { left, top, right, bottom }
}

pub fn Rect.width(self) -> Int { @right - @left }
pub fn Rect.height(self) -> Int { @bottom - @top }
pub fn Rect.area(self) -> Int { @width() * @height() }
pub fn Rect.has_area(self) -> Bool { @left < @right and @top < @bottom }
pub fn Rect.is_point(self) -> Bool { @left == @right and @top == @bottom }

// Returns whether the two share some area. Sharing only an edge doesn't count.
pub fn Rect.overlaps(self, other: Rect) -> Bool {
  max(@left, other.left) < min(@right, other.right)
    and max(@top, other.top) < min(@bottom, other.bottom)
}

// Returns whether the two share anything, even one corner.
pub fn Rect.touches(self, other: Rect) -> Bool {
  @left <= other.right and other.left <= @right and @top <= other.bottom and other.top <= @bottom
}

pub fn Rect.contains(self, other: Rect) -> Bool {
  @left <= other.left and other.right <= @right and @top <= other.top and other.bottom <= @bottom
}

// Returns the area or the edge that the two share, or none if that's no more than a corner.
pub fn Rect.contact(self, other: Rect) -> Rect? {
  if not @touches(other) { return none }

  shared_part = Rect {
    left: max(@left, other.left),
    top: max(@top, other.top),
    right: min(@right, other.right),
    bottom: min(@bottom, other.bottom),
  }

  if shared_part.is_point() { none } else { shared_part }
}

// Returns the smallest Rect that holds both.
pub fn Rect.hull(self, other: Rect) -> Rect {
  Rect {
    left: min(@left, other.left),
    top: min(@top, other.top),
    right: max(@right, other.right),
    bottom: max(@bottom, other.bottom),
  }
}

pub fn Rect.grown(self, margin: Int) -> Rect {
  require margin >= 0

  Rect(@left - margin, @top - margin, @right + margin, @bottom + margin)
}

pub fn Rect.moved(self, shift: Point) -> Rect {
  Rect(@left + shift.x, @top + shift.y, @right + shift.x, @bottom + shift.y)
}

// Returns it after a quarter turn round 0,0, as that's seen on the page.
pub fn Rect.turned_clockwise(self) -> Rect { Rect(-@bottom, @left, -@top, @right) }

// Undoes `turned_clockwise`. The horizontal line at y becomes the vertical line at x = y.
pub fn Rect.turned_counterclockwise(self) -> Rect { Rect(@top, -@right, @bottom, -@left) }

// Returns the gap between the two, sideways or up and down, whichever is larger.
pub fn Rect.distance(self, other: Rect) -> Int {
  sideways = max(@left - other.right, other.left - @right)
  up_or_down = max(@top - other.bottom, other.top - @bottom)
  max(max(sideways, up_or_down), 0)
}

// Returns the largest rects that lie beside, above and below a hole. They may overlap each other.
pub fn Rect.around(self, hole: Rect) -> List<Rect> {
  claim every x: Int, y: Int {
    rules.covers(result, x, y) == (rules.has_cell(self, x, y) and not rules.has_cell(hole, x, y))
  }

  if not @overlaps(hole) { return [self] }

  var sides = List<Rect>()
  if @left < hole.left { sides.push(Rect { ..self, right: hole.left }) }
  if hole.right < @right { sides.push(Rect { ..self, left: hole.right }) }
  if @top < hole.top { sides.push(Rect { ..self, bottom: hole.top }) }
  if hole.bottom < @bottom { sides.push(Rect { ..self, top: hole.bottom }) }
  sides
}

// Returns the smallest Rect that holds them all.
pub fn bounds_of(rects: [Rect]) -> Rect {
  require not rects.is_empty()
  claim rules.is_bounds(result, rects)

  var bounds = rects[0]
  for rect in rects { bounds = bounds.hull(rect) }
  bounds
}

test "a quarter turn clockwise takes the right of the page to its bottom" {
  expect Rect(1, 0, 5, 2).turned_clockwise() == Rect(-2, 1, 0, 5)
  expect Rect(-2, 1, 0, 5).turned_counterclockwise() == Rect(1, 0, 5, 2)
}

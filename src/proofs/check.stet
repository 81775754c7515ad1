// Why a piece goes round nothing, if all that it leaves bare can be reached from outside.
part of check

spec fn is_bare(floor: [Rect], rect: Rect) -> Bool { is_solid(rect) and misses(rect, floor) }

spec fn misses(rect: Rect, others: [Rect]) -> Bool {
  every x: Int, y: Int { not (has_cell(rect, x, y) and covers(others, x, y)) }
}

// The rect is no part of anything that the floor goes round.
spec fn is_open(floor: [Rect], rect: Rect) -> Bool {
  is_bare(floor, rect) and every inside: List<Rect> {
    if goes_round(floor, inside) { misses(rect, inside) }
  }
}

// What's shut in has floor beyond each of its four ends.
proof fn is_within_bounds(floor: [Rect], bounds: Rect, inside: [Rect]) {
  require goes_round(floor, inside), rules.is_bounds(bounds, floor)
  claim every part in inside {
    bounds.left < part.left
      and part.right < bounds.right
      and bounds.top < part.top
      and part.bottom < bounds.bottom
  }

  if inside.min_by(part => part.left) is some(end) {
    prove rules.is_near(end, 1, end.left - 1, end.top) and not covers(inside, end.left - 1, end.top)
  }

  if inside.max_by(part => part.right) is some(end) {
    prove rules.is_near(end, 1, end.right, end.top) and not covers(inside, end.right, end.top)
  }

  if inside.min_by(part => part.top) is some(end) {
    prove rules.is_near(end, 1, end.left, end.top - 1) and not covers(inside, end.left, end.top - 1)
  }

  if inside.max_by(part => part.bottom) is some(end) {
    prove rules.is_near(end, 1, end.left, end.bottom) and not covers(inside, end.left, end.bottom)
  }
}

// If one cell of a bare rect is shut in, so is any other, since there's a walk between them.
proof fn spreads(floor: [Rect], inside: [Rect], rect: Rect, x: Int, y: Int, to_x: Int, to_y: Int) {
  require goes_round(floor, inside), is_bare(floor, rect)
  require has_cell(rect, x, y), has_cell(rect, to_x, to_y), covers(inside, x, y)
  claim covers(inside, to_x, to_y)
  decreases (to_x - x).abs() + (to_y - y).abs()

  if x != to_x or y != to_y {
    (next_x, next_y) = (x + (to_x - x).sign(), y + (to_y - y).sign())
    spreads(floor, inside, rect, next_x, next_y, to_x, to_y)
  }
}

proof fn edge_is_open(floor: [Rect], bounds: Rect, rect: Rect) {
  require rules.is_bounds(bounds, floor), is_bare(floor, rect), not bounds.contains(rect)
  claim is_open(floor, rect)

  far_x = if rect.left < bounds.left { rect.left } else { rect.right - 1 }
  far_y = if rect.top < bounds.top { rect.top } else { rect.bottom - 1 }
  prove every inside: List<Rect>, x: Int, y: Int {
    if goes_round(floor, inside) and has_cell(rect, x, y) and covers(inside, x, y) { false }
  } by {
    spreads(floor, inside, rect, x, y, far_x, far_y)
    is_within_bounds(floor, bounds, inside)
  }
}

proof fn neighbor_is_open(floor: [Rect], way_out: Rect, rect: Rect) {
  require is_open(floor, way_out), is_bare(floor, rect), rect.touches(way_out)
  claim is_open(floor, rect)

  // The two share this point, and each has a cell with a corner there.
  (at_x, at_y) = (max(rect.left, way_out.left), max(rect.top, way_out.top))
  (near_x, near_y) = (min(at_x, rect.right - 1), min(at_y, rect.bottom - 1))
  (far_x, far_y) = (min(at_x, way_out.right - 1), min(at_y, way_out.bottom - 1))
  prove has_cell(way_out, far_x, far_y)
  prove every inside: List<Rect>, x: Int, y: Int {
    if goes_round(floor, inside) and has_cell(rect, x, y) and covers(inside, x, y) { false }
  } by {
    spreads(floor, inside, rect, x, y, near_x, near_y)
  }
}

proof fn nothing_is_shut_in(floor: [Rect], bounds: Rect, bare: [Rect], inside: List<Rect>) {
  require rules.is_bounds(bounds, floor), every rect in bare { is_open(floor, rect) }
  require every x: Int, y: Int {
    if has_cell(bounds, x, y) { covers(floor, x, y) or covers(bare, x, y) }
  }

  claim not goes_round(floor, inside)

  if goes_round(floor, inside) {
    is_within_bounds(floor, bounds, inside)
    (x, y) = (inside[0].left, inside[0].top)
    prove has_cell(inside[0], x, y) and covers(inside, x, y) and has_cell(bounds, x, y)
  }
}

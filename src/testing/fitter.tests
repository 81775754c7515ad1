// Follows a printed report as a fitter would, without seeing the plan that it was written from.
//
// Real rooms have too many cells to visit. So the floor is divided into tiles, along the lines of
// all its walls and seams.
import ../pattern { Pattern }
import ../rect { Point, Rect, bounds_of }
import ./cells { Cell, encloses_nothing }
import ./printout { CutRow, Drawing, Printout, SeamRow }
import ./repeats { look_alike }

// What the fitter knows of the job.
pub data Site {
  floor: List<Rect>,
  areas: List<Rect>,
  roll_width: Int,
  trim: Int,
  pattern: Pattern? = none,
  is_precut: Bool = false,
}

// `owner` is the label of the piece that covers it.
data Tile { rect: Rect, owner: Text }

pub fn expect_can_be_fitted(site: Site, report: Str) {
  printed = printout.read(report)
  tiles = lay_pieces(site, printed)
  expect_seams_part_the_pieces(site, printed.seams, tiles)
  expect_no_carpet_is_used_twice(printed.cuts)
  expect_short_trim_is_listed(site, printed, tiles)
  expect printed.pattern == site.pattern
  if site.pattern is some(pattern) { expect_seams_match(pattern, printed) }
  expect (printed.shop_lengths is not none) == site.is_precut
  if printed.shop_lengths is some(lengths) { expect_lengths_hold_the_pieces(lengths, printed) }

  var needed = List<Rect>()
  for cut in printed.cuts { needed.append(carpet_needed(site, printed, cut, tiles)) }

  // The carpet that's needed runs from the start of the order to its end, with no gap of a
  // whole repeat. Plain carpet has no gap at all.
  expect needed.any(rect => rect.top == 0)

  var reached = 0
  for rect in needed.sorted_by(rect => rect.top) {
    expect 0 <= rect.top < reached + (site.pattern?.along else 1)
    expect 0 <= rect.left and rect.right <= site.roll_width
    reached = max(reached, rect.bottom)
  }

  expect (printed.length, printed.roll_width, printed.trim) == (reached, site.roll_width, site.trim)
  expect -50 < printed.carpet_area - reached * site.roll_width <= 50
  expect -50 < printed.floor_area - tiles.values().sum(tile => tile.rect.area()) <= 50
  for cut in printed.cuts {
    expect_label_within(printed.seam_plan, cut.label, cut.lies_on)
    expect_label_within(printed.cutting_diagram, cut.label, cut.blank)
  }

  expect printed.cutting_diagram.ys.values().max() == reached
  expect_seams_and_areas_are_drawn(site, printed)
}

// These repeat Rect's methods, so that a slip in one of those can't hide.
fn is_within(inner: Rect, outer: Rect) -> Bool {
  outer.left <= inner.left
    and inner.right <= outer.right
    and outer.top <= inner.top
    and inner.bottom <= outer.bottom
}

fn share_area(a: Rect, b: Rect) -> Bool {
  a.left < b.right and b.left < a.right and a.top < b.bottom and b.top < a.bottom
}

fn share_a_point(a: Rect, b: Rect) -> Bool {
  a.left <= b.right and b.left <= a.right and a.top <= b.bottom and b.top <= a.bottom
}

// Returns each side of a tile, and the column and row that are beyond it.
fn sides(at: Cell, rect: Rect) -> [(Rect, Cell); 4] {
  [
    (Rect { ..rect, right: rect.left }, (at.0 - 1, at.1)),
    (Rect { ..rect, left: rect.right }, (at.0 + 1, at.1)),
    (Rect { ..rect, bottom: rect.top }, (at.0, at.1 - 1)),
    (Rect { ..rect, top: rect.bottom }, (at.0, at.1 + 1)),
  ]
}

fn divide_floor(floor: [Rect], seams: [SeamRow]) -> Map<Cell, Rect> {
  rects = seams.map(seam => seam.line) + floor
  xs = Set.of(rects.map(rect => rect.left) + rects.map(rect => rect.right)).keys().sorted()
  ys = Set.of(rects.map(rect => rect.top) + rects.map(rect => rect.bottom)).keys().sorted()
  var tiles = Map<Cell, Rect>()
  for i in 1..xs.size {
    for j in 1..ys.size {
      tile = Rect(xs[i - 1], ys[j - 1], xs[i], ys[j])
      if floor.any(room => is_within(tile, room)) { tiles[(i, j)] = tile }
    }
  }

  tiles
}

// Each stretch of floor that the walls and the listed seams enclose has to be where one piece lies.
fn lay_pieces(site: Site, printed: Printout) -> Map<Cell, Tile> {
  floor = divide_floor(site.floor, printed.seams)
  var tiles = Map<Cell, Tile>(), laid = List<Text>()
  for start, _ in floor {
    if tiles.has(start) { continue }

    enclosed = enclosed_with(start, floor, printed.seams)

    // Carpet can't be dropped over a pillar or a wall.
    expect encloses_nothing(Set.of(enclosed.keys()))

    bounds = bounds_of(enclosed.values())
    matching = printed.cuts.filter(cut => cut.lies_on == bounds)
    expect matching.size == 1
    laid.push(matching[0].label)
    for at, tile in enclosed { tiles[at] = Tile { rect: tile, owner: matching[0].label } }
  }

  expect laid.sorted() == printed.cuts.map(cut => cut.label).sorted()
  tiles
}

fn enclosed_with(start: Cell, floor: Map<Cell, Rect>, seams: [SeamRow]) -> Map<Cell, Rect> {
  var reached = Map<Cell, Rect>(), waiting: List<Cell> = [start]
  while waiting.pop() is some(at) {
    if reached.has(at) or not floor.has(at) { continue }

    reached[at] = floor[at]
    for (side, beyond) in sides(at, floor[at]) {
      if not seams.any(seam => is_within(side, seam.line)) { waiting.push(beyond) }
    }
  }

  reached
}

fn expect_seams_part_the_pieces(site: Site, seams: [SeamRow], tiles: Map<Cell, Tile>) {
  for seam in seams {
    expect not site.areas.any(area => share_a_point(area, seam.line))

    var both_sides = 0
    for at, tile in tiles {
      if not share_a_point(tile.rect, seam.line) { continue }

      for (side, beyond) in sides(at, tile.rect) {
        if not is_within(side, seam.line) { continue }

        expect [tile.owner, tiles[beyond].owner].sorted() == seam.labels.sorted()
        expect seams.count(other => is_within(side, other.line)) == 1
        both_sides += max(side.width(), side.height())
      }
    }

    expect seam.labels[0] != seam.labels[1]
    expect seam.length > 0 and both_sides == 2 * seam.length
    expect seam.length == max(seam.line.width(), seam.line.height())
  }
}

// Where two blanks overlap, a note gives that carpet to just one of them.
fn expect_no_carpet_is_used_twice(cuts: [CutRow]) {
  for i, a in cuts {
    for b in cuts[..i] {
      notes = a.spare_goes_to.count(label => label == b.label)
        + b.spare_goes_to.count(label => label == a.label)
      expect notes == if share_area(a.blank, b.blank) { 1 } else { 0 }
    }
  }
}

// Two edges of a piece that face each other need an allowance each. The report lists just the
// places where there's less carpet than that between them.
fn expect_short_trim_is_listed(site: Site, printed: Printout, tiles: Map<Cell, Tile>) {
  var short_area = 0
  for at, tile in tiles {
    for (gap, thickness) in gaps_after(at, tiles) {
      if thickness == 0 or thickness >= 2 * site.trim { continue }

      short_area += gap.area()
      expect printed.thin_walls.any(wall => {
        wall.label == tile.owner and wall.thickness == thickness and is_within(gap, wall.rect)
      })
    }
  }

  expect printed.thin_walls.sum(wall => wall.rect.area()) == short_area
  expect printed.promises_trim_everywhere == (short_area == 0)
}

// Returns the ways from a tile to the next of its piece, to the right and below, with their
// lengths.
fn gaps_after(at: Cell, tiles: Map<Cell, Tile>) -> List<(Rect, Int)> {
  rect = tiles[at].rect
  var lefts = List<Int>(), tops = List<Int>()
  for (column, row), other in tiles {
    if other.owner != tiles[at].owner { continue }
    if row == at.1 and column > at.0 { lefts.push(other.rect.left) }
    if column == at.0 and row > at.1 { tops.push(other.rect.top) }
  }

  var gaps = List<(Rect, Int)>()
  if lefts.min() is some(x) {
    gaps.push((Rect { ..rect, left: rect.right, right: x }, x - rect.right))
  }

  if tops.min() is some(y) {
    gaps.push((Rect { ..rect, top: rect.bottom, bottom: y }, y - rect.bottom))
  }

  gaps
}

// Turns a part of the floor clockwise, until the printed arrow points down as it does on the roll.
fn turned(rect: Rect, pile: Str) -> Rect {
  turns = ["down ↓", "right →", "up ↑", "left ←"].find(pile) else panic("no pile runs {pile}")
  var result = rect
  for _ in 0..turns {
    result = Rect(-result.bottom, result.left, -result.top, result.right)
  }

  result
}

// Lays the blank over its place with the trim all round. Returns the parts of the roll that its
// tiles need, none of which may have gone to another piece.
fn carpet_needed(site: Site, printed: Printout, cut: CutRow, tiles: Map<Cell, Tile>) -> List<Rect> {
  whole = turned(cut.lies_on.grown(site.trim), printed.pile)
  shift = Point { x: cut.blank.left - whole.left, y: cut.blank.top - whole.top }
  expect whole.moved(shift) == cut.blank and cut.size == (whole.width(), whole.height())

  own = tiles.values().filter(tile => tile.owner == cut.label)
  needed = own.map(tile => turned(tile.rect.grown(site.trim), printed.pile).moved(shift))
  for label in cut.spare_goes_to {
    other = printed.cuts.first_where(row => row.label == label) else panic("no piece is {label}")
    expect not needed.any(part => share_area(part, other.blank))
  }

  needed
}

// The two edges that meet at each seam come from places on the roll that look alike.
fn expect_seams_match(pattern: Pattern, printed: Printout) {
  for seam in printed.seams {
    line = turned(seam.line, printed.pile)
    edges = printed.cuts.filter(cut => seam.labels.has(cut.label)).map(cut => {
      whole = turned(cut.lies_on.grown(printed.trim), printed.pile)
      (cut.blank.left + line.left - whole.left, cut.blank.top + line.top - whole.top)
    })

    expect look_alike(pattern, edges[0], edges[1])
  }
}

// Each blank comes whole from one of the shop's lengths. The shop has cut only where a wide piece
// ends, and wherever one does that has nothing running on beside it.
fn expect_lengths_hold_the_pieces(lengths: [Int], printed: Printout) {
  var delivered = List<Rect>(), reached = 0
  for length in lengths {
    expect length > 0
    delivered.push(Rect(0, reached, printed.roll_width, reached + length))
    reached += length
  }

  expect reached == printed.length
  for cut in printed.cuts { expect delivered.any(length => is_within(cut.blank, length)) }

  var ends = Set.of([printed.length])
  for wide in printed.cuts.filter(cut => cut.size.0 > printed.roll_width / 2) {
    end = wide.blank.bottom
    if printed.cuts.all(cut => cut.blank.bottom <= end or cut.blank.top >= end) { ends.add(end) }
  }

  expect Set.of(delivered.map(length => length.bottom)) == ends
}

// The drawing's rulers put the label inside these bounds.
fn expect_label_within(drawing: Drawing, label: Str, bounds: Rect) {
  (label_column, label_row) = drawing.labels[label]
  for column, x in drawing.xs {
    expect if column < label_column { x < bounds.right } else { x > bounds.left }
  }

  for row, y in drawing.ys {
    expect if row < label_row { y < bounds.bottom } else { y > bounds.top }
  }
}

// A ruler doesn't mark every step. This returns its nearest marks on the two sides of one.
fn marks_around(ruler: Map<Int, Int>, step: Int) -> (Int, Int) {
  var low = Int.min_value(), high = Int.max_value()
  for at, cm in ruler {
    if at <= step { low = max(low, cm) }
    if at >= step { high = min(high, cm) }
  }

  (low, high)
}

// Dashes and shading are only where they may be right, and are wherever they must be.
fn expect_seams_and_areas_are_drawn(site: Site, printed: Printout) {
  drawing = printed.seam_plan
  seams = printed.seams.map(seam => seam.line)

  // An area that meets no floor needn't be drawn. A job's text can't have one.
  areas = site.areas.filter(area => site.floor.any(room => room.contact(area) is not none))
  for row, glyphs in drawing.glyphs {
    (top, bottom) = marks_around(drawing.ys, row)
    for column, glyph in glyphs {
      (left, right) = marks_around(drawing.xs, column)
      place = Rect(left, top, right, bottom)
      expect match glyph {
        '┊' => seams.any(seam => seam.width() == 0 and share_a_point(seam, place))
        '┄' => seams.any(seam => seam.height() == 0 and share_a_point(seam, place))
        '░' => site.areas.any(area => share_a_point(area, place))
        '│' | '─' => not seams.any(seam => is_within(place, seam))
        ' ' => not (seams + areas).any(rect => is_within(place, rect))
        else => true
      }
    }
  }
}

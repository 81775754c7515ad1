// Right-angled shapes of any kind: a floor, a strip of it or a piece of carpet.
import ./rect { Rect, bounds_of }
import ./rules { covers, has_cell }

// The rects never overlap. Each reaches sideways as far as the shape does, and then as far down as
// it can, and they're in reading order. So equal shapes have equal rects, and a vertical line cuts
// through the shape exactly where it cuts through a rect.
pub type Region { pub readonly rects: List<Rect> }

pub Region is Equal

// Returns the shape that the rects cover together. They may overlap.
pub fn Region.new(rects: [Rect]) -> Region {
  claim every x: Int, y: Int { covers(result.rects, x, y) == covers(rects, x, y) }

  solid = solid_from_left(rects)
  levels = y_edges(solid)
  var done = List<Rect>(), above = Map<(Int, Int), Int>()
  for i in 1..levels.size {
    invariant every x: Int, y: Int {
      covers(done, x, y) == (covers(solid, x, y) and y < levels[i - 1])
    }

    invariant levels.is_empty() or end_at(done, above, levels[i - 1])

    (top, bottom) = (levels[i - 1], levels[i])
    above = add_row(edit done, above, runs_in_row(solid, top, bottom), top, bottom)
  }

  Region { rects: done }
}

fn solid_from_left(rects: [Rect]) -> List<Rect> {
  claim every x: Int, y: Int { covers(result, x, y) == covers(rects, x, y) }
  claim is_from_left(result)

  rects.filter(rect => rect.has_area()).sorted_by(rect => rect.left)
}

spec fn is_from_left(rects: [Rect]) -> Bool {
  every i in 0..rects.size {
    every j in 0..i { rects[j].left <= rects[i].left }
  }
}

// Each entry leads to a rect that has those sides, and ends at this level.
spec fn end_at(rects: [Rect], positions: Map<(Int, Int), Int>, level: Int) -> Bool {
  every sides, at in positions {
    0 <= at < rects.size
      and rects[at].left == sides.0
      and rects[at].right == sides.1
      and rects[at].bottom == level
  }
}

// Adds a row's runs, each by lengthening the rect above it if that has the same sides. Returns a
// map from the sides of each run to the position of its rect, as `above` is for the row before.
fn add_row(
  edit done: List<Rect>,
  above: Map<(Int, Int), Int>,
  runs: [Rect],
  top: Int,
  bottom: Int,
) -> Map<(Int, Int), Int> {
  proved require top <= bottom, end_at(done, above, top), fill_row(runs, top, bottom)
  claim end_at(done, result, bottom)
  claim every x: Int, y: Int {
    covers(done, x, y) == (covers(old done, x, y) or covers(runs, x, y))
  }

  var current = Map<(Int, Int), Int>()
  for run in runs {
    invariant every sides, at in above {
      0 <= at < done.size
        and done[at].left == sides.0
        and done[at].right == sides.1
        and done[at].top <= top <= done[at].bottom <= bottom
    }

    if above.get((run.left, run.right)) is some(at) {
      merge(edit done, at, run)
      current[(run.left, run.right)] = at
    } else {
      current[(run.left, run.right)] = done.size
      done.push(run)
    }
  }

  current
}

spec fn fill_row(runs: [Rect], top: Int, bottom: Int) -> Bool {
  every run in runs { run.top == top and run.bottom == bottom }
}

// Extends one of the rects by another, with which it makes a rectangle.
fn merge(edit rects: List<Rect>, at: Int, other: Rect) {
  require 0 <= at < rects.size
  proved require rects[at].touches(other)
  proved require (rects[at].left == other.left and rects[at].right == other.right)
    or (rects[at].top == other.top and rects[at].bottom == other.bottom)
  claim every x: Int, y: Int {
    covers(rects, x, y) == (covers(old rects, x, y) or has_cell(other, x, y))
  }

  rects[at] = rects[at].hull(other)
}

// Returns the unbroken runs of a row that no rect begins or ends in.
fn runs_in_row(rects: [Rect], top: Int, bottom: Int) -> List<Rect> {
  proved require is_from_left(rects)
  proved require every rect in rects { not (top < rect.top < bottom or top < rect.bottom < bottom) }
  claim fill_row(result, top, bottom)
  claim every x: Int, y: Int {
    covers(result, x, y) == (top <= y < bottom and covers(rects, x, y))
  }

  var runs = List<Rect>()
  for count, rect in rects {
    // No rect that's still to come begins to the left of a run.
    invariant every run in runs {
      every i in count..rects.size { run.left <= rects[i].left }
    }

    if rect.bottom <= top or bottom <= rect.top { continue }

    run = Rect { ..rect, top, bottom }
    if runs.last() is some(last) and run.left <= last.right {
      merge(edit runs, runs.size - 1, run)
    } else {
      runs.push(run)
    }
  }

  runs
}

// Returns the x of every left and right edge, in order and without repeats.
pub fn x_edges(rects: [Rect]) -> List<Int> {
  distinct(rects.map(rect => rect.left) + rects.map(rect => rect.right))
}

// Returns the y of every top and bottom edge, in order and without repeats.
pub fn y_edges(rects: [Rect]) -> List<Int> {
  claim result.is_sorted()
  claim every rect in rects { result.has(rect.top) and result.has(rect.bottom) }

  distinct(rects.map(rect => rect.top) + rects.map(rect => rect.bottom))
}

fn distinct(take numbers: List<Int>) -> List<Int> {
  claim result.is_sorted() and every number in old numbers { result.has(number) }

  numbers.sort()
  numbers.dedup()
  numbers
}

pub fn Region.area(self) -> Int { @rects.sum(rect => rect.area()) }

pub fn Region.bounds(self) -> Rect { bounds_of(@rects) }

pub fn Region.turned_counterclockwise(self) -> Region {
  Region(@rects.map(rect => rect.turned_counterclockwise()))
}

// Returns the shape as rects that each reach up and down as far as it does.
pub fn Region.uprights(self) -> List<Rect> {
  @turned_counterclockwise().rects.map(rect => rect.turned_clockwise())
}

// Returns what lies inside the window.
pub fn Region.clip(self, window: Rect) -> Region {
  Region(@rects.filter_map(rect => rect.contact(window)))
}

pub fn Region.without(self, hole: Rect) -> Region {
  claim every x: Int, y: Int {
    covers(result.rects, x, y) == (covers(@rects, x, y) and not has_cell(hole, x, y))
  }

  Region(@rects.flat_map(rect => rect.around(hole)))
}

// Returns the connected parts. Two that meet only at a corner aren't connected.
pub fn Region.parts(self) -> List<Region> { @parts_joined_by((a, b) => a.contact(b) is not none) }

// Returns what the shape goes all the way round, such as a pillar, or a wall between two doorways.
// Here a corner is enough to lead out.
pub fn Region.holes(self) -> List<Region> {
  // The first part begins above the shape, so it's the outside.
  copy @surroundings().parts_joined_by((a, b) => a.touches(b))[1..]
}

// Returns the uncovered rects that have the shape along both their left and their right.
pub fn Region.gaps(self) -> List<Rect> {
  bounds = @bounds()
  @surroundings().rects.filter(rect => bounds.left < rect.left and rect.right < bounds.right)
}

// Returns all that the shape leaves uncovered, as far as a centimeter beyond its bounds.
fn Region.surroundings(self) -> Region {
  frame = @bounds().grown(1)
  from_left = @rects.sorted_by(rect => rect.left)
  levels = y_edges(@rects + [frame])
  var runs = List<Rect>()
  for i in 1..levels.size {
    var rest = Rect { ..frame, top: levels[i - 1], bottom: levels[i] }
    for rect in from_left {
      if not rect.overlaps(rest) { continue }

      runs.push(Rect { ..rest, right: rect.left })
      rest = Rect { ..rest, left: rect.right }
    }

    runs.push(rest)
  }

  Region(runs)
}

fn Region.parts_joined_by(self, are_joined: fn(Rect, Rect) -> Bool) -> List<Region> {
  var parts = List<Region>(), is_taken = List.filled(@rects.size, false)
  for first in 0..@rects.size {
    if is_taken[first] { continue }

    var found: List<Rect> = [@rects[first]], visited = 0
    while visited < found.size {
      current = found[visited]
      for other in first + 1..@rects.size {
        if not is_taken[other] and are_joined(current, @rects[other]) {
          is_taken[other] = true
          found.push(@rects[other])
        }
      }

      visited += 1
    }

    parts.push(Region { rects: found.sorted_by(rect => (rect.top, rect.left)) })
  }

  parts
}

// Returns the shape with a margin all round it.
pub fn Region.grown(self, margin: Int) -> Region { Region(@rects.map(rect => rect.grown(margin))) }

// Right-angled shapes of any kind: a floor, a strip of it or a piece of carpet.
import ./rect { Rect, bounds_of }

// The rects never overlap. Each reaches sideways as far as the shape does, and then as far down as
// it can, and they're in reading order. So equal shapes have equal rects, and a vertical line cuts
// through the shape exactly where it cuts through a rect.
pub type Region { pub readonly rects: List<Rect> }

pub Region is Equal

// Returns the shape that the rects cover together. They may overlap.
pub fn Region.new(rects: [Rect]) -> Region {
  solid = rects.filter(rect => rect.area() > 0).sorted_by(rect => rect.left)
  levels = y_edges(solid)
  var done = List<Rect>(), above = Map<(Int, Int), Int>()
  for i in 1..levels.size {
    // Maps the sides of each run in this row to the position of its rect in `done`.
    var current = Map<(Int, Int), Int>()
    for run in runs_in_row(solid, levels[i - 1], levels[i]) {
      if above.get((run.left, run.right)) is some(at) {
        done[at] = done[at].hull(run)
        current[(run.left, run.right)] = at
      } else {
        current[(run.left, run.right)] = done.size
        done.push(run)
      }
    }

    above = current
  }

  Region { rects: done }
}

// Returns the unbroken runs of a row that no rect begins or ends in. The rects are sorted by left.
fn runs_in_row(rects: [Rect], top: Int, bottom: Int) -> List<Rect> {
  var runs = List<Rect>()
  for rect in rects {
    if rect.bottom <= top or bottom <= rect.top { continue }

    run = Rect { ..rect, top, bottom }
    if runs.last() is some(last) and run.left <= last.right {
      runs[runs.size - 1] = last.hull(run)
    } else {
      runs.push(run)
    }
  }

  runs
}

// Returns the x of every left and right edge, in order and without repeats.
pub fn x_edges(rects: [Rect]) -> List<Int> {
  distinct(rects.map(rect => rect.left) + rects.map(rect => rect.right))
}

// Returns the y of every top and bottom edge, in order and without repeats.
pub fn y_edges(rects: [Rect]) -> List<Int> {
  distinct(rects.map(rect => rect.top) + rects.map(rect => rect.bottom))
}

fn distinct(take numbers: List<Int>) -> List<Int> {
  numbers.sort()
  numbers.dedup()
  numbers
}

pub fn Region.area(self) -> Int { @rects.sum(rect => rect.area()) }

pub fn Region.bounds(self) -> Rect { bounds_of(@rects) }

// Returns what lies inside the window.
pub fn Region.clip(self, window: Rect) -> Region {
  Region(@rects.filter_map(rect => rect.contact(window)))
}

pub fn Region.without(self, hole: Rect) -> Region {
  Region(@rects.flat_map(rect => rect.around(hole)))
}

// Returns the connected parts. Two that meet only at a corner aren't connected.
pub fn Region.parts(self) -> List<Region> {
  var parts = List<Region>(), is_taken = List.filled(@rects.size, false)
  for first in 0..@rects.size {
    if is_taken[first] { continue }

    var found: List<Rect> = [@rects[first]], visited = 0
    while visited < found.size {
      current = found[visited]
      for other in first + 1..@rects.size {
        if not is_taken[other] and current.contact(@rects[other]) is not none {
          is_taken[other] = true
          found.push(@rects[other])
        }
      }

      visited += 1
    }

    parts.push(Region { rects: found.sorted_by(rect => (rect.top, rect.left)) })
  }

  parts
}

// Returns the shape with a margin all round it.
pub fn Region.grown(self, margin: Int) -> Region { Region(@rects.map(rect => rect.grown(margin))) }

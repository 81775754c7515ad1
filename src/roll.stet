// Finds room on the roll for pieces, which it only ever slides, and never turns.
import ./pattern { Alignment, Column, Pattern }
import ./rect { Point, Rect }
import ./region { Region }

// The offcuts are the largest rectangles of unused carpet, so they may overlap each other. They
// include the spare corners of L-shaped pieces, and the rest of the roll.
pub type Roll { pattern: Pattern, offcuts: List<Rect>, pub readonly length: Int }

const endless = Int.max_value()

pub fn Roll.new(width: Int, pattern: Pattern) -> Roll {
  Roll { pattern, offcuts: [Rect(0, 0, width, endless)], length: 0 }
}

// Cuts the shape out as near the start of the roll as it fits and matches, and returns how far it
// was moved.
pub fn Roll.cut_out(
  edit self,
  shape: Region,
  alignment: Alignment,
  column: Column = :soonest,
) -> Point {
  bounds = shape.bounds()
  var first: Point? = none
  for offcut in @offcuts {
    if first is some(best) and offcut.top > best.y { continue }

    corner = @first_place(offcut, bounds, alignment, column) else continue
    if first is some(best) and (best.y, best.x) < (corner.y, corner.x) { continue }

    first = corner
  }

  place = first else panic("every piece fits across the roll at its floor's phases")
  shift = Point { x: place.x - bounds.left, y: place.y - bounds.top }
  for rect in shape.rects { @use_up(rect.moved(shift)) }
  shift
}

// Returns the longest cut that an offcut can give without lengthening the order, if it begins as
// these bounds do.
pub fn Roll.longest_offcut(
  self,
  bounds: Rect,
  alignment: Alignment,
  column: Column = :soonest,
) -> Int {
  var longest = 0
  for offcut in @offcuts {
    place =
      @first_place(offcut, Rect { ..bounds, bottom: bounds.top }, alignment, column) else continue
    longest = max(longest, min(offcut.bottom, @length) - place.y)
  }

  longest
}

// Matching leaves a scrap beside nearly every cut, and those would slow the search.
pub fn Roll.forget_smaller_than(edit self, width: Int, length: Int) {
  @offcuts.retain(offcut => offcut.width() >= width and offcut.height() >= length)
}

// Returns where in an offcut to put the top left corner of these bounds.
fn Roll.first_place(
  self,
  offcut: Rect,
  bounds: Rect,
  alignment: Alignment,
  column: Column,
) -> Point? {
  if bounds.width() > offcut.width() or bounds.height() > offcut.height() { return none }

  places = Rect {
    ..offcut,
    right: offcut.right - bounds.width(),
    bottom: offcut.bottom - bounds.height(),
  }

  @pattern.first_match(alignment, Point { x: bounds.left, y: bounds.top }, places, column)
}

fn Roll.use_up(edit self, used: Rect) {
  // What remains of an offcut touches the cut, and so does any other offcut that holds it.
  var nearby = List<Rect>(), remains = List<Rect>()
  for at in reverse 0..@offcuts.size {
    offcut = @offcuts[at]
    if not offcut.touches(used) { continue }

    if offcut.overlaps(used) {
      remains.append(offcut.around(used))
      _ = @offcuts.swap_remove(at)
    } else {
      nearby.push(offcut)
    }
  }

  for i, rest in remains {
    is_within_another = nearby.any(other => other.contains(rest))
      or remains[i + 1..].any(other => other.contains(rest))
    if is_within_another { continue }

    nearby.push(rest)
    @offcuts.push(rest)
  }

  @length = max(@length, used.bottom)
}

// Finds room on the roll for pieces, which it only ever slides, and never turns.
import ./rect { Point, Rect }
import ./region { Region }

// The offcuts are the largest rectangles of unused carpet, so they may overlap each other. They
// include the spare corners of L-shaped pieces, and the rest of the roll.
pub type Roll { offcuts: List<Rect>, pub readonly length: Int }

const endless = Int.max_value()

pub fn Roll.new(width: Int) -> Roll { Roll { offcuts: [Rect(0, 0, width, endless)], length: 0 } }

// Cuts the shape out as near the start of the roll as it fits, and returns how far it was moved.
pub fn Roll.cut_out(edit self, shape: Region) -> Point {
  bounds = shape.bounds()
  fitting = @offcuts.filter(offcut => {
    bounds.width() <= offcut.width() and bounds.height() <= offcut.height()
  })

  place = fitting.min_by(offcut => (offcut.top, offcut.left))
    else panic("no piece is wider than the roll")

  shift = Point { x: place.left - bounds.left, y: place.top - bounds.top }
  for rect in shape.rects { @use_up(rect.moved(shift)) }
  shift
}

// Returns the longest cut of this width that an offcut can give without lengthening the order.
pub fn Roll.longest_offcut(self, width: Int) -> Int {
  var longest = 0
  for offcut in @offcuts {
    if offcut.width() >= width {
      longest = max(longest, min(offcut.bottom, @length) - offcut.top)
    }
  }

  longest
}

fn Roll.use_up(edit self, used: Rect) {
  remains = @offcuts.filter(offcut => offcut.overlaps(used)).flat_map(offcut => offcut.around(used))
  @offcuts.retain(offcut => not offcut.overlaps(used))
  for i, rest in remains {
    is_within_another = @offcuts.any(other => other.contains(rest))
      or remains[i + 1..].any(other => other.contains(rest))
    if not is_within_another { @offcuts.push(rest) }
  }

  @length = max(@length, used.bottom)
}

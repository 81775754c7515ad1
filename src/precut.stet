// The lengths that the shop cuts the order into, so that the fitter can carry them.
import ./rect { Rect }

// Returns the lengths in the order in which they come off the roll. The blanks are the rectangles
// that the fitter has to cut from them.
pub fn lengths_for(blanks: [Rect], roll_width: Int, order: Int) -> List<Int> {
  require order > 0
  claim result.sum() == order and every length in result { length > 0 }

  // No piece is ruined.
  claim every blank in blanks {
    every y in blank.top + 1..blank.bottom {
      if y < order { not ends_at(result, y) }
    }
  }

  // The shop makes every cut that it should, and no other.
  claim every y: Int {
    ends_at(result, y) == (y == order or (0 < y < order and is_due(blanks, roll_width, y)))
  }

  wide_ends =
    blanks.filter(blank => 2 * blank.width() > roll_width).map(blank => blank.bottom).sorted()
  var lengths = List<Int>(), start = 0
  for at, end in wide_ends {
    invariant 0 <= start < order
      and lengths.sum() == start
      and every length in lengths { length > 0 }
    invariant start == 0 or wide_ends[..at].has(start)
    invariant every y: Int {
      ends_at(lengths, y)
        == (0 < y < order and wide_ends[..at].has(y) and is_due(blanks, roll_width, y))
    }

    // A piece beside the wide one may run on past its end, and a cut there would ruin it.
    if blanks.any(blank => blank.top < end < blank.bottom) { continue }

    if start < end < order {
      lengths.push(end - start)
      start = end
    }
  }

  lengths + [order - start]
}

// One of the lengths ends this far from the start of the order.
spec fn ends_at(lengths: [Int], y: Int) -> Bool {
  lengths.size > 0 and (lengths.sum() == y or ends_at(lengths[..lengths.size - 1], y))
}

// A wide piece ends here, and no piece runs on past it.
spec fn is_due(blanks: [Rect], roll_width: Int, y: Int) -> Bool {
  (any blank in blanks {
    blank.bottom == y and 2 * (blank.right - blank.left) > roll_width
  }) and every blank in blanks { blank.bottom <= y or y <= blank.top }
}

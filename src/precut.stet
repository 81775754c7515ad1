// The lengths that the shop cuts the order into, so that the fitter can carry them.
import ./rect { Rect }

// Returns the lengths in the order in which they come off the roll. The blanks are the rectangles
// that the fitter has to cut from them.
pub fn lengths_for(blanks: [Rect], roll_width: Int, order: Int) -> List<Int> {
  require order > 0

  wide_ends = blanks.filter(blank => 2 * blank.width() > roll_width).map(blank => blank.bottom)
  var lengths = List<Int>(), start = 0
  for end in wide_ends.sorted() {
    // A piece beside the wide one may run on past its end, and a cut there would ruin it.
    if blanks.any(blank => blank.top < end < blank.bottom) { continue }

    if start < end < order {
      lengths.push(end - start)
      start = end
    }
  }

  lengths + [order - start]
}

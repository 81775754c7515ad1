// The seams that the fitter makes.
import ./plan { Piece }
import ./rect { Rect }
import ./rules { are_solid, covers, has_cell }
import ./table_rules { has_edge, is_line, is_real, lists_join, meet_at, runs_between }

// A straight seam between two pieces, which are given by their positions in the plan.
pub data Seam { line: Rect, first: Int, second: Int }

pub fn Seam.length(self) -> Int {
  claim if is_line(@line) {
    result == max(@line.right - @line.left, @line.bottom - @line.top) and result > 0
  }

  @line.width() + @line.height()
}

// Returns every seam, in order from left to right.
pub fn seams_for(pieces: [Piece]) -> List<Seam> {
  proved require rules.floors_are_apart(pieces)
  proved require every piece in pieces { are_solid(piece.floor) }
  claim table_rules.seams_are_right(pieces, result)

  var seams = List<Seam>()
  for second in 0..pieces.size {
    invariant every seam in seams { is_real(seam, pieces) }
    invariant every i in 0..second {
      every j in 0..i { lists_join(seams, pieces[j], pieces[i]) }
    }

    for first in 0..second {
      invariant every i in 0..second {
        every j in 0..i { lists_join(seams, pieces[j], pieces[i]) }
      }

      invariant every j in 0..first { lists_join(seams, pieces[j], pieces[second]) }

      seams.append(seams_between(pieces, first, second))
    }
  }

  seams.sorted_by(seam => (seam.line.left, seam.line.top))
}

fn seams_between(pieces: [Piece], first: Int, second: Int) -> List<Seam> {
  require 0 <= first < second < pieces.size
  proved require are_apart(pieces[first].floor, pieces[second].floor)
  claim every seam in result { is_real(seam, pieces) }
  claim lists_join(result, pieces[first], pieces[second])

  lines = joined_up(contacts(pieces[first].floor, pieces[second].floor))
  seams = lines.map(line => Seam { line, first, second })
  prove every is_above: Bool, x: Int, y: Int {
    if any_has_edge(lines, is_above, x, y) {
      any seam in seams { has_edge(seam.line, is_above, x, y) }
    }
  }

  seams
}

fn contacts(a: [Rect], b: [Rect]) -> List<Rect> {
  proved require are_apart(a, b)
  claim every line in result { runs_between(line, a, b) }
  claim every is_above: Bool, x: Int, y: Int {
    if meet_at(a, b, is_above, x, y) { any_has_edge(result, is_above, x, y) }
  }

  // If two rects overlapped, they'd share this cell.
  prove every rect in a {
    every other in b {
      (x, y) = (max(rect.left, other.left), max(rect.top, other.top))
      not (covers(a, x, y) and covers(b, x, y))
        and not (has_cell(rect, x, y) and has_cell(other, x, y))
    }
  }

  a.flat_map(rect => b.filter_map(other => rect.contact(other)))
}

// Joins the bits that continue each other.
fn joined_up(bits: [Rect]) -> List<Rect> {
  proved require are_lines(bits)
  claim are_lines(result)
  claim every is_above: Bool, x: Int, y: Int {
    any_has_edge(result, is_above, x, y) == any_has_edge(bits, is_above, x, y)
  }

  var lines = List<Rect>()
  in_order = bits.sorted_by(bit => (bit.left, bit.top))
  for done, bit in in_order {
    invariant every is_above: Bool, x: Int, y: Int {
      any_has_edge(lines, is_above, x, y)
        == any i in 0..done { has_edge(in_order[i], is_above, x, y) }
    }

    add_bit(edit lines, bit)
  }

  lines
}

fn add_bit(edit lines: List<Rect>, bit: Rect) {
  proved require are_lines(lines), is_line(bit)
  claim are_lines(lines)
  claim every is_above: Bool, x: Int, y: Int {
    any_has_edge(lines, is_above, x, y)
      == (any_has_edge(old lines, is_above, x, y) or has_edge(bit, is_above, x, y))
  }

  if lines.find_where(line => line.touches(bit) and not line.hull(bit).has_area()) is some(at) {
    lines[at] = lines[at].hull(bit)
  } else {
    lines.push(bit)
  }
}

spec fn are_apart(a: [Rect], b: [Rect]) -> Bool {
  are_solid(a) and are_solid(b) and rules.share_no_cell(b, a)
}

spec fn are_lines(rects: [Rect]) -> Bool {
  every rect in rects { is_line(rect) }
}

spec fn any_has_edge(lines: [Rect], is_above: Bool, x: Int, y: Int) -> Bool {
  any line in lines { has_edge(line, is_above, x, y) }
}

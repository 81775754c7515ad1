// The rules for the tables that the fitter works from, cell by cell as in rules.stet.
import ./cut_list { Cut }
import ./job { Job }
import ./pile { Pile }
import ./plan { Piece, Plan }
import ./rect { Rect }
import ./rules { across_roll, along_roll, covers, has_cell, is_near, spans }
import ./seam_list { Seam }

// This cell of the roll stays with a blank, once its spare carpet has gone to others.
pub spec fn is_kept(cuts: [Cut], index: Int, x: Int, y: Int) -> Bool {
  0 <= index < cuts.size
    and has_cell(cuts[index].blank, x, y)
    and every other in cuts[index].spare_goes_to {
      0 <= other < cuts.size and not has_cell(cuts[other].blank, x, y)
    }
}

// `lies_on` is the bounds of the piece's floor. Laid with its pile this way, the blank covers that
// and the trim all round it, and no more.
pub spec fn blank_fits(cut: Cut, piece: Piece, pile: Pile, trim: Int) -> Bool {
  every x: Int, y: Int {
    has_cell(cut.lies_on, x, y) == spans(piece.floor, x, y)
      and is_near(cut.lies_on, trim, x, y) == has_cell(
        cut.blank,
        across_roll(pile, x, y) + piece.shift.x,
        along_roll(pile, x, y) + piece.shift.y,
      )
  }
}

// No spare carpet is taken from a piece's floor or its allowance.
pub spec fn keeps_allowance(cuts: [Cut], index: Int, piece: Piece, pile: Pile, trim: Int) -> Bool {
  every part in piece.floor {
    every x: Int, y: Int {
      if is_near(part, trim, x, y) {
        is_kept(
          cuts,
          index,
          across_roll(pile, x, y) + piece.shift.x,
          along_roll(pile, x, y) + piece.shift.y,
        )
      }
    }
  }
}

pub spec fn no_carpet_is_used_twice(cuts: [Cut]) -> Bool {
  every i in 0..cuts.size {
    every j in 0..i {
      every x: Int, y: Int { not (is_kept(cuts, i, x, y) and is_kept(cuts, j, x, y)) }
    }
  }
}

// Every blank lies within the ordered carpet. One begins just where that does, and one ends there.
pub spec fn blanks_match_order(job: Job, length: Int, cuts: [Cut]) -> Bool {
  (every cut in cuts {
    0 <= cut.blank.left
      and cut.blank.right <= job.roll_width
      and 0 <= cut.blank.top
      and cut.blank.bottom <= length
  })
    and (any cut in cuts { cut.blank.top == 0 })
    and any cut in cuts { cut.blank.bottom == length }
}

// The cell of the roll that lands on a cell of the floor, going only by a cut's row in the table.
// The blank's first cell lies at whichever corner of `lies_on` the pile turns to the top left.
pub spec fn taken_from(cut: Cut, pile: Pile, trim: Int, x: Int, y: Int) -> (Int, Int) {
  floor = cut.lies_on
  (across, along) = match pile {
    :down => (x - floor.left, y - floor.top)
    :right => (floor.bottom - 1 - y, x - floor.left)
    :up => (floor.right - 1 - x, floor.bottom - 1 - y)
    :left => (y - floor.top, floor.right - 1 - x)
  }

  (cut.blank.left + trim + across, cut.blank.top + trim + along)
}

// Cut and laid as the table says, a piece looks just past each seam as its neighbor would if that
// ran on uncut.
pub spec fn cuts_match(job: Job, plan: Plan, cuts: [Cut]) -> Bool {
  cuts.size == plan.pieces.size
    and if job.pattern is some(pattern) {
      every i, a in plan.pieces {
        every j, b in plan.pieces {
          every x: Int, y: Int {
            if rules.is_past_seam(a, b, x, y) {
              uncut = taken_from(cuts[i], plan.pile, job.trim, x, y)
              laid = taken_from(cuts[j], plan.pile, job.trim, x, y)
              rules.look_alike(pattern, uncut.0 - laid.0, uncut.1 - laid.1)
            }
          }
        }
      }
    }
}

pub spec fn cuts_are_right(job: Job, plan: Plan, cuts: [Cut]) -> Bool {
  cuts.size == plan.pieces.size
    and (every i, piece in plan.pieces { blank_fits(cuts[i], piece, plan.pile, job.trim) })
    and (every i, piece in plan.pieces { keeps_allowance(cuts, i, piece, plan.pile, job.trim) })
    and no_carpet_is_used_twice(cuts)
    and blanks_match_order(job, plan.length, cuts)
    and cuts_match(job, plan, cuts)
}

// The line includes the centimeter of edge above the cell, or else the one to its left.
pub spec fn has_edge(line: Rect, is_above: Bool, x: Int, y: Int) -> Bool {
  if is_above {
    line.top == y and line.bottom == y and line.left <= x < line.right
  } else {
    line.left == x and line.right == x and line.top <= y < line.bottom
  }
}

// That centimeter has a on one side of it, and b on the other.
pub spec fn meet_at(a: [Rect], b: [Rect], is_above: Bool, x: Int, y: Int) -> Bool {
  (other_x, other_y) = if is_above { (x, y - 1) } else { (x - 1, y) }
  (covers(a, x, y) and covers(b, other_x, other_y))
    or (covers(b, x, y) and covers(a, other_x, other_y))
}

pub spec fn is_line(rect: Rect) -> Bool { (rect.left == rect.right) != (rect.top == rect.bottom) }

// It's a straight line, and a meets b all along it.
pub spec fn runs_between(line: Rect, a: [Rect], b: [Rect]) -> Bool {
  is_line(line) and every is_above: Bool, x: Int, y: Int {
    if has_edge(line, is_above, x, y) { meet_at(a, b, is_above, x, y) }
  }
}

// The two pieces that the seam names meet all along it.
pub spec fn is_real(seam: Seam, pieces: [Piece]) -> Bool {
  0 <= seam.first < seam.second < pieces.size
    and runs_between(seam.line, pieces[seam.first].floor, pieces[seam.second].floor)
}

// Wherever these two pieces meet, a seam is listed.
pub spec fn lists_join(seams: [Seam], a: Piece, b: Piece) -> Bool {
  every is_above: Bool, x: Int, y: Int {
    if meet_at(a.floor, b.floor, is_above, x, y) {
      any seam in seams { has_edge(seam.line, is_above, x, y) }
    }
  }
}

pub spec fn seams_are_right(pieces: [Piece], seams: [Seam]) -> Bool {
  (every seam in seams { is_real(seam, pieces) }) and every i in 0..pieces.size {
    every j in 0..i { lists_join(seams, pieces[j], pieces[i]) }
  }
}

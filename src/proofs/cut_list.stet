// Why the cuts are right for any plan that keeps the rules.
part of cut_list

// The piece leaves to the other whatever carpet their blanks share.
spec fn gives_way(pieces: [Piece], index: Int, other: Int) -> Bool {
  0 <= index < pieces.size
    and 0 <= other < pieces.size
    and rules.can_spare(pieces[index], pieces[other])
    and (other > index or not rules.can_spare(pieces[other], pieces[index]))
}

spec fn is_clear_of(blank: Rect, other: Piece) -> Bool {
  every x: Int, y: Int { not (has_cell(blank, x, y) and spans(other.cut, x, y)) }
}

spec fn is_cut_for(cut: Cut, pieces: [Piece], index: Int) -> Bool {
  0 <= index < pieces.size
    and is_bounds(cut.blank, pieces[index].cut)
    and is_bounds(cut.lies_on, pieces[index].floor)
    and (every other in cut.spare_goes_to {
      0 <= other < pieces.size and rules.can_spare(pieces[index], pieces[other])
    })
    and every other in 0..pieces.size {
      if gives_way(pieces, index, other) {
        cut.spare_goes_to.has(other) or is_clear_of(cut.blank, pieces[other])
      }
    }
}

proof fn cuts_are_right(job: Job, plan: Plan, cuts: [Cut]) {
  require rules.keeps_every_rule(job, plan), cuts.size == plan.pieces.size
  require every i, cut in cuts { is_cut_for(cut, plan.pieces, i) }
  claim table_rules.cuts_are_right(job, plan, cuts)

  prove every i, piece in plan.pieces {
    table_rules.blank_fits(cuts[i], piece, plan.pile, job.trim)
  } by {
    blank_fits(cuts[i], piece, plan.pile, job.trim)
  }

  prove every i, piece in plan.pieces {
    table_rules.keeps_allowance(cuts, i, piece, plan.pile, job.trim)
  }

  prove table_rules.no_carpet_is_used_twice(cuts)
  prove table_rules.blanks_match_order(job, plan.length, cuts) by {
    blanks_match_order(job, plan, cuts)
  }

  prove every i, piece in plan.pieces { gives_shift(cuts[i], piece, plan.pile, job.trim) } by {
    blank_fits(cuts[i], piece, plan.pile, job.trim)
  }

  prove table_rules.cuts_match(job, plan, cuts) by { cuts_match(job, plan, cuts) }
}

// The cut's row in the table takes the floor to the roll just as the piece's shift does.
spec fn gives_shift(cut: Cut, piece: Piece, pile: Pile, trim: Int) -> Bool {
  table_rules.taken_from(cut, pile, trim, 0, 0)
    == (across_roll(pile, 0, 0) + piece.shift.x, along_roll(pile, 0, 0) + piece.shift.y)
}

proof fn cuts_match(job: Job, plan: Plan, cuts: [Cut]) {
  require rules.pattern_matches(job, plan.pieces), cuts.size == plan.pieces.size
  require every i, piece in plan.pieces { gives_shift(cuts[i], piece, plan.pile, job.trim) }
  claim table_rules.cuts_match(job, plan, cuts)
}

proof fn blanks_match_order(job: Job, plan: Plan, cuts: [Cut]) {
  require rules.cuts_are_on_roll(job, plan),
    rules.order_is_exact(job, plan),
    cuts.size == plan.pieces.size
  require every i, piece in plan.pieces {
    is_bounds(cuts[i].blank, piece.cut) and every part in piece.cut { rules.is_solid(part) }
  }

  claim table_rules.blanks_match_order(job, plan.length, cuts)

  prove every piece in plan.pieces {
    every part in piece.cut {
      covers(piece.cut, part.left, part.top) and covers(piece.cut, part.right - 1, part.bottom - 1)
    }
  }
}

proof fn blank_fits(cut: Cut, piece: Piece, pile: Pile, trim: Int) {
  require trim >= 0, every part in piece.floor { rules.is_solid(part) }
  require rules.has_allowance(piece, pile, trim), rules.has_no_excess(piece, pile, trim)
  require is_bounds(cut.blank, piece.cut), is_bounds(cut.lies_on, piece.floor)
  claim table_rules.blank_fits(cut, piece, pile, trim)
  claim gives_shift(cut, piece, pile, trim)

  // Each side of the blank is set by a corner of some part, on the floor and on the roll.
  prove every part in piece.floor {
    reaches(cut.blank, piece, pile, part.left - trim, part.top - trim)
      and reaches(cut.blank, piece, pile, part.right + trim - 1, part.bottom + trim - 1)
  }

  prove every part in piece.cut {
    lands_near(cut.lies_on, piece, pile, trim, part.left, part.top)
      and lands_near(cut.lies_on, piece, pile, trim, part.right - 1, part.bottom - 1)
  } by {
    // The same reason holds for both corners.
    carpet_lands_near(cut, piece, pile, trim, part.left, part.top)
    carpet_lands_near(cut, piece, pile, trim, part.right - 1, part.bottom - 1)
  }

  prove table_rules.blank_fits(cut, piece, pile, trim)
}

// Laid as the piece is, the blank reaches this cell of the floor plan.
spec fn reaches(blank: Rect, piece: Piece, pile: Pile, x: Int, y: Int) -> Bool {
  has_cell(blank, across_roll(pile, x, y) + piece.shift.x, along_roll(pile, x, y) + piece.shift.y)
}

proof fn carpet_lands_near(cut: Cut, piece: Piece, pile: Pile, trim: Int, x: Int, y: Int) {
  require rules.has_no_excess(piece, pile, trim), is_bounds(cut.lies_on, piece.floor)
  require covers(piece.cut, x, y)
  claim lands_near(cut.lies_on, piece, pile, trim, x, y)
}

// The rules that every plan has to keep, in terms of single square centimeters, which are called
// cells. The cell (x, y) has the point x,y as its top left corner. Nothing here calls the geometry
// that the planner uses, so that a slip there can't hide.
import ./job { Job }
import ./pattern { Pattern }
import ./pile { Pile }
import ./plan { Piece, Plan }
import ./rect { Rect }

pub spec fn has_cell(rect: Rect, x: Int, y: Int) -> Bool {
  rect.left <= x < rect.right and rect.top <= y < rect.bottom
}

pub spec fn is_solid(rect: Rect) -> Bool { rect.left < rect.right and rect.top < rect.bottom }

pub spec fn are_solid(rects: [Rect]) -> Bool {
  every rect in rects { is_solid(rect) }
}

pub spec fn is_near(rect: Rect, margin: Int, x: Int, y: Int) -> Bool {
  rect.left - margin <= x < rect.right + margin and rect.top - margin <= y < rect.bottom + margin
}

pub spec fn covers(rects: [Rect], x: Int, y: Int) -> Bool {
  any rect in rects { has_cell(rect, x, y) }
}

// The cell is within the smallest rectangle that holds all the rects.
pub spec fn spans(rects: [Rect], x: Int, y: Int) -> Bool {
  (any rect in rects { rect.left <= x })
    and (any rect in rects { x < rect.right })
    and (any rect in rects { rect.top <= y })
    and (any rect in rects { y < rect.bottom })
}

pub spec fn is_bounds(bounds: Rect, rects: [Rect]) -> Bool {
  (every rect in rects {
    bounds.left <= rect.left
      and rect.right <= bounds.right
      and bounds.top <= rect.top
      and rect.bottom <= bounds.bottom
  })
    and (any rect in rects { rect.left == bounds.left })
    and (any rect in rects { rect.top == bounds.top })
    and (any rect in rects { rect.right == bounds.right })
    and (any rect in rects { rect.bottom == bounds.bottom })
}

pub spec fn share_no_cell(a: [Rect], b: [Rect]) -> Bool {
  every x: Int, y: Int { not (covers(a, x, y) and covers(b, x, y)) }
}

// No bit of the floor is left bare.
pub spec fn floor_is_covered(job: Job, pieces: [Piece]) -> Bool {
  every x: Int, y: Int {
    if covers(job.floor.rects, x, y) {
      any piece in pieces { covers(piece.floor, x, y) }
    }
  }
}

// The piece covers some floor, and nothing else. A part with no cells would still get an allowance.
pub spec fn lies_on_floor(job: Job, piece: Piece) -> Bool {
  piece.floor.size > 0 and (every part in piece.floor { is_solid(part) }) and every x: Int, y: Int {
    if covers(piece.floor, x, y) { covers(job.floor.rects, x, y) }
  }
}

// No bit of the floor gets two pieces.
pub spec fn floors_are_apart(pieces: [Piece]) -> Bool {
  every i in 0..pieces.size {
    every j in 0..i { share_no_cell(pieces[i].floor, pieces[j].floor) }
  }
}

// Where a cell goes when the floor is rotated to point the pile down the roll.
pub spec fn across_roll(pile: Pile, x: Int, y: Int) -> Int {
  match pile {
    :down => x
    :right => -1 - y
    :up => -1 - x
    :left => y
  }
}

pub spec fn along_roll(pile: Pile, x: Int, y: Int) -> Int {
  match pile {
    :down => y
    :right => x
    :up => -1 - y
    :left => -1 - x
  }
}

// Laid with its pile this way, the piece has carpet for every cell within `trim` of its floor.
pub spec fn has_allowance(piece: Piece, pile: Pile, trim: Int) -> Bool {
  every part in piece.floor {
    is_in_range(part, trim) and every x: Int, y: Int {
      if is_near(part, trim, x, y) {
        covers(
          piece.cut,
          across_roll(pile, x, y) + piece.shift.x,
          along_roll(pile, x, y) + piece.shift.y,
        )
      }
    }
  }
}

// `every x: Int` only covers 64 bits. This says that it misses no cell near the rect.
pub spec fn is_in_range(rect: Rect, margin: Int) -> Bool {
  Int.min_value() <= min(rect.left, rect.top) - margin
    and max(rect.right, rect.bottom) + margin <= Int.max_value()
}

// When the piece is laid, this cell of the roll lands within `trim` of the rect.
pub spec fn lands_near(rect: Rect, piece: Piece, pile: Pile, trim: Int, x: Int, y: Int) -> Bool {
  (across, along) = (x - piece.shift.x, y - piece.shift.y)
  match pile {
    :down => is_near(rect, trim, across, along)
    :right => is_near(rect, trim, along, -1 - across)
    :up => is_near(rect, trim, -1 - across, -1 - along)
    :left => is_near(rect, trim, -1 - along, across)
  }
}

// The piece takes no carpet beyond its allowance.
pub spec fn has_no_excess(piece: Piece, pile: Pile, trim: Int) -> Bool {
  (every part in piece.cut { is_solid(part) }) and every x: Int, y: Int {
    if covers(piece.cut, x, y) {
      any part in piece.floor { lands_near(part, piece, pile, trim, x, y) }
    }
  }
}

// Two cells that are side by side have a centimeter of seam between them if they're in different
// pieces. This says that no such centimeter between a and b has a point in the area or on its edge.
pub spec fn no_seam_touches(area: Rect, a: [Rect], b: [Rect]) -> Bool {
  every x: Int, y: Int {
    (if area.left <= x <= area.right and area.top - 1 <= y <= area.bottom {
      not (covers(a, x - 1, y) and covers(b, x, y))
    })
      and (if area.left - 1 <= x <= area.right and area.top <= y <= area.bottom {
        not (covers(a, x, y - 1) and covers(b, x, y))
      })
  }
}

// No seam touches a doorway or a forbidden area.
pub spec fn seams_keep_out(job: Job, pieces: [Piece]) -> Bool {
  every area in job.areas {
    every i in 0..pieces.size {
      every j in 0..pieces.size {
        if i != j { no_seam_touches(area.rect, pieces[i].floor, pieces[j].floor) }
      }
    }
  }
}

// The floor covers none of `inside`, but shuts it in: no step leads out of it, even a diagonal one,
// except onto the floor.
pub spec fn goes_round(floor: [Rect], inside: [Rect]) -> Bool {
  inside.size > 0 and share_no_cell(floor, inside) and every part in inside {
    is_solid(part) and is_in_range(part, 1) and every x: Int, y: Int {
      if is_near(part, 1, x, y) { covers(inside, x, y) or covers(floor, x, y) }
    }
  }
}

// The piece goes all the way round no pillar or wall, of any shape.
pub spec fn goes_round_nothing(piece: Piece) -> Bool {
  every inside: List<Rect> { not goes_round(piece.floor, inside) }
}

// Every piece lies within the ordered carpet.
pub spec fn cuts_are_on_roll(job: Job, plan: Plan) -> Bool {
  every piece in plan.pieces {
    every x: Int, y: Int {
      if covers(piece.cut, x, y) { 0 <= x < job.roll_width and 0 <= y < plan.length }
    }
  }
}

// No two pieces share any carpet.
pub spec fn cuts_are_apart(pieces: [Piece]) -> Bool {
  every i in 0..pieces.size {
    every j in 0..i { share_no_cell(pieces[i].cut, pieces[j].cut) }
  }
}

// A rectangle can be cut round `other` without cutting into `piece`.
pub spec fn can_spare(piece: Piece, other: Piece) -> Bool {
  every x: Int, y: Int { not (covers(piece.cut, x, y) and spans(other.cut, x, y)) }
}

// No two pieces reach into each other's rectangles.
pub spec fn no_cuts_interlock(pieces: [Piece]) -> Bool {
  every i in 0..pieces.size {
    every j in 0..i {
      can_spare(pieces[i], pieces[j]) or can_spare(pieces[j], pieces[i])
    }
  }
}

// Some piece takes carpet from this centimeter of the roll's length.
pub spec fn uses_row(pieces: [Piece], y: Int) -> Bool {
  any piece in pieces {
    any part in piece.cut { part.left < part.right and part.top <= y < part.bottom }
  }
}

// Some piece takes carpet from the stretch of the roll that begins at y, and has this length.
pub spec fn uses_stretch(pieces: [Piece], y: Int, length: Int) -> Bool {
  any row in y..y + length { uses_row(pieces, row) }
}

// The order begins and ends with a piece. Between them, no whole repeat of a pattern goes unused,
// and no centimeter of plain carpet.
pub spec fn order_is_exact(job: Job, plan: Plan) -> Bool {
  repeat = if job.pattern is some(pattern) { pattern.along } else { 1 }
  plan.length > 0
    and uses_row(plan.pieces, 0)
    and uses_row(plan.pieces, plan.length - 1)
    and every y in 0..plan.length { uses_stretch(plan.pieces, y, repeat) }
}

// Two points of the roll that are this far apart look alike.
pub spec fn look_alike(pattern: Pattern, across: Int, along: Int) -> Bool {
  is_dropped = pattern.is_half_drop and across / pattern.across % 2 != 0
  across % pattern.across == 0
    and (if is_dropped { along - pattern.along / 2 } else { along }) % pattern.along == 0
}

// The cell is in b, and has a centimeter of seam with a on its left or above it.
pub spec fn is_past_seam(a: Piece, b: Piece, x: Int, y: Int) -> Bool {
  covers(b.floor, x, y) and (covers(a.floor, x - 1, y) or covers(a.floor, x, y - 1))
}

// Just past a seam, b looks as a would if it ran on uncut. The two cells of the roll that they'd
// put there are as far apart as their shifts.
pub spec fn runs_on(pattern: Pattern, a: Piece, b: Piece) -> Bool {
  every x: Int, y: Int {
    if is_past_seam(a, b, x, y) {
      look_alike(pattern, a.shift.x - b.shift.x, a.shift.y - b.shift.y)
    }
  }
}

// The pattern matches along every seam.
pub spec fn pattern_matches(job: Job, pieces: [Piece]) -> Bool {
  if job.pattern is some(pattern) {
    every a in pieces {
      every b in pieces { runs_on(pattern, a, b) }
    }
  }
}

pub spec fn keeps_every_rule(job: Job, plan: Plan) -> Bool {
  floor_is_covered(job, plan.pieces)
    and (every piece in plan.pieces { lies_on_floor(job, piece) })
    and floors_are_apart(plan.pieces)
    and (every piece in plan.pieces { has_allowance(piece, plan.pile, job.trim) })
    and (every piece in plan.pieces { has_no_excess(piece, plan.pile, job.trim) })
    and seams_keep_out(job, plan.pieces)
    and (every piece in plan.pieces { goes_round_nothing(piece) })
    and cuts_are_on_roll(job, plan)
    and cuts_are_apart(plan.pieces)
    and no_cuts_interlock(plan.pieces)
    and order_is_exact(job, plan)
    and pattern_matches(job, plan.pieces)
}

// Beside any rectangle that isn't floor, there's a cell that a given piece doesn't cover.
pub proof fn no_pillar_is_surrounded(job: Job, plan: Plan, piece: Piece, pillar: Rect) {
  require keeps_every_rule(job, plan), plan.pieces.has(piece)
  require is_solid(pillar), is_in_range(pillar, 1), share_no_cell(job.floor.rects, [pillar])
  claim any x: Int, y: Int {
    is_near(pillar, 1, x, y) and not has_cell(pillar, x, y) and not covers(piece.floor, x, y)
  }
}

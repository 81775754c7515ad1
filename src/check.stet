// Checks a finished plan against the rules. It works on rectangles, so it's quick enough for every
// run, and its claims say that what it accepts keeps the rules for every cell.
part proofs/check

import ./job { Job }
import ./pile { Pile }
import ./plan { Piece, Plan }
import ./rect { Rect, bounds_of }
import ./rules { are_solid, covers, goes_round, has_cell, is_solid }

pub type Fault =
  | bare_floor
  | off_the_floor
  | double_layer
  | short_allowance
  | excess_carpet
  | forbidden_seam
  | closed_ring
  | off_the_roll
  | overlapping_cuts
  | interlocking_cuts
  | inexact_order
  | unmatched_pattern

pub fn find_fault(job: Job, plan: Plan) -> Fault? {
  claim if result is none { rules.keeps_every_rule(job, plan) }

  pieces = plan.pieces
  if not floor_is_covered(job, pieces) { return :bare_floor }
  if not pieces.all(piece => lies_on_floor(job, piece)) { return :off_the_floor }
  if not floors_are_apart(pieces) { return :double_layer }
  if not pieces.all(piece => has_allowance(piece, plan.pile, job.trim)) { return :short_allowance }
  if not pieces.all(piece => has_no_excess(piece, plan.pile, job.trim)) { return :excess_carpet }
  if not seams_keep_out(job, pieces) { return :forbidden_seam }
  if not pieces.all(piece => goes_round_nothing(piece)) { return :closed_ring }
  if not cuts_are_on_roll(job, plan) { return :off_the_roll }
  if not cuts_are_apart(pieces) { return :overlapping_cuts }
  if not no_cuts_interlock(pieces) { return :interlocking_cuts }
  if not order_is_exact(job, plan) { return :inexact_order }
  if not pattern_matches(job, pieces) { return :unmatched_pattern }

  none
}

fn floor_is_covered(job: Job, pieces: [Piece]) -> Bool {
  claim if result { rules.floor_is_covered(job, pieces) }

  floor = job.floor.rects
  var bare = copy floor
  for at, piece in pieces {
    invariant every x: Int, y: Int {
      if covers(floor, x, y) {
        covers(bare, x, y) or any i in 0..at { covers(pieces[i].floor, x, y) }
      }
    }

    bare = without_all(bare, piece.floor)
  }

  bare.is_empty()
}

fn lies_on_floor(job: Job, piece: Piece) -> Bool {
  claim if result { rules.lies_on_floor(job, piece) }

  not piece.floor.is_empty()
    and piece.floor.all(part => part.has_area())
    and without_all(piece.floor, job.floor.rects).is_empty()
}

fn has_allowance(piece: Piece, pile: Pile, trim: Int) -> Bool {
  require trim >= 0
  claim if result { rules.has_allowance(piece, pile, trim) }

  piece.floor.all(part => {
    needed = pile.to_roll(part.grown(trim)).moved(piece.shift)
    without_all([needed], piece.cut).is_empty()
  })
}

fn has_no_excess(piece: Piece, pile: Pile, trim: Int) -> Bool {
  require trim >= 0
  claim if result { rules.has_no_excess(piece, pile, trim) }

  needed = piece.floor.map(part => pile.to_roll(part.grown(trim)).moved(piece.shift))
  piece.cut.all(part => part.has_area()) and without_all(piece.cut, needed).is_empty()
}

fn without_all(rects: [Rect], holes: [Rect]) -> List<Rect> {
  claim every x: Int, y: Int {
    covers(result, x, y) == (covers(rects, x, y) and not covers(holes, x, y))
  }

  claim if are_solid(rects) { are_solid(result) }

  var rest = copy rects
  for hole in holes { rest = without(rest, hole) }

  rest
}

fn without(rects: [Rect], hole: Rect) -> List<Rect> {
  claim every x: Int, y: Int {
    covers(result, x, y) == (covers(rects, x, y) and not has_cell(hole, x, y))
  }

  claim if are_solid(rects) { are_solid(result) }

  var rest = List<Rect>()
  for rect in rects {
    if rect.overlaps(hole) { rest.append(frame_around(rect, hole)) } else { rest.push(rect) }
  }

  rest
}

fn frame_around(rect: Rect, hole: Rect) -> List<Rect> {
  require rect.overlaps(hole)
  claim every x: Int, y: Int {
    covers(result, x, y) == (has_cell(rect, x, y) and not has_cell(hole, x, y))
  }

  claim are_solid(result)

  (top, bottom) = (max(rect.top, hole.top), min(rect.bottom, hole.bottom))
  var sides = List<Rect>()
  if rect.top < top { sides.push(Rect { ..rect, bottom: top }) }
  if rect.left < hole.left { sides.push(Rect(rect.left, top, hole.left, bottom)) }
  if hole.right < rect.right { sides.push(Rect(hole.right, top, rect.right, bottom)) }
  if bottom < rect.bottom { sides.push(Rect { ..rect, top: bottom }) }
  sides
}

fn floors_are_apart(pieces: [Piece]) -> Bool {
  claim if result { rules.floors_are_apart(pieces) }

  every i in 0..pieces.size {
    every j in 0..i { are_apart(pieces[i].floor, pieces[j].floor) }
  }
}

fn cuts_are_on_roll(job: Job, plan: Plan) -> Bool {
  claim if result { rules.cuts_are_on_roll(job, plan) }

  plan.length > 0 and plan.pieces.all(piece => {
    piece.cut.all(part => Rect(0, 0, job.roll_width, plan.length).contains(part))
  })
}

fn cuts_are_apart(pieces: [Piece]) -> Bool {
  claim if result { rules.cuts_are_apart(pieces) }

  every i in 0..pieces.size {
    every j in 0..i { are_apart(pieces[i].cut, pieces[j].cut) }
  }
}

fn no_cuts_interlock(pieces: [Piece]) -> Bool {
  claim if result { rules.no_cuts_interlock(pieces) }

  every i in 0..pieces.size {
    every j in 0..i {
      pieces[i].can_spare(pieces[j]) or pieces[j].can_spare(pieces[i])
    }
  }
}

fn are_apart(first: [Rect], second: [Rect]) -> Bool {
  claim if result { rules.share_no_cell(first, second) }

  first.all(a => second.all(b => not a.overlaps(b)))
}

fn seams_keep_out(job: Job, pieces: [Piece]) -> Bool {
  claim if result { rules.seams_keep_out(job, pieces) }

  every i in 0..pieces.size {
    every j in 0..i { join_keeps_out(job, pieces[i].floor, pieces[j].floor) }
  }
}

fn join_keeps_out(job: Job, first: [Rect], second: [Rect]) -> Bool {
  claim if result {
    every area in job.areas {
      rules.no_seam_touches(area.rect, first, second)
        and rules.no_seam_touches(area.rect, second, first)
    }
  }

  first.all(a => second.all(b => {
    seam = a.contact(b) else return true
    job.areas.all(area => not seam.touches(area.rect))
  }))
}

// Spreads inward from outside the piece, and returns whether that reaches all that it leaves bare.
fn goes_round_nothing(piece: Piece) -> Bool {
  require not piece.floor.is_empty()
  claim if result { rules.goes_round_nothing(piece) }

  floor = piece.floor
  bounds = bounds_of(floor)
  bare = without_all([bounds.grown(1)], floor)
  var reached = bare.filter(rect => not bounds.contains(rect))
  var shut_in = bare.filter(rect => bounds.contains(rect))
  prove every rect in reached { is_open(floor, rect) } by { edge_is_open(floor, bounds, rect) }
  while reached.pop() is some(way_out) {
    invariant every rect in reached { is_open(floor, rect) }
    invariant every rect in shut_in { is_bare(floor, rect) }
    invariant every rect in bare { shut_in.has(rect) or is_open(floor, rect) }

    prove every rect in shut_in {
      if rect.touches(way_out) { is_open(floor, rect) }
    } by {
      neighbor_is_open(floor, way_out, rect)
    }

    reached.append(shut_in.filter(rect => rect.touches(way_out)))
    shut_in.retain(rect => not rect.touches(way_out))
  }

  prove every inside: List<Rect> {
    if shut_in.is_empty() { not goes_round(floor, inside) }
  } by {
    nothing_is_shut_in(floor, bounds, bare, inside)
  }

  shut_in.is_empty()
}

fn order_is_exact(job: Job, plan: Plan) -> Bool {
  claim if result { rules.order_is_exact(job, plan) }

  repeat = job.pattern_or_plain().along
  var reached = 0
  while reached < plan.length {
    // No unused repeat begins before here.
    invariant every y in 0..reached { rules.uses_stretch(plan.pieces, y, repeat) }

    reached = end_of_cut_in(plan.pieces, reached, repeat) else return false
  }

  plan.length > 0
    and end_of_cut_in(plan.pieces, 0, 1) is not none
    and end_of_cut_in(plan.pieces, plan.length - 1, 1) is not none
}

// Returns where some part of a cut that uses this stretch of the roll ends.
fn end_of_cut_in(pieces: [Piece], start: Int, length: Int) -> Int? {
  require length > 0
  claim if result is some(end) {
    start < end and every y in start..end { rules.uses_stretch(pieces, y, length) }
  }

  for piece in pieces {
    for part in piece.cut {
      if part.has_area() and part.top - length < start < part.bottom {
        prove every y in start..part.bottom { rules.uses_stretch(pieces, y, length) } by {
          prove rules.uses_row(pieces, max(y, part.top))
        }

        return part.bottom
      }
    }
  }

  none
}

fn pattern_matches(job: Job, pieces: [Piece]) -> Bool {
  claim if result { rules.pattern_matches(job, pieces) }

  pattern = job.pattern else return true
  pieces.all(a => pieces.all(b => pattern.looks_alike(a.shift, b.shift) or share_no_seam(a, b)))
}

fn share_no_seam(first: Piece, second: Piece) -> Bool {
  claim if result {
    every x: Int, y: Int { not rules.is_past_seam(first, second, x, y) }
  }

  first.floor.all(a => second.floor.all(b => a.contact(b) is none))
}

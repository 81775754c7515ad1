// The rectangles that the fitter cuts. A piece is only given its shape once it's on the floor.
part proofs/cut_list

import ./job { Job }
import ./pile { Pile }
import ./plan { Piece, Plan }
import ./rect { Rect, bounds_of }
import ./region { Region }
import ./rules { across_roll, along_roll, covers, has_cell, is_bounds, lands_near, spans }
import ./table_rules

pub data Cut {
  blank: Rect,               // the rectangle to cut, on the roll
  lies_on: Rect,             // the bounds of its floor, on the floor plan
  spare_goes_to: List<Int>,  // the cuts whose blanks come partly or wholly out of this one
}

// Returns a cut for each piece, in the same order.
pub fn cuts_for(plan: Plan) -> List<Cut> {
  claim every job: Job {
    if rules.keeps_every_rule(job, plan) { table_rules.cuts_are_right(job, plan, result) }
  }

  cuts = List.filled_by(plan.pieces.size, index => cut_for(plan.pieces, index))
  prove every job: Job {
    if rules.keeps_every_rule(job, plan) { table_rules.cuts_are_right(job, plan, cuts) }
  } by {
    if rules.keeps_every_rule(job, plan) { cuts_are_right(job, plan, cuts) }
  }

  cuts
}

fn cut_for(pieces: [Piece], index: Int) -> Cut {
  require 0 <= index < pieces.size
  claim is_cut_for(result, pieces, index)

  piece = pieces[index]
  blank = piece.blank()
  var spare_goes_to = List<Int>()
  for at, other in pieces {
    invariant every given in spare_goes_to {
      0 <= given < at and rules.can_spare(piece, pieces[given])
    }

    invariant every earlier in 0..at {
      if gives_way(pieces, index, earlier) {
        spare_goes_to.has(earlier) or is_clear_of(blank, pieces[earlier])
      }
    }

    if not (blank.overlaps(other.blank()) and piece.can_spare(other)) { continue }

    // Where neither needs the carpet that their blanks share, the later piece gets it.
    if at > index or not other.can_spare(piece) { spare_goes_to.push(at) }
  }

  Cut { blank, lies_on: bounds_of(piece.floor), spare_goes_to }
}

// Returns what the fitter takes from the roll for a piece: its blank, less what goes to others.
pub fn taken_for(cuts: [Cut], index: Int) -> Region {
  claim every x: Int, y: Int {
    covers(result.rects, x, y) == table_rules.is_kept(cuts, index, x, y)
  }

  others = cuts[index].spare_goes_to
  var taken = Region([cuts[index].blank])
  for done, other in others {
    invariant every x: Int, y: Int {
      covers(taken.rects, x, y)
        == (has_cell(cuts[index].blank, x, y) and every i in 0..done {
          0 <= others[i] < cuts.size and not has_cell(cuts[others[i]].blank, x, y)
        })
    }

    taken = taken.without(cuts[other].blank)
  }

  taken
}

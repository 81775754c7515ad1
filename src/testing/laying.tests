// A slow model of a sound plan, for floors so small that every cell can be visited.
import ../cut_list
import ../job { Job }
import ../pattern { Pattern }
import ../pile { Pile }
import ../plan { Piece, Plan }
import ../rect { Rect }
import ../seam_list
import ./cells { Cell, cells_of, is_connected }
import ./repeats { look_alike }

// Returns the cell of the roll that lies on a cell of the floor, by quarter turns of its middle.
fn roll_cell(piece: Piece, pile: Pile, cell: Cell) -> Cell {
  var middle = (2 * cell.0 + 1, 2 * cell.1 + 1)
  turns = match pile {
    :down => 0
    :right => 1
    :up => 2
    :left => 3
  }

  for _ in 0..turns { middle = (-middle.1, middle.0) }
  (middle.0.floor_div(2) + piece.shift.x, middle.1.floor_div(2) + piece.shift.y)
}

// Lays the carpet one cell at a time, as the spec describes it.
pub fn expect_sound(job: Job, plan: Plan) {
  var owners = Map<Cell, Int>(), used = Set<Cell>()
  for index, piece in plan.pieces {
    var needed = Set<Cell>()
    for (x, y) in cells_of(piece.floor) {
      expect not owners.has((x, y))
      owners[(x, y)] = index
      for near in cells_of([Rect(x - job.trim, y - job.trim, x + job.trim + 1, y + job.trim + 1)]) {
        needed.add(roll_cell(piece, plan.pile, near))
      }
    }

    expect is_connected(cells_of(piece.floor))
    expect cells_of(piece.cut) == needed
    expect not used.has_any(needed)
    used.add_all(needed)
  }

  expect Set.of(owners.keys()) == cells_of(job.floor.rects)
  expect used.all(((x, _)) => 0 <= x < job.roll_width)

  rows = Set.of(used.map(((_, y)) => y)).keys().sorted()
  expect rows.first() == 0 and rows.last() == plan.length - 1
  for i in 1..rows.size { expect rows[i] - rows[i - 1] <= (job.pattern?.along else 1) }
  if job.pattern is some(pattern) { expect_pattern_runs_on(pattern, plan, owners) }
  for area in job.areas {
    // The four cells around each point of the area meet at it.
    for (x, y) in cells_of([
      Rect { ..area.rect, right: area.rect.right + 1, bottom: area.rect.bottom + 1 },
    ]) {
      around =
        [(x - 1, y - 1), (x, y - 1), (x, y), (x - 1, y)].map(cell => owners.get(cell) else -1)
      for i in 0..4 {
        (a, b) = (around[i], around[(i + 1) % 4])
        expect a == b or a == -1 or b == -1
      }
    }
  }
}

// Each cell looks as it would if the piece next to it ran on.
fn expect_pattern_runs_on(pattern: Pattern, plan: Plan, owners: Map<Cell, Int>) {
  for (x, y), owner in owners {
    for beside in [(x - 1, y), (x, y - 1)] {
      other = owners.get(beside) else continue
      laid = roll_cell(plan.pieces[owner], plan.pile, (x, y))
      expect look_alike(pattern, laid, roll_cell(plan.pieces[other], plan.pile, (x, y)))
    }
  }
}

// The listed seams are just the edges between cells of different pieces.
pub fn expect_seams_are_listed(plan: Plan) {
  var owners = Map<Cell, Int>(), expected = Set<(Cell, Cell)>(), listed = List<(Cell, Cell)>()
  for index, piece in plan.pieces {
    for cell in cells_of(piece.floor) { owners[cell] = index }
  }

  for (x, y), owner in owners {
    for before in [(x - 1, y), (x, y - 1)] {
      if owners.get(before) is some(other) and other != owner { expected.add((before, (x, y))) }
    }
  }

  for seam in seam_list.seams_for(plan.pieces) {
    for y in seam.line.top..seam.line.bottom {
      listed.push(((seam.line.left - 1, y), (seam.line.left, y)))
    }

    for x in seam.line.left..seam.line.right {
      listed.push(((x, seam.line.top - 1), (x, seam.line.top)))
    }

    (a, b) = listed[listed.size - 1]
    expect Set.of([owners[a], owners[b]]) == Set.of([seam.first, seam.second])
  }

  expect listed.sorted() == expected.keys().sorted()
}

// A fitter who follows the list of blanks gets all of each piece, and needs no carpet twice.
pub fn expect_blanks_can_be_cut(plan: Plan) {
  cuts = cut_list.cuts_for(plan)
  var used = Set<Cell>()
  for index, piece in plan.pieces {
    given_up = cells_of(cuts[index].spare_goes_to.map(other => cuts[other].blank))
    kept = cells_of([cuts[index].blank]).difference(given_up)
    expect kept.has_all(cells_of(piece.cut)) and not used.has_any(kept)
    expect cells_of(cut_list.taken_for(cuts, index).rects) == kept
    used.add_all(kept)
  }
}

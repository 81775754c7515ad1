// Slow models of what's possible: whether a job has a plan, and whether it needs a cross seam.
import ../job { Area, Job }
import ../pile { Pile }
import ../rect { Rect }
import ./cells { Cell, cells_of, connected_parts, encloses_nothing, parts_joined_by }
import ./fitter { Site }

pub fn allowed_piles(job: Job) -> List<Pile> {
  Pile.all.filter(pile => job.pile is none or job.pile == pile)
}

// Cuts a connected floor along every straight line that's allowed, again and again, and returns
// whether all that's left is narrow enough for the roll, and goes round nothing. A cut never rules
// out a later one.
fn can_be_seamed(job: Job, cells: Set<Cell>, is_pile_vertical: Bool) -> Bool {
  across = cells.map(((x, y)) => if is_pile_vertical { x } else { y })
  if Set.of(across).size + 2 * job.trim <= job.roll_width and encloses_nothing(cells) {
    return true
  }

  for (dx, dy) in [(1, 0), (0, 1)] {
    for at in Set.of(cells.map(((x, y)) => x * dx + y * dy)) {
      seam = cells.filter(((x, y)) => x * dx + y * dy == at and cells.has((x - dx, y - dy)))
      is_forbidden =
        seam.any(((x, y)) => job.areas.any(area => area.rect.touches(Rect(x, y, x + dy, y + dx))))
      if seam.is_empty() or is_forbidden { continue }

      before = cells.filter(((x, y)) => x * dx + y * dy < at)
      parts = connected_parts(before) + connected_parts(cells.difference(before))
      return parts.all(part => can_be_seamed(job, part, is_pile_vertical))
    }
  }

  false
}

pub fn has_a_plan(job: Job) -> Bool {
  parts = connected_parts(cells_of(job.floor.rects))
  allowed_piles(job).any(pile => parts.all(part => can_be_seamed(job, part, pile is :up | :down)))
}

// A job may be refused only if this one would be.
pub fn in_narrower_plain(job: Job) -> Job {
  Job { ..job, pattern: none, roll_width: job.roll_width - ((job.pattern?.across else 1) - 1) }
}

// Returns whether a seam along the pile may run from wall to wall, past the left side of this cell.
// The pile runs down.
fn may_run_past(areas: [Area], cells: Set<Cell>, cell: Cell) -> Bool {
  x = cell.0
  var top = cell.1, bottom = cell.1 + 1
  while cells.has((x - 1, top - 1)) and cells.has((x, top - 1)) { top -= 1 }
  while cells.has((x - 1, bottom)) and cells.has((x, bottom)) { bottom += 1 }
  not areas.any(area => area.rect.touches(Rect(x, top, x, bottom)))
}

// Makes every seam along the pile that's allowed, and returns whether the roll can give what's
// left.
pub fn needs_no_cross_seam(job: Job, pile: Pile) -> Bool {
  turned = job.turned_to_roll(pile)
  across = job.pattern?.across else 1
  connected_parts(cells_of(turned.floor.rects)).all(floor => {
    pieces = parts_joined_by(
      floor,
      (a, b) => a.0 == b.0 or not may_run_past(turned.areas, floor, max(a, b)),
    )
    spans = pieces.map(piece => piece.map(((x, _)) => x).sorted())
    pieces.all(piece => encloses_nothing(piece)) and any phase in 0..across {
      spans.all(
        xs => (xs[0] + phase).floor_mod(across) + xs[xs.size - 1] - xs[0] < job.strip_width()
      )
    }
  })
}

// Returns whether the areas, between them, block every line along the pile for a strip's width.
pub fn blocks_a_strip(site: Site, pile: Pile) -> Bool {
  spans = site.areas.map(area => {
    if pile is :up | :down { (area.left, area.right) } else { (area.top, area.bottom) }
  })

  spans.any(((start, _)) => every at in start..start + site.roll_width - 2 * site.trim {
    spans.any(((from, to)) => from <= at <= to)
  })
}

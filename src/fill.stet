// A fill piece is no wider than half the roll. It may be made of several shorter lengths, joined
// end to end, which can come from offcuts or lie side by side on the roll.
import ./job { Job }
import ./rect { Rect }
import ./region { Region }
import ./weight

// A place where a seam may go straight across a piece.
pub data Join { y: Int, weight: Int }

pub fn is_fill(job: Job, piece: Region) -> Bool {
  2 * piece.bounds().grown(job.trim).width() <= job.roll_width
}

// Returns the places for a join, from top to bottom. Each leaves just two connected lengths.
pub fn allowed_joins(job: Job, piece: Region) -> List<Join> {
  if not is_fill(job, piece) { return [] }

  bounds = piece.bounds()
  areas = weight.areas_near(bounds, job.areas)
  var joins = List<Join>()
  for y in bounds.top + job.min_length..=bounds.bottom - job.min_length {
    met = piece.rects.filter(rect => rect.top <= y <= rect.bottom)
    [rect] = met else continue
    seam = weight.of_seams([Rect { ..rect, top: y, bottom: y }], areas) else continue
    slivers = [y - rect.top, rect.bottom - y].sum(depth => weight.of_sliver(depth, rect.width()))
    joins.push(Join { y, weight: seam + slivers })
  }

  joins
}

// Returns the best join in `lowest..=highest`. Each centimeter from the target counts as one of
// roll. The joins are in order from top to bottom.
pub fn join_near(job: Job, joins: [Join], target: Int, lowest: Int, highest: Int) -> Join? {
  in_reach = between(joins, lowest, highest)

  // No join can win if its distance alone costs more than one that's next to the target.
  nearest =
    try in_reach.get(min(in_reach.partition_point(join => join.y < target), in_reach.size - 1))
  farthest = nearest.cost(job, target) / weight.cost_per_cm_of_roll
  between(in_reach, target - farthest, target + farthest).min_by(join => join.cost(job, target))
}

fn Join.cost(self, job: Job, target: Int) -> Int {
  weight.cost(job.seam_cost, (@y - target).abs(), @weight)
}

fn between(joins: [Join], lowest: Int, highest: Int) -> [Join] {
  above = joins[..joins.partition_point(join => join.y <= highest)]
  above[above.partition_point(join => join.y < lowest)..]
}

// Returns the lengths above and below a join.
pub fn split(piece: Region, join: Join) -> (Region, Region) {
  bounds = piece.bounds()
  (piece.clip(Rect { ..bounds, bottom: join.y }), piece.clip(Rect { ..bounds, top: join.y }))
}

import ./job { SeamCost }
import ./testing/jobs { areas_of, job_on }

fn joins_in(rects: [Rect], forbidden: [Rect] = []) -> List<Int> {
  job = job_on(rects, areas_of(:forbid, forbidden))
  allowed_joins(job, job.floor).map(join => join.y)
}

test "a join leaves the shortest allowed length at each end" {
  expect joins_in([Rect(0, 0, 60, 102)]) == [50, 51, 52]
  expect joins_in([Rect(0, 0, 60, 99)]) == []
}

test "only a piece that's no wider than half the roll is joined" {
  expect joins_in([Rect(0, 0, 190, 100)]) == [50]
  expect joins_in([Rect(0, 0, 191, 100)]) == []
}

test "a join doesn't touch a forbidden area, or cut both arms of a U" {
  expect joins_in([Rect(0, 0, 60, 104)], [Rect(60, 51, 90, 53)]) == [50, 54]
  expect joins_in([Rect(0, 0, 30, 52), Rect(60, 0, 90, 52), Rect(0, 52, 90, 104)]) == [53, 54]
}

test "a join weighs more near a doorway, or if it leaves a sliver" {
  door = areas_of(:doorway, [Rect(-10, 200, 0, 280)])
  job = Job { ..job_on([Rect(0, 0, 100, 600)], door), min_length: 1 }
  joins = allowed_joins(job, job.floor)
  weights = Map.of(joins, join => (join.y, join.weight))
  expect [140, 141, 199, 281, 339, 340].map(y => weights[y]) == [100, 105, 395, 395, 105, 100]
  expect [10, 20, 580, 590].map(y => weights[y]) == [300, 100, 100, 300]

  // It moves clear of the doorway, unless the fitter only cares for the length of the order.
  expect join_near(job, joins, 300, 0, 600)?.y == 340
  expect join_near(Job { ..job, seam_cost: 0 }, joins, 300, 0, 600)?.y == 300
}

test "the join that's chosen is the best of all those in reach" (
  drawn: List<(u8, u8)>,
  target: u8,
  reach: (u8, u8),
  seam_cost: SeamCost,
) {
  job = Job { ..job_on([]), seam_cost }
  joins = drawn.sorted().map(((y, seam)) => Join { y, weight: seam })
  in_reach = joins.filter(join => reach.0 <= join.y <= reach.1)
  expect join_near(job, joins, target, reach.0, reach.1)
    == in_reach.min_by(join => 100 * (join.y - target).abs() + seam_cost * join.weight)
}

// What a plan costs, and how the cheapest is chosen. The planner's other tests need nothing that's
// private to it, and are in planner_tests/, by topic.
import ./job { SeamCost }
import ./job_file
import ./rect { Rect }
import ./seam_list
import ./testing/houses { House, RealRoll, RealTrim, Side }
import ./testing/jobs { job_from, plan_for }
import ./testing/repeats { Repeats }
import ./testing/small_jobs { SmallJob, with_small_pattern }

test "a small saving is worth extra seams only if the fitter says so" {
  room = ["pile down", "room a 0,0 630,500"]
  expect plan_for(room) is Plan { length: 1020, pieces: [_, _], .. }
  expect plan_for(room + ["seam-cost 0"]).length < 1020
}

test "even if seams cost nothing, they decide between orders of the same length" {
  room = ["seam-cost 0", "joins 0", "room a 0,0 590,290"]
  expect plan_for(room + ["pile down"]) is Plan { length: 600, pieces: [_, _], .. }
  expect plan_for(room) is Plan { length: 600, pieces: [_], .. }
}

test "the cheapest quote orders no more than the default does" {
  lounge = "room lounge 0,0 610,0 610,230 340,230 340,630 0,630"
  expect plan_for([lounge]).length <= 765
  expect plan_for([lounge, "seam-cost 0"]).length <= 765
}

test "paying to save seam doesn't buy more carpet and more seam" {
  plan = plan_for(["room lounge 0,0 610,0 610,550 330,550 330,600 0,600"])
  expect 4 * plan.length + seam_list.seams_for(plan.pieces).sum(seam => seam.length()) <= 4 * 1235
}

test "the search finds plans that suit the whole range of seam costs" {
  // For these rooms, each of the plans is better at its own seam cost than the other four are.
  (seam_cost, length, seam_weight) =
    each((0, 1618, 2506), (10, 1619, 1460), (25, 1670, 1120), (100, 1730, 960), (1000, 1920, 830))
  best = best_candidate(job_from([
    "seam-cost {seam_cost}",
    "room a 0,0 520,0 520,510 160,510 160,840 0,840",
    "room b 1000,0 1520,0 1520,320 1390,320 1390,540 1000,540",
  ]))
  expect 100 * best.plan.length + seam_cost * best.weight <= 100 * length + seam_cost * seam_weight
}

test "a plan is charged for all its seams: along strips, across fill pieces and between sections" {
  rooms = each(
    "room a 0,0 450,600",
    "room a 0,0 700,500\nroom b 800,0 1500,400",
    "room a 0,0 700,700\nforbid sofa 50,50 400,200\nforbid table 300,500 650,650",
    "room a 0,0 700,300\nroom b 0,330 700,700\nroom c 0,300 180,330\nroom d 210,300 700,330",
    "joins 0\nroom a 0,0 600,200\nroom b 0,200 100,300\nroom c 0,300 600,500\n"
      + "forbid sofa 0,50 320,150\nforbid table 280,350 600,450",
  )

  job = job_from(["pile down", rooms])
  for candidate in all_candidates(job) {
    expect candidate.weight == seam_list.seams_for(candidate.plan.pieces).sum(seam => seam.length())
  }
}

// Plans the job at each of the seam costs, and compares every two of the answers.
fn expect_seam_cost_can_be_trusted(job: Job, seam_costs: [SeamCost]) {
  answers =
    seam_costs.map(seam_cost => some(best_candidate(Job { ..job, seam_cost })) catch _ { none })
  for i, my_answer in answers {
    for j, other_answer in answers {
      expect (my_answer is none) == (other_answer is none)
      (some(mine), some(other)) = (my_answer, other_answer) else continue
      extra_roll = mine.plan.length - other.plan.length
      if seam_costs[i] < seam_costs[j] { expect extra_roll <= 0 }
      expect 100 * extra_roll <= seam_costs[i] * (other.weight - mine.weight)
    }
  }
}

// Plans differ most among these.
type LowSeamCost = Int where 0 <= it <= 50

test "a lower seam cost orders no more, and no other gives a better plan" (
  small: SmallJob,
  low: LowSeamCost,
) {
  expect_seam_cost_can_be_trusted(small.job(), [0, low, low + 1, small.seam_cost, 1000])
}

test "with a pattern, a lower seam cost orders no more, and no other gives a better plan" (
  small: SmallJob,
  repeats: Repeats,
  low: LowSeamCost,
) {
  expect_seam_cost_can_be_trusted(with_small_pattern(small.job(), repeats), [
    0,
    low,
    small.seam_cost,
  ])
}

test "in a house, a lower seam cost orders no more, and no other gives a better plan" (
  house: House,
  low: LowSeamCost,
) {
  set_time_limit(120s)
  expect_seam_cost_can_be_trusted(job_file.parse(house.describe().0), [0, low, house.seam_cost])
}

type SomeJoins = Int where 1 <= it <= 10

// Returns a stretch that's strictly inside a length, from any two numbers.
fn stretch_within(length: Int, drawn: (u16, u16)) -> (Int, Int) {
  start = 1 + Int(drawn.0) % (length - 2)
  (start, start + 1 + Int(drawn.1) % (length - 1 - start))
}

test "a room with one pillar costs no more than two pieces that meet across it there" (
  roll_width: RealRoll,
  trim: RealTrim,
  spare_width: u16,
  length: Side,
  pillar: ((u16, u16), (u16, u16)),
  turn: Pile,
  is_pile_given: Bool,
  seam_cost: SeamCost,
  joins: SomeJoins,
) {
  set_time_limit(120s)
  width = roll_width - 2 * trim - Int(spare_width) % (roll_width - 2 * trim - 2)
  ((left, right), (top, bottom)) =
    (stretch_within(width, pillar.0), stretch_within(length, pillar.1))
  floor = Region([turn.to_floor(Rect(0, 0, width, length))])
  best = best_candidate(Job {
    floor: floor.without(turn.to_floor(Rect(left, top, right, bottom))),
    areas: [],
    roll_width,
    trim,
    pile: if is_pile_given { turn } else { none },
    seam_cost,
    joins,
  })

  seam = width - (right - left)
  are_side_by_side = 2 * (width + 2 * trim) <= roll_width
  expect best.weight >= seam_list.seams_for(best.plan.pieces).sum(listed => listed.length())
  for y in top..=bottom {
    roll = if are_side_by_side { max(y, length - y) + 2 * trim } else { length + 4 * trim }
    slivers = weight.of_sliver(y, seam) + weight.of_sliver(length - y, seam)

    // The slivers on the pillar's two sides are each rounded up.
    counted = if slivers == 0 { seam } else { seam + slivers + 1 }
    expect 100 * best.plan.length + seam_cost * best.weight <= 100 * roll + seam_cost * counted
  }
}

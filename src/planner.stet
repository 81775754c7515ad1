// Tries each pile direction, estimate of waste and trial seam cost, and keeps the plan that really
// costs least.
import parallel
import ./along_pile
import ./check
import ./covering { Covering, SurveyedFloor }
import ./cutting { Layout }
import ./hole { HoleSeams }
import ./job { Job, SeamCost }
import ./pile { Pile }
import ./plan { Piece, Plan }
import ./region { Region }
import ./rules
import ./sections { Blocked, Sections }
import ./strips { Estimate }
import ./weight

// These areas leave no room for the seams, with the pile in one direction or another.
pub data NoPlan { names: List<Text> }

// A search at one seam cost may miss a better plan that a search at another finds. So every job is
// searched at all of these, and its own seam cost only chooses among the plans. Searching at the
// job's own too would let one setting find a plan that the others lack.
const trial_costs: List<SeamCost> = [0, 10, 25, 100, 1000]

// The sections of each connected floor, once it's turned for the pile, and how to meet their holes.
type Search { floors: List<Sections>, hole_seams: HoleSeams = :lines_only }

// A pile direction that's in the running. The plans from all its searches compete.
type Direction { pile: Pile, searches: List<Search> }

type Candidate { plan: Plan, weight: Int, trial_cost: SeamCost }

pub fn make_plan(job: Job) -> Plan {
  claim if succeeds { rules.keeps_every_rule(job, result) }
  claim if succeeds and job.pile is some(wanted) { result.pile == wanted }
  claim if succeeds { result == best_candidate(job).plan }

  plan = best_candidate(job).plan
  if check.find_fault(job, plan) is some(fault) { panic("the plan has a fault: {fault}") }

  plan
}

pub proof fn lower_seam_cost_never_orders_more(job: Job, lower: SeamCost) {
  require lower <= job.seam_cost
  claim if make_plan(job) returns mine
      and make_plan(Job { ..job, seam_cost: lower }) returns theirs {
    theirs.length <= mine.length
  }
}

pub proof fn no_other_seam_cost_does_better(job: Job, other: SeamCost) {
  claim if best_candidate(job) returns mine
      and best_candidate(Job { ..job, seam_cost: other }) returns theirs {
    price(mine, job.seam_cost) <= price(theirs, job.seam_cost)
  }
}

pub proof fn precut_keeps_the_plan(job: Job) {
  claim if make_plan(job) returns mine
      and make_plan(Job { ..job, is_precut: not job.is_precut }) returns theirs {
    theirs == mine
  }
}

// In hundredths of a centimeter of roll.
spec fn price(candidate: Candidate, seam_cost: Int) -> Int {
  100 * candidate.plan.length + seam_cost * candidate.weight
}

fn best_candidate(job: Job) -> Candidate {
  claim if succeeds and job.pile is some(wanted) { result.plan.pile == wanted }

  // The search isn't told the job's seam cost or precut, so what it finds can't depend on those.
  cheapest(job, all_candidates(Job { ..job, seam_cost: 0, is_precut: false }))
}

// A tie goes to the lighter seams, and then to the search that was nearest the job's seam cost.
fn cheapest(job: Job, candidates: [Candidate]) -> Candidate {
  claim candidates.has(result)
  claim every found in candidates { price(result, job.seam_cost) <= price(found, job.seam_cost) }

  best = candidates.min_by(found => {
    cost = weight.cost(job.seam_cost, found.plan.length, found.weight)
    (cost, found.weight, (found.trial_cost - job.seam_cost).abs())
  })

  best else panic("a search that finds no plan fails")
}

fn all_candidates(job: Job) -> List<Candidate> {
  claim if succeeds and job.pile is some(wanted) {
    every found in result { found.plan.pile == wanted }
  }

  directions_for(job).flat_map(direction => candidates_for(job, direction))
}

// This alone decides what `joins 0` rules out, apart from the joins in fill pieces.
fn directions_for(job: Job) -> List<Direction> {
  claim if succeeds and job.pile is some(wanted) {
    every direction in result { direction.pile == wanted }
  }

  // This comes first, so that `joins` never decides whether a job is refused.
  usual = usual_directions(job)
  if job.joins == 0 {
    seamed_along = without_cross_seams(job)
    if seamed_along.is_empty() { usual } else { seamed_along }
  } else if job.floor.holes().is_empty() {
    usual
  } else {
    usual.map(direction => direction.with_cross_seams_at_holes(job))
  }
}

fn allowed_piles(job: Job) -> List<Pile> {
  claim if job.pile is some(wanted) {
    every pile in result { pile == wanted }
  }

  Pile.all.filter(pile => job.pile is none or job.pile == pile)
}

// Returns the directions that have a plan, with a cross seam only where seam lines are blocked.
fn usual_directions(job: Job) -> List<Direction> {
  claim if succeeds and job.pile is some(wanted) {
    every direction in result { direction.pile == wanted }
  }

  var directions = List<Direction>(), in_the_way = Set<Text>()
  for pile in allowed_piles(job) {
    floors = sections.for_job(job.turned_to_roll(pile)) catch Blocked(blocked) {
      in_the_way.extend(blocked.names)
      continue
    }

    directions.push(Direction { pile, searches: [Search { floors }] })
  }

  if directions.is_empty() { fail NoPlan { names: in_the_way.keys() } }

  directions
}

// Returns the directions in which seams along the pile will do.
fn without_cross_seams(job: Job) -> List<Direction> {
  claim if job.pile is some(wanted) {
    every direction in result { direction.pile == wanted }
  }

  allowed_piles(job).filter_map(pile => {
    floors = try along_pile.divide(job.turned_to_roll(pile))
    Direction { pile, searches: [Search { floors }] }
  })
}

// Adds a search that lets a cross seam meet a hole, even where a seam line could. The usual one
// stays, since the plans without such seams may still be the cheapest.
fn Direction.with_cross_seams_at_holes(self, job: Job) -> Direction {
  claim result.pile == @pile

  // Two pieces are tried wherever they'd do, since an estimate could wrongly pass them over.
  turned = job.turned_to_roll(@pile)
  floors = @searches[0].floors.map(usual => usual.in_two_pieces(turned) else usual)
  Direction { ..self, searches: @searches + [Search { floors, hole_seams: :lines_or_cross_seams }] }
}

fn candidates_for(job: Job, direction: Direction) -> List<Candidate> {
  claim every found in result { found.plan.pile == direction.pile }

  turned = job.turned_to_roll(direction.pile)
  searches = direction.searches.map(search => {
    search.floors.map(divided => SurveyedFloor(turned, divided, search.hole_seams))
  })

  by_estimate = parallel.map(Estimate.all, estimate => {
    trials = distinct_trials(turned, searches, estimate)
    parallel.map(trials, ((seam_cost, coverings)) => {
      candidate_from(Job { ..turned, seam_cost }, direction.pile, coverings)
    })
  })

  by_estimate.flat_map(candidates => candidates)
}

// Returns each trial cost with the coverings of all the floors, for each search that differs there.
fn distinct_trials(
  job: Job,
  searches: [List<SurveyedFloor>],
  estimate: Estimate,
) -> List<(SeamCost, List<Covering>)> {
  var trials = List<(SeamCost, List<Covering>)>()
  for floors in searches {
    by_floor = floors.map(floor => floor.best_coverings(job, estimate, trial_costs))
    for i, seam_cost in trial_costs {
      trials.push_unique((seam_cost, by_floor.map(by_cost => by_cost[i])))
    }
  }

  trials
}

// Lays out the pieces of all the floors on the roll.
fn candidate_from(trial: Job, pile: Pile, coverings: [Covering]) -> Candidate {
  claim result.plan.pile == pile

  layout = cutting.best_layout(trial, coverings)
  Candidate {
    plan: to_plan(layout, pile, trial.trim),
    weight: coverings.sum(floor => floor.weight) + layout.join_weight,
    trial_cost: trial.seam_cost,
  }
}

// Turns the floor back, and puts the pieces in the order in which they come off the roll.
fn to_plan(layout: Layout, pile: Pile, trim: Int) -> Plan {
  claim result.pile == pile

  in_order = layout.pieces.sorted_by(piece => {
    place = piece.floor.bounds().moved(piece.shift)
    (place.top, place.left)
  })

  pieces = in_order.map(piece => Piece {
    floor: Region(piece.floor.rects.map(rect => pile.to_floor(rect))).rects,
    cut: piece.floor.grown(trim).rects.map(rect => rect.moved(piece.shift)),
    shift: piece.shift,
  })

  Plan { pile, pieces, length: layout.length }
}

// Tries each pile direction and each estimate of waste, and keeps the plan that really costs least.
import ./check
import ./cutting { Layout }
import ./job { Job, SeamCost }
import ./pile { Pile }
import ./plan { Piece, Plan }
import ./region { Region }
import ./rules
import ./sections { Blocked }
import ./strips { Estimate, Survey }
import ./weight

// These areas leave no room for the seams, with the pile in one direction or another.
pub data NoPlan { names: List<Text> }

type Candidate { plan: Plan, weight: Int }

pub fn make_plan(job: Job) -> Plan {
  claim if succeeds { rules.keeps_every_rule(job, result) }
  claim if succeeds and job.pile is some(wanted) { result.pile == wanted }
  claim if succeeds { result == best_candidate(job).plan }

  plan = best_candidate(job).plan
  if check.find_fault(job, plan) is some(fault) { panic("the plan has a fault: {fault}") }

  plan
}

pub proof fn lower_seam_cost_never_orders_more(job: Job, lower: SeamCost) {
  require lower <= job.seam_cost
  claim if make_plan(job) returns mine {
    make_plan(Job { ..job, seam_cost: lower }).length <= mine.length
  }
}

pub proof fn no_other_seam_cost_does_better(job: Job, other: SeamCost) {
  claim if best_candidate(job) returns mine {
    theirs = best_candidate(Job { ..job, seam_cost: other })
    price(mine, job.seam_cost) <= price(theirs, job.seam_cost)
  }
}

// In hundredths of a centimeter of roll.
spec fn price(candidate: Candidate, seam_cost: Int) -> Int {
  100 * candidate.plan.length + seam_cost * candidate.weight
}

fn best_candidate(job: Job) -> Candidate {
  claim if succeeds and job.pile is some(wanted) { result.plan.pile == wanted }

  var candidates = List<Candidate>(), in_the_way = Set<Text>()
  for pile in Pile.all {
    invariant if job.pile is some(wanted) {
      every found in candidates { found.plan.pile == wanted }
    }

    if job.pile is some(wanted) and pile != wanted { continue }

    candidates.append(candidates_for(job, pile)) catch Blocked(blocked) {
      in_the_way.extend(blocked.names)
    }
  }

  candidates.min_by(each => (weight.cost(job, each.plan.length, each.weight), each.weight))
    else fail NoPlan { names: in_the_way.keys() }
}

fn candidates_for(job: Job, pile: Pile) -> List<Candidate> {
  claim if succeeds {
    every found in result { found.plan.pile == pile }
  }

  turned = job.turned_to_roll(pile)
  divided = sections.divide(turned)
  surveys = divided.floors.map(floor => Survey(turned, floor))
  var candidates = List<Candidate>()
  for estimate in Estimate.all {
    var pieces = List<Region>(), seam_weight = divided.weight
    for i, survey in surveys {
      strips = survey.best_strips(turned, estimate) else panic("strips can cover a section")
      pieces.append(strips.pieces(divided.floors[i]))
      seam_weight += strips.weight
    }

    layout = cutting.best_layout(turned, pieces)
    candidates.push(Candidate {
      plan: to_plan(layout, pile, job.trim),
      weight: seam_weight + layout.join_weight,
    })
  }

  candidates
}

// Turns the floor back, and puts the pieces in the order in which they come off the roll.
fn to_plan(layout: Layout, pile: Pile, trim: Int) -> Plan {
  claim result.pile == pile

  in_order = layout.pieces.sorted_by(piece => {
    place = piece.floor.bounds().moved(piece.shift)
    (place.top, place.left)
  })

  pieces = in_order.map(piece => Piece {
    floor: Region(piece.floor.rects.map(rect => pile.to_floor(rect))).rects,
    cut: piece.floor.grown(trim).rects.map(rect => rect.moved(piece.shift)),
    shift: piece.shift,
  })

  Plan { pile, pieces, length: layout.length }
}

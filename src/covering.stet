// Chooses where the pattern lies across a connected floor, and the seam lines to go with that. The
// pile runs down.
import ./job { Job, SeamCost }
import ./rect { Rect }
import ./region { Region }
import ./sections { Sections }
import ./strips { Estimate, Score, Strips, Survey }

// The pieces of one connected floor, before any is joined from shorter lengths.
pub data Covering {
  pieces: List<Region>,
  phases: List<Int>,  // those at which they may be cut, in order
  weight: Int = 0,    // of the seams between them
}

pub type SurveyedFloor { divided: Sections, surveys: List<Survey> }

pub fn SurveyedFloor.new(job: Job, take divided: Sections) -> SurveyedFloor {
  surveys = divided.floors.map(floor => Survey(job, floor))
  SurveyedFloor { divided, surveys }
}

// The strips for each section, at one phase.
type Choice { phase: Int, by_section: List<Strips> = [], score: Score = Score {} }

// Returns the covering with the lowest estimated cost at each of the seam costs.
pub fn SurveyedFloor.best_coverings(
  self,
  job: Job,
  estimate: Estimate,
  seam_costs: [SeamCost],
) -> List<Covering> {
  phases = @divided.phases
  var best = @choices_at(job, phases[0], estimate, seam_costs)
  for phase in phases[1..] {
    for i, choice in @choices_at(job, phase, estimate, seam_costs) {
      if choice.score.is_better_than(best[i].score) { best[i] = choice }
    }
  }

  best.map(choice => @covering(job, estimate, choice))
}

fn SurveyedFloor.choices_at(
  self,
  job: Job,
  phase: Int,
  estimate: Estimate,
  seam_costs: [SeamCost],
) -> List<Choice> {
  var choices = List.filled(seam_costs.size, Choice { phase })
  for survey in @surveys {
    for i, found in survey.best_strips(job, phase, estimate, seam_costs) {
      section = found else panic("strips can cover a section at its floor's phases")
      choices[i].score = choices[i].score.plus(section.score)
      choices[i].by_section.push(section)
    }
  }

  choices
}

fn SurveyedFloor.covering(self, job: Job, estimate: Estimate, choice: Choice) -> Covering {
  var pieces = List<Region>()
  for i, section in choice.by_section { pieces.append(section.pieces(@divided.floors[i])) }

  // Keeping every phase that's as good lets the floor's first piece go wherever there's room.
  bounds = pieces.map(piece => piece.bounds())
  chosen = charged_area(job, choice.phase, estimate, bounds)
  phases = @divided.phases.filter(phase => {
    bounds.all(piece => job.can_span(phase, piece.left, piece.right))
      and charged_area(job, phase, estimate, bounds) <= chosen
  })

  Covering { pieces, phases, weight: @divided.weight + choice.score.weight }
}

fn charged_area(job: Job, phase: Int, estimate: Estimate, pieces: [Rect]) -> Int {
  pieces.sum(piece => {
    estimate.charged_width(job, phase, piece.left, piece.right) * (piece.height() + 2 * job.trim)
  })
}

// Chooses where the pattern lies across a connected floor, and the seam lines to go with that. The
// pile runs down.
import ./hole { HoleSeams }
import ./job { Job, SeamCost }
import ./region { Region }
import ./sections { Sections }
import ./strips { Estimate, Score, Strips, Survey }

// The pieces of one connected floor, before any is joined from shorter lengths.
pub data Covering {
  pieces: List<Region>,
  phases: List<Int>,  // those at which they may be cut, in order
  weight: Int = 0,    // of the seams between them
}

pub type SurveyedFloor {
  divided: Sections,
  surveys: List<Survey>,
  phases: List<Int>,  // those at which strips can cover all the sections
}

pub fn SurveyedFloor.new(job: Job, take divided: Sections, hole_seams: HoleSeams) -> SurveyedFloor {
  surveys = divided.floors.map(floor => Survey(job, floor, hole_seams))
  phases = sections.phases_that_suit(job, divided.floors)
  SurveyedFloor { divided, surveys, phases }
}

// The strips for each section, at one phase.
type Choice { phase: Int, by_section: List<Strips> = [], score: Score = Score {} }

// Returns the covering with the lowest estimated cost at each of the seam costs.
pub fn SurveyedFloor.best_coverings(
  self,
  job: Job,
  estimate: Estimate,
  seam_costs: [SeamCost],
) -> List<Covering> {
  var best = @choices_at(job, @phases[0], estimate, seam_costs)
  for phase in @phases[1..] {
    for i, choice in @choices_at(job, phase, estimate, seam_costs) {
      if choice.score.is_better_than(best[i].score) { best[i] = choice }
    }
  }

  best.map(choice => @covering(job, estimate, choice))
}

fn SurveyedFloor.choices_at(
  self,
  job: Job,
  phase: Int,
  estimate: Estimate,
  seam_costs: [SeamCost],
) -> List<Choice> {
  var choices = List.filled(seam_costs.size, Choice { phase })
  for survey in @surveys {
    for i, found in survey.best_strips(job, phase, estimate, seam_costs) {
      section = found else panic("strips can cover a section at its floor's phases")
      choices[i].score = choices[i].score.plus(section.score)
      choices[i].by_section.push(section)
    }
  }

  choices
}

fn SurveyedFloor.covering(self, job: Job, estimate: Estimate, choice: Choice) -> Covering {
  var pieces = List<Region>(), seam_weight = @divided.weight + choice.score.weight
  for i, section in choice.by_section {
    for piece in section.pieces(@divided.floors[i]) {
      lengths = sections.cut_at_holes(job, piece) catch _ {
        panic("a strip only goes round a hole that a cross seam can meet")
      }

      pieces.extend(lengths.floors)
      seam_weight += lengths.weight
    }
  }

  // Keeping every phase that's as good lets the floor's first piece go wherever there's room.
  bounds = pieces.map(piece => piece.bounds())
  chosen = bounds.sum(piece => estimate.charged_area(job, choice.phase, piece))
  phases = @phases.filter(phase => {
    bounds.all(piece => job.can_span(phase, piece.left, piece.right))
      and bounds.sum(piece => estimate.charged_area(job, phase, piece)) <= chosen
  })

  Covering { pieces, phases, weight: seam_weight }
}

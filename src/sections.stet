// Divides a floor into sections that can each be covered with straight strips. The pile runs down.
//
// Usually each connected floor is one section. But forbidden areas in different rooms may, between
// them, block every line for more than a strip's width. A seam across the floor then parts them, so
// that each side can have lines of its own. The same goes if they block every line that meets a
// hole in the floor. With a pattern, how far a strip reaches depends on the floor's phase.
import ./division { lines_across }
import ./gaps { first_gap, seamless_spans }
import ./job { Job }
import ./rect { Rect }
import ./region { Region }
import ./weight

// The sections of one connected floor.
pub data Sections {
  floors: List<Region>,
  weight: Int,        // of the seams between them
  phases: List<Int>,  // those at which strips can cover them all
  has_cross_seam: Bool,
}

// These areas are in the way.
pub data Blocked { names: List<Text> }

// No seam can part the areas that are in this gap.
type Stuck { gap: Rect, names: List<Text> }

// Which obstacles a cross seam may be made to part.
type Parting =
  | in_gap    // only those that keep a strip from spanning
  | anywhere  // also areas beside the gap, which may block the seam that would part those

// Returns the sections of each connected floor.
pub fn divide(job: Job) -> List<Sections> {
  job.floor.parts().map(floor => divide_floor(job, floor))
}

// The last way fails only if no straight cuts will do. But it may make seams that turn out not to
// help, so the others come first.
pub fn divide_floor(job: Job, floor: Region) -> Sections {
  divide_at_full_width(job, floor, :in_gap) catch _ {
    divide_for_every_phase(job, floor) else divide_at_full_width(job, floor, :anywhere)
  }
}

fn divide_for_every_phase(job: Job, floor: Region) -> Sections? {
  // A strip that gives up this much fits at every phase.
  lost = job.pattern_or_plain().across - 1
  if lost == 0 { return none }

  divide_for_width(job, floor, job.strip_width() - lost, :in_gap) catch _ { return none }
}

// Divides the floor as for plain carpet. If no phase suits those sections, it's divided to suit
// one, beginning with the phase that leaves the fewest gaps.
fn divide_at_full_width(job: Job, floor: Region, parting: Parting) -> Sections {
  as_plain = divide_for_width(job, floor, job.strip_width(), parting) catch stuck {
    fail Blocked { names: stuck.names }
  }

  if not as_plain.phases.is_empty() { return as_plain }

  spans = spans_of_all(job, as_plain.floors)
  var phases = job.phases().sorted_by(phase => -count_gaps(job, phase, spans))
  var in_the_way = Set<Text>()
  while phases.pop() is some(phase) {
    return divide_until(
      job,
      floor,
      parting,
      (left, right) => job.can_span(phase, left, right),
    ) catch stuck {
      in_the_way.extend(stuck.names)
      phases.retain(other => job.can_span(other, stuck.gap.left, stuck.gap.right))
      continue
    }
  }

  fail Blocked { names: in_the_way.keys() }
}

fn divide_for_width(job: Job, floor: Region, strip_width: Int, parting: Parting) -> Sections {
  divide_until(job, floor, parting, (left, right) => right - left <= strip_width)
}

// Divides a connected floor until a strip can span from each allowed line to the next.
fn divide_until(
  job: Job,
  whole: Region,
  parting: Parting,
  can_span: fn(Int, Int) -> Bool,
) -> Sections {
  var floors = List<Region>(), seam_weight = 0, waiting: List<Region> = [whole]
  var has_cross_seam = false
  while waiting.pop() is some(floor) {
    areas = weight.areas_near(floor.bounds(), job.areas)
    gap = first_gap(floor, areas, can_span) else {
      floors.push(floor)
      continue
    }

    division = gap.own_seam(floor, areas)
      else (if parting == :anywhere { gap.any_seam(floor, areas) } else { none }) else {
        in_the_way = gap.areas_in_the_way(floor, areas)
        fail Stuck { gap: gap.rect, names: in_the_way.map(area => area.name) }
      }

    seam_weight += division.weight
    if division.is_across() { has_cross_seam = true }
    waiting.append(division.parts_of(floor))
  }

  Sections { floors, weight: seam_weight, phases: phases_that_suit(job, floors), has_cross_seam }
}

// Divides a connected floor by a cross seam at each of its holes, if the areas allow that.
pub fn divide_at_holes(job: Job, whole: Region) -> Sections? {
  var floors = List<Region>(), seam_weight = 0, waiting: List<Region> = [whole]
  while waiting.pop() is some(floor) {
    hole = floor.holes().first()?.bounds() else {
      floors.push(floor)
      continue
    }

    // Even lengths take the least roll if they lie side by side.
    lines = lines_across(floor, weight.areas_near(floor.bounds(), job.areas), hole.top, hole.bottom)
    division = try lines.min_by(line => {
      (line.weight, (line.sides[0].height() - line.sides[1].height()).abs())
    })

    seam_weight += division.weight
    waiting.append(division.parts_of(floor))
  }

  phases = phases_that_suit(job, floors)
  Sections { floors, weight: seam_weight, phases, has_cross_seam: floors.size > 1 }
}

// Returns the phases at which a strip can span from each allowed line to the next. In plain carpet,
// that's taken for granted.
pub fn phases_that_suit(job: Job, floors: [Region]) -> List<Int> {
  if job.pattern is none { return job.phases() }

  spans = spans_of_all(job, floors)
  job.phases().filter(phase => count_gaps(job, phase, spans) == 0)
}

// Returns whether whole seam lines can cover a connected floor at this phase.
pub fn lines_can_cover(job: Job, phase: Int, floor: Region) -> Bool {
  areas = weight.areas_near(floor.bounds(), job.areas)
  first_gap(floor, areas, (left, right) => job.can_span(phase, left, right)) is none
}

fn spans_of_all(job: Job, floors: [Region]) -> List<(Int, Int)> {
  floors.flat_map(floor => seamless_spans(floor, weight.areas_near(floor.bounds(), job.areas)))
}

fn count_gaps(job: Job, phase: Int, spans: [(Int, Int)]) -> Int {
  spans.count(((left, right)) => not job.can_span(phase, left, right))
}

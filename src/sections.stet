// Divides a floor into sections that can each be covered with straight strips. The pile runs down.
//
// Usually each connected floor is one section. But forbidden areas in different rooms may, between
// them, block every line for more than a strip's width. A seam across the floor then parts them, so
// that each side can have lines of its own. The same goes if they block every line that meets a
// hole in the floor. With a pattern, how far a strip reaches depends on the floor's phase.
import ./division { Division, lines_across }
import ./gaps { first_gap, seamless_spans }
import ./job { Job }
import ./rect { Rect }
import ./region { Region }
import ./weight

// The sections of one connected floor.
pub data Sections {
  floors: List<Region> = [],
  weight: Int = 0,  // of the seams between them
  has_cross_seam: Bool = false,
}

// These areas are in the way. `spans` has the two sides of each gap that no seam could open.
pub data Blocked { names: List<Text> = [], spans: List<(Int, Int)> = [] }

// One try at dividing a floor, until strips of this width can cover it.
type Attempt { strip_width: Int, may_part_any_areas: Bool = false }

// Returns what's tried, in order. Each may make more seams than the one before, and so is only
// tried if that fails.
fn attempts_for(job: Job) -> List<Attempt> {
  full_width = job.strip_width()
  var attempts: List<Attempt> = [
    Attempt { strip_width: full_width },
    // A strip that gives up this much fits at every phase.
    Attempt { strip_width: full_width - (job.pattern_or_plain().across - 1) },
    // This fails only if no straight cuts will do, but may make seams that turn out not to help.
    Attempt { strip_width: full_width, may_part_any_areas: true },
  ]

  attempts.dedup()  // In plain carpet, the first two are the same.
  attempts
}

// Returns the sections of each connected floor.
pub fn for_job(job: Job) -> List<Sections> { job.floor.parts().map(floor => for_floor(job, floor)) }

// Returns the sections from the first attempt that works, or fails as the last one does.
pub fn for_floor(job: Job, floor: Region) -> Sections {
  var last_failure = Blocked {}
  for attempt in attempts_for(job) {
    found = attempt.make(job, floor) catch blocked {
      last_failure = blocked
      continue
    }

    return found
  }

  fail last_failure
}

// Divides the floor as for plain carpet. If no phase suits those sections, it starts again for one
// phase at a time, beginning with the one that left the fewest gaps.
fn Attempt.make(self, job: Job, floor: Region) -> Sections {
  as_plain = @open_gaps(job, floor, (left, right) => right - left <= @strip_width)
  if not phases_that_suit(job, as_plain.floors).is_empty() { return as_plain }

  spans = spans_of_all(job, as_plain.floors)
  phases = job.phases().reversed().sorted_by(phase => count_gaps(job, phase, spans))
  @for_first_phase(job, floor, phases)
}

// Divides the floor to suit the first of these phases for which that can be done.
fn Attempt.for_first_phase(self, job: Job, floor: Region, phases: [Int]) -> Sections {
  var so_far = Blocked {}
  for phase in phases {
    // A gap that no seam could open stops every phase at which a strip can't span it.
    if count_gaps(job, phase, so_far.spans) > 0 { continue }

    found = @open_gaps(job, floor, (from, to) => job.can_span(phase, from, to)) catch blocked {
      for name in blocked.names { so_far.names.push_unique(name) }
      so_far.spans.extend(blocked.spans)
      continue
    }

    return found
  }

  fail so_far
}

// Divides a connected floor until a strip can span from each allowed line to the next.
fn Attempt.open_gaps(self, job: Job, whole: Region, can_span: fn(Int, Int) -> Bool) -> Sections {
  cut_repeatedly(whole, floor => {
    areas = weight.areas_near(floor.bounds(), job.areas)
    gap = try first_gap(floor, areas, can_span)
    if gap.own_seam(floor, areas) is some(seam) { return seam }
    if @may_part_any_areas and gap.any_seam(floor, areas) is some(seam) { return seam }

    fail Blocked {
      names: gap.areas_in_the_way(floor, areas).map(area => area.name),
      spans: [(gap.rect.left, gap.rect.right)],
    }
  })
}

// Divides a connected floor by a cross seam at each of its holes.
pub fn cut_at_holes(job: Job, whole: Region) -> Sections {
  cut_repeatedly(whole, floor => {
    hole = (try floor.holes().first()).bounds()
    areas = weight.areas_near(floor.bounds(), job.areas)

    // Even lengths take the least roll if they lie side by side.
    best = lines_across(floor, areas, hole.top, hole.bottom).min_by(line => {
      (line.weight, (line.sides[0].height() - line.sides[1].height()).abs())
    })

    if best is some(seam) { return seam }

    level = Rect { ..floor.bounds(), top: hole.top, bottom: hole.bottom }
    fail Blocked { names: areas.filter(area => area.rect.touches(level)).map(area => area.name) }
  })
}

// Returns the floor as two pieces that meet across it at its only hole, or none if that won't do.
pub fn Sections.in_two_pieces(self, job: Job) -> Sections? {
  whole = Region(@floors.flat_map(floor => floor.rects))
  if whole.bounds().width() > job.strip_width() or whole.holes().size != 1 { return none }

  cut_at_holes(job, whole) catch _ { return none }
}

// Cuts the floor along its next seam, and then each part along its own, until none has one.
fn cut_repeatedly(whole: Region, next_seam: fn(Region) -> Division? fails Blocked) -> Sections {
  var done = Sections {}, waiting: List<Region> = [whole]
  while waiting.pop() is some(floor) {
    if next_seam(floor) is some(seam) {
      done.weight += seam.weight
      if seam.is_across() { done.has_cross_seam = true }
      waiting.append(seam.parts_of(floor))
    } else {
      done.floors.push(floor)
    }
  }

  done
}

// Returns the phases at which a strip can span from each allowed line to the next.
pub fn phases_that_suit(job: Job, floors: [Region]) -> List<Int> {
  spans = spans_of_all(job, floors)
  job.phases().filter(phase => count_gaps(job, phase, spans) == 0)
}

// Returns whether whole seam lines can cover a connected floor at this phase.
pub fn lines_can_cover(job: Job, phase: Int, floor: Region) -> Bool {
  areas = weight.areas_near(floor.bounds(), job.areas)
  first_gap(floor, areas, (left, right) => job.can_span(phase, left, right)) is none
}

fn spans_of_all(job: Job, floors: [Region]) -> List<(Int, Int)> {
  floors.flat_map(floor => seamless_spans(floor, weight.areas_near(floor.bounds(), job.areas)))
}

fn count_gaps(job: Job, phase: Int, spans: [(Int, Int)]) -> Int {
  spans.count(((left, right)) => not job.can_span(phase, left, right))
}

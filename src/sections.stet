// Divides a floor into sections that can each be covered with straight strips. The pile runs down.
//
// Usually each connected floor is one section. But forbidden areas in different rooms may, between
// them, block every line for more than a strip's width. A seam across the floor then parts them, so
// that each side can have lines of its own. The same goes if they block every line that meets a
// hole in the floor. With a pattern, how far a strip reaches depends on the floor's phase.
import ./job { Area, Job }
import ./pile { Pile }
import ./rect { Rect }
import ./region { Region }
import ./weight

// The sections of one connected floor.
pub data Sections {
  floors: List<Region>,
  weight: Int,        // of the seams between them
  phases: List<Int>,  // those at which strips can cover them all
  has_cross_seam: Bool,
}

// These areas are in the way.
pub data Blocked { names: List<Text> }

// A seam line, with the windows on its two sides.
type Division { sides: [Rect; 2], weight: Int }

fn Division.is_across(self) -> Bool { @sides[0].bottom == @sides[1].top }

fn Division.parts_of(self, floor: Region) -> List<Region> {
  @sides.flat_map(side => floor.clip(side).parts())
}

// A stretch between two allowed lines that one strip can't cover, because it's too wide or has
// holes.
type Gap { rect: Rect, holes: List<Region> }

// No seam can part the areas that are in this gap.
type Stuck { gap: Rect, names: List<Text> }

// Which obstacles a cross seam may be made to part.
type Parting =
  | in_gap    // only those that keep a strip from spanning
  | anywhere  // also areas beside the gap, which may block the seam that would part those

// Returns the sections of each connected floor.
pub fn divide(job: Job) -> List<Sections> {
  job.floor.parts().map(floor => divide_floor(job, floor))
}

// The last way fails only if no straight cuts will do. But it may make seams that turn out not to
// help, so the others come first.
pub fn divide_floor(job: Job, floor: Region) -> Sections {
  divide_at_full_width(job, floor, :in_gap) catch _ {
    divide_for_every_phase(job, floor) else divide_at_full_width(job, floor, :anywhere)
  }
}

fn divide_for_every_phase(job: Job, floor: Region) -> Sections? {
  // A strip that gives up this much fits at every phase.
  lost = job.pattern_or_plain().across - 1
  if lost == 0 { return none }

  divide_for_width(job, floor, job.strip_width() - lost, :in_gap) catch _ { return none }
}

// Divides the floor as for plain carpet. If no phase suits those sections, it's divided to suit
// one, beginning with the phase that leaves the fewest gaps.
fn divide_at_full_width(job: Job, floor: Region, parting: Parting) -> Sections {
  as_plain = divide_for_width(job, floor, job.strip_width(), parting) catch stuck {
    fail Blocked { names: stuck.names }
  }

  if not as_plain.phases.is_empty() { return as_plain }

  spans = spans_of_all(job, as_plain.floors)
  var phases = job.phases().sorted_by(phase => -count_gaps(job, phase, spans))
  var in_the_way = Set<Text>()
  while phases.pop() is some(phase) {
    return divide_until(
      job,
      floor,
      parting,
      (left, right) => job.can_span(phase, left, right),
    ) catch stuck {
      in_the_way.extend(stuck.names)
      phases.retain(other => job.can_span(other, stuck.gap.left, stuck.gap.right))
      continue
    }
  }

  fail Blocked { names: in_the_way.keys() }
}

fn divide_for_width(job: Job, floor: Region, strip_width: Int, parting: Parting) -> Sections {
  divide_until(job, floor, parting, (left, right) => right - left <= strip_width)
}

// Divides a connected floor until a strip can span from each allowed line to the next.
fn divide_until(
  job: Job,
  whole: Region,
  parting: Parting,
  can_span: fn(Int, Int) -> Bool,
) -> Sections {
  var floors = List<Region>(), seam_weight = 0, waiting: List<Region> = [whole]
  var has_cross_seam = false
  while waiting.pop() is some(floor) {
    areas = weight.areas_near(floor.bounds(), job.areas)
    gap = first_gap(floor, areas, can_span) else {
      floors.push(floor)
      continue
    }

    // If no seam can cross the whole floor, one may cross the gap once that's cut free.
    division = across_gap(floor, areas, gap)
      else beside_gap(floor, areas, gap.rect)
      else past_obstacles(floor, areas, gap, parting) else {
        in_the_way = areas.filter(area => not spots_in_gap(floor, area, gap.rect).is_empty())
        fail Stuck { gap: gap.rect, names: in_the_way.map(area => area.name) }
      }

    seam_weight += division.weight
    if division.is_across() { has_cross_seam = true }
    waiting.append(division.parts_of(floor))
  }

  Sections { floors, weight: seam_weight, phases: phases_that_suit(job, floors), has_cross_seam }
}

// Divides a connected floor by a cross seam at each of its holes, if the areas allow that.
pub fn divide_at_holes(job: Job, whole: Region) -> Sections? {
  var floors = List<Region>(), seam_weight = 0, waiting: List<Region> = [whole]
  while waiting.pop() is some(floor) {
    hole = floor.holes().first()?.bounds() else {
      floors.push(floor)
      continue
    }

    // Even lengths take the least roll if they lie side by side.
    lines = lines_across(floor, weight.areas_near(floor.bounds(), job.areas), hole.top, hole.bottom)
    division = try lines.min_by(line => {
      (line.weight, (line.sides[0].height() - line.sides[1].height()).abs())
    })

    seam_weight += division.weight
    waiting.append(division.parts_of(floor))
  }

  phases = phases_that_suit(job, floors)
  Sections { floors, weight: seam_weight, phases, has_cross_seam: floors.size > 1 }
}

// Returns the phases at which a strip can span from each allowed line to the next. In plain carpet,
// that's taken for granted.
pub fn phases_that_suit(job: Job, floors: [Region]) -> List<Int> {
  if job.pattern is none { return job.phases() }

  spans = spans_of_all(job, floors)
  job.phases().filter(phase => count_gaps(job, phase, spans) == 0)
}

// Returns whether whole seam lines can cover a connected floor at this phase.
pub fn lines_can_cover(job: Job, phase: Int, floor: Region) -> Bool {
  areas = weight.areas_near(floor.bounds(), job.areas)
  first_gap(floor, areas, (left, right) => job.can_span(phase, left, right)) is none
}

fn spans_of_all(job: Job, floors: [Region]) -> List<(Int, Int)> {
  floors.flat_map(floor => seamless_spans(floor, weight.areas_near(floor.bounds(), job.areas)))
}

// Returns the allowed lines on the two sides of each stretch in which none is allowed, in order.
fn seamless_spans(floor: Region, areas: [Area]) -> List<(Int, Int)> {
  by_area = floor.rects.flat_map(rect => {
    touched = areas.filter(area => area.rect.touches(rect))
    touched.map(area => (max(area.rect.left - 1, rect.left), min(area.rect.right + 1, rect.right)))
  })

  var spans = List<(Int, Int)>()
  for (left, right) in by_area.sorted() {
    if spans.last() is some(last) and left < last.1 {
      spans[spans.size - 1].1 = max(last.1, right)
    } else if right - left > 1 {
      spans.push((left, right))
    }
  }

  spans
}

fn count_gaps(job: Job, phase: Int, spans: [(Int, Int)]) -> Int {
  spans.count(((left, right)) => not job.can_span(phase, left, right))
}

fn first_gap(floor: Region, areas: [Area], can_span: fn(Int, Int) -> Bool) -> Gap? {
  all_holes = floor.holes()
  for (left, right) in seamless_spans(floor, areas) {
    holes =
      all_holes.filter(hole => hole.rects.all(rect => left < rect.left and rect.right < right))
    if not can_span(left, right) or not holes.is_empty() {
      return Gap { rect: Rect { ..floor.bounds(), left, right }, holes }
    }
  }

  none
}

// Returns the places where an area meets the floor.
fn spots_of(floor: Region, area: Area) -> List<Rect> {
  floor.rects.filter_map(rect => rect.contact(area.rect))
}

// Returns just those that are strictly between the gap's sides.
fn spots_in_gap(floor: Region, area: Area, gap: Rect) -> List<Rect> {
  spots_of(floor, area).filter(spot => gap.left < spot.right and spot.left < gap.right)
}

// Returns the lightest horizontal line that meets one of the gap's holes, or has some of its
// obstacles on each side.
fn across_gap(floor: Region, areas: [Area], gap: Gap) -> Division? {
  spots = areas.flat_map(area => spots_in_gap(floor, area, gap.rect))
  holes = gap.holes.map(hole => hole.bounds())
  highest = try (spots.map(spot => spot.bottom) + holes.map(hole => hole.top)).min()
  lowest = try (spots.map(spot => spot.top) + holes.map(hole => hole.bottom)).max()
  lines_across(floor, areas, highest, lowest).min_by(division => division.weight)
}

// Returns the lightest horizontal line that leaves the gap's obstacles in different parts of the
// floor. They may all be on one side of it, as when it cuts two rooms off their hall.
//
// By now the gap is the floor's whole width. If no line parts any of the floor's obstacles, then
// whatever is cut off, they block the same lines in what's left. So no straight cuts will do.
fn past_obstacles(floor: Region, areas: [Area], gap: Gap, parting: Parting) -> Division? {
  holes = gap.holes.flat_map(hole => hole.rects)
  in_gap = areas.flat_map(area => spots_in_gap(floor, area, gap.rect))
  division = line_that_parts(floor, areas, in_gap + holes)
  if division is not none or parting == :in_gap { return division }

  line_that_parts(floor, areas, areas.flat_map(area => spots_of(floor, area)) + holes)
}

fn line_that_parts(floor: Region, areas: [Area], obstacles: [Rect]) -> Division? {
  bounds = floor.bounds()
  lines = lines_across(floor, areas, bounds.top, bounds.bottom).filter(division => {
    not division.parts_of(floor).any(part => obstacles.all(obstacle => meets(part, obstacle)))
  })

  lines.min_by(division => division.weight)
}

fn meets(floor: Region, other: Rect) -> Bool {
  floor.rects.any(rect => rect.contact(other) is not none)
}

// Returns the allowed horizontal lines in `highest..=lowest` that have floor on both sides.
fn lines_across(floor: Region, areas: [Area], highest: Int, lowest: Int) -> List<Division> {
  // After this quarter turn, the horizontal line at y is the vertical line at x = y.
  turned_floor = Region(floor.rects.map(rect => Pile.left.to_roll(rect)))
  turned_areas = areas.map(area => Area { ..area, rect: Pile.left.to_roll(area.rect) })
  bounds = floor.bounds()
  var divisions = List<Division>()
  for y in max(highest, bounds.top + 1)..=min(lowest, bounds.bottom - 1) {
    line_weight = weight.of_line(turned_floor, turned_areas, y) else continue
    sides = [Rect { ..bounds, bottom: y }, Rect { ..bounds, top: y }]
    divisions.push(Division { sides, weight: line_weight })
  }

  divisions
}

// Returns a vertical line along a side of the gap, unless the gap is the floor's whole width.
fn beside_gap(floor: Region, areas: [Area], gap: Rect) -> Division? {
  bounds = floor.bounds()
  x = try [gap.left, gap.right].first_where(side => bounds.left < side < bounds.right)
  Division {
    sides: [Rect { ..bounds, right: x }, Rect { ..bounds, left: x }],
    weight: weight.of_line(floor, areas, x) else panic("a gap lies between allowed lines"),
  }
}

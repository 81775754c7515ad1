// Chooses the seam lines across a floor whose pile runs down, by dynamic programming. A line may be
// at any centimeter, and runs from one end of the floor to the other. A piece that went all the way
// round a hole in the floor couldn't be laid. So some line meets each hole, unless the search may
// leave it to a cross seam, and then the strip is charged for that.
import graph { UnionFind }
import ./job { Job, SeamCost }
import ./rect { Rect }
import ./region { Region, x_edges }
import ./weight

// What a piece takes from the roll depends on what fits beside it, which isn't known until all the
// pieces are. So the search uses an estimate, and the planner tries each of these.
pub type Estimate =
  | alone         // nothing fits beside a piece
  | side_by_side  // pieces of its own width do
  | no_waste      // every offcut is used

// Returns how much of the roll's width a piece is charged for, if its floor has these sides.
pub fn Estimate.charged_width(self, job: Job, phase: Int, left: Int, right: Int) -> Int {
  width = right - left + 2 * job.trim
  match self {
    :alone => job.roll_width
    :side_by_side => {
      pattern = job.pattern else return job.roll_width / (job.roll_width / width)
      spare = job.roll_width - job.indent(phase, left) - width
      job.roll_width / (1 + spare / width.round_up(pattern.across))
    }
    :no_waste => width
  }
}

pub data Score {
  cost: Int = 0,
  weight: Int = 0,
  unevenness: Int = 0,  // the sum of the widths' squares
}

pub fn Score.plus(self, other: Score) -> Score {
  Score {
    cost: @cost + other.cost,
    weight: @weight + other.weight,
    unevenness: @unevenness + other.unevenness,
  }
}

// Of two choices that cost the same, the one with full strips and a narrow fill piece is better,
// since that piece may fit in an offcut.
pub fn Score.is_better_than(self, other: Score) -> Bool {
  (@cost, @weight, -@unevenness) < (other.cost, other.weight, -other.unevenness)
}

// `lines` has the x of the floor's left edge, of each seam line and of its right edge.
pub data Strips { lines: List<Int>, score: Score }

// `clear_spans` are the stretches in which a cross seam may meet the hole, by the x of their ends.
type Hole { bounds: Rect, clear_spans: List<(Int, Int)> }

// What the search needs to know about a floor. Positions are counted from its left edge.
pub type Survey {
  left: Int,
  holes: List<Hole>,  // on the floor plan
  line_weights: List<Int?>,  // for each position, or none if no line is allowed there
  sliver_weights: List<List<Int>>,  // for each position, by the width of a strip that ends there
  landmarks: List<Int>,  // the allowed positions at which a column ends or the weight dips
  column_of: List<Int>,  // for each centimeter. The floor's shape is the same all across a column.
  // `piece_bounds[first][more]` is for a strip that begins in column `first`, and reaches into
  // `more` further columns. The bounds may reach past the strip's sides.
  piece_bounds: List<List<List<Rect>>>,
}

pub fn Survey.new(job: Job, floor: Region, may_cross: Bool = false) -> Survey {
  bounds = floor.bounds()
  edges = x_edges(floor.rects)
  var column_of = List<Int>()
  for i in 0..edges.size - 1 { column_of.grow_by(edges[i + 1] - edges[i], i) }

  piece_bounds = piece_bounds_for(floor, edges, job.strip_width())
  line_weights =
    List.filled_by(bounds.width() + 1, at => { weight.of_line(floor, job.areas, bounds.left + at) })
  var landmarks = edges.map(x => x - bounds.left).filter(at => line_weights[at] is not none)
  for at in 0..line_weights.size {
    if is_dip(line_weights, at) { landmarks.push(at) }
  }

  sliver_weights = List.filled_by(bounds.width() + 1, at => {
    x = bounds.left + at
    crossed = floor.rects.filter(rect => rect.left < x < rect.right)
    List.filled_by(weight.sliver_width, width => weight.between_lines(crossed, x - width, x))
  })

  holes = floor.holes().map(hole => Hole {
    bounds: hole.bounds(),
    clear_spans: if may_cross { clear_spans(job, bounds, hole.bounds()) } else { [] },
  })

  Survey {
    left: bounds.left,
    holes,
    line_weights,
    sliver_weights,
    landmarks,
    column_of,
    piece_bounds,
  }
}

// Widens each strip a column at a time, so that its pieces needn't be found afresh for each reach.
fn piece_bounds_for(floor: Region, edges: [Int], strip_width: Int) -> List<List<List<Rect>>> {
  uprights = floor.uprights()
  all = List.filled_by(uprights.size, i => i)
  begin_at = edges.map(x => all.filter(i => uprights[i].left == x))
  to_the_left = uprights.map(upright => all.filter(i => {
    uprights[i].right == upright.left and uprights[i].contact(upright) is not none
  }))

  List.filled_by(edges.size - 1, first => {
    var pieces = GrowingPieces {}
    for i, upright in uprights {
      if upright.left <= edges[first] < upright.right { pieces.add(i, upright, []) }
    }

    var by_reach: List<List<Rect>> = [pieces.bounds.values()]
    for last in first + 1..edges.size - 1 {
      if edges[last] - edges[first + 1] >= strip_width { break }

      for i in begin_at[last] { pieces.add(i, uprights[i], to_the_left[i]) }
      by_reach.push(pieces.bounds.values())
    }

    by_reach
  })
}

// Each piece is a set of numbered rects, and has its bounds under the root of that set.
type GrowingPieces { sets: UnionFind = UnionFind.new(), bounds: Map<Int, Rect> = Map() }

fn GrowingPieces.add(edit self, number: Int, rect: Rect, neighbors: [Int]) {
  var joined = rect
  for neighbor in neighbors {
    if @sets.find(neighbor) == @sets.find(number) { continue }

    other = @bounds.swap_remove(@sets.find(neighbor)) else panic("each root has its bounds")
    joined = joined.hull(other)
    _ = @sets.union(neighbor, number)
  }

  @bounds[@sets.find(number)] = joined
}

// A horizontal line only gets clearer where it has just passed an area, so those are all to try.
fn clear_spans(job: Job, floor: Rect, hole: Rect) -> List<(Int, Int)> {
  level = job.areas
    .map(area => area.rect)
    .filter(area => area.top <= hole.bottom and hole.top <= area.bottom)
  ys = level.map(area => area.bottom + 1).filter(y => y <= hole.bottom) + [hole.top]
  ys.map(y => {
    met = level.filter(area => area.top <= y <= area.bottom)
    left = met.filter(area => area.left <= hole.right).map(area => area.right + 1).max()
    right = met.filter(area => area.left > hole.right).map(area => area.left - 1).min()
    (left else floor.left, right else floor.right)
  })
}

// Returns whether the weight is lowest here among its neighbors, and this ends a level stretch.
fn is_dip(line_weights: [Int?], at: Int) -> Bool {
  here = line_weights[at] else return false
  beside = line_weights[max(at - 1, 0)..min(at + 2, line_weights.size)]
  beside.any(other => other != here) and not beside.any(other => other is some(w) and w < here)
}

// Returns the positions that are worth trying at this phase, in order. A strip can reach from the
// roll's left edge to its right, once in each repeat. Between two such ends, a line suits the same
// strips wherever it is, so it only has to be tried at the landmarks. In plain carpet, every
// position is an end.
fn Survey.positions(self, job: Job, phase: Int) -> List<Int> {
  repeat = job.pattern_or_plain().across
  left_end = -job.indent(phase, @left)
  var positions = copy @landmarks
  for end in [left_end, left_end + job.strip_width()] {
    for at in end.floor_mod(repeat)..@line_weights.size by repeat {
      if @line_weights[at] is not none { positions.push(at) }
    }
  }

  positions.sort()
  positions.dedup()
  positions
}

// The best way to cover the floor as far as some line. `previous` is the route to the line before.
type Route { score: Score, previous: Int }

// A strip that may end at some line, the route that it extends, and what it adds to that. Its cross
// seams are only estimated, so they count toward a score's cost, and not its weight.
type Step { route: Int, area: Int, weight: Int, cross_weight: Int, unevenness: Int }

// Returns the strips with the lowest estimated cost at each of the seam costs, or none if the
// allowed lines are too far apart for this phase. Most of the work is in the steps, which they all
// share.
pub fn Survey.best_strips(
  self,
  job: Job,
  phase: Int,
  estimate: Estimate,
  seam_costs: [SeamCost],
) -> List<Strips?> {
  // A cross seam takes two more allowances, and then the pattern has to match.
  extra_length = (2 * job.trim).round_up(job.pattern_or_plain().along)
  positions = @positions(job, phase)
  var start: List<Route?> = List.filled(positions.size, none)
  start[0] = Route { score: Score {}, previous: 0 }

  var routes_by_cost = List.filled(seam_costs.size, start), steps = List<Step>(), first = 0
  for last in 1..positions.size {
    to = positions[last]
    line_weight = @line_weights[to] else panic("only allowed lines are tried")
    earliest = @earliest_start(to)
    while first < last
        and not (positions[first] >= earliest
          and job.can_span(phase, @left + positions[first], @left + to)) {
      first += 1
    }

    // If no strip can end at this line, none can pass it.
    if first == last { break }

    holes = @holes_between(positions[first], to)
    steps.clear()
    for route in first..last {
      from = positions[route]
      slivers = if to - from < weight.sliver_width { @sliver_weights[to][to - from] } else { 0 }
      var step = Step {
        route,
        area: @charged_area(job, phase, estimate, from, to),
        weight: line_weight + slivers,
        cross_weight: 0,
        unevenness: (to - from) * (to - from),
      }

      for hole in holes {
        if hole.left <= @left + from { continue }

        step.area += estimate.charged_width(job, phase, @left + from, @left + to) * extra_length
        step.cross_weight += to - from - hole.width()
      }

      steps.push(step)
    }

    for i, edit routes in routes_by_cost {
      routes[last] = best_route(routes, steps, seam_costs[i], job.roll_width)
    }
  }

  routes_by_cost.map(routes => @trace_back(positions, routes))
}

fn best_route(routes: [Route?], steps: [Step], seam_cost: SeamCost, roll_width: Int) -> Route? {
  var best: Route? = none
  for step in steps {
    so_far = routes[step.route] else continue

    // Both terms are scaled by the roll's width, which spares dividing the area by it.
    score = so_far.score.plus(Score {
      cost: weight.cost(seam_cost, step.area, (step.weight + step.cross_weight) * roll_width),
      weight: step.weight,
      unevenness: step.unevenness,
    })

    if best is some(other) and not score.is_better_than(other.score) { continue }

    best = Route { score, previous: step.route }
  }

  best
}

fn Survey.trace_back(self, positions: [Int], routes: [Route?]) -> Strips? {
  var at = routes.size - 1
  whole = try routes[at]
  var lines: List<Int> = [@left + positions[at]]
  while at > 0 {
    at = (routes[at] else panic("a route extends one that was found")).previous
    lines.push(@left + positions[at])
  }

  Strips { lines: lines.reversed(), score: whole.score }
}

// Returns the first position at which a strip that ends at `to` may begin, and go round no hole
// that a cross seam can't meet.
fn Survey.earliest_start(self, to: Int) -> Int {
  var start = 0
  for hole in @holes {
    if hole.bounds.right >= @left + to { continue }

    var earliest = hole.bounds.left
    for (left, right) in hole.clear_spans {
      if @left + to <= right { earliest = min(earliest, left) }
    }

    start = max(start, earliest - @left)
  }

  start
}

// Returns the bounds of the holes that a strip between two positions would go round.
fn Survey.holes_between(self, from: Int, to: Int) -> List<Rect> {
  @holes.filter_map(hole => {
    if @left + from < hole.bounds.left and hole.bounds.right < @left + to {
      some(hole.bounds)
    } else {
      none
    }
  })
}

// Returns the area of roll that the pieces between two positions are charged for.
fn Survey.charged_area(self, job: Job, phase: Int, estimate: Estimate, from: Int, to: Int) -> Int {
  first = @column_of[from]
  @piece_bounds[first][@column_of[to - 1] - first].sum(piece => {
    (left, right) = (max(piece.left, @left + from), min(piece.right, @left + to))
    estimate.charged_width(job, phase, left, right) * (piece.height() + 2 * job.trim)
  })
}

// Cuts the floor along the lines. A strip that passes through separate rooms gives a piece for
// each.
pub fn Strips.pieces(self, floor: Region) -> List<Region> {
  bounds = floor.bounds()
  var pieces = List<Region>()
  for i in 1..@lines.size {
    pieces.append(floor.clip(Rect { ..bounds, left: @lines[i - 1], right: @lines[i] }).parts())
  }

  pieces
}

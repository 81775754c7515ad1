// Chooses the seam lines across a floor whose pile runs down, by dynamic programming. A line may be
// at any centimeter, and runs from one end of the floor to the other. Every place here is an x on
// the floor.
import graph { UnionFind }
import ./hole { Hole, HoleSeams }
import ./job { Job, SeamCost }
import ./rect { Rect }
import ./region { Region, x_edges }
import ./weight

// What a piece takes from the roll depends on what fits beside it, which isn't known until all the
// pieces are. So the search uses an estimate, and the planner tries each of these.
pub type Estimate =
  | alone         // nothing fits beside a piece
  | side_by_side  // pieces of its own width do
  | no_waste      // every offcut is used

// Returns how much of the roll's width a piece is charged for, if its floor has these sides.
// This and `charged_area` are inlined, because they run for every strip that's tried.
pub inline fn Estimate.charged_width(self, job: Job, phase: Int, left: Int, right: Int) -> Int {
  width = right - left + 2 * job.trim
  match self {
    :alone => job.roll_width
    :side_by_side => {
      spare = job.roll_width - job.indent(phase, left) - width
      job.roll_width / (1 + spare / job.pattern_or_plain().whole_repeats(width))
    }
    :no_waste => width
  }
}

// Returns the area of roll that a piece is charged for, if its floor has these bounds.
pub inline fn Estimate.charged_area(self, job: Job, phase: Int, piece: Rect) -> Int {
  @charged_width(job, phase, piece.left, piece.right) * (piece.height() + 2 * job.trim)
}

pub data Score {
  cost: Int = 0,
  weight: Int = 0,
  unevenness: Int = 0,  // the sum of the widths' squares
}

pub fn Score.plus(self, other: Score) -> Score {
  Score {
    cost: @cost + other.cost,
    weight: @weight + other.weight,
    unevenness: @unevenness + other.unevenness,
  }
}

// Of two choices that cost the same, the one with full strips and a narrow fill piece is better,
// since that piece may fit in an offcut.
pub fn Score.is_better_than(self, other: Score) -> Bool {
  (@cost, @weight, -@unevenness) < (other.cost, other.weight, -other.unevenness)
}

// `lines` has the x of the floor's left edge, of each seam line and of its right edge.
pub data Strips { lines: List<Int>, score: Score }

// What the search needs to know about a floor. Three of its lists have an entry for each x, which
// `slot` finds.
pub type Survey {
  left: Int,
  holes: List<Hole>,
  landmarks: List<Int>,  // the allowed lines at which a column ends or the weight dips
  line_weights: List<Int?>,  // for each x, or none if no line is allowed there
  sliver_weights: List<List<Int>>,  // for each x, by the width of a strip that ends there
  column_of: List<Int>,  // for each x. The floor's shape is the same all across a column.
  // `piece_bounds[first][more]` is for a strip that begins in column `first`, and reaches into
  // `more` further columns. The bounds may reach past the strip's sides.
  piece_bounds: List<List<List<Rect>>>,
}

fn Survey.slot(self, x: Int) -> Int { x - @left }

pub fn Survey.new(job: Job, floor: Region, hole_seams: HoleSeams) -> Survey {
  bounds = floor.bounds()
  edges = x_edges(floor.rects)
  var column_of = List<Int>()
  for i in 0..edges.size - 1 { column_of.grow_by(edges[i + 1] - edges[i], i) }

  piece_bounds = piece_bounds_for(floor, edges, job.strip_width())
  line_weights =
    List.filled_by(bounds.width() + 1, at => { weight.of_line(floor, job.areas, bounds.left + at) })
  var landmarks = edges.filter(x => line_weights[x - bounds.left] is not none)
  for at in 0..line_weights.size {
    if is_dip(line_weights, at) { landmarks.push(bounds.left + at) }
  }

  sliver_weights = List.filled_by(bounds.width() + 1, at => {
    x = bounds.left + at
    crossed = floor.rects.filter(rect => rect.left < x < rect.right)
    List.filled_by(weight.sliver_width, width => weight.between_lines(crossed, x - width, x))
  })

  Survey {
    left: bounds.left,
    holes: floor.holes().map(hole => Hole(hole.bounds(), bounds, job.areas, hole_seams)),
    landmarks,
    line_weights,
    sliver_weights,
    column_of,
    piece_bounds,
  }
}

// Widens each strip a column at a time, so that its pieces needn't be found afresh for each reach.
fn piece_bounds_for(floor: Region, edges: [Int], strip_width: Int) -> List<List<List<Rect>>> {
  uprights = floor.uprights()
  all = List.filled_by(uprights.size, i => i)
  begin_at = edges.map(x => all.filter(i => uprights[i].left == x))
  to_the_left = uprights.map(upright => all.filter(i => {
    uprights[i].right == upright.left and uprights[i].contact(upright) is not none
  }))

  List.filled_by(edges.size - 1, first => {
    var pieces = GrowingPieces {}
    for i, upright in uprights {
      if upright.left <= edges[first] < upright.right { pieces.add(i, upright, []) }
    }

    var by_reach: List<List<Rect>> = [pieces.bounds.values()]
    for last in first + 1..edges.size - 1 {
      if edges[last] - edges[first + 1] >= strip_width { break }

      for i in begin_at[last] { pieces.add(i, uprights[i], to_the_left[i]) }
      by_reach.push(pieces.bounds.values())
    }

    by_reach
  })
}

// Each piece is a set of numbered rects, and has its bounds under the root of that set.
type GrowingPieces { sets: UnionFind = UnionFind.new(), bounds: Map<Int, Rect> = Map() }

fn GrowingPieces.add(edit self, number: Int, rect: Rect, neighbors: [Int]) {
  var joined = rect
  for neighbor in neighbors {
    if @sets.find(neighbor) == @sets.find(number) { continue }

    other = @bounds.swap_remove(@sets.find(neighbor)) else panic("each root has its bounds")
    joined = joined.hull(other)
    _ = @sets.union(neighbor, number)
  }

  @bounds[@sets.find(number)] = joined
}

// Returns whether the weight is lowest here among its neighbors, and this ends a level stretch.
fn is_dip(line_weights: [Int?], at: Int) -> Bool {
  here = line_weights[at] else return false
  beside = line_weights[max(at - 1, 0)..min(at + 2, line_weights.size)]
  beside.any(other => other != here) and not beside.any(other => other is some(w) and w < here)
}

// Returns the lines that are worth trying at this phase, in order. A strip can reach from the
// roll's left edge to its right, once in each repeat. Between two such ends, a line suits the same
// strips wherever it is, so it only has to be tried at the landmarks. In plain carpet, every line
// is an end.
fn Survey.lines_to_try(self, job: Job, phase: Int) -> List<Int> {
  repeat = job.pattern_or_plain().across
  left_end = @left - job.indent(phase, @left)
  var lines = copy @landmarks
  for end in [left_end, left_end + job.strip_width()] {
    for at in @slot(end).floor_mod(repeat)..@line_weights.size by repeat {
      if @line_weights[at] is not none { lines.push(@left + at) }
    }
  }

  lines.sort()
  lines.dedup()
  lines
}

// The best way to cover the floor as far as some line. `previous` is the route to the line before.
type Route { score: Score, previous: Int }

// What one more strip adds to a route. Its cross seams are only estimated, so they count toward a
// score's cost, and not its weight.
type Step { area: Int, weight: Int, cross_weight: Int = 0, unevenness: Int }

// Returns the strips with the lowest estimated cost at each of the seam costs, or none if the
// allowed lines are too far apart for this phase. Most of the work is in the steps, which they all
// share.
pub fn Survey.best_strips(
  self,
  job: Job,
  phase: Int,
  estimate: Estimate,
  seam_costs: [SeamCost],
) -> List<Strips?> {
  lines = @lines_to_try(job, phase)
  var start: List<Route?> = List.filled(lines.size, none)
  start[0] = Route { score: Score {}, previous: 0 }

  var routes_by_cost = List.filled(seam_costs.size, start), first = 0
  for last in 1..lines.size {
    right = lines[last]
    first += @count_out_of_reach(job, phase, lines[first..last], right)

    // If no strip can end at this line, none can pass it.
    if first == last { break }

    var steps = @steps_from(job, phase, estimate, lines[first..last], right)
    @add_cross_seams(edit steps, job, phase, estimate, lines[first..last], right)
    for i, edit routes in routes_by_cost {
      routes[last] = best_route(routes, first, steps, seam_costs[i], job.roll_width)
    }
  }

  routes_by_cost.map(routes => trace_back(lines, routes))
}

// Returns how many of `lefts` are too far from `right` for a strip, because it would be too wide,
// or go round a hole that no cross seam may meet.
fn Survey.count_out_of_reach(self, job: Job, phase: Int, lefts: [Int], right: Int) -> Int {
  var earliest = @left
  for hole in @holes {
    if hole.bounds.right < right { earliest = max(earliest, hole.earliest_start(right)) }
  }

  lefts.find_where(left => left >= earliest and job.can_span(phase, left, right)) else lefts.size
}

// Returns a step for the strip from each of `lefts` to `right`, as if it had no cross seam.
fn Survey.steps_from(
  self,
  job: Job,
  phase: Int,
  estimate: Estimate,
  lefts: [Int],
  right: Int,
) -> List<Step> {
  line_weight = @line_weights[@slot(right)] else panic("only allowed lines are tried")
  slivers = @sliver_weights[@slot(right)]
  last_column = @column_of[@slot(right - 1)]
  lefts.map(left => {
    column = @column_of[@slot(left)]
    area = @piece_bounds[column][last_column - column].sum(bounds => {
      piece = Rect { ..bounds, left: max(bounds.left, left), right: min(bounds.right, right) }
      estimate.charged_area(job, phase, piece)
    })

    width = right - left
    Step {
      area,
      weight: line_weight + if width < weight.sliver_width { slivers[width] } else { 0 },
      unevenness: width * width,
    }
  })
}

// Charges each of those steps for a cross seam at every hole that its strip goes round.
fn Survey.add_cross_seams(
  self,
  edit steps: [Step],
  job: Job,
  phase: Int,
  estimate: Estimate,
  lefts: [Int],
  right: Int,
) {
  for hole in @holes {
    if not hole.lies_between(lefts[0], right) { continue }

    // A cross seam takes two more allowances, and then the pattern has to match.
    extra_length = (2 * job.trim).round_up(job.pattern_or_plain().along)
    for i, left in lefts {
      if not hole.lies_between(left, right) { break }

      steps[i].area += estimate.charged_width(job, phase, left, right) * extra_length
      steps[i].cross_weight += right - left - hole.bounds.width()
    }
  }
}

// The first step extends `routes[first]`, and so on.
fn best_route(
  routes: [Route?],
  first: Int,
  steps: [Step],
  seam_cost: SeamCost,
  roll_width: Int,
) -> Route? {
  var best: Route? = none
  for i, step in steps {
    so_far = routes[first + i] else continue

    // Both terms are scaled by the roll's width, which spares dividing the area by it.
    score = so_far.score.plus(Score {
      cost: weight.cost(seam_cost, step.area, (step.weight + step.cross_weight) * roll_width),
      weight: step.weight,
      unevenness: step.unevenness,
    })

    if best is some(other) and not score.is_better_than(other.score) { continue }

    best = Route { score, previous: first + i }
  }

  best
}

// There's a route for each of the lines that were tried.
fn trace_back(tried: [Int], routes: [Route?]) -> Strips? {
  var at = routes.size - 1
  whole = try routes[at]
  var lines: List<Int> = [tried[at]]
  while at > 0 {
    at = (routes[at] else panic("a route extends one that was found")).previous
    lines.push(tried[at])
  }

  Strips { lines: lines.reversed(), score: whole.score }
}

// Cuts the floor along the lines. A strip that passes through separate rooms gives a piece for
// each.
pub fn Strips.pieces(self, floor: Region) -> List<Region> {
  bounds = floor.bounds()
  var pieces = List<Region>()
  for i in 1..@lines.size {
    pieces.append(floor.clip(Rect { ..bounds, left: @lines[i - 1], right: @lines[i] }).parts())
  }

  pieces
}

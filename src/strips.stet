// Chooses the seam lines across a floor whose pile runs down, by dynamic programming. A line may be
// at any centimeter, and runs from one end of the floor to the other. Some line meets each hole in
// the floor, because a piece that went all the way round one couldn't be laid.
import ./job { Job, SeamCost }
import ./rect { Rect }
import ./region { Region, x_edges }
import ./weight

// What a piece takes from the roll depends on what fits beside it, which isn't known until all the
// pieces are. So the search uses an estimate, and the planner tries each of these.
pub type Estimate =
  | alone         // nothing fits beside a piece
  | side_by_side  // pieces of its own width do
  | no_waste      // every offcut is used

// Returns how much of the roll's width a cut of this width is charged for.
fn Estimate.charged_width(self, width: Int, roll_width: Int) -> Int {
  match self {
    :alone => roll_width
    :side_by_side => roll_width / (roll_width / width)
    :no_waste => width
  }
}

// `lines` has the x of the floor's left edge, of each seam line and of its right edge.
pub data Strips { lines: List<Int>, weight: Int }

// What the search needs to know about a floor. Positions are counted from its left edge.
pub type Survey {
  floor: Region,
  left: Int,
  holes: List<Rect>,  // the bounds of each, on the floor plan
  line_weights: List<Int?>,  // for each position, or none if no line is allowed there
  column_of: List<Int>,  // for each centimeter. The floor's shape is the same all across a column.
  // `piece_bounds[first][more]` is for a strip that begins in column `first`, and reaches into
  // `more` further columns.
  piece_bounds: List<List<List<Rect>>>,
}

pub fn Survey.new(job: Job, floor: Region) -> Survey {
  bounds = floor.bounds()
  edges = x_edges(floor.rects)
  var column_of = List<Int>(), piece_bounds = List<List<List<Rect>>>()
  for first in 0..edges.size - 1 {
    column_of.grow_by(edges[first + 1] - edges[first], first)

    var by_reach = List<List<Rect>>()
    for last in first..edges.size - 1 {
      if edges[last] - edges[first + 1] >= job.strip_width() { break }

      strip = floor.clip(Rect { ..bounds, left: edges[first], right: edges[last + 1] })
      by_reach.push(strip.parts().map(piece => piece.bounds()))
    }

    piece_bounds.push(by_reach)
  }

  line_weights =
    List.filled_by(bounds.width() + 1, at => { weight.of_line(floor, job.areas, bounds.left + at) })
  holes = floor.holes().map(hole => hole.bounds())
  Survey { floor, left: bounds.left, holes, line_weights, column_of, piece_bounds }
}

// The best way to cover the floor as far as some line.
type Route {
  cost: Int,
  weight: Int,
  unevenness: Int,  // the sum of the widths' squares
  previous: Int,    // the position of the line before
}

// Of two routes that cost the same, the one with full strips and a narrow fill piece is better,
// since that piece may fit in an offcut.
fn Route.is_better_than(self, other: Route) -> Bool {
  (@cost, @weight, -@unevenness) < (other.cost, other.weight, -other.unevenness)
}

// A strip that may end at some line, and what it adds to a route.
type Step { from: Int, area: Int, weight: Int }

// Returns the strips with the lowest estimated cost at each of the seam costs, or none if the
// allowed lines are too far apart. Most of the work is in the steps, which they all share.
pub fn Survey.best_strips(
  self,
  job: Job,
  estimate: Estimate,
  seam_costs: [SeamCost],
) -> List<Strips?> {
  var start: List<Route?> = List.filled(@line_weights.size, none)
  start[0] = Route { cost: 0, weight: 0, unevenness: 0, previous: 0 }

  var routes_by_cost = List.filled(seam_costs.size, start), steps = List<Step>()
  for to in 1..@line_weights.size {
    line_weight = @line_weights[to] else continue
    steps.clear()
    for from in @earliest_start(job, to)..to {
      steps.push(Step {
        from,
        area: @charged_area(job, estimate, from, to),
        weight: line_weight + weight.between_lines(@floor, @left + from, @left + to),
      })
    }

    for i, edit routes in routes_by_cost {
      routes[to] = best_route(routes, steps, to, seam_costs[i], job.roll_width)
    }
  }

  routes_by_cost.map(routes => @trace_back(routes))
}

fn best_route(
  routes: [Route?],
  steps: [Step],
  to: Int,
  seam_cost: SeamCost,
  roll_width: Int,
) -> Route? {
  var best: Route? = none
  for step in steps {
    so_far = routes[step.from] else continue

    // Both terms are scaled by the roll's width, which spares dividing the area by it.
    route = Route {
      cost: so_far.cost + weight.cost(seam_cost, step.area, step.weight * roll_width),
      weight: so_far.weight + step.weight,
      unevenness: so_far.unevenness + (to - step.from) * (to - step.from),
      previous: step.from,
    }

    if best is some(other) and not route.is_better_than(other) { continue }

    best = route
  }

  best
}

fn Survey.trace_back(self, routes: [Route?]) -> Strips? {
  var at = routes.size - 1
  whole = try routes[at]
  var lines: List<Int> = [@left + at]
  while at > 0 {
    at = (routes[at] else panic("a route extends one that was found")).previous
    lines.push(@left + at)
  }

  Strips { lines: lines.reversed(), weight: whole.weight }
}

// Returns the first position at which a strip that ends at `to` may begin.
fn Survey.earliest_start(self, job: Job, to: Int) -> Int {
  var start = max(to - job.strip_width(), 0)
  for hole in @holes {
    if hole.right < @left + to { start = max(start, hole.left - @left) }
  }

  start
}

// Returns the area of roll that the pieces between two positions are charged for.
fn Survey.charged_area(self, job: Job, estimate: Estimate, from: Int, to: Int) -> Int {
  first = @column_of[from]
  @piece_bounds[first][@column_of[to - 1] - first].sum(piece => {
    width = min(piece.right, @left + to) - max(piece.left, @left + from) + 2 * job.trim
    estimate.charged_width(width, job.roll_width) * (piece.height() + 2 * job.trim)
  })
}

// Cuts the floor along the lines. A strip that passes through separate rooms gives a piece for
// each.
pub fn Strips.pieces(self, floor: Region) -> List<Region> {
  bounds = floor.bounds()
  var pieces = List<Region>()
  for i in 1..@lines.size {
    pieces.append(floor.clip(Rect { ..bounds, left: @lines[i - 1], right: @lines[i] }).parts())
  }

  pieces
}

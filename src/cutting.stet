// Lays out a set of pieces on the roll, and joins fill pieces from shorter lengths where that pays.
// The floor has been turned so that the pile runs down.
import ./covering { Covering }
import ./fill { Join }
import ./job { Job }
import ./pattern { Alignment, Column }
import ./rect { Point, Rect }
import ./region { Region }
import ./roll { Roll }
import ./weight

pub data Placed { floor: Region, shift: Point }

pub data Layout {
  pieces: List<Placed>,
  length: Int,
  join_weight: Int,
  needed_limit: Int,  // any limit on joins from this to the one that was set gives this layout
}

// Of two layouts that cost the same, the one with the lighter joins is better.
fn cost_of(job: Job, roll_length: Int, join_weight: Int) -> (Int, Int) {
  (weight.cost(job.seam_cost, roll_length, join_weight), join_weight)
}

// A piece that's waiting for its place on the roll, with the position of its covering.
type Wanted { floor: Region, joins: List<Join>, covering: Int }

// Which pieces are placed first. None is always best, so each is tried.
type Sorting = widest_first | longest_first | largest_first

fn Sorting.key(self, piece: Region) -> (Int, Int) {
  bounds = piece.bounds()
  match self {
    :widest_first => (-bounds.width(), -bounds.height())
    :longest_first => (-bounds.height(), -bounds.width())
    :largest_first => (-bounds.area(), -bounds.width())
  }
}

pub fn best_layout(job: Job, coverings: [Covering]) -> Layout {
  var wanted = List<Wanted>()
  for at, covering in coverings {
    for floor in covering.pieces {
      wanted.push(Wanted { floor, joins: fill.allowed_joins(job, floor), covering: at })
    }
  }

  alignments = coverings.map(covering => Alignment.open(Frozen.of(covering.phases)))
  var layouts = List<Layout>()
  for sorting in Sorting.all {
    // The fill pieces go last, when the offcuts are known.
    wanted.sort_by(piece => (fill.is_fill(job, piece.floor), sorting.key(piece.floor)))

    // A join that pays when it's made may be needless once later pieces have lengthened the order,
    // so lower limits are tried too.
    var by_limit = List<Layout>(), max_joins: Int = job.joins
    while max_joins >= 0 {
      layout = lay_out(job, wanted, alignments, max_joins)
      max_joins = layout.needed_limit - 1
      by_limit.insert(0, layout)
    }

    layouts.append(by_limit)
  }

  best = layouts.min_by(layout => cost_of(job, layout.length, layout.join_weight))
  best else panic("there's a layout for each sorting")
}

fn lay_out(job: Job, wanted: [Wanted], take alignments: List<Alignment>, max_joins: Int) -> Layout {
  techniques = techniques_for(job)
  var roll = Roll(job.roll_width, job.pattern_or_plain())
  var pieces = List<Placed>(), join_weight = 0, needed_limit = 0
  smallest = smallest_cuts(job, wanted)
  for at, piece in wanted {
    roll.forget_smaller_than(smallest[at].0, smallest[at].1)
    start = Trial { roll, alignment: alignments[piece.covering] }
    var best = copy start
    best.place(piece.floor, job.trim, :soonest)
    for joins in 1..=min(max_joins, piece.joins.size) {
      for technique in techniques {
        best = try_cutting(job, copy start, piece, technique, joins, best.cost(job)) else continue
        needed_limit = max(needed_limit, joins)
      }
    }

    pieces.extend(best.lengths)
    join_weight += best.join_weight
    alignments[piece.covering] = best.alignment
    roll = take best.roll
  }

  Layout { pieces, length: roll.length, join_weight, needed_limit }
}

// Returns, for each piece, the least width and length that any cut from there on can have.
fn smallest_cuts(job: Job, wanted: [Wanted]) -> List<(Int, Int)> {
  var sizes = List<(Int, Int)>(), width = Int.max_value(), length = Int.max_value()
  for piece in reverse wanted {
    bounds = piece.floor.bounds()
    (width, length) = (min(width, bounds.width()), min(length, bounds.height()))
    if not piece.joins.is_empty() {
      for rect in piece.floor.rects { width = min(width, rect.width()) }
      length = min(length, job.min_length)
    }

    sizes.push((width + 2 * job.trim, length + 2 * job.trim))
  }

  sizes.reversed()
}

// How to choose the lengths that make up a fill piece.
type Method = evenly | to_suit_offcuts | in_whole_repeats

// How to join a fill piece: how to choose its lengths, and where on the roll to look for each.
type Technique { method: Method, column: Column }

// Leaves out those that can make no difference with this carpet.
fn techniques_for(job: Job) -> List<Technique> {
  pattern = job.pattern_or_plain()
  methods = Method.all.filter(method => method != :in_whole_repeats or pattern.along > 1)
  columns = Column.all.filter(column => column != :leftmost or pattern.is_half_drop)
  columns.flat_map(column => methods.map(method => Technique { method, column }))
}

// One try at cutting one piece, and the roll that it leaves.
type Trial { roll: Roll, alignment: Alignment, lengths: List<Placed> = [], join_weight: Int = 0 }

fn Trial.cost(self, job: Job) -> (Int, Int) { cost_of(job, @roll.length, @join_weight) }

fn Trial.place(edit self, take floor: Region, trim: Int, column: Column) {
  shift = @roll.cut_out(floor.grown(trim), @alignment, column)
  @alignment = :settled(shift)
  @lengths.push(Placed { floor, shift })
}

// Cuts the piece with this many joins, or with fewer if there's no place for more. Returns none as
// soon as that can't cost less than `to_beat`.
fn try_cutting(
  job: Job,
  take trial: Trial,
  piece: Wanted,
  technique: Technique,
  joins: Int,
  to_beat: (Int, Int),
) -> Trial? {
  Technique { method, column } = technique
  roll_end = trial.roll.length
  var rest = piece.floor
  for lengths_left in reverse 2..joins + 2 {
    bounds = rest.bounds()
    (target, highest) = match method {
      :evenly => (bounds.top + bounds.height() / lengths_left, bounds.bottom)
      :to_suit_offcuts => {
        longest = trial.roll.longest_offcut(bounds.grown(job.trim), trial.alignment, column)
        end = bounds.top + longest - 2 * job.trim
        (end, end)
      }
      :in_whole_repeats =>
        (level_join(job, trial.alignment, roll_end, bounds, lengths_left), bounds.bottom)
    }

    join = fill.join_near(job, piece.joins, target, bounds.top + job.min_length, highest) else break
    trial.join_weight += join.weight
    if trial.cost(job) >= to_beat { return none }

    (above, below) = fill.split(rest, join)
    trial.place(above, job.trim, column)
    rest = below
  }

  trial.place(rest, job.trim, column)
  if trial.cost(job) < to_beat { trial } else { none }
}

// Returns where to end the first of some lengths that will lie side by side, so that the next can
// begin right at `roll_end`, and not part of a repeat further on.
fn level_join(job: Job, alignment: Alignment, roll_end: Int, bounds: Rect, lengths: Int) -> Int {
  pattern = job.pattern_or_plain()
  step = if pattern.is_half_drop { pattern.along / 2 } else { pattern.along }
  start = match alignment {
    :open(_) => bounds.top
    :settled(shift) => bounds.top - (bounds.top - job.trim + shift.y - roll_end).floor_mod(step)
  }

  share = (bounds.bottom - start) / lengths
  start + max((share + step / 2) / step, 1) * step
}

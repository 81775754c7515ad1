import ./job { Area }
import ./job_file
import ./pattern { Pattern }
import ./testing/cells { Block }
import ./testing/houses { House }
import ./testing/jobs { areas_of, job_on }
import ./testing/repeats { Repeats }

// The searches at other seam costs are there to show that they don't disturb the job's own.
fn strips_for(job: Job, estimate: Estimate, phase: Int = 0) -> Strips? {
  Survey(job, job.floor, :lines_only).best_strips(job, phase, estimate, [0, job.seam_cost, 1000])[1]
}

fn lines_for(width: Int, areas: [Area], estimate: Estimate = :alone) -> List<Int>? {
  job = job_on([Rect(0, 0, width, 500)], areas)
  strips_for(job, estimate)?.lines
}

test "a room that one strip covers has no seam" {
  expect lines_for(390, [], each(Estimate.all)) == [0, 390]
}

test "a wider room gets a full strip and a fill piece, which isn't a sliver" {
  expect lines_for(450, [], each(Estimate.all)) == [0, 60, 450]
  expect lines_for(391, [], each(Estimate.all)) == [0, 20, 391]
}

test "the seam moves away from doorways" {
  expect lines_for(450, areas_of(:doorway, [Rect(20, -10, 100, 0)])) == [0, 390, 450]
  expect lines_for(500, areas_of(:doorway, [Rect(20, -10, 100, 0), Rect(380, 500, 460, 510)]))
    == [0, 160, 500]
}

test "a forbidden area can force an extra seam, or leave no way at all" {
  expect lines_for(780, areas_of(:forbid, [Rect(380, 0, 400, 50)]))?.size == 4
  expect lines_for(780, areas_of(:forbid, [Rect(201, 0, 589, 50)])) == [0, 200, 590, 780]
  expect lines_for(780, areas_of(:forbid, [Rect(200, 0, 589, 50)])) is none
}

test "the survey knows the pieces of every strip" (blocks: List<Block>, strip_width: SmallRoll) {
  floor = Region(blocks.map(block => block.rect()))
  if blocks.is_empty() { return }

  edges = x_edges(floor.rects)
  for first, by_reach in piece_bounds_for(floor, edges, strip_width) {
    for more, found in by_reach {
      strip = Rect { ..floor.bounds(), left: edges[first], right: edges[first + more + 1] }
      expected = floor.clip(strip).parts().map(piece => piece.bounds())
      expect found.size == expected.size
      expect Set.of(found.filter_map(piece => piece.contact(strip))) == Set.of(expected)
    }
  }
}

// Prices the lines from the pieces that they really give, or returns none if they aren't allowed.
fn price(job: Job, estimate: Estimate, lines: [Int], phase: Int = 0) -> Int? {
  var seams = 0, area = 0
  for i in 1..lines.size {
    indent = (lines[i - 1] - job.trim + phase).floor_mod(job.pattern?.across else 1)
    if indent + lines[i] - lines[i - 1] + 2 * job.trim > job.roll_width { return none }

    seams += try weight.of_line(job.floor, job.areas, lines[i])
    seams += weight.between_lines(job.floor.rects, lines[i - 1], lines[i])
  }

  for piece in (Strips { lines, score: Score {} }).pieces(job.floor) {
    if not piece.holes().is_empty() { return none }

    bounds = piece.bounds()
    area += estimate.charged_width(job, phase, bounds.left, bounds.right)
      * bounds.grown(job.trim).height()
  }

  100 * area + job.seam_cost * job.roll_width * seams
}

type SmallRoll = Int where 3 <= it <= 8

fn small_job(blocks: [Block], forbidden: Block?, roll_width: SmallRoll) -> Job {
  // Halving the widths keeps the number of choices small.
  narrow = blocks.map(
    block => Rect(
      block.x / 2,
      block.y,
      block.x / 2 + block.width.ceil_div(2),
      block.y + block.height,
    )
  )
  areas = areas_of(:forbid, [forbidden].filter_map(block => block?.rect()))
  Job { ..job_on(narrow, areas), roll_width, trim: 1 }
}

// Returns the price of every choice of lines that's allowed.
fn all_prices(job: Job, estimate: Estimate, phase: Int = 0) -> List<Int> {
  bounds = job.floor.bounds()
  var prices = List<Int>()
  for choice in 0..1 << (bounds.width() - 1) {
    var lines: List<Int> = [bounds.left]
    for at in 1..bounds.width() {
      if ((choice >> (at - 1)) & 1) == 1 { lines.push(bounds.left + at) }
    }

    lines.push(bounds.right)
    if price(job, estimate, lines, phase) is some(cost) { prices.push(cost) }
  }

  prices
}

test "no other choice of lines is cheaper" (
  blocks: [Block; 4],
  forbidden: Block?,
  roll_width: SmallRoll,
  estimate: Estimate,
) {
  job = small_job(blocks, forbidden, roll_width)
  prices = all_prices(job, estimate)
  if strips_for(job, estimate) is some(found) {
    expect not prices.is_empty() and price(job, estimate, found.lines) == prices.min()
  } else {
    expect prices.is_empty()
  }
}

test "in a house, moving or dropping a line is no cheaper" (
  house: House,
  estimate: Estimate,
  choice: u8,
) {
  set_time_limit(120s)
  job = job_file.parse(house.describe().0)
  found = strips_for(job, estimate) else return
  lines = found.lines
  best = price(job, estimate, lines) else panic("the lines that were found aren't allowed")
  without_seams = price(Job { ..job, seam_cost: 0 }, estimate, lines)
  expect without_seams == best - job.seam_cost * job.roll_width * found.score.weight
  if lines.size == 2 { return }

  at = 1 + Int(choice) % (lines.size - 2)
  for x in lines[at - 1]..lines[at + 1] {
    var others = lines[..at] + [x] + lines[at + 1..]
    others.dedup()
    if price(job, estimate, others) is some(cost) { expect best <= cost }
  }
}

fn patterned(job: Job, across: Int) -> Job { Job { ..job, pattern: Pattern { across, along: 64 } } }

// At this phase, a piece whose floor begins at 0 is cut from the roll's edge.
const flush = 5

test "a full strip leaves its neighbor what the repeat allows" {
  (across, widest) = each((39, 780), (40, 750), (200, 590))
  (width, lines) = each((widest, 3), (widest + 1, 4))
  job = patterned(job_on([Rect(0, 0, width, 500)]), across)
  expect strips_for(job, :alone, flush)?.lines.size == lines
}

test "a seam in a pattern moves away from doorways, to the centimeter" {
  doorways = areas_of(:doorway, [Rect(20, -10, 103, 0), Rect(223, 500, 460, 510)])
  job = job_on([Rect(0, 0, 500, 500)], doorways)
  expect strips_for(patterned(job, 40), :alone, flush)?.lines == [0, 163, 500]
}

test "patterned pieces lie side by side only at whole repeats" {
  job = patterned(job_on([Rect(0, 0, 500, 500)]), 70)
  expect Estimate.side_by_side.charged_width(job, flush, 10, 110) == 400 / 3
  expect Estimate.side_by_side.charged_width(job, flush, 11, 111) == 400 / 2
}

test "lines are found for a pattern if any will do" (
  blocks: [Block; 4],
  forbidden: Block?,
  roll_width: SmallRoll,
  estimate: Estimate,
  repeats: Repeats,
  drawn_phase: u8,
) {
  pattern = repeats.within(roll_width - 2, 8)
  job = Job { ..small_job(blocks, forbidden, roll_width), pattern }
  phase = Int(drawn_phase) % pattern.across
  if strips_for(job, estimate, phase) is some(found) {
    expect price(job, estimate, found.lines, phase) == found.score.cost
  } else {
    expect all_prices(job, estimate, phase).is_empty()
  }
}

import ./job { Joins, SeamCost }
import ./pattern { Pattern }
import ./rect { Rect }
import ./testing/houses { RealLength, RealTrim, Side }

type PieceWidth = Int where 1 <= it <= 360

test "only fill pieces are joined, within the job's limits" (
  sizes: [(PieceWidth, Side); 4],
  trim: RealTrim,
  seam_cost: SeamCost,
  joins: Joins,
  min_length: RealLength,
) {
  rects =
    List.filled_by(sizes.size, i => Rect(400 * i, -100, 400 * i + sizes[i].0, sizes[i].1 - 100))
  job = Job {
    floor: Region(rects),
    areas: [],
    roll_width: 400,
    trim,
    pile: :down,
    seam_cost,
    joins,
    min_length,
  }

  coverings = job.floor.parts().map(floor => Covering { pieces: [floor], phases: [0] })
  layout = best_layout(job, coverings)
  var seam_length = 0
  for rect in rects {
    lengths = layout.pieces.map(piece => piece.floor.bounds()).filter(part => rect.contains(part))
    expect lengths.sum(part => part.area()) == rect.area()
    if lengths.size == 1 { continue }

    expect rect.width() + 2 * trim <= 200 and lengths.size <= joins + 1
    expect lengths.all(part => part.height() >= min_length)
    seam_length += (lengths.size - 1) * rect.width()
  }

  // Only a sliver makes a join weigh more than its length.
  expect layout.join_weight >= seam_length
    and (min_length < 20 or layout.join_weight == seam_length)

  // The joins save at least the roll that the fitter would pay to do without them.
  unjoined = best_layout(Job { ..job, joins: 0 }, coverings)
  expect 100 * (unjoined.length - layout.length) >= seam_cost * seam_length
}

// Lays out floors on a roll of 400 with a trim of 5. Each has its pieces and its phases.
fn patterned_layout(pattern: Pattern, floors: [(List<Rect>, List<Int>)]) -> Layout {
  floor = Region(floors.flat_map(((rects, _)) => rects))
  coverings =
    floors.map(((rects, phases)) => Covering { pieces: rects.map(rect => Region([rect])), phases })
  best_layout(Job { floor, areas: [], roll_width: 400, trim: 5, pile: :down, pattern }, coverings)
}

const straight = Pattern { across: 40, along: 64 }

test "only the pieces of one floor have to match" {
  (left, right) = (Rect(0, 0, 390, 300), Rect(390, 0, 750, 300))
  expect patterned_layout(straight, [([left, right], [5])]).length == 320 + 310
  expect patterned_layout(straight, [([left], [5]), ([right], [5])]).length == 310 + 310
}

test "the lengths of a fill piece match each other, even if it's the first of its floor" {
  layout = patterned_layout(straight, [([Rect(0, 0, 100, 576)], [5])])
  expect layout.pieces.map(piece => (piece.shift.x, piece.shift.y))
    == [(5, 5), (125, 5 - 192), (245, 5 - 384)]
}

test "a fill piece is joined where its lengths can begin level on the roll" {
  // Three even lengths would end at 728.
  layout = patterned_layout(straight, [([Rect(0, 0, 390, 500), Rect(390, 0, 490, 500)], [5])])
  expect layout.length == 510 + 3 * 64 + 10
}

test "with a half drop, a length doesn't skip a column if the next needs the room" {
  // Two lengths fit side by side only if the first is at the roll's edge, where it begins at 544.
  // A join at 254 then lets the second begin at 510.
  half_drop = Pattern { across: 78, along: 64, is_half_drop: true }
  layout = patterned_layout(half_drop, [([Rect(0, 0, 390, 500), Rect(390, 0, 540, 500)], [5])])
  expect layout.pieces.size == 3 and layout.length <= 544 + 254 + 10
}

import ./houses { RealLength, RealTrim, Side }
import ./job { Joins, SeamCost }
import ./rect { Rect }

type PieceWidth = Int where 1 <= it <= 360

test "only fill pieces are joined, within the job's limits" (
  sizes: [(PieceWidth, Side); 4],
  trim: RealTrim,
  seam_cost: SeamCost,
  joins: Joins,
  min_length: RealLength,
) {
  rects =
    List.filled_by(sizes.size, i => Rect(400 * i, -100, 400 * i + sizes[i].0, sizes[i].1 - 100))
  job = Job {
    floor: Region(rects),
    areas: [],
    roll_width: 400,
    trim,
    pile: :down,
    seam_cost,
    joins,
    min_length,
  }

  layout = best_layout(job, job.floor.parts())
  var seam_length = 0
  for rect in rects {
    lengths = layout.pieces.map(piece => piece.floor.bounds()).filter(part => rect.contains(part))
    expect lengths.sum(part => part.area()) == rect.area()
    if lengths.size == 1 { continue }

    expect rect.width() + 2 * trim <= 200 and lengths.size <= joins + 1
    expect lengths.all(part => part.height() >= min_length)
    seam_length += (lengths.size - 1) * rect.width()
  }

  // Only a sliver makes a join weigh more than its length.
  expect layout.join_weight >= seam_length
    and (min_length < 20 or layout.join_weight == seam_length)

  // The joins save at least the roll that the fitter would pay to do without them.
  unjoined = best_layout(Job { ..job, joins: 0 }, job.floor.parts())
  expect 100 * (unjoined.length - layout.length) >= seam_cost * seam_length
}

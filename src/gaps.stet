// Finds where strips can't cover a floor, and a seam that would help. The pile runs down.
import ./division { Division, line_along, lines_across }
import ./job { Area }
import ./rect { Rect }
import ./region { Region }

// A stretch between two allowed lines that one strip can't cover, because it's too wide or has
// holes. Its obstacles are those holes, and the places where areas meet the floor in it.
pub data Gap { rect: Rect, holes: List<Region> }

// Returns the allowed lines on the two sides of each stretch in which none is allowed, in order.
pub fn seamless_spans(floor: Region, areas: [Area]) -> List<(Int, Int)> {
  by_area = floor.rects.flat_map(rect => {
    touched = areas.filter(area => area.rect.touches(rect))
    touched.map(area => (max(area.rect.left - 1, rect.left), min(area.rect.right + 1, rect.right)))
  })

  var spans = List<(Int, Int)>()
  for (left, right) in by_area.sorted() {
    if spans.last() is some(last) and left < last.1 {
      spans[spans.size - 1].1 = max(last.1, right)
    } else if right - left > 1 {
      spans.push((left, right))
    }
  }

  spans
}

pub fn first_gap(floor: Region, areas: [Area], can_span: fn(Int, Int) -> Bool) -> Gap? {
  all_holes = floor.holes()
  for (left, right) in seamless_spans(floor, areas) {
    holes =
      all_holes.filter(hole => hole.rects.all(rect => left < rect.left and rect.right < right))
    if not can_span(left, right) or not holes.is_empty() {
      return Gap { rect: Rect { ..floor.bounds(), left, right }, holes }
    }
  }

  none
}

pub fn Gap.areas_in_the_way(self, floor: Region, areas: [Area]) -> List<Area> {
  areas.filter(area => not @spots_within(floor, area).is_empty())
}

// Returns a seam that parts the gap's own obstacles, or else cuts the gap free, so that a shorter
// seam may cross it.
pub fn Gap.own_seam(self, floor: Region, areas: [Area]) -> Division? {
  @seam_across(floor, areas) else @seam_beside(floor, areas) else @seam_past(floor, areas)
}

// Returns a seam that parts any of the floor's obstacles, since an area beside the gap may block
// the seam that would part its own. This is for a gap that has no seam of its own, and so is the
// floor's whole width.
//
// If there's none, then whatever is cut off, the obstacles block the same lines in what's left. So
// no straight cuts will do.
pub fn Gap.any_seam(self, floor: Region, areas: [Area]) -> Division? {
  @line_that_parts(floor, areas, areas.flat_map(area => spots_of(floor, area)))
}

// Returns the lightest horizontal line that meets one of the gap's holes, or has some of its
// obstacles on each side.
fn Gap.seam_across(self, floor: Region, areas: [Area]) -> Division? {
  spots = areas.flat_map(area => @spots_within(floor, area))
  holes = @holes.map(hole => hole.bounds())
  highest = try (spots.map(spot => spot.bottom) + holes.map(hole => hole.top)).min()
  lowest = try (spots.map(spot => spot.top) + holes.map(hole => hole.bottom)).max()
  lines_across(floor, areas, highest, lowest).min_by(line => line.weight)
}

// Returns a vertical line along a side of the gap, unless the gap is the floor's whole width.
fn Gap.seam_beside(self, floor: Region, areas: [Area]) -> Division? {
  bounds = floor.bounds()
  x = try [@rect.left, @rect.right].first_where(side => bounds.left < side < bounds.right)
  line_along(floor, areas, x) else panic("a gap lies between allowed lines")
}

// Returns a horizontal line that parts the gap's obstacles, though they may all be on one side of
// it, as when it cuts two rooms off their hall.
fn Gap.seam_past(self, floor: Region, areas: [Area]) -> Division? {
  @line_that_parts(floor, areas, areas.flat_map(area => @spots_within(floor, area)))
}

// Returns the lightest horizontal line that leaves no part of the floor with all of these spots and
// all of the gap's holes.
fn Gap.line_that_parts(self, floor: Region, areas: [Area], spots: [Rect]) -> Division? {
  obstacles = spots + @holes.flat_map(hole => hole.rects)
  bounds = floor.bounds()
  lines = lines_across(floor, areas, bounds.top, bounds.bottom).filter(line => {
    not line.parts_of(floor).any(part => obstacles.all(obstacle => meets(part, obstacle)))
  })

  lines.min_by(line => line.weight)
}

fn meets(floor: Region, other: Rect) -> Bool {
  floor.rects.any(rect => rect.contact(other) is not none)
}

// Returns the places where an area meets the floor.
fn spots_of(floor: Region, area: Area) -> List<Rect> {
  floor.rects.filter_map(rect => rect.contact(area.rect))
}

// Returns just those that are strictly between the gap's sides.
fn Gap.spots_within(self, floor: Region, area: Area) -> List<Rect> {
  spots_of(floor, area).filter(spot => @rect.left < spot.right and spot.left < @rect.right)
}

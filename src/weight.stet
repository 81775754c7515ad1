// How unwelcome a seam is. Its weight is its length in centimeters, plus more if it's near a
// doorway, where it would wear, or leaves a sliver of carpet, which would be hard to hold down.
import ./job { Area, SeamCost }
import ./rect { Rect, bounds_of }
import ./region { Region }

pub const doorway_clearance = 60
const weight_per_cm_nearer = 5
pub const sliver_width = 20

// Costs are in hundredths of a centimeter of roll, since a seam cost is for 100 cm of seam.
pub const cost_per_cm_of_roll = 100

// Returns the cost of some roll and some seams together.
pub fn cost(seam_cost: SeamCost, roll_length: Int, weight: Int) -> Int {
  cost_per_cm_of_roll * roll_length + seam_cost * weight
}

// Returns the weight of the seams along one line, or none if they aren't allowed.
pub fn of_seams(seams: [Rect], areas: [Area]) -> Int? {
  var weight = seams.sum(seam => seam.width() + seam.height())
  for area in areas {
    nearest = seams.min_by(seam => seam.distance(area.rect)) else break
    distance = nearest.distance(area.rect)
    if distance == 0 { return none }
    if area.kind == :doorway and distance < doorway_clearance {
      weight += weight_per_cm_nearer * (doorway_clearance - distance)
    }
  }

  weight
}

// Returns the areas that can matter to a seam within these bounds.
pub fn areas_near(bounds: Rect, areas: [Area]) -> List<Area> {
  areas.filter(area => area.rect.distance(bounds) < doorway_clearance)
}

// The narrowest sliver adds nearly four times its length.
pub fn of_sliver(width: Int, length: Int) -> Int {
  claim if width > 0 and length > 0 { 0 <= result <= 4 * length and (result > 0) == (width < 20) }

  if width < sliver_width {
    (4 * length * (sliver_width - width)).ceil_div(sliver_width)
  } else {
    0
  }
}

// Returns the weight of cutting the floor along the vertical line at x, or none if that isn't
// allowed. There's no seam where the line runs inside a wall.
pub fn of_line(floor: Region, areas: [Area], x: Int) -> Int? {
  crossed = floor.rects.filter(rect => rect.left < x < rect.right)
  if crossed.is_empty() { return 0 }

  seams = crossed.map(rect => Rect { ..rect, left: x, right: x })
  slivers = crossed.sum(rect => {
    of_sliver(x - rect.left, rect.height()) + of_sliver(rect.right - x, rect.height())
  })

  nearby = areas_near(bounds_of(seams), areas)
  (try of_seams(seams, nearby)) + slivers
}

// Returns the weight of the slivers that two lines leave between them.
pub fn between_lines(floor: [Rect], left: Int, right: Int) -> Int {
  if right - left >= sliver_width { return 0 }

  crossed = floor.filter(rect => rect.left < left and right < rect.right)
  crossed.sum(rect => of_sliver(right - left, rect.height()))
}

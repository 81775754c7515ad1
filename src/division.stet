// One straight seam that divides a floor, along the pile or across it. The pile runs down.
import ./job { Area }
import ./rect { Rect }
import ./region { Region }
import ./weight

// `sides` are the windows on the seam's two sides.
pub data Division { sides: [Rect; 2], weight: Int }

pub fn Division.is_across(self) -> Bool { @sides[0].bottom == @sides[1].top }

pub fn Division.parts_of(self, floor: Region) -> List<Region> {
  @sides.flat_map(side => floor.clip(side).parts())
}

// Returns the vertical line at x, or none if that isn't allowed.
pub fn line_along(floor: Region, areas: [Area], x: Int) -> Division? {
  bounds = floor.bounds()
  Division {
    sides: [Rect { ..bounds, right: x }, Rect { ..bounds, left: x }],
    weight: try weight.of_line(floor, areas, x),
  }
}

// Returns the allowed horizontal lines in `highest..=lowest` that have floor on both sides.
pub fn lines_across(floor: Region, areas: [Area], highest: Int, lowest: Int) -> List<Division> {
  // After this quarter turn, the horizontal line at y is the vertical line at x = y.
  turned_floor = floor.turned_counterclockwise()
  turned_areas = areas.map(area => Area { ..area, rect: area.rect.turned_counterclockwise() })
  bounds = floor.bounds()
  var divisions = List<Division>()
  for y in max(highest, bounds.top + 1)..=min(lowest, bounds.bottom - 1) {
    line_weight = weight.of_line(turned_floor, turned_areas, y) else continue
    sides = [Rect { ..bounds, bottom: y }, Rect { ..bounds, top: y }]
    divisions.push(Division { sides, weight: line_weight })
  }

  divisions
}

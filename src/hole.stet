// A pillar or a free-standing wall, as the search for seam lines sees it. The pile runs down.
//
// A piece that went all the way round a hole couldn't be laid. So a seam line has to meet it,
// unless the strip that goes round it may be cut by a cross seam there.
import ./job { Area }
import ./rect { Rect }

// Which seams a search may lead to a hole.
pub type HoleSeams = lines_only | lines_or_cross_seams

// Where a cross seam may meet a hole. Each span is a clear stretch, given by the x of its two ends.
type Crossing = not_allowed | within(spans: List<(Int, Int)>)

pub type Hole { pub readonly bounds: Rect, crossing: Crossing }

pub fn Hole.new(bounds: Rect, floor: Rect, areas: [Area], seams: HoleSeams) -> Hole {
  crossing: Crossing = match seams {
    :lines_only => :not_allowed
    :lines_or_cross_seams => :within(clear_spans(bounds, floor, areas))
  }

  Hole { bounds, crossing }
}

// A horizontal line only gets clearer where it has just passed an area, so those are all to try.
fn clear_spans(hole: Rect, floor: Rect, areas: [Area]) -> List<(Int, Int)> {
  level =
    areas.map(area => area.rect).filter(area => area.top <= hole.bottom and hole.top <= area.bottom)
  ys = level.map(area => area.bottom + 1).filter(y => y <= hole.bottom) + [hole.top]
  ys.map(y => {
    met = level.filter(area => area.top <= y <= area.bottom)
    left = met.filter(area => area.left <= hole.right).map(area => area.right + 1).max()
    right = met.filter(area => area.left > hole.right).map(area => area.left - 1).min()
    (left else floor.left, right else floor.right)
  })
}

// Returns whether a strip with these sides would go round the hole.
pub fn Hole.lies_between(self, left: Int, right: Int) -> Bool {
  left < @bounds.left and @bounds.right < right
}

// Returns how far left a strip may begin, if it ends at `right`, which is past the hole.
pub fn Hole.earliest_start(self, right: Int) -> Int {
  match @crossing {
    :not_allowed => @bounds.left
    :within(spans) => {
      var earliest = @bounds.left
      for (from, to) in spans {
        if right <= to { earliest = min(earliest, from) }
      }

      earliest
    }
  }
}

// Divides a floor with no cross seam, for a job that allows no joins. The pile runs down.
//
// Where no whole line will do, a seam may still run from one wall to the next, and miss what blocks
// its line in another room. So the floor is sliced wherever it can be, and the slices are put back
// together for as long as whole lines can cover them.
import ./job { Area, Job }
import ./rect { Rect }
import ./region { Region }
import ./sections { Sections }
import ./weight

// Returns the sections of each connected floor, or none if one of them needs a cross seam.
pub fn divide(job: Job) -> List<Sections>? {
  var divided = List<Sections>()
  for floor in job.floor.parts() {
    usual = some(sections.for_floor(job, floor)) catch _ { none }
    if usual is some(found) and not found.has_cross_seam {
      divided.push(found)
    } else {
      divided.push(try from_slices(job, floor))
    }
  }

  divided
}

// Where two slices meet, by their positions. It has no weight if no seam is allowed there.
type Joint { left: Int, right: Int, weight: Int? }

// `groups` has a number for each slice, which is the same for those that are put together.
type Slicing { slices: List<Rect>, groups: List<Int> }

fn from_slices(job: Job, floor: Region) -> Sections? {
  slices = floor.uprights().flat_map(upright => slice(upright, job.areas))
  joints = joints_between(slices, floor, job.areas)
  var slicing = Slicing { slices, groups: List.filled_by(slices.size, i => i) }
  for joint in joints.filter(joint => joint.weight is none) { slicing.close(joint) }

  smallest = slicing.floors()
  phase = try sections.phases_that_suit(job, smallest).first()
  if not smallest.all(part => sections.lines_can_cover(job, phase, part)) { return none }

  // The heaviest seams get the first chance to go. Making whole pieces first leaves seams only
  // where a piece had to end.
  heaviest_first = joints.sorted_by(joint => joint.weight else 0).reversed()
  for must_be_one_piece in [true, false] {
    for joint in heaviest_first {
      if not slicing.is_open(joint) { continue }

      joined = slicing.around(joint)
      bounds = joined.bounds()
      if must_be_one_piece and not job.can_span(phase, bounds.left, bounds.right) { continue }
      if sections.lines_can_cover(job, phase, joined) { slicing.close(joint) }
    }
  }

  open_joints = joints.filter(joint => slicing.is_open(joint))
  Sections { floors: slicing.floors(), weight: open_joints.filter_map(joint => joint.weight).sum() }
}

// Cuts just clear of each area that the rect touches, and well clear of a doorway too.
fn slice(upright: Rect, areas: [Area]) -> List<Rect> {
  var edges: List<Int> = [upright.left, upright.right]
  for area in areas.filter(area => area.rect.touches(upright)) {
    clearance = if area.kind == :doorway { weight.doorway_clearance } else { 1 }
    for margin in [1, clearance] {
      edges.extend([area.rect.left - margin, area.rect.right + margin])
    }
  }

  edges.retain(x => upright.left <= x <= upright.right)
  edges.sort()
  edges.dedup()
  List.filled_by(edges.size - 1, i => Rect { ..upright, left: edges[i], right: edges[i + 1] })
}

fn joints_between(slices: [Rect], floor: Region, areas: [Area]) -> List<Joint> {
  bounds = floor.bounds()
  var joints = List<Joint>()
  for left, a in slices {
    for right, b in slices {
      if a.right != b.left { continue }

      seam = a.contact(b) else continue
      beside = floor.clip(Rect { ..bounds, top: seam.top, bottom: seam.bottom })
      joints.push(Joint { left, right, weight: weight.of_line(beside, areas, seam.left) })
    }
  }

  joints
}

fn Slicing.is_open(self, joint: Joint) -> Bool { @groups[joint.left] != @groups[joint.right] }

fn Slicing.close(edit self, joint: Joint) {
  (kept, dropped) = (@groups[joint.left], @groups[joint.right])
  for edit group in @groups {
    if group == dropped { group = kept }
  }
}

// Returns the floor that closing the joint would make.
fn Slicing.around(self, joint: Joint) -> Region {
  @floor_of([@groups[joint.left], @groups[joint.right]])
}

fn Slicing.floors(self) -> List<Region> { Set.of(@groups).map(group => @floor_of([group])) }

fn Slicing.floor_of(self, groups: [Int]) -> Region {
  var rects = List<Rect>()
  for i, group in @groups {
    if groups.has(group) { rects.push(@slices[i]) }
  }

  Region(rects)
}

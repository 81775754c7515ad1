// Jobs for tests to generate, on floors so small that the slow models can visit every cell.
import ../job { AreaKind, Job, SeamCost }
import ../pile { Pile }
import ../rect { Point, Rect }
import ../region { Region }
import ./cells { Block, Place }
import ./jobs { areas_of }
import ./repeats { Repeats }

pub fn with_small_pattern(job: Job, repeats: Repeats) -> Job {
  Job { ..job, pattern: repeats.within(job.strip_width(), 12) }
}

pub type StripWidth = Int where 1 <= it <= 14
pub type Few = Int where 0 <= it <= 3
pub type SmallTrim = Int where 0 <= it <= 2

// Rooms, pillars and areas that lie anywhere, and often meet.
pub data SmallJob {
  first_room: Block,
  more_rooms: [Block?; 4],
  pillars: [(Place, Place)?; 3],
  areas: [(AreaKind, Block)?; 3],
  strip_width: StripWidth,
  trim: SmallTrim,
  pile: Pile?,
  seam_cost: SeamCost,
  joins: Few,
}

pub fn SmallJob.job(self) -> Job {
  rooms = @more_rooms.filter_map(room => room) + [@first_room]
  var floor = Region(rooms.map(room => room.rect()))
  for (x, y) in @pillars.filter_map(pillar => pillar) {
    if floor.area() > 1 { floor = floor.without(Rect(x, y, x + 1, y + 1)) }
  }

  Job {
    floor,
    areas: @areas
      .filter_map(area => area)
      .flat_map(((kind, block)) => areas_of(kind, [block.rect()])),
    roll_width: @strip_width + 2 * @trim,
    trim: @trim,
    pile: @pile,
    seam_cost: @seam_cost,
    joins: @joins,
    min_length: 2,
  }
}

// Takes a floor that's drawn with its pile running down, and turns it for this pile.
fn job_with_pile(pile: Pile, floor: [Rect], forbidden: [Rect], strip_width: Int) -> Job {
  Job {
    floor: Region(floor.map(rect => pile.to_floor(rect))),
    areas: areas_of(:forbid, forbidden.map(rect => pile.to_floor(rect))),
    roll_width: strip_width + 2,
    trim: 1,
    pile,
  }
}

pub type WallPlace = Int where 1 <= it <= 7

// A row across two rooms: where the wall between them is, and how much of each is left unforbidden.
pub data Row { wall: WallPlace, clear: (Few, Few) }

// Two rooms that are full of forbidden areas, with a wall that winds between them.
pub data CrowdedRooms {
  rows: [Row; 4],
  has_halls: (Bool, Bool),
  strip_width: StripWidth,
  pile: Pile,
}

pub fn CrowdedRooms.job(self) -> Job {
  var floor = Region([Rect(0, 0, 9, 9)]), forbidden = List<Rect>()
  for i, row in @rows {
    (y, wall) = (2 * i + 1, row.wall)
    next = @rows.get(i + 1)?.wall else wall
    floor = floor.without(Rect(wall, y - 1, wall + 1, y + 1))
    floor = floor.without(Rect(min(wall, next), y + 1, max(wall, next) + 1, y + 2))
    if row.clear.0 < wall { forbidden.push(Rect(row.clear.0, y, wall, y + 1)) }
    if wall + 1 < 9 - row.clear.1 { forbidden.push(Rect(wall + 1, y, 9 - row.clear.1, y + 1)) }
  }

  var rooms = copy floor.rects
  if @has_halls.0 { rooms.push(Rect(0, -2, 9, 0)) }
  if @has_halls.1 { rooms.push(Rect(0, 9, 9, 11)) }

  job_with_pile(@pile, rooms, forbidden, @strip_width)
}

pub type ArmPlace = Int where 3 <= it <= 9
pub type Overlap = Int where -1 <= it <= 2

// A narrow arm along one side of a room, with a radiator on its outside wall.
pub data Arm { opens_at: ArmPlace, radiator: (Few, ArmPlace) }

// A room of 12 across, in which a radiator may block the seam that would part a sofa and a table.
pub data RoomWithArms {
  left_arm: Arm,
  right_arm: Arm?,
  sofa_end: ArmPlace,
  overlap: Overlap,
  table_top: ArmPlace,
  pile: Pile,
}

pub fn RoomWithArms.job(self, strip_width: Int) -> Job {
  var floor = Region([Rect(0, -1, 12, 14)])
  var forbidden: List<Rect> = [Rect(0, 0, 2, 1), Rect(2, 0, @sofa_end, 3), Rect(10, 0, 12, 1)]
  forbidden.push(Rect(@sofa_end - @overlap, @table_top + 2, 10, @table_top + 3))
  for (drawn, wall, corner, outside) in [(some(@left_arm), 1, 0, -1), (@right_arm, 10, 10, 12)] {
    arm = drawn else continue
    floor = floor.without(Rect(corner, 2, corner + 2, 3))
    floor = floor.without(Rect(wall, 2, wall + 1, arm.opens_at + 4))
    forbidden.push(Rect(outside, 2 + arm.radiator.0, outside + 1, 3 + arm.radiator.1))
  }

  job_with_pile(@pile, floor.rects, forbidden, strip_width)
}

pub type HallPlace = Int where 1 <= it <= 20
pub type HallLength = Int where 1 <= it <= 8
pub type HallStrip = Int where 1 <= it <= 30

// Something that stands in a hall. A wall has a way past each end, unless it reaches the hall's
// side or another obstacle.
pub type Shape = pillar | wall_across(HallLength) | wall_along(HallLength)
pub data Obstacle { x: HallPlace, y: HallPlace, shape: Shape }

fn Obstacle.rect(self) -> Rect {
  match @shape {
    :pillar => Rect(@x, @y, @x + 1, @y + 1)
    :wall_across(length) => Rect(@x, @y, @x + length, @y + 1)
    :wall_along(length) => Rect(@x, @y, @x + 1, @y + length)
  }
}

// A hall of 24 by 24, with many pillars and walls.
pub data Hall {
  obstacles: [Obstacle; 3],
  more_obstacles: List<Obstacle>,
  forbidden: [Obstacle?; 4],
  corner: (Place, Place),
  strip_width: HallStrip,
  pile: Pile,
  seam_cost: SeamCost,
}

pub fn Hall.job(self) -> Job {
  shift = Point { x: @corner.0, y: @corner.1 }
  var floor = Region([Rect(0, 0, 24, 24).moved(shift)])
  for obstacle in @more_obstacles + @obstacles {
    floor = floor.without(obstacle.rect().moved(shift))
  }

  Job {
    floor,
    areas: areas_of(:forbid, @forbidden.filter_map(area => area?.rect().moved(shift))),
    roll_width: @strip_width + 2,
    trim: 1,
    pile: @pile,
    seam_cost: @seam_cost,
    min_length: 2,
  }
}

// Jobs of a real size for tests to generate: up to four rooms, round the crossing of two walls.
import ../job { Joins, SeamCost }
import ../pile { Pile }
import ../rect { Point, Rect }
import ./fitter { Site }

// The rooms and areas stay within the 100000 that a job's corners may be from 0,0.
pub type Coordinate = Int where -98_000 <= it <= 98_000
pub type Side = Int where 200 <= it <= 700
pub type Thickness = Int where 1 <= it <= 30
pub type Percent = Int where 10 <= it <= 90
pub type RealRoll = Int where 200 <= it <= 500
pub type RealTrim = Int where 0 <= it <= 20
pub type RealLength = Int where 1 <= it <= 200

// A place in a room, from the corner that's nearest the crossing.
pub data Spot { across: Percent, down: Percent }

pub data Room {
  width: Side,
  depth: Side,
  notch: Spot?,              // the room is an L, without what lies beyond this
  forbidden: (Spot, Spot)?,  // its corner and its size, which may take it outside the room
  door: Percent,             // where the doorway to the next room is
}

pub data House {
  crossing: (Coordinate, Coordinate),
  wall: Thickness,
  first_room: Room,
  more_rooms: [Room?; 3],
  roll_width: RealRoll,
  trim: RealTrim,
  pile: Pile?,
  seam_cost: SeamCost,
  joins: Joins,
  min_length: RealLength,
}

fn Room.place(self, spot: Spot) -> (Int, Int) {
  (@width * spot.across / 100, @depth * spot.down / 100)
}

// Each room is a quarter turn further round the crossing than the one before.
fn House.point(self, turns: Int, place: (Int, Int)) -> Point {
  var turned = place
  for _ in 0..turns { turned = (-@wall - turned.1, turned.0) }
  Point { x: @crossing.0 + turned.0, y: @crossing.1 + turned.1 }
}

fn House.rect(self, turns: Int, corners: [(Int, Int)]) -> Rect {
  Rect.between(@point(turns, corners[0]), @point(turns, corners[1]))
}

fn House.line(self, keyword: Str, turns: Int, corners: [(Int, Int)]) -> Text {
  points = corners.map(corner => @point(turns, corner))
  "{keyword} {keyword}-{turns} {points.map(at => "{at.x},{at.y}").join(" ")}\n"
}

// Returns the job's text, and the site that it describes.
pub fn House.describe(self) -> (Text, Site) {
  var site = Site { floor: [], areas: [], roll_width: @roll_width, trim: @trim }
  var text = "roll {@roll_width}\ntrim {@trim}\nseam-cost {@seam_cost}\n"
  text.add("joins {@joins}\nmin-length {@min_length}\n")
  if @pile is some(pile) { text.add("pile {pile}\n") }

  for turns, room in [@first_room] + @more_rooms.filter_map(room => room) {
    (width, depth) = (room.width, room.depth)
    if room.notch is some(notch) {
      (x, y) = room.place(notch)
      text.add(@line("room", turns, [
        (0, 0),
        (width, 0),
        (width, y),
        (x, y),
        (x, depth),
        (0, depth),
      ]))
      site.floor.extend([@rect(turns, [(0, 0), (width, y)]), @rect(turns, [(0, 0), (x, depth)])])
    } else {
      text.add(@line("room", turns, [(0, 0), (width, depth)]))
      site.floor.push(@rect(turns, [(0, 0), (width, depth)]))
    }

    doorway = [(-@wall, room.door), (0, room.door + 80)]
    text.add(@line("doorway", turns, doorway))
    site.floor.push(@rect(turns, doorway))
    site.areas.push(@rect(turns, doorway))

    if room.forbidden is some((corner, size)) {
      ((x, y), (across, down)) = (room.place(corner), room.place(size))

      // An area that meets no floor is refused, so one in the notch starts at its wall.
      (notch_x, notch_y) = room.notch.map(notch => room.place(notch)) else (width, depth)
      area = [(if y < notch_y { x } else { min(x, notch_x) }, y), (x + across, y + down)]
      text.add(@line("forbid", turns, area))
      site.areas.push(@rect(turns, area))
    }
  }

  (text, site)
}

import ./job_file
import ./testing/houses { House }

// Two rooms side by side, with a wall from x = 300 to 310, and a doorway in it.
const door = Area { kind: :doorway, name: "door", rect: Rect(300, 20, 310, 100) }
const two_rooms = Region([Rect(0, 0, 300, 200), Rect(310, 0, 600, 200), door.rect])

test "a seam in the open weighs its length" {
  expect of_line(two_rooms, [door], each(20, 150, 240, 370)) == 200
  expect of_line(two_rooms, [], 305) == 80
  expect of_line(two_rooms, [door], each(0, 600)) == 0
}

test "a seam weighs more as it nears a doorway, and may not touch it" {
  expect of_line(two_rooms, [door], 241) == 205
  expect of_line(two_rooms, [door], 270) == 350
  expect of_line(two_rooms, [door], each(300..=310)) is none
}

test "a seam may pass close to a forbidden area at no cost" {
  hearth = Area { kind: :forbid, name: "hearth", rect: Rect(100, 0, 200, 50) }
  expect of_line(two_rooms, [hearth], each(99, 201)) == 200
  expect of_line(two_rooms, [hearth], each(100, 200)) is none
}

test "slivers weigh extra, beside a wall or between two seams" {
  expect of_line(two_rooms, [], each(10, 590)) == 600
  expect between_lines(two_rooms.rects, 100, 110) == 400
  expect between_lines(two_rooms.rects, 100, 120) == 0
}

// NOTES.md's rule for doorways, from each centimeter of the line that has floor on both sides.
fn slow_doorway_weight(floor: [Rect], areas: [Area], x: Int) -> Int? {
  bounds = bounds_of(floor)
  var points = List<Int>()
  for y in bounds.top..bounds.bottom {
    is_seam = [x - 1, x].all(side => {
      floor.any(rect => rect.left <= side < rect.right and rect.top <= y < rect.bottom)
    })

    if is_seam { points.extend([y, y + 1]) }
  }

  var total = 0
  for area in areas {
    rect = area.rect
    distances = points.map(y => {
      max((x - x.clamp(rect.left, rect.right)).abs(), (y - y.clamp(rect.top, rect.bottom)).abs())
    })

    nearest = distances.min() else continue
    if nearest == 0 { return none }
    if area.kind == :doorway { total += 5 * max(60 - nearest, 0) }
  }

  total
}

test "in a house, each doorway adds 5 for each centimeter that a line is within 60" (house: House) {
  set_time_limit(120s)
  (text, site) = house.describe()
  job = job_file.parse(text)
  for area in site.areas {
    for distance in [0, 1, Int(house.first_room.door), 59, 60, 61] {
      for x in [area.left - distance, area.right + distance] {
        plain = of_line(job.floor, [], x) else panic("only an area forbids a line")
        expect of_line(job.floor, job.areas, x)
          == slow_doorway_weight(site.floor, job.areas, x).map(extra => plain + extra)
      }
    }
  }
}

// Two rooms side by side, with a wall from x = 300 to 310, and a doorway in it.
const door = Area { kind: :doorway, name: "door", rect: Rect(300, 20, 310, 100) }
const two_rooms = Region([Rect(0, 0, 300, 200), Rect(310, 0, 600, 200), door.rect])

test "a seam in the open weighs its length" {
  expect of_line(two_rooms, [door], each(20, 150, 240, 370)) == 200
  expect of_line(two_rooms, [], 305) == 80
  expect of_line(two_rooms, [door], each(0, 600)) == 0
}

test "a seam weighs more as it nears a doorway, and may not touch it" {
  expect of_line(two_rooms, [door], 241) == 205
  expect of_line(two_rooms, [door], 270) == 350
  expect of_line(two_rooms, [door], each(300..=310)) is none
}

test "a seam may pass close to a forbidden area at no cost" {
  hearth = Area { kind: :forbid, name: "hearth", rect: Rect(100, 0, 200, 50) }
  expect of_line(two_rooms, [hearth], each(99, 201)) == 200
  expect of_line(two_rooms, [hearth], each(100, 200)) is none
}

test "slivers weigh extra, beside a wall or between two seams" {
  expect of_line(two_rooms, [], each(10, 590)) == 600
  expect between_lines(two_rooms, 100, 110) == 400
  expect between_lines(two_rooms, 100, 120) == 0
}

import ./job { Area }

fn joins_in(rects: [Rect], forbidden: [Rect] = []) -> List<Int> {
  areas = forbidden.map(rect => Area { kind: :forbid, name: "area", rect })
  job = Job { floor: Region(rects), areas, roll_width: 400, trim: 5, pile: none }
  allowed_joins(job, job.floor).map(join => join.y)
}

test "a join leaves the shortest allowed length at each end" {
  expect joins_in([Rect(0, 0, 60, 102)]) == [50, 51, 52]
  expect joins_in([Rect(0, 0, 60, 99)]) == []
}

test "only a piece that's no wider than half the roll is joined" {
  expect joins_in([Rect(0, 0, 190, 100)]) == [50]
  expect joins_in([Rect(0, 0, 191, 100)]) == []
}

test "a join doesn't touch a forbidden area, or cut both arms of a U" {
  expect joins_in([Rect(0, 0, 60, 104)], [Rect(60, 51, 90, 53)]) == [50, 54]
  expect joins_in([Rect(0, 0, 30, 52), Rect(60, 0, 90, 52), Rect(0, 52, 90, 104)]) == [53, 54]
}

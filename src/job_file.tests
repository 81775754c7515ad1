import ./testing/cells { Block, Cell, cells_of }

const two_rooms = """
  # A comment, and a blank line.

  roll 400
  trim 5   # all round
  pile left
  seam-cost 25
  joins 1
  min-length 80
  room lounge 0,0 500,0 500,200 300,200 300,400 0,400
  room hall 300,500 0,410
  doorway door 100,400 180,410
  forbid hearth -10,100 60,200
  """

test "reads rooms, areas and settings" {
  expect parse(two_rooms) == Job {
    floor: Region([
      Rect(0, 0, 500, 200),
      Rect(0, 200, 300, 400),
      Rect(100, 400, 180, 410),
      Rect(0, 410, 300, 500),
    ]),
    areas: [
      Area { kind: :doorway, name: "door", rect: Rect(100, 400, 180, 410) },
      Area { kind: :forbid, name: "hearth", rect: Rect(-10, 100, 60, 200) },
    ],
    roll_width: 400,
    trim: 5,
    pile: :left,
    seam_cost: 25,
    joins: 1,
    min_length: 80,
  }
}

test "reads a file that was saved on Windows" {
  expect parse("\u{feff}" + two_rooms.replace("\n", "\r\n")) == parse(two_rooms)
}

expect parse("roll 400\ntrim 0\nroom a 0,0 1,1").pile is none
expect parse("roll 400\ntrim 0\npile any\nroom a 0,0 1,1").pile is none

// Returns the message that the line gets when it follows a valid room.
fn problem_with(line: Str) -> Text {
  _ = parse("room first 0,0 100,100\n{line}\nroll 400\ntrim 5") catch e {
    return if e.line == 2 { e.message } else { "another line" }
  }

  "accepted"
}

test "says what's wrong with a line" {
  expect problem_with("rol 400") == "unknown keyword 'rol'"
  expect problem_with(each("roll", "roll 4000", "roll 0", "roll 4.5", "roll 400 500"))
    == "roll takes one whole number from 1 to 1000"
  expect problem_with("trim -1") == "trim takes one whole number from 0 to 100"
  expect problem_with("pile north") == "pile takes one of up, down, left, right and any"
  expect problem_with("room 0,0 5,0 5,5 0,5 0,0") == "expected a name, and then the corners"
  expect problem_with("room a 0,0 5")
    == "expected a corner in whole cm, such as 350,0, but found '5'"
  expect problem_with("room a 0,0 5,-100001")
    == "the corner 5,-100001 is more than 100000 cm from 0,0"
  expect problem_with("room a 0,0 0,5") == "a has no width or no depth"
  expect problem_with("room a 0,0 5,0 5,5")
    == "a needs two opposite corners, or an outline of four or more"
  expect problem_with("room a 0,0 5,0 5,5 1,5") == "a has a slanted wall from 1,5 to 0,0"
  expect problem_with("forbid a 0,0 5,0 5,5 0,5") == "a needs two opposite corners"
  expect problem_with(each("forbid a 200,0 300,5", "doorway a 100,100 180,110"))
    == "a isn't in or next to any room"
}

test "says what's wrong with the file as a whole" {
  expect parse("") fails InvalidJob {
    line: none,
    message: "there's no roll width, such as 'roll 400'",
  }

  expect parse("roll 400") fails InvalidJob {
    message: "there's no trimming allowance, such as 'trim 5'",
    ..,
  }

  expect parse("roll 10\ntrim 5") fails InvalidJob {
    message: "the trim takes up the roll's whole width",
    ..,
  }

  expect parse("roll 400\ntrim 5") fails InvalidJob { message: "there are no rooms", .. }
  expect parse("trim 5\ntrim 5") fails InvalidJob { line: 2, message: "trim is given twice" }
}

test "a damaged file is read or refused, and never crashes" (position: u16, new_byte: u8?) {
  var input = copy two_rooms.bytes
  index = Int(position) % input.size
  if new_byte is some(byte) { input[index] = byte } else { input.truncate(index) }
  parsed = parse(input.utf8_lossy()) catch e {
    expect not e.message.is_empty()
    return
  }

  expect parsed.floor.area() > 0
}

test "each setting has the default and the range that the README gives" {
  expect parse("roll 400\ntrim 5\nroom a 0,0 1,1")
    is Job { seam_cost: 25, joins: 2, min_length: 50, .. }
  expect parse("roll 1000\ntrim 100\nseam-cost 1000\njoins 10\nroom a -100000,0 1,100000")
    is Job { roll_width: 1000, trim: 100, seam_cost: 1000, joins: 10, .. }
  expect problem_with("seam-cost 1001") == "seam-cost takes one whole number from 0 to 1000"
  expect problem_with("joins 11") == "joins takes one whole number from 0 to 10"
}

test "reads a pattern, before the roll and the trim or after them" {
  job = "roll 400\ntrim 5\nroom a 0,0 1,1"
  expect parse(job).pattern is none
  expect parse("pattern 390 1000\n{job}").pattern == Pattern { across: 390, along: 1000 }
  expect parse("{job}\npattern 1 2 half-drop").pattern
    == Pattern { across: 1, along: 2, is_half_drop: true }
}

test "says what's wrong with a pattern" {
  values = each(
    "",
    "40",
    "0 64",
    "40 0",
    "40 1001",
    "-40 64",
    "40 6.5",
    "40 half-drop",
    "40 64 64",
    "40 64 drop",
    "half-drop 40 64",
    "40 64 half-drop half-drop",
  )
  expect problem_with("pattern {values}")
    == "pattern takes two whole numbers from 1 to 1000, and then half-drop or nothing"
  expect problem_with("pattern 40 65 half-drop")
    == "a half-drop pattern needs an even repeat along the roll"
  expect problem_with("pattern 391 64")
    == "with this roll and trim, a pattern can be at most 390 cm across"
  expect parse("pattern 1 1\npattern 1 1") fails InvalidJob {
    line: 2,
    message: "pattern is given twice",
  }
}

test "reads precut, anywhere in the job" {
  job = "roll 400\ntrim 5\nroom a 0,0 1,1"
  expect not parse(job).is_precut
  expect parse(each("precut\n{job}", "{job}\nprecut", "{job}\n precut# for the stairs"))
    == Job { ..parse(job), is_precut: true }
}

test "says what's wrong with precut" {
  expect problem_with(each("precut 500", "precut no", "precut precut"))
    == "precut takes nothing after it"
  expect parse("precut\nprecut") fails InvalidJob { line: 2, message: "precut is given twice" }
}

type Wall = Int where 7 <= it <= 20
type Slip = Int where -3 <= it <= 3
type QuarterTurns = Int where 0 <= it <= 3

test "a doorway in a wall either joins its two rooms, or is refused" (
  wall: Wall,
  slips: (Slip, Slip),
  turns: QuarterTurns,
) {
  var rooms = [Rect(0, -300, 300, 0), Rect(0, wall, 300, 300)]
  var doorway = Rect(100, slips.0, 180, wall + slips.1)
  for _ in 0..turns {
    for edit room in rooms { room = room.turned_clockwise() }
    doorway = doorway.turned_clockwise()
  }

  job = parse(job_text(rooms, [doorway])) catch _ {
    expect slips.0 > 0 or slips.1 < 0
    return
  }

  expect job.floor.parts().size == 1
}

test "two doorways that touch each other are accepted, though both stop short of a room" {
  rooms = [Rect(0, 0, 300, 300), Rect(0, 310, 300, 600)]
  doorways = [Rect(100, 300, 180, 309), Rect(180, 300, 260, 309)]
  expect parse(job_text(rooms, doorways)).floor.parts().size == 2
  expect parse(job_text(rooms, doorways[..1])) fails InvalidJob { line: 1, .. }
}

fn job_text(rooms: [Rect], doorways: [Rect], scale: Int = 1) -> Text {
  var text = ""
  for (keyword, rects) in [("doorway", doorways), ("room", rooms)] {
    for at in rects {
      text.add("{keyword} it {scale * at.left},{scale * at.top} ")
      text.add("{scale * at.right},{scale * at.bottom}\n")
    }
  }

  text + "roll 400\ntrim 5"
}

// Walks out of each side of a doorway that has no other floor at it, for a gap of up to `reach`.
fn walks_into_a_room(doorway: Set<Cell>, others: Set<Cell>, rooms: Set<Cell>, reach: Int) -> Bool {
  [(1, 0), (-1, 0), (0, 1), (0, -1)].any(((dx, dy)) => {
    side = doorway.filter(((x, y)) => not doorway.has((x + dx, y + dy)))
    is_touched = side.any(((x, y)) => any out in 0..=1 {
      any along in -1..=1 {
        others.has((x + out * dx + along * dy, y + out * dy + along * dx))
      }
    })

    not is_touched and side.any(((x, y)) => any gap in 1..=reach {
      rooms.has((x + (gap + 1) * dx, y + (gap + 1) * dy))
    })
  })
}

test "a doorway is said to stop short just if an open side has a room within 20 cm" (
  room_blocks: [Block; 3],
  doorway_block: Block,
  second_doorway: Block?,
) {
  scale = each(1, 4, 7, 10, 20, 21)
  rooms = room_blocks[..].map(block => block.rect())
  doorways = [some(doorway_block), second_doorway].filter_map(block => block?.rect())
  others = cells_of(rooms + doorways[1..])
  is_short = walks_into_a_room(cells_of(doorways[..1]), others, cells_of(rooms), 20 / scale)
  _ = parse(job_text(rooms, doorways, scale)) catch e {
    expect is_short == (e.line == 1 and e.message.contains("stops short"))
    return
  }

  expect not is_short
}

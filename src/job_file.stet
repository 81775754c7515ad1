// Reads a job from its text. README.md describes the format.
import ./job { Area, AreaKind, Job, max_coordinate }
import ./outline
import ./pattern { Pattern, Repeat, max_repeat }
import ./pile { Pile }
import ./rect { Point, Rect }
import ./region { Region }
import ./rules

// `line` is none if the problem is with the file as a whole.
pub data InvalidJob { line: Int?, message: Text }

// A doorway that ends this near a room was most likely meant to reach it.
const max_shortfall = 20

type InvalidLine { message: Text }

// What the lines so far have said.
type Draft {
  room_floor: List<Rect> = [],
  areas: List<(Int, Area)> = [],  // each with the number of its line
  settings_given: Set<Text> = Set(),
  roll_width: Int? = none,
  trim: Int? = none,
  pile: Pile? = none,
  seam_cost: Int = job.default_seam_cost,
  joins: Int = job.default_joins,
  min_length: Int = job.default_min_length,
  pattern: (Int, Pattern)? = none,  // with the number of its line
  is_precut: Bool = false,
}

pub fn parse(text: Str) -> Job {
  var draft = Draft {}
  for index, line in text.trim_prefix("\u{feff}").lines() {
    words = line.cut('#').0.words().list()
    if words.is_empty() { continue }

    draft.read_line(index + 1, words[0], words[1..]) catch e {
      fail InvalidJob { line: index + 1, message: e.message }
    }
  }

  draft.finish()
}

fn Draft.read_line(edit self, line: Int, keyword: Str, values: [Str]) {
  if keyword == "room" {
    @room_floor.extend(read_room(values))
  } else if AreaKind.from_name(keyword) is some(kind) {
    @areas.push((line, read_area(kind, values)))
  } else {
    @read_setting(line, keyword, values)
  }
}

fn Draft.read_setting(edit self, line: Int, keyword: Str, values: [Str]) {
  if @settings_given.has(keyword) { fail InvalidLine { message: "{keyword} is given twice" } }

  @settings_given.add(keyword)
  match keyword {
    "roll" => @roll_width = read_number(keyword, values, 1, job.max_roll_width)
    "trim" => @trim = read_number(keyword, values, 0, job.max_trim)
    "pile" => @pile = read_pile(values)
    "seam-cost" => @seam_cost = read_number(keyword, values, 0, job.max_seam_cost)
    "joins" => @joins = read_number(keyword, values, 0, job.max_joins)
    "min-length" => @min_length = read_number(keyword, values, 1, max_coordinate)
    "pattern" => @pattern = (line, read_pattern(values))
    "precut" if values.is_empty() => @is_precut = true
    "precut" => fail InvalidLine { message: "precut takes nothing after it" }
    else => fail InvalidLine { message: "unknown keyword '{keyword}'" }
  }
}

fn Draft.finish(self) -> Job {
  // The floor is just the rooms and the doorways, and no area is forgotten.
  claim if succeeds {
    every x: Int, y: Int {
      rules.covers(result.floor.rects, x, y)
        == (rules.covers(@room_floor, x, y)
          or any area in result.areas { area.kind == :doorway and rules.has_cell(area.rect, x, y) })
    }
  }

  claim if succeeds { result.areas == @areas.map(((_, area)) => area) }

  (roll_width, trim) = @checked_roll_and_trim()
  if @room_floor.is_empty() { fail invalid_file("there are no rooms") }

  areas = @areas.map(((_, area)) => area)
  doorways = areas.filter(area => area.kind == :doorway).map(area => area.rect)
  floor = Region(@room_floor + doorways)
  @check_areas(floor, doorways)

  Job {
    floor,
    areas,
    roll_width,
    trim,
    pile: @pile,
    seam_cost: @seam_cost,
    joins: @joins,
    min_length: @min_length,
    pattern: @pattern.map(((_, pattern)) => pattern),
    is_precut: @is_precut,
  }
}

// Both have to be given, and leave room for some floor, or for one repeat of the pattern.
fn Draft.checked_roll_and_trim(self) -> (Int, Int) {
  roll_width = @roll_width else fail invalid_file("there's no roll width, such as 'roll 400'")
  trim = @trim else fail invalid_file("there's no trimming allowance, such as 'trim 5'")
  if 2 * trim >= roll_width {
    fail invalid_file("the trim takes up the roll's whole width")
  }

  widest = roll_width - 2 * trim
  if @pattern is some((line, pattern)) and pattern.across > widest {
    fail InvalidJob {
      line,
      message: "with this roll and trim, a pattern can be at most {widest} cm across",
    }
  }

  (roll_width, trim)
}

// A stray area is most likely a slip, which would leave the intended place open to seams.
fn Draft.check_areas(self, floor: Region, doorways: [Rect]) {
  for (line, area) in @areas {
    if area.kind == :doorway and shortfall(area.rect, @room_floor, doorways) is some(gap) {
      fail InvalidJob { line, message: "{area.name} stops short of a room, by {gap} cm" }
    }

    nearby = if area.kind == :doorway { @room_floor[..] } else { floor.rects[..] }
    if not nearby.any(rect => rect.contact(area.rect) is not none) {
      fail InvalidJob { line, message: "{area.name} isn't in or next to any room" }
    }
  }
}

// Returns the gap to a room that's just beyond a side of the doorway, if that side touches no other
// floor. The doorway is one of `all_doorways`.
fn shortfall(doorway: Rect, rooms: [Rect], all_doorways: [Rect]) -> Int? {
  for beyond in bands_around(doorway, max_shortfall + 1) {
    side = doorway.contact(beyond) else panic("a band lies along a whole side")

    // The doorway touches its own side, so any other makes two.
    is_touched =
      rooms.any(room => room.touches(side)) or all_doorways.count(other => other.touches(side)) > 1
    if is_touched { continue }

    faced = rooms.filter(room => room.overlaps(beyond))
    if faced.map(room => room.distance(side)).min() is some(gap) { return gap }
  }

  none
}

// Returns what lies below the rect, to its right, above it and to its left, as far as this depth.
fn bands_around(rect: Rect, depth: Int) -> [Rect; 4] {
  [
    Rect { ..rect, top: rect.bottom, bottom: rect.bottom + depth },
    Rect { ..rect, left: rect.right, right: rect.right + depth },
    Rect { ..rect, top: rect.top - depth, bottom: rect.top },
    Rect { ..rect, left: rect.left - depth, right: rect.left },
  ]
}

fn invalid_file(message: Str) -> InvalidJob { InvalidJob { line: none, message } }

fn read_number(keyword: Str, values: [Str], low: Int, high: Int) -> Int {
  if values is [word] and word.to_int() is some(number) and low <= number <= high { return number }

  fail InvalidLine { message: "{keyword} takes one whole number from {low} to {high}" }
}

fn read_pile(values: [Str]) -> Pile? {
  if values is ["any"] { return none }
  if values is [word] and Pile.from_name(word) is some(pile) { return pile }

  fail InvalidLine { message: "pile takes one of up, down, left, right and any" }
}

fn read_pattern(values: [Str]) -> Pattern {
  is_half_drop = values is [_, _, "half-drop"]
  numbers = if is_half_drop { values[..2] } else { values }
  [some(across), some(along)] = numbers.map(word => Repeat.of(try word.to_int()))
    else fail InvalidLine {
      message: "pattern takes two whole numbers from 1 to {max_repeat}, and then half-drop or nothing",
    }

  if is_half_drop and along % 2 != 0 {
    fail InvalidLine { message: "a half-drop pattern needs an even repeat along the roll" }
  }

  Pattern { across, along, is_half_drop }
}

fn read_room(values: [Str]) -> List<Rect> {
  (name, corners) = read_name_and_corners(values)
  if corners is [a, b] { return [read_rectangle(name, a, b)] }

  floor = outline.enclosed_by(corners) catch e {
    fail InvalidLine { message: "{name} {describe(e)}" }
  }

  floor.rects
}

fn describe(error: outline.OutlineError) -> Text {
  match error {
    :too_few_corners => "needs two opposite corners, or an outline of four or more"
    :repeated_corner(at) => "repeats the corner {at.x},{at.y}"
    :slanted_wall(from, to) => "has a slanted wall from {from.x},{from.y} to {to.x},{to.y}"
    :walls_meet(at) => "has walls that cross or touch at {at.x},{at.y}"
  }
}

fn read_area(kind: AreaKind, values: [Str]) -> Area {
  (name, corners) = read_name_and_corners(values)
  [a, b] = corners else fail InvalidLine { message: "{name} needs two opposite corners" }
  Area { kind, name, rect: read_rectangle(name, a, b) }
}

fn read_rectangle(name: Str, a: Point, b: Point) -> Rect {
  if a.x == b.x or a.y == b.y {
    fail InvalidLine { message: "{name} has no width or no depth" }
  }

  Rect.between(a, b)
}

fn read_name_and_corners(values: [Str]) -> (Text, List<Point>) {
  // Without this, a forgotten name would silently swallow the first corner.
  if values.is_empty() or values[0].has(',') {
    fail InvalidLine { message: "expected a name, and then the corners" }
  }

  (values[0], values[1..].map(word => read_corner(word)))
}

fn read_corner(word: Str) -> Point {
  (before, after) = word.cut(',')
  (some(x), some(y)) = (before.to_int(), after?.to_int()) else fail InvalidLine {
    message: "expected a corner in whole cm, such as 350,0, but found '{word}'",
  }

  if [x, y].any(number => not (-max_coordinate <= number <= max_coordinate)) {
    fail InvalidLine { message: "the corner {word} is more than {max_coordinate} cm from 0,0" }
  }

  Point { x, y }
}

// How a carpet's pattern repeats. On the roll, x goes across and y goes along.
//
// Two pieces match if the shifts that take them from the floor to the roll look alike. So all the
// pieces of a connected floor have one *phase*, which is their shift across, less whole repeats.
import ./rect { Point, Rect }
import ./rules

pub const max_repeat = 1000

pub type Repeat = Int where 1 <= it <= max_repeat

// With a half drop, each column of the pattern is half a repeat further along than its neighbor.
pub data Pattern { across: Repeat, along: Repeat, is_half_drop: Bool = false }
  where not is_half_drop or along % 2 == 0

// Any two points of plain carpet look alike.
pub const plain = Pattern { across: 1, along: 1 }

// Returns how far x is past the start of a repeat, across the roll.
//
// This and `whole_repeats` run for every strip that's tried. Each spares plain carpet a division,
// only for speed, and its claim says that the answer is the same.
pub fn Pattern.past_repeat(self, x: Int) -> Int {
  claim result == x.floor_mod(@across)

  if @across == 1 { 0 } else { x.floor_mod(@across) }
}

// Rounds a width up to whole repeats.
pub fn Pattern.whole_repeats(self, width: Int) -> Int {
  claim result == width.round_up(@across)

  if @across == 1 { width } else { width.round_up(@across) }
}

pub fn Pattern.looks_alike(self, a: Point, b: Point) -> Bool {
  claim result == rules.look_alike(self, a.x - b.x, a.y - b.y)

  (a.x - b.x) % @across == 0 and (a.y - b.y - @drop(a.x - b.x)) % @along == 0
}

// Returns how much further along the pattern is, a whole number of repeats to one side.
fn Pattern.drop(self, sideways: Int) -> Int {
  if @is_half_drop and sideways / @across % 2 != 0 { @along / 2 } else { 0 }
}

// Where the pattern lies on a connected floor. The first piece that's cut for it settles that.
pub type Alignment =
  | open(phases: Frozen<List<Int>>)  // those that suit all its pieces, in order
  | settled(shift: Point)

// With a half drop, a piece may match sooner if it skips a column. But less then fits beside it.
pub type Column = soonest | leftmost

// Returns the first of the places on the roll that may lie on a point of the floor. They
// include the edges of `places`.
pub fn Pattern.first_match(
  self,
  alignment: Alignment,
  point: Point,
  places: Rect,
  column: Column,
) -> Point? {
  match alignment {
    :open(phases) => {
      at_edge = (places.left - point.x).floor_mod(@across)
      next = phases[phases.partition_point(phase => phase < at_edge) % phases.size]
      x = places.left + (next - at_edge).floor_mod(@across)
      if x <= places.right { Point { x, y: places.top } } else { none }
    }
    :settled(shift) =>
      @first_alike(Point { x: point.x + shift.x, y: point.y + shift.y }, places, column)
  }
}

fn Pattern.first_alike(self, point: Point, places: Rect, column: Column) -> Point? {
  x = places.left + (point.x - places.left).floor_mod(@across)
  if x > places.right { return none }

  var first = @alike_in_column(point, x, places.top)
  if @is_half_drop and x + @across <= places.right {
    beside = @alike_in_column(point, x + @across, places.top)
    if beside.y < first.y and (column == :soonest or first.y > places.bottom) { first = beside }
  }

  if first.y <= places.bottom { first } else { none }
}

fn Pattern.alike_in_column(self, point: Point, x: Int, top: Int) -> Point {
  Point { x, y: top + (point.y + @drop(x - point.x) - top).floor_mod(@along) }
}

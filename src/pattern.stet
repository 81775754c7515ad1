// How a carpet's pattern repeats. On the roll, x goes across and y goes along.
import ./rect { Point }
import ./rules

pub const max_repeat = 1000

pub type Repeat = Int where 1 <= it <= max_repeat

// With a half drop, each column of the pattern is half a repeat further along than its neighbor.
pub data Pattern { across: Repeat, along: Repeat, is_half_drop: Bool = false }
  where not is_half_drop or along % 2 == 0

// Any two points of plain carpet look alike.
pub const plain = Pattern { across: 1, along: 1 }

pub fn Pattern.looks_alike(self, a: Point, b: Point) -> Bool {
  claim result == rules.look_alike(self, a.x - b.x, a.y - b.y)

  (a.x - b.x) % @across == 0 and (a.y - b.y - @drop(a.x - b.x)) % @along == 0
}

// Returns how much further along the pattern is, a whole number of repeats to one side.
fn Pattern.drop(self, sideways: Int) -> Int {
  if @is_half_drop and sideways / @across % 2 != 0 { @along / 2 } else { 0 }
}

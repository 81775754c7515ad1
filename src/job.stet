// What the fitter asks for.
import ./pile { Pile }
import ./rect { Rect }
import ./region { Region }

// These ranges are far beyond any real job. They catch millimeters that were typed as centimeters.
pub const max_coordinate = 100_000
pub const max_roll_width = 1000
pub const max_trim = 100

pub type RollWidth = Int where 1 <= it <= max_roll_width
pub type Trim = Int where 0 <= it <= max_trim

// No seam may touch either kind of area. A doorway is also part of the floor.
pub type AreaKind = doorway | forbid
pub data Area { kind: AreaKind, name: Text, rect: Rect }

pub data Job {
  floor: Region,
  areas: List<Area>,
  roll_width: RollWidth,
  trim: Trim,
  pile: Pile?,  // none lets the planner choose
} where 2 * trim < roll_width

// What the fitter asks for.
import ./pattern { Pattern, plain }
import ./pile { Pile }
import ./rect { Rect }
import ./region { Region }

// These ranges are far beyond any real job. They catch millimeters that were typed as centimeters.
pub const max_coordinate = 100_000
pub const max_roll_width = 1000
pub const max_trim = 100
pub const max_seam_cost = 1000
pub const max_joins = 10

pub const default_seam_cost = 25
pub const default_joins = 2
pub const default_min_length = 50

pub type RollWidth = Int where 1 <= it <= max_roll_width
pub type Trim = Int where 0 <= it <= max_trim
pub type Joins = Int where 0 <= it <= max_joins
pub type Length = Int where 1 <= it <= max_coordinate

// The centimeters of roll that the fitter would pay to do without a meter of seam.
pub type SeamCost = Int where 0 <= it <= max_seam_cost

// No seam may touch either kind of area. A doorway is also part of the floor.
pub type AreaKind = doorway | forbid
pub data Area { kind: AreaKind, name: Text, rect: Rect }

pub data Job {
  floor: Region,
  areas: List<Area>,
  roll_width: RollWidth,
  trim: Trim,
  pile: Pile?,  // none lets the planner choose
  seam_cost: SeamCost = default_seam_cost,
  joins: Joins = default_joins,             // the most cross joins in one fill piece
  min_length: Length = default_min_length,  // the least floor that each of its lengths covers
  pattern: Pattern? = none,
  is_precut: Bool = false,  // the shop cuts the order into lengths
} where 2 * trim + (pattern?.across else 1) <= roll_width

// Returns the most floor that one strip can cover from side to side.
pub fn Job.strip_width(self) -> Int { @roll_width - 2 * @trim }

// The search sees the pattern only through this, so to it, plain carpet is just a pattern that
// repeats every centimeter.
pub fn Job.pattern_or_plain(self) -> Pattern { @pattern else plain }

// Returns every phase that a floor might have. pattern.stet says what that is.
pub fn Job.phases(self) -> List<Int> { List.filled_by(@pattern_or_plain().across, phase => phase) }

// Returns how near the roll's left edge a piece can be cut at this phase, if its floor begins at x.
pub fn Job.indent(self, phase: Int, x: Int) -> Int {
  @pattern_or_plain().past_repeat(x - @trim + phase)
}

// Returns whether one strip can cover the floor between two lines, at this phase.
pub fn Job.can_span(self, phase: Int, left: Int, right: Int) -> Bool {
  @indent(phase, left) + right - left <= @strip_width()
}

// Returns the same job, rotated so that this pile runs down.
pub fn Job.turned_to_roll(self, pile: Pile) -> Job {
  Job {
    ..self,
    floor: Region(@floor.rects.map(rect => pile.to_roll(rect))),
    areas: @areas.map(area => Area { ..area, rect: pile.to_roll(area.rect) }),
    pile: :down,
  }
}

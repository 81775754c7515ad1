// Patterns for tests to generate, and the tests' slow and obvious view of what looks alike.
import ../pattern { Pattern }

// Any numbers will do, since they're brought into range.
pub data Repeats { across: u16, along: u16, is_half_drop: Bool }

// `longest` has to be even.
pub fn Repeats.within(self, widest: Int, longest: Int) -> Pattern {
  along = 1 + Int(@along) % longest
  Pattern {
    across: 1 + Int(@across) % widest,
    along: if @is_half_drop { along.round_up(2) } else { along },
    is_half_drop: @is_half_drop,
  }
}

// Walks from one point of the roll to the other, a column of the pattern at a time.
pub fn look_alike(pattern: Pattern, a: (Int, Int), b: (Int, Int)) -> Bool {
  var at = min(a, b)
  goal = max(a, b)
  while at.0 < goal.0 {
    at.0 += pattern.across
    if pattern.is_half_drop { at.1 += pattern.along / 2 }
  }

  at.0 == goal.0 and (goal.1 - at.1) % pattern.along == 0
}

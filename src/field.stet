// Places on the football field, and how a marcher finds one from the yard lines and hash marks.
//
// Lengths are whole quarter steps, where a step is 22.5 inches (8 to 5 yards). So a sheet can give
// a spot exactly, and collisions can be found with no rounding.
import json { Json }

pub const step = 4
pub const five_yards = 8 * step
pub const goal_line = 80 * step
pub const end_line = 96 * step
pub const depth = 84 * step

// From the 50. Side 1, on the director's left, is negative.
pub type X = Int where -end_line <= it <= end_line

// From the front sideline, which is the nearer one to the director.
pub type Y = Int where 0 <= it <= depth

pub data Point is Json { x: X, y: Y }

// Returns none for a place that's off the field.
pub fn point_at(x: Int, y: Int) -> Point? { Point { x: try X.of(x), y: try Y.of(y) } }

// The place must be on the field, once it's rounded.
pub fn nearest_point(x: F64, y: F64) -> Point { Point { x: rounded(x), y: rounded(y) } }

fn rounded(length: F64) -> Int {
  length.round().to_int() else panic("a place is a finite number")
}

pub fn Point.squared_distance(self, other: Point) -> Int {
  (other.x - @x) * (other.x - @x) + (other.y - @y) * (other.y - @y)
}

// How many units of a distance make a quarter step.
pub const fineness = 2_000_000

// The straight distance. It's less than 0.002 inches short.
//
// It's a whole multiple of the simplest square root, as √50 is 5√2, and only that root is rounded.
// So totals that are truly equal come out equal, and rounding can't break a tie between matchings.
pub fn Point.distance(self, other: Point) -> Int {
  square = @squared_distance(other)
  times = Int(root_multiples[square])
  times * (square / (times * times) * fineness * fineness).isqrt()
}

const root_multiples: List<u16> = largest_square_factors(4 * end_line * end_line + depth * depth)

// For each number up to `last`, the largest one whose square divides it. For 0 that's 1.
fn largest_square_factors(last: Size) -> List<u16> {
  var factors = List.filled(last + 1, u16(1))
  for factor in 2..=last.isqrt() {
    square = factor * factor
    for times in 1..=last / square { factors[times * square] = u16(factor) }
  }

  factors
}

pub table Hashes | from_sideline: Y | title: Str {
  high_school    | 28 * step        | "high school"
  college        | 32 * step        | "college"
}

pub Hashes is Json

pub table Landmark | title: Str {
  front_sideline   | "front sideline"
  front_hash       | "front hash"
  back_hash        | "back hash"
  back_sideline    | "back sideline"
}

pub fn Landmark.y(self, hashes: Hashes) -> Y {
  match self {
    :front_sideline => 0
    :front_hash => hashes.from_sideline
    :back_hash => depth - hashes.from_sideline
    :back_sideline => depth
  }
}

// `inside` is toward the 50, and is negative for a spot outside the yard line.
data SideToSide { is_side_one: Bool, yard_line: Int, inside: Int }

// `behind` is negative for a spot in front of the landmark.
data FrontToBack { landmark: Landmark, behind: Int }

fn measure_x(x: X) -> SideToSide {
  // The yard line is one that's painted, and pacing off from it leads to the spot.
  claim 0 <= result.yard_line <= 50 and result.yard_line % 5 == 0
  claim (50 - result.yard_line) / 5 * 32 - result.inside == if result.is_side_one { -x } else { x }

  // It's the nearest one: at most 4 steps away, unless the spot is deep in an end zone.
  claim result.inside.abs() <= 16 or (result.yard_line == 0 and result.inside < 0)

  lines_out = min((x.abs() + five_yards / 2 - 1) / five_yards, goal_line / five_yards)
  SideToSide {
    is_side_one: x < 0,
    yard_line: 50 - 5 * lines_out,
    inside: lines_out * five_yards - x.abs(),
  }
}

fn measure_y(y: Y, hashes: Hashes) -> FrontToBack {
  claim result.landmark.y(hashes) + result.behind == y
  claim every other: Landmark { result.behind.abs() <= (y - other.y(hashes)).abs() }

  landmark: Landmark = if 2 * y < hashes.from_sideline {
    :front_sideline
  } else if 2 * y <= depth {
    :front_hash
  } else if 2 * (depth - y) >= hashes.from_sideline {
    :back_hash
  } else {
    :back_sideline
  }

  FrontToBack { landmark, behind: y - landmark.y(hashes) }
}

// Writes a length in quarter steps, as in "1 step" or "2.75 steps".
pub fn steps_text(length: Int) -> Text {
  require length >= 0

  fraction = ["", ".25", ".5", ".75"][length % step]
  if length == step { "1 step" } else { "{length / step}{fraction} steps" }
}

pub fn Point.side_to_side(self) -> Text {
  SideToSide { is_side_one, yard_line, inside } = measure_x(@x)
  if @x == 0 { return "On the 50" }

  side = if is_side_one { "Side 1" } else { "Side 2" }
  line = if yard_line == 0 { "the goal line" } else { "the {yard_line}" }
  if inside == 0 { return "{side}: on {line}" }
  "{side}: {steps_text(inside.abs())} {if inside > 0 { "inside" } else { "outside" }} {line}"
}

pub fn Point.front_to_back(self, hashes: Hashes) -> Text {
  FrontToBack { landmark, behind } = measure_y(@y, hashes)
  if behind == 0 { return "On the {landmark.title}" }
  direction = if behind > 0 { "behind" } else { "in front of" }
  "{steps_text(behind.abs())} {direction} the {landmark.title}"
}

// The shapes of copper, and whether two of them come within a clearance of each other.
//
// All arithmetic is exact, so rounding never decides whether two nets are neighbours. The unit is
// half a nanometre, so that half of any size with six decimals of a millimetre is a whole number.
part geometry/spots, geometry/segments, geometry/rectangles, geometry/shapes, geometry/closest

pub const units_per_mm = 2_000_000

// A kilometre. It keeps the product of two lengths within an i128.
pub const max_length = 1_000_000 * units_per_mm

pub type Length = Int where 0 <= it <= max_length

// A pad whose centre is max_length from the origin reaches further than that.
pub type Coordinate = Int where -2 * max_length <= it <= 2 * max_length

// The distance that may lie between the centre lines of two strokes: two radii and a clearance.
type Reach = Int where 0 <= it <= 3 * max_length

pub data Point { x: Coordinate, y: Coordinate }
pub data Segment { from: Point, to: Point }

// All that's within the radius of a segment: a trace, an oval pad or a round one.
pub data Stroke { line: Segment, radius: Length }
pub data Rectangle { low: Point, high: Point } where low.x <= high.x and low.y <= high.y
pub type Shape = stroke(Stroke) | rectangle(Rectangle)

pub type Edge = Int where -3 * max_length <= it <= 3 * max_length
pub data Bounds { left: Edge, right: Edge, bottom: Edge, top: Edge }

pub fn Shape.bounds(self) -> Bounds {
  match self {
    :rectangle(Rectangle { low, high }) => Bounds {
      left: low.x,
      right: high.x,
      bottom: low.y,
      top: high.y,
    }
    :stroke(Stroke { line, radius }) => Bounds {
      left: min(line.from.x, line.to.x) - radius,
      right: max(line.from.x, line.to.x) + radius,
      bottom: min(line.from.y, line.to.y) - radius,
      top: max(line.from.y, line.to.y) + radius,
    }
  }
}

pub fn Bounds.is_near(self, other: Bounds, clearance: Length) -> Bool {
  other.left <= @right + clearance
    and @left <= other.right + clearance
    and other.bottom <= @top + clearance
    and @bottom <= other.top + clearance
}

// The spot is copper. This and `comes_within` say what the shapes mean, with none of the formulas
// below.
pub spec fn Shape.covers(self, spot: Spot, scale: Int) -> Bool {
  match self {
    :rectangle(rectangle) => rectangle.holds(spot, scale)
    :stroke(Stroke { line, radius }) => any step: Step {
      0 <= step.count <= scale and are_close(spot, line.spot_at(step.count, scale), scale * radius)
    }
  }
}

pub spec data Step { count: Int }
pub spec data SpotPair { first: Spot, second: Spot, scale: Int }

// Some point of one shape's copper is at most the clearance from some point of the other's.
pub spec fn comes_within(a: Shape, b: Shape, clearance: Length) -> Bool {
  opaque
  any pair: SpotPair { pair.spans(a, b, clearance) }
}

spec fn SpotPair.spans(self, a: Shape, b: Shape, clearance: Length) -> Bool {
  @scale > 0
    and a.covers(@first, @scale)
    and b.covers(@second, @scale)
    and are_close(@first, @second, @scale * clearance)
}

// Returns true if the gap between the shapes' edges is at most the clearance, or they overlap.
pub fn is_within(a: Shape, b: Shape, clearance: Length) -> Bool {
  claim never panics
  claim terminates

  // A search can skip shapes whose bounds are far apart.
  claim if result { a.bounds().is_near(b.bounds(), clearance) }

  if not a.bounds().is_near(b.bounds(), clearance) { return false }

  match (a, b) {
    (:stroke(first), :stroke(second)) =>
      first.line.is_within(second.line, first.radius + second.radius + clearance)
    (:stroke(stroke), :rectangle(rectangle)) | (:rectangle(rectangle), :stroke(stroke)) =>
      rectangle.is_within_segment(stroke.line, stroke.radius + clearance)
    (:rectangle(first), :rectangle(second)) => first.is_within(second, clearance)
  }
}

// No copper within the clearance is missed, and none beyond it is counted.
pub proof fn is_within_is_exact(a: Shape, b: Shape, clearance: Length) {
  claim is_within(a, b, clearance) == comes_within(a, b, clearance)

  nothing_close_is_missed(a, b, clearance)
  nothing_far_is_found(a, b, clearance)
}

pub proof fn wider_clearance_keeps_close(a: Shape, b: Shape, narrow: Length, wide: Length) {
  require narrow <= wide, comes_within(a, b, narrow)
  claim comes_within(a, b, wide)
}

pub proof fn is_within_is_symmetric(a: Shape, b: Shape, clearance: Length) {
  claim is_within(a, b, clearance) == is_within(b, a, clearance)
}

fn Rectangle.is_within(self, other: Rectangle, clearance: Length) -> Bool {
  gap_x = max(0, max(other.low.x - @high.x, @low.x - other.high.x))
  gap_y = max(0, max(other.low.y - @high.y, @low.y - other.high.y))
  square(gap_x) + square(gap_y) <= square(clearance)
}

fn Rectangle.is_within_segment(self, line: Segment, reach: Reach) -> Bool {
  // A segment that starts outside can't get closer to the rectangle than it does to its sides.
  if @low.x <= line.from.x <= @high.x and @low.y <= line.from.y <= @high.y { return true }

  top_left = Point { x: @low.x, y: @high.y }
  bottom_right = Point { x: @high.x, y: @low.y }
  line.is_within(Segment { from: @low, to: top_left }, reach)
    or line.is_within(Segment { from: @low, to: bottom_right }, reach)
    or line.is_within(Segment { from: @high, to: top_left }, reach)
    or line.is_within(Segment { from: @high, to: bottom_right }, reach)
}

// Two segments that don't cross are closest at an end of one of them.
fn Segment.is_within(self, other: Segment, reach: Reach) -> Bool {
  (@separates(other) and other.separates(self))
    or @reaches(other.from, reach)
    or @reaches(other.to, reach)
    or other.reaches(@from, reach)
    or other.reaches(@to, reach)
}

// Returns true if the other segment's ends are on opposite sides of the line through this one.
fn Segment.separates(self, other: Segment) -> Bool {
  @cross(other.from).sign() * @cross(other.to).sign() < 0
}

fn Segment.reaches(self, point: Point, reach: Reach) -> Bool {
  along = @dot(point)
  length_squared = distance_squared(@from, @to)
  if along <= 0 { return distance_squared(@from, point) <= square(reach) }
  if along >= length_squared { return distance_squared(@to, point) <= square(reach) }

  // The point is beside the segment, along / length from its start, so Pythagoras gives the gap.
  // Rounding that side's square down doesn't change how it compares with a whole number.
  side_squared = along.mul_div(along, length_squared, :floor) else never
  distance_squared(@from, point) - side_squared <= square(reach)
}

fn Segment.dot(self, point: Point) -> i128 {
  i128(@to.x - @from.x) * (point.x - @from.x) + i128(@to.y - @from.y) * (point.y - @from.y)
}

fn Segment.cross(self, point: Point) -> i128 {
  i128(@to.x - @from.x) * (point.y - @from.y) - i128(@to.y - @from.y) * (point.x - @from.x)
}

fn distance_squared(a: Point, b: Point) -> i128 { square(a.x - b.x) + square(a.y - b.y) }
fn square(n: Int) -> i128 { i128(n) * n }

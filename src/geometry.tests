import random

fn stroke(x1: Int, y1: Int, x2: Int, y2: Int, radius: Int) -> Shape {
  line = Segment { from: Point { x: x1, y: y1 }, to: Point { x: x2, y: y2 } }
  :stroke(Stroke { line, radius })
}

fn rectangle(left: Int, bottom: Int, right: Int, top: Int) -> Shape {
  :rectangle(Rectangle { low: Point { x: left, y: bottom }, high: Point { x: right, y: top } })
}

fn has_gap(a: Shape, b: Shape, gap: Length) -> Bool {
  is_within(a, b, gap) and not is_within(a, b, gap - 1)
}

test "a gap of exactly the clearance is within it, and one unit more isn't" {
  expect has_gap(stroke(0, 0, 0, 0, 10), stroke(30, 40, 30, 40, 15), 25)
  expect has_gap(stroke(0, 0, 400, 300, 2), stroke(170, 190, 170, 190, 3), 45)
  expect has_gap(rectangle(0, 0, 10, 10), rectangle(13, 14, 20, 20), 5)
  expect has_gap(rectangle(0, 0, 10, 10), stroke(-24, 48, 56, -12, 4), 6)
}

test "copper that crosses or lies inside other copper is within any clearance" {
  expect is_within(stroke(-90, 0, 90, 0, 1), stroke(0, -90, 0, 90, 1), 0)
  expect is_within(rectangle(-90, -90, 90, 90), stroke(0, 0, 5, 5, 1), 0)
  expect is_within(rectangle(-90, -1, 90, 1), rectangle(-1, -90, 1, 90), 0)
}

type Small = Int where -9 <= it <= 9
type Few = Int where 0 <= it <= 5
data Sketch { is_rectangle: Bool, x1: Small, y1: Small, x2: Small, y2: Small, width: Few }

fn Sketch.radius(self) -> Int {
  if @is_rectangle { 0 } else { @width / 2 }
}

fn Sketch.shape(self, scale: Int) -> Shape {
  (x1, y1, x2, y2) = (@x1 * scale, @y1 * scale, @x2 * scale, @y2 * scale)
  if @is_rectangle {
    return rectangle(min(x1, x2), min(y1, y2), max(x1, x2), max(y1, y2))
  }

  stroke(x1, y1, x2, y2, @radius() * scale)
}

fn between(a: Int, b: Int, share: F64) -> F64 { F64(a) + F64(b - a) * share }

// The least value that a convex function has from 0 to 1.
fn least(f: fn(F64) -> F64) -> F64 {
  var low = 0.0, high = 1.0
  for _ in 0..32 {
    middle = (low + high) / 2.0
    step = (high - low) / 100.0
    if f(middle - step) < f(middle + step) { high = middle + step } else { low = middle - step }
  }

  f(low)
}

// The least value that a convex function has on the rectangle, or the stroke's centre line.
fn Sketch.least(self, f: fn(F64, F64) -> F64) -> F64 {
  if @is_rectangle {
    return least(u => least(v => f(between(@x1, @x2, u), between(@y1, @y2, v))))
  }

  least(u => f(between(@x1, @x2, u), between(@y1, @y2, u)))
}

fn Sketch.distance_to(self, x: F64, y: F64) -> F64 {
  if not @is_rectangle {
    return @least((own_x, own_y) => (x - own_x).hypot(y - own_y))
  }

  nearest_x = x.clamp(F64(min(@x1, @x2)), F64(max(@x1, @x2)))
  nearest_y = y.clamp(F64(min(@y1, @y2)), F64(max(@y1, @y2)))
  (x - nearest_x).hypot(y - nearest_y)
}

// The model searches for the closest points, with none of the code's formulas. On so small a grid,
// a gap that isn't equal to the clearance differs from it by over 0.00005, so the search's error
// can't change the answer.
fn expect_agreement(a: Sketch, b: Sketch, scale: Int) {
  gap = a.least((x, y) => b.distance_to(x, y)) - F64(a.radius() + b.radius())
  for clearance in 0..=9 {
    expect is_within(a.shape(scale), b.shape(scale), clearance * scale)
      == (gap <= F64(clearance) + 0.00001)
  }
}

test "agrees with a search for the closest points" (a: Sketch, b: Sketch, is_huge: Bool) {
  expect_agreement(a, b, if is_huge { max_length / 9 } else { 1 })
}

fn random_sketch(edit rng: random.Rng) -> Sketch {
  Sketch {
    is_rectangle: rng.below(3) == 0,
    x1: rng.below(19) - 9,
    y1: rng.below(19) - 9,
    x2: rng.below(19) - 9,
    y2: rng.below(19) - 9,
    width: rng.below(6),
  }
}

// Generated values lean toward 0 and the ends of ranges, so they miss most of the ways that two
// shapes can face each other.
test "agrees with the search on shapes that are spread evenly" {
  set_time_limit(120s)
  var rng = random.new(1)
  for _ in 0..4000 {
    (a, b) = (random_sketch(edit rng), random_sketch(edit rng))
    expect_agreement(a, b, 1)
    expect_agreement(b, a, max_length / 9)
  }
}

test "shapes of any size don't overflow" (a: Shape, b: Shape, clearance: Length) {
  expect is_within(a, a, clearance)
  expect is_within(a, b, clearance) == is_within(b, a, clearance)
}

// Distances for proofs to use. A spot is a point of the board once that's enlarged by a whole
// `scale`, so spots can stand for all the points that have rational coordinates.
part of geometry

pub spec data Spot { x: Int, y: Int }

pub spec fn are_close(a: Spot, b: Spot, distance: Int) -> Bool {
  opaque
  distance >= 0 and (a.x - b.x) * (a.x - b.x) + (a.y - b.y) * (a.y - b.y) <= distance * distance
}

spec fn Point.enlarged(self, scale: Int) -> Spot { Spot { x: scale * @x, y: scale * @y } }

// The spot that's step / scale of the way along the segment.
spec fn Segment.spot_at(self, step: Int, scale: Int) -> Spot {
  Spot {
    x: scale * @from.x + step * (@to.x - @from.x),
    y: scale * @from.y + step * (@to.y - @from.y),
  }
}

spec fn Rectangle.holds(self, spot: Spot, scale: Int) -> Bool {
  scale * @low.x <= spot.x <= scale * @high.x and scale * @low.y <= spot.y <= scale * @high.y
}

spec fn Spot.times(self, factor: Int) -> Spot { Spot { x: factor * @x, y: factor * @y } }
spec fn Spot.plus(self, other: Spot) -> Spot { Spot { x: @x + other.x, y: @y + other.y } }

proof fn square_is_not_negative(n: Int) { claim n * n >= 0 }

proof fn squares_keep_order(a: Int, b: Int) {
  require b >= 0, a * a <= b * b
  claim -b <= a <= b
}

// The triangle inequality.
proof fn lengths_add(x1: Int, y1: Int, r1: Int, x2: Int, y2: Int, r2: Int) {
  require r1 >= 0, x1 * x1 + y1 * y1 <= r1 * r1
  require r2 >= 0, x2 * x2 + y2 * y2 <= r2 * r2
  claim (x1 + x2) * (x1 + x2) + (y1 + y2) * (y1 + y2) <= (r1 + r2) * (r1 + r2)

  dot = x1 * x2 + y1 * y2
  square_is_not_negative(x1 * y2 - y1 * x2)
  product_grows(x1 * x1 + y1 * y1, x2 * x2 + y2 * y2, r1 * r1, r2 * r2)
  squares_keep_order(dot, r1 * r2)
}

proof fn close_both_ways(a: Spot, b: Spot, distance: Int) {
  claim are_close(a, b, distance) == are_close(b, a, distance)
}

proof fn close_to_itself(spot: Spot, distance: Int) {
  require distance >= 0
  claim are_close(spot, spot, distance)
}

proof fn close_when_added(a: Spot, b: Spot, first: Int, c: Spot, d: Spot, second: Int) {
  require are_close(a, b, first), are_close(c, d, second)
  claim are_close(a.plus(c), b.plus(d), first + second)

  lengths_add(a.x - b.x, a.y - b.y, first, c.x - d.x, c.y - d.y, second)
}

proof fn close_when_blended(
  a: Spot,
  b: Spot,
  first: Int,
  m: Int,
  c: Spot,
  d: Spot,
  second: Int,
  n: Int,
) {
  require are_close(a, b, first), m >= 0, are_close(c, d, second), n >= 0
  claim are_close(a.times(m).plus(c.times(n)), b.times(m).plus(d.times(n)), m * first + n * second)

  // Each pair is enlarged, and then the two are added.
  close_when_enlarged(a, b, first, m)
  close_when_enlarged(c, d, second, n)  // The same for the second pair.
  close_when_added(a.times(m), b.times(m), m * first, c.times(n), d.times(n), n * second)
}

proof fn close_when_enlarged(a: Spot, b: Spot, distance: Int, factor: Int) {
  require are_close(a, b, distance), factor >= 0
  claim are_close(a.times(factor), b.times(factor), factor * distance)
}

proof fn close_through(a: Spot, b: Spot, c: Spot, first: Int, second: Int) {
  require are_close(a, b, first), are_close(b, c, second)
  claim are_close(a, c, first + second)

  lengths_add(a.x - b.x, a.y - b.y, first, b.x - c.x, b.y - c.y, second)
}

proof fn close_on_each_axis(a: Spot, b: Spot, distance: Int) {
  require are_close(a, b, distance)
  claim -distance <= a.x - b.x <= distance and -distance <= a.y - b.y <= distance
}

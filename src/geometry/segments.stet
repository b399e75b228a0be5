// Proves that the tests on segments miss nothing that's within reach.
part of geometry

// What `reaches` works out, without its rounding. The segment is (dx, dy), and the point is (x, y)
// from its start.
spec fn is_in_reach(dx: Int, dy: Int, x: Int, y: Int, reach: Int) -> Bool {
  along = dx * x + dy * y
  length_squared = dx * dx + dy * dy
  cross = dx * y - dy * x
  if along <= 0 { return x * x + y * y <= reach * reach }
  if along >= length_squared {
    return (x - dx) * (x - dx) + (y - dy) * (y - dy) <= reach * reach
  }

  cross * cross <= reach * reach * length_squared
}

proof fn reaches_is_exact(line: Segment, point: Point, reach: Reach) {
  claim line.reaches(point, reach) == is_in_reach(
    line.to.x - line.from.x,
    line.to.y - line.from.y,
    point.x - line.from.x,
    point.y - line.from.y,
    reach,
  )

  (x, y) = (point.x - line.from.x, point.y - line.from.y)
  (along, length_squared) = (line.dot(point), distance_squared(line.from, line.to))
  if 0 < along < length_squared {
    rounding_down_is_exact(along, length_squared, x * x + y * y - reach * reach)
  }
}

proof fn rounding_down_is_exact(n: i128, divisor: i128, least: Int) {
  require 0 < n < divisor
  claim n.mul_div(n, divisor, :floor) is some(quotient)
    and (least <= quotient) == (least * divisor <= n * n)
}

// A point that's behind the start of a segment is closest to that start.
proof fn start_is_nearest(dx: Int, dy: Int, x: Int, y: Int, reach: Int, step: Int, scale: Int) {
  require scale > 0, step >= 0, dx * x + dy * y <= 0
  require (scale * x - step * dx) * (scale * x - step * dx)
      + (scale * y - step * dy) * (scale * y - step * dy)
    <= (scale * reach) * (scale * reach)
  claim x * x + y * y <= reach * reach
}

// No spot of a segment is closer to a point than its whole line is.
proof fn line_is_nearest(dx: Int, dy: Int, x: Int, y: Int, reach: Int, step: Int, scale: Int) {
  require scale > 0
  require (scale * x - step * dx) * (scale * x - step * dx)
      + (scale * y - step * dy) * (scale * y - step * dy)
    <= (scale * reach) * (scale * reach)
  claim (dx * y - dy * x) * (dx * y - dy * x) <= reach * reach * (dx * dx + dy * dy)

  (gap_x, gap_y) = (scale * x - step * dx, scale * y - step * dy)
  square_is_not_negative(dx * gap_x + dy * gap_y)
  mul_monotonic(gap_x * gap_x + gap_y * gap_y, (scale * reach) * (scale * reach), dx * dx + dy * dy)
}

proof fn close_point_is_reached(line: Segment, point: Point, reach: Reach, step: Int, scale: Int) {
  require scale > 0, 0 <= step <= scale
  require are_close(point.enlarged(scale), line.spot_at(step, scale), scale * reach)
  claim line.reaches(point, reach)

  (dx, dy) = (line.to.x - line.from.x, line.to.y - line.from.y)
  (x, y) = (point.x - line.from.x, point.y - line.from.y)
  reaches_is_exact(line, point, reach)
  if dx * x + dy * y <= 0 {
    start_is_nearest(dx, dy, x, y, reach, step, scale)
  } else if dx * x + dy * y >= dx * dx + dy * dy {
    start_is_nearest(-dx, -dy, x - dx, y - dy, reach, scale - step, scale)
  } else {
    line_is_nearest(dx, dy, x, y, reach, step, scale)
  }
}

// A spot on each of two segments, as the number of steps along it.
spec data Steps { scale: Int, first: Int, second: Int }

// How far the spots are from one of the segments' four ends. It's negative past that end.
spec fn Steps.slack(self, end: Int) -> Int {
  match end {
    0 => @first
    1 => @scale - @first
    2 => @second
    else => @scale - @second
  }
}

spec fn Steps.is_inside(self) -> Bool {
  @scale > 0 and 0 <= @first <= @scale and 0 <= @second <= @scale
}

spec fn Steps.is_at_an_end(self) -> Bool {
  @scale > 0 and (@first == 0 or @first == @scale or @second == 0 or @second == @scale)
}

spec fn Steps.is_close(self, a: Segment, b: Segment, reach: Int) -> Bool {
  @scale >= 0 and are_close(a.spot_at(@first, @scale), b.spot_at(@second, @scale), @scale * reach)
}

// Moves from `start` toward `goal`, but not past this end.
spec fn Steps.clipped(self, start: Steps, end: Int) -> Steps {
  opaque
  (back, forth) = (-@slack(end), start.slack(end))
  if back <= 0 { return self }
  Steps {
    scale: back * start.scale + forth * @scale,
    first: back * start.first + forth * @first,
    second: back * start.second + forth * @second,
  }
}

proof fn clipping_stays_close(
  a: Segment,
  b: Segment,
  reach: Int,
  start: Steps,
  goal: Steps,
  end: Int,
) {
  require start.is_inside(), start.is_close(a, b, reach), goal.is_close(a, b, reach), 0 <= end < 4

  spec moved = goal.clipped(start, end)
  claim moved.is_close(a, b, reach)
  claim moved.slack(end) >= 0 and (moved == goal or moved.is_at_an_end())
  claim every other in 0..4 {
    if goal.slack(other) >= 0 { moved.slack(other) >= 0 }
  }

  (back, forth) = (-goal.slack(end), start.slack(end))
  if back > 0 {
    (p, q) = (a.spot_at(start.first, start.scale), b.spot_at(start.second, start.scale))
    (r, s) = (a.spot_at(goal.first, goal.scale), b.spot_at(goal.second, goal.scale))
    close_when_blended(p, q, start.scale * reach, back, r, s, goal.scale * reach, forth)
    prove a.spot_at(moved.first, moved.scale) == p.times(back).plus(r.times(forth))
    prove b.spot_at(moved.second, moved.scale) == q.times(back).plus(s.times(forth))
    prove every other in 0..4 {
      moved.slack(other) == back * start.slack(other) + forth * goal.slack(other)
    }
  }
}

// Where the segments' lines cross. If they're parallel, it's the way to slide along both together.
spec fn crossing(a: Segment, b: Segment) -> Steps {
  opaque
  (a_dx, a_dy, b_dx, b_dy) =
    (a.to.x - a.from.x, a.to.y - a.from.y, b.to.x - b.from.x, b.to.y - b.from.y)
  (x, y) = (b.from.x - a.from.x, b.from.y - a.from.y)
  turn = a_dx * b_dy - a_dy * b_dx
  if turn > 0 {
    return Steps { scale: turn, first: x * b_dy - y * b_dx, second: x * a_dy - y * a_dx }
  }

  if turn < 0 {
    return Steps { scale: -turn, first: y * b_dx - x * b_dy, second: y * a_dx - x * a_dy }
  }

  if a_dx != 0 { return Steps { scale: 0, first: b_dx, second: a_dx } }
  if a_dy != 0 { return Steps { scale: 0, first: b_dy, second: a_dy } }
  Steps { scale: 0, first: 1, second: 0 }
}

proof fn lines_meet_at_crossing(a: Segment, b: Segment) {
  spec at = crossing(a, b)
  claim at.scale >= 0 and (at.scale > 0 or at.first != 0 or at.second != 0)
  claim a.spot_at(at.first, at.scale) == b.spot_at(at.second, at.scale)
  claim (a.separates(b) and b.separates(a))
    == (0 < at.first < at.scale and 0 < at.second < at.scale)
}

// Two spots stay close as they move toward where the lines cross. Either they get there, and the
// segments cross, or one of them first comes to an end of its segment.
proof fn close_segments_are_within(a: Segment, b: Segment, reach: Reach, start: Steps) {
  require start.is_inside(), start.is_close(a, b, reach)
  claim a.is_within(b, reach)

  goal = crossing(a, b)
  lines_meet_at_crossing(a, b)
  clipping_stays_close(a, b, reach, start, goal, 0)
  once = goal.clipped(start, 0)
  clipping_stays_close(a, b, reach, start, once, 1)
  twice = once.clipped(start, 1)
  clipping_stays_close(a, b, reach, start, twice, 2)
  thrice = twice.clipped(start, 2)
  clipping_stays_close(a, b, reach, start, thrice, 3)
  stop = thrice.clipped(start, 3)
  if stop.is_at_an_end() {
    close_end_is_within(a, b, reach, stop)
  } else {
    // Nothing was clipped, so the lines cross inside both segments.
    prove a.separates(b) and b.separates(a)
  }
}

proof fn close_end_is_within(a: Segment, b: Segment, reach: Reach, at: Steps) {
  require at.is_inside(), at.is_at_an_end(), at.is_close(a, b, reach)
  claim a.is_within(b, reach)

  close_both_ways(a.spot_at(at.first, at.scale), b.spot_at(at.second, at.scale), at.scale * reach)
  if at.first == 0 {
    close_point_is_reached(b, a.from, reach, at.second, at.scale)
  } else if at.first == at.scale {
    close_point_is_reached(b, a.to, reach, at.second, at.scale)
  } else if at.second == 0 {
    close_point_is_reached(a, b.from, reach, at.first, at.scale)
  } else {
    close_point_is_reached(a, b.to, reach, at.first, at.scale)
  }
}

// Proves that whenever `is_within` says yes, there are two spots of copper that close.
part of geometry

// The spot is in a rectangle, or on a stroke's centre line.
spec fn Shape.has_core(self, spot: Spot, scale: Int) -> Bool {
  match self {
    :rectangle(rectangle) => rectangle.holds(spot, scale)
    :stroke(stroke) => stroke.line.holds(spot, scale)
  }
}

spec fn Segment.holds(self, spot: Spot, scale: Int) -> Bool {
  any step: Step {
    0 <= step.count <= scale and spot == @spot_at(step.count, scale)
  }
}

spec fn Shape.radius(self) -> Int {
  if self is :stroke(stroke) { stroke.radius } else { 0 }
}

spec fn SpotPair.spans_cores(self, a: Shape, b: Shape, clearance: Length) -> Bool {
  @scale > 0
    and a.has_core(@first, @scale)
    and b.has_core(@second, @scale)
    and are_close(@first, @second, @scale * (a.radius() + b.radius() + clearance))
}

proof fn segment_holds(line: Segment, step: Step, scale: Int) {
  require 0 <= step.count <= scale
  claim line.holds(line.spot_at(step.count, scale), scale)
}

// Where the segment is closest to the point, as the `first` of the steps.
spec fn Segment.nearest(self, point: Point) -> Steps {
  (dx, dy) = (@to.x - @from.x, @to.y - @from.y)
  along = dx * (point.x - @from.x) + dy * (point.y - @from.y)
  if along <= 0 { return Steps { scale: 1, first: 0, second: 0 } }
  if along >= dx * dx + dy * dy { return Steps { scale: 1, first: 1, second: 0 } }
  Steps { scale: dx * dx + dy * dy, first: along, second: 0 }
}

proof fn reached_point_is_close(line: Segment, point: Point, reach: Reach) {
  require line.reaches(point, reach)

  spec at = line.nearest(point)
  claim at.is_inside()
    and are_close(line.spot_at(at.first, at.scale), point.enlarged(at.scale), at.scale * reach)

  (dx, dy) = (line.to.x - line.from.x, line.to.y - line.from.y)
  (x, y) = (point.x - line.from.x, point.y - line.from.y)
  reaches_is_exact(line, point, reach)
  if 0 < dx * x + dy * y < dx * dx + dy * dy {
    foot_is_close(dx, dy, x, y, reach, at.first, at.scale)
    (foot, spot) = (line.spot_at(at.first, at.scale), point.enlarged(at.scale))
    close_by_gaps(
      foot,
      spot,
      at.first * dx - at.scale * x,
      at.first * dy - at.scale * y,
      at.scale * reach,
    )
  }
}

// The foot of the perpendicular is as close to the point as the line is.
proof fn foot_is_close(dx: Int, dy: Int, x: Int, y: Int, reach: Int, along: Int, scale: Int) {
  require along == dx * x + dy * y, scale == dx * dx + dy * dy

  spec cross = dx * y - dy * x

  require scale > 0, cross * cross <= reach * reach * scale

  spec gap_x = along * dx - scale * x
  spec gap_y = along * dy - scale * y
  claim gap_x * gap_x + gap_y * gap_y <= (scale * reach) * (scale * reach)

  prove gap_x * gap_x + gap_y * gap_y == cross * cross * scale
}

proof fn close_by_gaps(a: Spot, b: Spot, x: Int, y: Int, distance: Int) {
  require a.x - b.x == x or b.x - a.x == x, a.y - b.y == y or b.y - a.y == y
  require distance >= 0, x * x + y * y <= distance * distance
  claim are_close(a, b, distance)
}

// Spots on two segments that are within reach, if there are any.
spec fn close_steps(a: Segment, b: Segment, reach: Reach) -> Steps {
  opaque
  if a.reaches(b.from, reach) { return Steps { ..a.nearest(b.from), second: 0 } }
  if a.reaches(b.to, reach) {
    return Steps { ..a.nearest(b.to), second: a.nearest(b.to).scale }
  }

  (start, end) = (b.nearest(a.from), b.nearest(a.to))
  if b.reaches(a.from, reach) {
    return Steps { scale: start.scale, first: 0, second: start.first }
  }

  if b.reaches(a.to, reach) {
    return Steps { scale: end.scale, first: end.scale, second: end.first }
  }

  crossing(a, b)
}

proof fn segments_within_are_close(a: Segment, b: Segment, reach: Reach) {
  require a.is_within(b, reach)

  spec at = close_steps(a, b, reach)
  claim at.is_inside() and at.is_close(a, b, reach)

  close_both_ways(a.spot_at(at.first, at.scale), b.spot_at(at.second, at.scale), at.scale * reach)
  if a.reaches(b.from, reach) {
    reached_point_is_close(a, b.from, reach)
  } else if a.reaches(b.to, reach) {
    reached_point_is_close(a, b.to, reach)
  } else if b.reaches(a.from, reach) {
    reached_point_is_close(b, a.from, reach)
  } else if b.reaches(a.to, reach) {
    reached_point_is_close(b, a.to, reach)
  } else {
    lines_meet_at_crossing(a, b)
  }
}

proof fn nothing_far_is_found(a: Shape, b: Shape, clearance: Length) {
  claim if is_within(a, b, clearance) { comes_within(a, b, clearance) }

  if is_within(a, b, clearance) {
    match (a, b) {
      (:stroke(first), :stroke(second)) => strokes_within_are_close(first, second, clearance)
      (:stroke(stroke), :rectangle(rectangle)) =>
        stroke_within_is_close(stroke, rectangle, clearance)
      (:rectangle(rectangle), :stroke(stroke)) => {
        stroke_within_is_close(stroke, rectangle, clearance)
        comes_within_both_ways(b, a, clearance)
      }
      (:rectangle(first), :rectangle(second)) =>
        rectangles_within_are_close(first, second, clearance)
    }
  }
}

proof fn comes_within_both_ways(a: Shape, b: Shape, clearance: Length) {
  require comes_within(a, b, clearance)
  claim comes_within(b, a, clearance)

  prove every pair: SpotPair {
    if pair.spans(a, b, clearance) {
      SpotPair { first: pair.second, second: pair.first, scale: pair.scale }.spans(b, a, clearance)
    }
  }
}

proof fn rectangles_within_are_close(a: Rectangle, b: Rectangle, clearance: Length) {
  require a.is_within(b, clearance)
  claim comes_within(:rectangle(a), :rectangle(b), clearance)

  first = Spot { x: min(max(b.low.x, a.low.x), a.high.x), y: min(max(b.low.y, a.low.y), a.high.y) }
  second = Spot { x: min(max(first.x, b.low.x), b.high.x), y: min(max(first.y, b.low.y), b.high.y) }
  gap_x = max(0, max(b.low.x - a.high.x, a.low.x - b.high.x))
  gap_y = max(0, max(b.low.y - a.high.y, a.low.y - b.high.y))
  close_by_gaps(first, second, gap_x, gap_y, clearance)
  prove SpotPair { first, second, scale: 1 }.spans(:rectangle(a), :rectangle(b), clearance)
}

proof fn strokes_within_are_close(a: Stroke, b: Stroke, clearance: Length) {
  spec reach = a.radius + b.radius + clearance

  require a.line.is_within(b.line, reach)

  claim comes_within(:stroke(a), :stroke(b), clearance)

  at = close_steps(a.line, b.line, reach)
  segments_within_are_close(a.line, b.line, reach)
  close_cores_come_within(:stroke(a), :stroke(b), clearance, at.spots(a.line, b.line))
}

spec fn Steps.spots(self, a: Segment, b: Segment) -> SpotPair {
  SpotPair { first: a.spot_at(@first, @scale), second: b.spot_at(@second, @scale), scale: @scale }
}

proof fn stroke_within_is_close(stroke: Stroke, rectangle: Rectangle, clearance: Length) {
  spec reach = stroke.radius + clearance

  require rectangle.is_within_segment(stroke.line, reach)

  claim comes_within(:stroke(stroke), :rectangle(rectangle), clearance)

  (low, high, start) = (rectangle.low, rectangle.high, stroke.line.spot_at(0, 1))
  (top_left, bottom_right) = (Point { x: low.x, y: high.y }, Point { x: high.x, y: low.y })
  side_within_is_close(stroke, rectangle, clearance, Segment { from: low, to: top_left })
  side_within_is_close(stroke, rectangle, clearance, Segment { from: low, to: bottom_right })
  side_within_is_close(stroke, rectangle, clearance, Segment { from: high, to: top_left })
  side_within_is_close(stroke, rectangle, clearance, Segment { from: high, to: bottom_right })
  if rectangle.holds(start, 1) {
    segment_holds(stroke.line, Step { count: 0 }, 1)
    close_to_itself(start, reach)
    close_cores_come_within(:stroke(stroke), :rectangle(rectangle), clearance, SpotPair {
      first: start,
      second: start,
      scale: 1,
    })
  }
}

proof fn side_within_is_close(
  stroke: Stroke,
  rectangle: Rectangle,
  clearance: Length,
  side: Segment,
) {
  spec reach = stroke.radius + clearance

  require rectangle.holds(side.from.enlarged(1), 1), rectangle.holds(side.to.enlarged(1), 1)

  claim if stroke.line.is_within(side, reach) {
    comes_within(:stroke(stroke), :rectangle(rectangle), clearance)
  }

  if stroke.line.is_within(side, reach) {
    at = close_steps(stroke.line, side, reach)
    segments_within_are_close(stroke.line, side, reach)
    prove rectangle.holds(side.spot_at(at.second, at.scale), at.scale)
    close_cores_come_within(
      :stroke(stroke),
      :rectangle(rectangle),
      clearance,
      at.spots(stroke.line, side),
    )
  }
}

// The way from one core to the other splits into a radius, the clearance and the other radius.
proof fn close_cores_come_within(a: Shape, b: Shape, clearance: Length, cores: SpotPair) {
  require cores.spans_cores(a, b, clearance)
  claim comes_within(a, b, clearance)

  reach = a.radius() + b.radius() + clearance
  (from, to, parts) = (cores.first, cores.second, max(reach, 1))
  scale = parts * cores.scale
  (first, second) = (from.toward(to, a.radius(), parts), from.toward(to, parts - b.radius(), parts))
  parts_are_close(from, to, cores.scale, reach, 0, a.radius())
  parts_are_close(from, to, cores.scale, reach, a.radius(), parts - b.radius())
  parts_are_close(from, to, cores.scale, reach, parts - b.radius(), parts)
  close_both_ways(first, from.times(parts), scale * a.radius())
  core_is_covered(a, from, cores.scale, parts, first)
  core_is_covered(b, to, cores.scale, parts, second)
  prove SpotPair { first, second, scale }.spans(a, b, clearance)
}

// The spot that's part / parts of the way to the other, enlarged by `parts`.
spec fn Spot.toward(self, other: Spot, part: Int, parts: Int) -> Spot {
  @times(parts - part).plus(other.times(part))
}

proof fn parts_are_close(from: Spot, to: Spot, scale: Int, reach: Int, near: Int, far: Int) {
  require are_close(from, to, scale * reach), near <= far

  spec parts = max(reach, 1)
  claim are_close(
    from.toward(to, near, parts),
    from.toward(to, far, parts),
    (far - near) * (scale * reach),
  )

  close_when_enlarged(from, to, scale * reach, far - near)
}

proof fn core_is_covered(shape: Shape, core: Spot, scale: Int, factor: Int, spot: Spot) {
  require shape.has_core(core, scale), factor > 0
  require are_close(spot, core.times(factor), factor * scale * shape.radius())
  claim shape.covers(spot, factor * scale)

  match shape {
    :rectangle(_) => close_on_each_axis(spot, core.times(factor), 0)
    :stroke(Stroke { line, .. }) => prove every step: Step {
      if 0 <= step.count <= scale and core == line.spot_at(step.count, scale) {
        shape.covers(spot, factor * scale)
      }
    } by {
      longer = Step { count: factor * step.count }
      prove 0 <= longer.count <= factor * scale
        and core.times(factor) == line.spot_at(longer.count, factor * scale)
    }
  }
}

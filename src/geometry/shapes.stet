// Proves that `is_within` misses no copper that lies within the clearance.
part of geometry

proof fn nothing_close_is_missed(a: Shape, b: Shape, clearance: Length) {
  claim if comes_within(a, b, clearance) { is_within(a, b, clearance) }

  prove every pair: SpotPair {
    if pair.spans(a, b, clearance) { is_within(a, b, clearance) }
  } by {
    close_shapes_are_within(a, b, clearance, pair)
  }
}

proof fn close_shapes_are_within(a: Shape, b: Shape, clearance: Length, pair: SpotPair) {
  require pair.spans(a, b, clearance)
  claim is_within(a, b, clearance)

  close_shapes_have_near_bounds(a, b, clearance, pair)
  flipped = SpotPair { first: pair.second, second: pair.first, scale: pair.scale }
  match (a, b) {
    (:stroke(first), :stroke(second)) => close_strokes_are_within(first, second, clearance, pair)
    (:stroke(stroke), :rectangle(rectangle)) =>
      close_stroke_is_within(stroke, rectangle, clearance, pair)
    (:rectangle(rectangle), :stroke(stroke)) =>
      close_stroke_is_within(stroke, rectangle, clearance, flipped)
    (:rectangle(first), :rectangle(second)) =>
      close_rectangles_are_within(first, second, clearance, pair)
  }
}

spec fn Bounds.holds(self, spot: Spot, scale: Int) -> Bool {
  scale * @left <= spot.x <= scale * @right and scale * @bottom <= spot.y <= scale * @top
}

proof fn copper_is_in_bounds(shape: Shape, spot: Spot, scale: Int) {
  require scale > 0, shape.covers(spot, scale)
  claim shape.bounds().holds(spot, scale)

  if shape is :stroke(Stroke { line, radius }) {
    prove every step: Step {
      if 0 <= step.count <= scale
          and are_close(spot, line.spot_at(step.count, scale), scale * radius) {
        shape.bounds().holds(spot, scale)
      }
    } by {
      close_on_each_axis(spot, line.spot_at(step.count, scale), scale * radius)
    }
  }
}

proof fn close_shapes_have_near_bounds(a: Shape, b: Shape, clearance: Length, pair: SpotPair) {
  require pair.spans(a, b, clearance)
  claim a.bounds().is_near(b.bounds(), clearance)

  // Each spot is within its shape's bounds.
  copper_is_in_bounds(a, pair.first, pair.scale)
  copper_is_in_bounds(b, pair.second, pair.scale)
  close_bounds_are_near(a.bounds(), b.bounds(), clearance, pair)
}

proof fn close_bounds_are_near(a: Bounds, b: Bounds, clearance: Length, pair: SpotPair) {
  require pair.scale > 0, a.holds(pair.first, pair.scale), b.holds(pair.second, pair.scale)
  require are_close(pair.first, pair.second, pair.scale * clearance)
  claim a.is_near(b, clearance)

  close_on_each_axis(pair.first, pair.second, pair.scale * clearance)
}

proof fn close_rectangles_are_within(
  a: Rectangle,
  b: Rectangle,
  clearance: Length,
  pair: SpotPair,
) {
  require pair.spans(:rectangle(a), :rectangle(b), clearance)
  claim a.is_within(b, clearance)

  gap_is_least(a.low.x, a.high.x, pair.first.x, b.low.x, b.high.x, pair.second.x, pair.scale)
  gap_is_least(a.low.y, a.high.y, pair.first.y, b.low.y, b.high.y, pair.second.y, pair.scale)
}

// No two numbers from two ranges are closer than the gap between the ranges.
proof fn gap_is_least(
  a_low: Int,
  a_high: Int,
  a: Int,
  b_low: Int,
  b_high: Int,
  b: Int,
  scale: Int,
) {
  require scale > 0, scale * a_low <= a <= scale * a_high, scale * b_low <= b <= scale * b_high

  spec gap = max(0, max(b_low - a_high, a_low - b_high))
  claim (scale * gap) * (scale * gap) <= (a - b) * (a - b)

  product_grows(scale * gap, scale * gap, a - b, a - b)
  product_grows(scale * gap, scale * gap, b - a, b - a)
}

proof fn close_strokes_are_within(a: Stroke, b: Stroke, clearance: Length, pair: SpotPair) {
  require pair.spans(:stroke(a), :stroke(b), clearance)

  spec reach = a.radius + b.radius + clearance
  claim a.line.is_within(b.line, reach)

  scale = pair.scale
  prove every first: Step {
    every second: Step {
      if 0 <= first.count <= scale
          and are_close(pair.first, a.line.spot_at(first.count, scale), scale * a.radius)
          and 0 <= second.count <= scale
          and are_close(pair.second, b.line.spot_at(second.count, scale), scale * b.radius) {
        a.line.is_within(b.line, reach)
      }
    }
  } by {
    (from, to) = (a.line.spot_at(first.count, scale), b.line.spot_at(second.count, scale))

    // The way between the centre lines is at most a radius, the clearance and the other radius.
    close_through(from, pair.first, pair.second, scale * a.radius, scale * clearance)
    close_through(from, pair.second, to, scale * a.radius + scale * clearance, scale * b.radius)
    close_segments_are_within(a.line, b.line, reach, Steps {
      scale,
      first: first.count,
      second: second.count,
    })
  }
}

proof fn close_stroke_is_within(
  stroke: Stroke,
  rectangle: Rectangle,
  clearance: Length,
  pair: SpotPair,
) {
  require pair.spans(:stroke(stroke), :rectangle(rectangle), clearance)

  spec reach = stroke.radius + clearance
  claim rectangle.is_within_segment(stroke.line, reach)

  scale = pair.scale
  prove every step: Step {
    if 0 <= step.count <= scale
        and are_close(pair.first, stroke.line.spot_at(step.count, scale), scale * stroke.radius) {
      rectangle.is_within_segment(stroke.line, reach)
    }
  } by {
    centre = stroke.line.spot_at(step.count, scale)
    close_through(centre, pair.first, pair.second, scale * stroke.radius, scale * clearance)
    close_segment_is_within(stroke.line, rectangle, reach, Approach {
      scale,
      step: step.count,
      spot: pair.second,
    })
  }
}

// Proves that the test of a segment against a rectangle's sides misses nothing that's within reach.
part of geometry

// A spot on a segment, as the number of steps along it, and another spot.
spec data Approach { scale: Int, step: Int, spot: Spot }

spec fn Approach.is_close(self, line: Segment, reach: Int) -> Bool {
  @scale > 0
    and 0 <= @step <= @scale
    and are_close(line.spot_at(@step, @scale), @spot, @scale * reach)
}

// How far the other spot is from one of the four sides. It's negative outside that side.
spec fn Approach.slack(self, rectangle: Rectangle, side: Int) -> Int {
  match side {
    0 => @spot.x - @scale * rectangle.low.x
    1 => @scale * rectangle.high.x - @spot.x
    2 => @spot.y - @scale * rectangle.low.y
    else => @scale * rectangle.high.y - @spot.y
  }
}

// Moves from `start` toward this goal, but not past the side.
spec fn Approach.clipped(self, start: Approach, rectangle: Rectangle, side: Int) -> Approach {
  opaque
  (back, forth) = (-@slack(rectangle, side), start.slack(rectangle, side))
  if back <= 0 { return self }
  Approach {
    scale: back * start.scale + forth * @scale,
    step: back * start.step + forth * @step,
    spot: start.spot.times(back).plus(@spot.times(forth)),
  }
}

proof fn approach_stays_close(
  line: Segment,
  rectangle: Rectangle,
  reach: Int,
  start: Approach,
  goal: Approach,
  side: Int,
) {
  require rectangle.holds(start.spot, start.scale),
    start.is_close(line, reach),
    goal.is_close(line, reach),
    0 <= side < 4

  spec moved = goal.clipped(start, rectangle, side)
  claim moved.is_close(line, reach)
  claim if goal.slack(rectangle, side) >= 0 {
    moved == goal
  } else {
    moved.slack(rectangle, side) == 0
  }

  claim every other in 0..4 {
    if goal.slack(rectangle, other) >= 0 { moved.slack(rectangle, other) >= 0 }
  }

  (back, forth) = (-goal.slack(rectangle, side), start.slack(rectangle, side))
  if back > 0 {
    (from, to) = (line.spot_at(start.step, start.scale), line.spot_at(goal.step, goal.scale))
    close_when_blended(
      from,
      start.spot,
      start.scale * reach,
      back,
      to,
      goal.spot,
      goal.scale * reach,
      forth,
    )
    prove line.spot_at(moved.step, moved.scale) == from.times(back).plus(to.times(forth))
    prove every other in 0..4 {
      moved.slack(rectangle, other)
        == back * start.slack(rectangle, other) + forth * goal.slack(rectangle, other)
    }
  }
}

// Two spots stay close as they both move toward the segment's start. If that's outside the
// rectangle, the one that was inside comes to a side.
proof fn close_segment_is_within(
  line: Segment,
  rectangle: Rectangle,
  reach: Reach,
  start: Approach,
) {
  require rectangle.holds(start.spot, start.scale), start.is_close(line, reach)
  claim rectangle.is_within_segment(line, reach)

  goal = Approach { scale: 1, step: 0, spot: line.from.enlarged(1) }
  approach_stays_close(line, rectangle, reach, start, goal, 0)
  once = goal.clipped(start, rectangle, 0)
  approach_stays_close(line, rectangle, reach, start, once, 1)
  twice = once.clipped(start, rectangle, 1)
  approach_stays_close(line, rectangle, reach, start, twice, 2)
  thrice = twice.clipped(start, rectangle, 2)
  approach_stays_close(line, rectangle, reach, start, thrice, 3)
  stop = thrice.clipped(start, rectangle, 3)
  prove stop.slack(rectangle, 0) >= 0
    and stop.slack(rectangle, 1) >= 0
    and stop.slack(rectangle, 2) >= 0
    and stop.slack(rectangle, 3) >= 0

  (low, high) = (rectangle.low, rectangle.high)
  (top_left, bottom_right) = (Point { x: low.x, y: high.y }, Point { x: high.x, y: low.y })
  if stop.slack(rectangle, 0) == 0 {
    close_side_is_within(
      line,
      Segment { from: low, to: top_left },
      reach,
      stop,
      stop.slack(rectangle, 2),
      high.y - low.y,
    )
  } else if stop.slack(rectangle, 1) == 0 {
    close_side_is_within(
      line,
      Segment { from: high, to: bottom_right },
      reach,
      stop,
      stop.slack(rectangle, 3),
      high.y - low.y,
    )
  } else if stop.slack(rectangle, 2) == 0 {
    close_side_is_within(
      line,
      Segment { from: low, to: bottom_right },
      reach,
      stop,
      stop.slack(rectangle, 0),
      high.x - low.x,
    )
  } else if stop.slack(rectangle, 3) == 0 {
    close_side_is_within(
      line,
      Segment { from: high, to: top_left },
      reach,
      stop,
      stop.slack(rectangle, 1),
      high.x - low.x,
    )
  } else {
    prove stop == goal
  }
}

// The other spot is `offset` along a side that has this length.
proof fn close_side_is_within(
  line: Segment,
  side: Segment,
  reach: Reach,
  at: Approach,
  offset: Int,
  length: Int,
) {
  require at.is_close(line, reach), length >= 0, 0 <= offset <= at.scale * length
  require if length == 0 {
    at.spot == side.spot_at(0, at.scale)
  } else {
    at.spot.times(length) == side.spot_at(offset, at.scale * length)
  }

  claim line.is_within(side, reach)

  if length == 0 {
    close_segments_are_within(line, side, reach, Steps {
      scale: at.scale,
      first: at.step,
      second: 0,
    })
  } else {
    close_when_enlarged(line.spot_at(at.step, at.scale), at.spot, at.scale * reach, length)
    close_segments_are_within(line, side, reach, Steps {
      scale: at.scale * length,
      first: at.step * length,
      second: offset,
    })
  }
}

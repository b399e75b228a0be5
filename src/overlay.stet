// What's drawn over the copper. It's all sized by the pads, so that it doesn't bury a dense board.
import markup
import ./board { Board, NetId, PadId, Track, TrackId }
import ./coverage { Coverage }
import ./layers { Layer, bottom_of }
import ./palette { css, route_colour }
import ./view { Frame, PagePoint, View, px }

fn pad_frame(board: Board, view: View, pad: PadId) -> Frame { view.frame(board.pads.at(pad).shape) }

// The probe touches a pad from the top if it can, and otherwise from the bottom.
spec fn stops_on(board: Board, pad: PadId, layer: Layer) -> Bool {
  board.pads.get(pad) is some(found)
    and if found.span.top == 0 { layer == 0 } else { layer == board.stack.size - 1 }
}

// Returns the positions in the route of the stops that are drawn in the layer's panel.
fn choose_stops(board: Board, layer: Layer, pads: [PadId]) -> List<Size> {
  // The panel has its own stops, in order, each once.
  claim every j in 0..result.size {
    result[j] < pads.size and every i in 0..j { result[i] < result[j] }
  }

  claim every index, pad in pads { result.has(index) == stops_on(board, pad, layer) }

  // No stop is in a panel that doesn't show its pad.
  claim every index in result {
    board.pads.get(pads[index]) is some(found) and found.span.top <= layer <= found.span.bottom
  }

  var stops = List<Size>()
  for index, pad in pads {
    invariant every j in 0..stops.size {
      stops[j] < index and every i in 0..j { stops[i] < stops[j] }
    }

    side = if board.pads.at(pad).span.top == 0 { 0 } else { bottom_of(board.stack) }
    if side == layer { stops.push(index) }
  }

  stops
}

// The route's parts are measured in widths of its line.
const dot_radius = 2.0
const dot_rim = 0.5  // Half of it lies outside the radius.
const line_edge = 2.0
const arrowhead_width = 4.4
const widest_part = max(2.0 * dot_radius + dot_rim, max(line_edge, arrowhead_width))

// No part may be wider than this share of its pad's shorter side, so that it never hides the pad.
const max_share_of_pad = 0.5

// In pixels, this is enough to keep that true once `px` has rounded the part and the pad.
const rounding_allowance = 0.005

fn widest_line(pad: Frame) -> F64 {
  max(pad.short_side() - rounding_allowance, 0.0) / (widest_part / max_share_of_pad)
}

// Where its pads leave room, the line has one width, which suits the route's median pad.
const lines_per_median_pad = 10.0
const max_line_width = 2.0  // in pixels

fn usual_line_width(pads: [Frame]) -> F64 {
  sides = pads.map(pad => pad.short_side()).sorted_by(side => side)
  min(sides[sides.size / 2] / lines_per_median_pad, max_line_width)
}

data Stop { number: Int, pad: PadId, centre: PagePoint, colour: Text, line_width: F64 }

// The layer's own stops. Their numbers, colours and sizes come from the whole route.
fn place_stops(board: Board, view: View, layer: Layer, pads: [PadId]) -> List<Stop> {
  chosen = choose_stops(board, layer, pads)
  if chosen.is_empty() { return [] }

  frames = pads.map(pad => pad_frame(board, view, pad))
  usual_width = usual_line_width(frames)
  chosen.map(index => Stop {
    number: index + 1,
    pad: pads[index],
    centre: frames[index].centre,
    colour: css(route_colour(F64(index) / F64(pads.size))),
    line_width: min(usual_width, widest_line(frames[index])),
  })
}

// Joins the layer's own stops.
pub fn route(board: Board, view: View, layer: Layer, pads: [PadId]) -> Html {
  stops = place_stops(board, view, layer, pads)
  if stops.is_empty() { return "" }

  hops = List.filled_by(stops.size - 1, at => hop(stops[at], stops[at + 1]))
  """
    <g class="route"><g pointer-events="none">
    {hops}</g><g stroke="{css(palette.page)}">
    {stops.map(stop => dot(board, stop))}</g></g>

    """
}

fn dot(board: Board, stop: Stop) -> Html {
  """
    <circle class="stop" cx="{px(stop.centre.x)}" cy="{px(stop.centre.y)}" r="{px(dot_radius * stop.line_width)}" stroke-width="{px(dot_rim * stop.line_width)}" fill="{stop.colour}"><title>Stop {stop.number}: {board.pads.at(stop.pad).name}</title></circle>

    """
}

const arrowhead: Text = "M3 0L-2 {px(arrowhead_width / 2.0)}V-{px(arrowhead_width / 2.0)}Z"

// A line with an arrowhead halfway along it. Its dark edge shows up on bright copper.
fn hop(previous: Stop, next: Stop) -> Html {
  (from, to) = (previous.centre, next.centre)
  if from == to { return "" }

  width = min(previous.line_width, next.line_width)
  degrees = (to.y - from.y).atan2(to.x - from.x).to_degrees()
  path = "M{px(from.x)} {px(from.y)}L{px(to.x)} {px(to.y)}"
  """
    <path d="{path}" stroke="{css(palette.page)}" stroke-width="{px(line_edge * width)}" opacity="0.5"/>
    <path class="hop" d="{path}" stroke="{next.colour}" stroke-width="{px(width)}"/>
    <path d="{arrowhead}" fill="{next.colour}" transform="translate({px((from.x + to.x) / 2.0)} {px((from.y + to.y) / 2.0)}) rotate({px(degrees)}) scale({px(width)})"/>

    """
}

// The copper that a tick is drawn on.
pub type Ticked = pad(PadId) | track(TrackId)

pub spec fn Ticked.is_on(self, board: Board, net: NetId) -> Bool {
  match self {
    :pad(pad) => board.net_pads.owner_of(pad) == net
    :track(track) => board.net_tracks.owner_of(track) == net
  }
}

// One net's ticks in one panel.
data Mark { net: NetId, targets: List<Ticked> }

// If the net is short-covered, this is one of its ticks in the layer's panel.
spec fn Ticked.is_due(self, board: Board, layer: Layer, net: NetId) -> Bool {
  @is_on(board, net) and match self {
    :pad(pad) => board.pads.get(pad) is some(found) and found.span.top <= layer <= found.span.bottom
    :track(track) => board.net_pads.members_of(net).size == 0
      and board.net_tracks.members_of(net).first() == track
      and board.tracks.get(track) is some(found)
      and found.span.top == layer
  }
}

spec fn Mark.is_right(self, board: Board, layer: Layer) -> Bool {
  every target: Ticked { @targets.has(target) == target.is_due(board, layer, @net) }
}

// Marks each pad of a short-covered net with a tick, on every layer that the pad is on. A net with
// no pads gets one tick, on its first track's highest layer.
fn choose_marks(board: Board, layer: Layer, nets: [Coverage]) -> List<Mark> {
  // The marked nets are the short-covered ones, and no others.
  claim result.map(mark => mark.net)
    == nets.filter(net => net.is_short_covered()).map(net => net.net)
  claim every mark in result { mark.is_right(board, layer) }

  nets.filter(net => net.is_short_covered()).map(net => mark_of(board, layer, net.net))
}

fn mark_of(board: Board, layer: Layer, net: NetId) -> Mark {
  claim result.net == net and result.is_right(board, layer)

  if not board.net_pads.members_of(net).is_empty() {
    return Mark { net, targets: board.pads_on(net, layer).map(pad => Ticked.pad(pad)) }
  }

  if board.net_tracks.members_of(net).first() is some(track)
      and board.tracks.at(track).span.top == layer {
    return Mark { net, targets: [:track(track)] }
  }

  Mark { net, targets: [] }
}

// So each short-covered net has a tick in some panel.
pub proof fn every_net_can_be_ticked(board: Board, net: NetId) {
  require board.nets.has(net)
  claim any layer: Layer {
    any target: Ticked {
      layer <= bottom_of(board.stack) and target.is_due(board, layer, net)
    }
  }

  if board.net_pads.members_of(net).first() is some(pad) {
    prove Ticked.pad(pad).is_due(board, board.pads.at(pad).span.top, net)
  } else if board.net_tracks.members_of(net).first() is some(track) {
    prove Ticked.track(track).is_due(board, board.tracks.at(track).span.top, net)
  }
}

pub fn marks(board: Board, view: View, layer: Layer, nets: [Coverage]) -> List<Html> {
  claim result.size == nets.count(net => net.is_short_covered())

  choose_marks(board, layer, nets).map(mark => draw_mark(board, view, mark))
}

fn draw_mark(board: Board, view: View, mark: Mark) -> Html {
  if mark.targets.is_empty() { return "" }

  """
    <g class="short-covered"><title>{board.nets.at(mark.net).name} is short-covered</title>
    {mark.targets.map(target => tick_on(board, view, target))}</g>

    """
}

// In pixels. That's large enough to read, so a larger tick would only hide more copper.
pub const max_tick_radius = 9.0

// A tick's radius is at most these shares of its pad's sides. Under half of the shorter side lets
// it fit, with some of the pad's colour left beside it. A quarter of the longer side keeps it in
// one half of the pad, so that it doesn't cover the centre, where the route's dot is.
const tick_share_of_short_side = 0.42
const tick_share_of_long_side = 0.25

// A tick stays on its own copper, so that it can't be taken for another net's.
pub fn tick_on(board: Board, view: View, target: Ticked) -> Html {
  match target {
    :pad(pad) => corner_tick(pad_frame(board, view, pad))
    :track(track) => {
      Track { stroke, is_via, .. } = board.tracks.at(track)
      if is_via { return corner_tick(view.frame(:stroke(stroke))) }
      tick(view.point(stroke.line.from), min(view.pixels(stroke.radius), max_tick_radius))
    }
  }
}

// The tick goes as far up and right as the pad's edge allows, away from the route's dot.
fn corner_tick(frame: Frame) -> Html {
  Frame { centre, width, height, corner_radius } = frame
  fitting =
    min(tick_share_of_short_side * frame.short_side(), tick_share_of_long_side * max(width, height))
  radius = min(fitting, max_tick_radius)

  // A corner that's rounder than the tick pushes it in along the diagonal.
  inset = radius + max(corner_radius - radius, 0.0) * (1.0 - (0.5).sqrt())
  tick(PagePoint { x: centre.x + width / 2.0 - inset, y: centre.y - height / 2.0 + inset }, radius)
}

pub fn tick(centre: PagePoint, radius: F64) -> Html {
  """
    <g class="tick" transform="translate({px(centre.x)} {px(centre.y)}) scale({px(radius)})" stroke="{css(palette.page)}"><circle r="0.93" stroke-width="0.14"/><path d="M-.5 0L-.12 .4L.5 -.38" fill="none" stroke-width="0.28"/></g>

    """
}

// Writes the net's name just above its largest pad on the layer. That may be on another pad, so the
// pointer passes through it.
pub fn label(board: Board, view: View, layer: Layer, coverage: Coverage) -> Html {
  frames = board.pads_on(coverage.net, layer).map(pad => pad_frame(board, view, pad))
  frame = frames.min_by(frame => -frame.short_side()) else return ""
  name = board.nets.at(coverage.net).name
  size = min(0.5 * frame.short_side(), 13.0)
  """
    <text x="{px(frame.centre.x)}" y="{px(frame.centre.y - frame.height / 2.0 - 0.25 * size)}" font-size="{px(size)}" text-anchor="middle" stroke="{css(palette.laminate)}" stroke-width="{px(size / 4.0)}" paint-order="stroke" pointer-events="none">{name}</text>

    """
}

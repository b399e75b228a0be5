// What's drawn over the copper. It's all sized by the pads, so that it doesn't bury a dense board.
import markup
import ./board { Board, NetId, PadId, Track, TrackId }
import ./coverage { Coverage }
import ./palette { css, route_colour }
import ./view { Frame, Spot, View, px }

fn pad_frame(board: Board, view: View, pad: PadId) -> Frame { view.frame(board.pads.at(pad).shape) }

pub fn route(board: Board, view: View, pads: [PadId]) -> Html {
  frames = pads.map(pad => pad_frame(board, view, pad))
  sides = frames.map(frame => frame.short_side()).sorted_by(side => side)
  median_side = sides.get(sides.size / 2) else return ""
  width = min(median_side / 10.0, 2.0)

  var hops = List<Html>(), stops = List<Html>()
  for index, frame in frames {
    colour = css(route_colour(F64(index) / F64(frames.size)))
    if index > 0 and frames[index - 1].centre != frame.centre {
      hops.push(hop(frames[index - 1].centre, frame.centre, colour, width))
    }

    stops.push("""
      <circle class="stop" cx="{px(frame.centre.x)}" cy="{px(frame.centre.y)}" r="{px(2.0 * width)}" fill="{colour}"><title>Stop {index + 1}: {board.pads.at(pads[index]).name}</title></circle>

      """)
  }

  """
    <g class="route" stroke-width="{px(width)}">
    {hops}<g stroke="{css(palette.page)}" stroke-width="{px(width / 2.0)}">
    {stops}</g></g>

    """
}

// A line with an arrowhead halfway along it. Its dark edge shows up on bright copper.
fn hop(from: Spot, to: Spot, colour: Str, width: F64) -> Html {
  degrees = (to.y - from.y).atan2(to.x - from.x).to_degrees()
  path = "M{px(from.x)} {px(from.y)}L{px(to.x)} {px(to.y)}"
  """
    <path d="{path}" stroke="{css(palette.page)}" stroke-width="{px(2.0 * width)}" opacity="0.5"/>
    <path class="hop" d="{path}" stroke="{colour}"/>
    <path d="M3 0L-2 2.2V-2.2Z" fill="{colour}" transform="translate({px((from.x + to.x) / 2.0)} {px((from.y + to.y) / 2.0)}) rotate({px(degrees)}) scale({px(width)})"/>

    """
}

// The copper that a tick is drawn on.
pub type Ticked = pad(PadId) | track(TrackId)

pub spec fn Ticked.is_on(self, board: Board, net: NetId) -> Bool {
  match self {
    :pad(pad) => board.net_pads.owner_of(pad) == net
    :track(track) => board.net_tracks.owner_of(track) == net
  }
}

// One net's ticks.
data Mark { net: NetId, targets: List<Ticked> }

// The net has a tick, and one on each of its pads, and none is on another net's copper.
spec fn Mark.is_right(self, board: Board) -> Bool {
  (@targets.size > 0 or not board.nets.has(@net))
    and (every pad in board.net_pads.members_of(@net) { @targets.has(:pad(pad)) })
    and every target in @targets { target.is_on(board, @net) }
}

// Marks each pad of a short-covered net with a tick, or its first track if it has no pads.
fn choose_marks(board: Board, nets: [Coverage]) -> List<Mark> {
  // The marked nets are the short-covered ones, and no others.
  claim result.map(mark => mark.net)
    == nets.filter(net => net.is_short_covered()).map(net => net.net)
  claim every mark in result { mark.is_right(board) }

  nets.filter(net => net.is_short_covered()).map(net => mark_of(board, net.net))
}

fn mark_of(board: Board, net: NetId) -> Mark {
  claim result.net == net and result.is_right(board)

  pads = board.net_pads.members_of(net)
  if not pads.is_empty() {
    return Mark { net, targets: pads.map(pad => Ticked.pad(pad)) }
  }

  Mark {
    net,
    targets: board.net_tracks.members_of(net).first_items(1).map(track => Ticked.track(track)),
  }
}

pub fn marks(board: Board, view: View, nets: [Coverage]) -> List<Html> {
  claim result.size == nets.count(net => net.is_short_covered())

  choose_marks(board, nets).map(mark => draw_mark(board, view, mark))
}

fn draw_mark(board: Board, view: View, mark: Mark) -> Html {
  """
    <g class="short-covered"><title>{board.nets.at(mark.net).name} is short-covered</title>
    {mark.targets.map(target => tick_on(board, view, target))}</g>

    """
}

// A tick stays on its own copper, so that it can't be taken for another net's.
pub fn tick_on(board: Board, view: View, target: Ticked) -> Html {
  match target {
    :pad(pad) => corner_tick(pad_frame(board, view, pad))
    :track(track) => {
      Track { stroke, is_via, .. } = board.tracks.at(track)
      if is_via { return corner_tick(view.frame(:stroke(stroke))) }
      tick(view.spot(stroke.line.from), min(view.pixels(stroke.radius), 9.0))
    }
  }
}

// The tick goes as far up and right as the pad's edge allows, away from the route's dot.
fn corner_tick(frame: Frame) -> Html {
  Frame { centre, width, height, corner_radius } = frame
  radius = min(min(0.42 * frame.short_side(), 0.25 * max(width, height)), 9.0)
  inset = radius + max(corner_radius - radius, 0.0) * (1.0 - (0.5).sqrt())
  tick(Spot { x: centre.x + width / 2.0 - inset, y: centre.y - height / 2.0 + inset }, radius)
}

pub fn tick(centre: Spot, radius: F64) -> Html {
  """
    <g class="tick" transform="translate({px(centre.x)} {px(centre.y)}) scale({px(radius)})" stroke="{css(palette.page)}"><circle r="0.93" stroke-width="0.14"/><path d="M-.5 0L-.12 .4L.5 -.38" fill="none" stroke-width="0.28"/></g>

    """
}

// Writes the net's name just above its largest pad.
pub fn label(board: Board, view: View, coverage: Coverage) -> Html {
  frames = board.net_pads.members_of(coverage.net).map(pad => pad_frame(board, view, pad))
  frame = frames.min_by(frame => -frame.short_side()) else return ""
  name = board.nets.at(coverage.net).name
  size = min(0.5 * frame.short_side(), 13.0)
  """
    <text x="{px(frame.centre.x)}" y="{px(frame.centre.y - frame.height / 2.0 - 0.25 * size)}" font-size="{px(size)}" text-anchor="middle" stroke="{css(palette.laminate)}" stroke-width="{px(size / 4.0)}" paint-order="stroke">{name}</text>

    """
}

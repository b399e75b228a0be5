// Draws the board as SVG.
import markup
import ./board { Board, PadId, TrackId }
import ./coverage { Coverage }
import ./geometry { Length, Shape, Stroke }
import ./layers { Layer, layers_of }
import ./legend { legend, tick_key }
import ./overlay
import ./palette { css, grade }
import ./view { Frame, View, margin, page_width, px }
import ./lines

const board_top = 120.0
const title_height = 40.0  // above each layer's panel

pub fn picture(board: Board, default_clearance: Length, nets: [Coverage], route: [PadId]) -> Text {
  // A tick is only drawn on a short-covered net's copper, apart from the one in the legend.
  claim before overlay.tick_on(_, _, target) {
    any net in nets { net.is_short_covered() and target.is_on(board, net.net) }
  }

  claim never uses overlay.tick except [overlay.tick_on, tick_key]

  claim every wanted in layers_of(board.stack) { panel(layer: wanted, nets: nets) called }

  view = View.new(board, board_top)
  bottom = view.top + view.height() + panel_offset(board, view, layers.bottom_of(board.stack))
  (width, height) = (px(page_width), px(bottom + margin))
  svg: Html = """
    <svg xmlns="http://www.w3.org/2000/svg" width="{width}" height="{height}" viewBox="0 0 {width} {height}" font-family="sans-serif" font-size="14" fill="{css(palette.ink)}" stroke-linecap="round" stroke-linejoin="round">
    <rect width="{width}" height="{height}" fill="{css(palette.page)}"/>
    {heading(default_clearance, board.own_clearances.size, nets)}
    {legend(nets)}
    {layers_of(board.stack).map(layer => panel(board, view, layer, nets, route))}</svg>

    """
  svg.xml()
}

// Every panel is drawn with the same view and then moved down the page, so that they line up.
fn panel_offset(board: Board, view: View, layer: Layer) -> F64 {
  if board.stack.is_empty() { return 0.0 }
  title_height + F64(layer) * (view.height() + title_height)
}

spec fn has_pad_on(board: Board, layer: Layer, shape: Shape) -> Bool {
  any pad: PadId {
    board.pads.get(pad) is some(found)
      and found.shape == shape
      and found.span.top <= layer <= found.span.bottom
  }
}

spec fn has_track_on(board: Board, layer: Layer, stroke: Stroke, is_via: Bool) -> Bool {
  any track: TrackId {
    board.tracks.get(track) is some(found)
      and found.stroke == stroke
      and found.is_via == is_via
      and found.span.top <= layer <= found.span.bottom
  }
}

fn panel(board: Board, view: View, layer: Layer, nets: [Coverage], route: [PadId]) -> Html {
  claim every net in nets { copper(layer: layer, coverage: net) called }

  // A net that isn't short-covered is never drawn over one that is, where it could get its tick.
  claim before copper(_, _, _, upper) {
    every copper(_, _, _, lower) returned _ {
      if lower.is_short_covered() { upper.is_short_covered() }
    }
  }

  // No copper from another layer is drawn.
  claim before pad_shape(_, shape) { has_pad_on(board, layer, shape) }
  claim before line(_, stroke) { has_track_on(board, layer, stroke, false) }
  claim before ring(_, via) { has_track_on(board, layer, via, true) }

  var beneath = List<Html>(), on_top = List<Html>()
  for net in nets {
    if not net.is_short_covered() { beneath.push(copper(board, view, layer, net)) }
  }

  for at, net in nets {
    invariant every index, done in nets {
      if index < at or not done.is_short_covered() { copper(layer: layer, coverage: done) called }
    }

    if net.is_short_covered() { on_top.push(copper(board, view, layer, net)) }
  }

  contents: Html = """
    <rect x="{px(margin)}" y="{px(view.top)}" width="{px(page_width - 2.0 * margin)}" height="{px(view.height())}" rx="12" fill="{css(palette.laminate)}"/>
    {beneath}{on_top}{overlay.route(board, view, layer, route)}
    {nets.map(net => overlay.label(board, view, layer, net))}{overlay.marks(board, view, layer, nets)}
    """
  if board.stack.is_empty() { return contents }

  """
    <g class="layer" transform="translate(0 {px(panel_offset(board, view, layer))})">
    <text x="{px(margin)}" y="{px(view.top - 10.0)}" font-size="18" font-weight="bold">{board.stack[layer]}</text>
    {contents}</g>

    """
}

table own_clearances_note(count: Size) -> Text {
  0    => ""
  1    => " (1 net has its own)"
  else => " ({count} nets have their own)"
}

fn heading(default_clearance: Length, own_clearances: Size, nets: [Coverage]) -> Html {
  shorts = nets.count(net => net.is_short_covered())
  opens = nets.count(net => net.is_open_covered())
  """
    <text x="{px(margin)}" y="44" font-size="24" font-weight="bold">Net coverage</text>
    <text x="{px(margin)}" y="68" opacity="0.75">{shorts} of {nets.size} short-covered at a clearance of {lines.millimetres(default_clearance)} mm{own_clearances_note(own_clearances)}, and {opens} open-covered</text>
    """
}

// A net's copper on the layer, with a title that a browser shows when the pointer is over it.
fn copper(board: Board, view: View, layer: Layer, coverage: Coverage) -> Html {
  // None of it is left out.
  claim every pad in board.pads_on(coverage.net, layer) {
    pad_shape(shape: board.pads.at(pad).shape) called
  }

  claim every id in board.tracks_on(coverage.net, layer) {
    track = board.tracks.at(id)
    if track.is_via { ring(via: track.stroke) called } else { line(stroke: track.stroke) called }
  }

  tracks = board.tracks_on(coverage.net, layer)
  pads = board.pads_on(coverage.net, layer).map(pad => pad_shape(view, board.pads.at(pad).shape))
  if tracks.is_empty() and pads.is_empty() { return "" }

  kind = grade(coverage)
  var traces = List<Html>(), vias = List<Html>()
  for id in tracks {
    track = board.tracks.at(id)
    if track.is_via {
      vias.push(ring(view, track.stroke))
    } else {
      traces.push(line(view, track.stroke))
    }
  }

  """
    <g class="net" fill="{css(kind.pad_colour())}" stroke="{css(kind.trace_colour())}"><title>{board.nets.at(coverage.net).name}: {kind.title}</title>
    {traces}{pads}{vias}</g>

    """
}

fn line(view: View, stroke: Stroke) -> Html {
  (from, to) = (view.point(stroke.line.from), view.point(stroke.line.to))
  """
    <line x1="{px(from.x)}" y1="{px(from.y)}" x2="{px(to.x)}" y2="{px(to.y)}" stroke-width="{px(view.pixels(2 * stroke.radius))}"/>

    """
}

// A via is a ring in its traces' colour, around a dark hole. Its outer edge is the copper's.
fn ring(view: View, via: Stroke) -> Html {
  (centre, radius) = (view.point(via.line.from), view.pixels(via.radius))
  """
    <circle class="via" cx="{px(centre.x)}" cy="{px(centre.y)}" r="{px(0.7 * radius)}" stroke-width="{px(0.6 * radius)}" fill="{css(palette.page)}"/>

    """
}

fn pad_shape(view: View, shape: Shape) -> Html {
  Frame { centre, width, height, corner_radius } = view.frame(shape)
  """
    <rect x="{px(centre.x - width / 2.0)}" y="{px(centre.y - height / 2.0)}" width="{px(width)}" height="{px(height)}" rx="{px(corner_radius)}" stroke="none"/>

    """
}

// What's drawn over the copper. It's all sized by the pads, so that it doesn't bury a dense board.
import markup
import ./board { Board, PadId }
import ./palette { css, route_colour }
import ./view { Frame, Spot, View, px }

fn pad_frame(board: Board, view: View, pad: PadId) -> Frame {
  view.frame(board.pads.at(pad).shape.bounds())
}

pub fn route(board: Board, view: View, pads: [PadId]) -> Html {
  frames = pads.map(pad => pad_frame(board, view, pad))
  sides = frames.map(frame => frame.short_side()).sorted_by(side => side)
  median_side = sides.get(sides.size / 2) else return ""
  width = min(median_side / 10.0, 2.0)

  var hops = List<Html>(), stops = List<Html>()
  for index, frame in frames {
    colour = css(route_colour(F64(index) / F64(frames.size)))
    if index > 0 and frames[index - 1].centre != frame.centre {
      hops.push(hop(frames[index - 1].centre, frame.centre, colour, width))
    }

    stops.push("""
      <circle class="stop" cx="{px(frame.centre.x)}" cy="{px(frame.centre.y)}" r="{px(2.0 * width)}" fill="{colour}"><title>Stop {index + 1}: {board.pads.at(pads[index]).name}</title></circle>

      """)
  }

  """
    <g class="route" stroke-width="{px(width)}">
    {hops}<g stroke="{css(palette.page)}" stroke-width="{px(width / 2.0)}">
    {stops}</g></g>

    """
}

// A line with an arrowhead halfway along it.
fn hop(from: Spot, to: Spot, colour: Str, width: F64) -> Html {
  degrees = (to.y - from.y).atan2(to.x - from.x).to_degrees()
  """
    <path class="hop" d="M{px(from.x)} {px(from.y)}L{px(to.x)} {px(to.y)}" stroke="{colour}" opacity="0.8"/>
    <path d="M3 0L-2 2.2V-2.2Z" fill="{colour}" transform="translate({px((from.x + to.x) / 2.0)} {px((from.y + to.y) / 2.0)}) rotate({px(degrees)}) scale({px(width)})"/>

    """
}

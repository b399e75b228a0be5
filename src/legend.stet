// The row under the heading that explains the colours, the tick and the route. Sizes are in pixels.
import markup
import ./coverage { Coverage }
import ./overlay { max_tick_radius }
import ./palette { Grade, css, grade, route_colour }
import ./view { PagePoint, margin, px }

// Each symbol is centred on this height, and the baseline makes its label look centred too.
const middle = 95.0
const baseline = middle + 5.0

const swatch_width = 22.0
const swatch_height = 14.0
const label_gap = 8.0  // between a symbol and its label
const key_gap = 20.0   // between a label and the next swatch

// The browser chooses the font, so the widths of text are only estimates.
const letter_width = 7.5
const tick_key_width = 160.0

const dot_count = 4
const dot_radius = 4.0
const dot_pitch = 10.0

pub fn legend(nets: [Coverage]) -> Html {
  var colour_keys = List<Html>(), x = margin
  for kind in Grade.all {
    words = "{kind.title} ({nets.count(net => grade(net) == kind)})"
    colour_keys.push(colour_key(x, kind, words))
    x += swatch_width + label_gap + letter_width * F64(words.size) + key_gap
  }

  """
    {colour_keys}{tick_key(x)}
    {route_key(x + tick_key_width)}
    """
}

fn colour_key(x: F64, kind: Grade, words: Str) -> Html {
  """
    <rect x="{px(x)}" y="{px(middle - swatch_height / 2.0)}" width="{px(swatch_width)}" height="{px(swatch_height)}" rx="3" fill="{css(kind.pad_colour())}"/>{label(x + swatch_width + label_gap, words)}

    """
}

pub fn tick_key(x: F64) -> Html {
  tick = overlay.tick(PagePoint { x: x + max_tick_radius, y: middle }, max_tick_radius)
  "{tick}{label(x + 2.0 * max_tick_radius + label_gap, "Short-covered")}"
}

// The dots go through the route's colours, from its start to its end.
fn route_key(x: F64) -> Html {
  dots = List.filled_by(
    dot_count,
    step => route_dot(x + dot_pitch * F64(step), F64(step) / F64(dot_count - 1)),
  )
  "{dots}{label(x + dot_pitch * F64(dot_count) + dot_radius, "Probe route")}"
}

fn route_dot(x: F64, progress: F64) -> Html {
  "<circle cx='{px(x)}' cy='{px(middle)}' r='{px(dot_radius)}' fill='{css(route_colour(progress))}'/>"
}

fn label(x: F64, words: Str) -> Html {
  """
    <text x="{px(x)}" y="{px(baseline)}">{words}</text>
    """
}

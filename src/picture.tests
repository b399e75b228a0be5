import ./drawing { Element, Tick, read_drawing, shown_at }
import ./fixtures { Assessed, assess_files, assess_job, net_tie, small_pads, small_pads_route }
import ./model { Blob, Job, Sample }

fn svg_of(run: Assessed) -> Text {
  picture(run.board, run.default_clearance, run.nets, run.route)
}

fn draw(board: Str, route: Str = "", log: Str = "", clearance: Str = "0.2") -> Element {
  read_drawing(svg_of(assess_files(board, route, log, clearance)))
}

fn draw_job(job: Job) -> Element { read_drawing(svg_of(assess_job(job))) }

// What's painted over the laminate of a board without layers.
fn painted_on(drawing: Element) -> List<Element> {
  [panel] = drawing.panels() else panic("there's one panel")
  panel.over_laminate()
}

// The copper is 10.6 by 4 mm, so a millimetre is 100 pixels, and (0, 0) is at (70, 560).
const corners = """
  pad a A rect 1 0.5 2 1
  pad b B oval 10.1 3 1 2
  trace A 0.2 1 0.5 5 3
  """

test "copper is drawn to scale, with y pointing up" {
  expect draw(corners).all("net").flat_map(net => net.children).map(piece => piece.alone()) == [
    read_drawing(`<line x1="170" y1="510" x2="570" y2="260" stroke-width="20"/>`),
    read_drawing(`<rect x="70" y="460" width="200" height="100" rx="0" stroke="none"/>`),
    read_drawing(`<rect x="1030" y="160" width="100" height="200" rx="50" stroke="none"/>`),
  ]
}

table Look | pad: Str  | trace: Str | title: Str {
  both     | "#009e73" | "#0f7b5c"  | "Covered for shorts and opens"
  shorts   | "#56b4e9" | "#438bb5"  | "Shorts only"
  opens    | "#f0e442" | "#b9b03a"  | "Opens only"
  neither  | "#d55e00" | "#a44b1c"  | "Neither"
}

fn look_of(job: Job, net: model.Name) -> Look {
  match (job.is_short_covered(net), job.is_open_covered(net)) {
    (true, true) => :both
    (true, false) => :shorts
    (false, true) => :opens
    (false, false) => :neither
  }
}

test "each net has the colour of its coverage in the model" (sample: Sample) {
  job = sample.job()
  for layer, panel in draw_job(job).panels() {
    expect panel.all("net").map(group => group.alone()) == job.nets_on(layer).map(net => {
      look = look_of(job, net)
      title = "<title>{net.name}: {look.title}</title>"
      read_drawing("<g class='net' fill='{look.pad}' stroke='{look.trace}'>{title}</g>")
    })
  }
}

test "the heading and the legend count the nets as the model does" (sample: Sample) {
  job = sample.job()
  (drawing, nets) = (draw_job(job), job.nets())
  (shorts, opens) =
    (nets.count(net => job.is_short_covered(net)), nets.count(net => job.is_open_covered(net)))
  millimetres = (F64(job.clearance) / 10.0).to_fixed(1).without_trailing_zeros()
  own = [
    "",
    " (1 net has its own)",
    " (2 nets have their own)",
    " (3 nets have their own)",
    " (4 nets have their own)",
  ][job.own_clearances().size]
  expect drawing.texts().has(
    "{shorts} of {nets.size} short-covered at a clearance of {millimetres} mm{own}, and {opens} open-covered"
  )
  for look in Look.all {
    label = "{look.title} ({nets.count(net => look_of(job, net) == look)})"
    at = drawing.children.find_where(child => child.content == label) else panic("it has a label")
    expect drawing.children[at - 1].has("fill", look.pad)
  }
}

test "the heading counts each net's own clearance, even one that changes nothing" {
  (own, note) = each(
    ("", ""),
    ("clearance A 0.2", " (1 net has its own)"),
    ("clearance A 0\nclearance B 1", " (2 nets have their own)"),
  )
  svg = svg_of(assess_files("{corners}\n{own}"))
  expect svg == svg_of(assess_files(corners))
    .replace("of 0.2 mm, and 2 open-covered<", "of 0.2 mm{note}, and 2 open-covered<")
  expect read_drawing(svg)
    .texts()
    .has("2 of 2 short-covered at a clearance of 0.2 mm{note}, and 2 open-covered")
}

test "a net's name can't add markup" {
  svg = svg_of(assess_files("pad a <script>& round 0 0 1"))
  expect svg.contains("&lt;script&gt;&amp;") and not svg.contains("<script")
}

test "an empty, tiny or huge board has a finite picture" {
  board = each("", "pad a A round 0 0 0.000001", "trace A 0.000001 -1e6 0 1e6 0")
  svg = svg_of(assess_files(board))
  expect not svg.contains("NaN") and not svg.contains("inf")
}

test "the route is drawn over the copper, from pad to pad in order" {
  [panel] = draw(corners, route: "b a a b").panels() else panic("there's one panel")
  expect panel.all("hop").map(hop => hop.text("d")) == ["M1080 260L170 510", "M170 510L1080 260"]
  expect panel.all("stop").size == 4

  painted = panel.over_laminate()
  start = painted.find_where(element => element.has("class", "route")) else panic("there's a route")
  expect not painted[start..].any(element => element.is_copper())
}

test "a route of one pad has no hops, and an empty one has no stops" {
  svg = svg_of(assess_files(corners, route: "a"))
  drawing = read_drawing(svg)
  expect drawing.all("stop").map(stop => (stop.text("cx"), stop.text("cy"))) == [("170", "510")]
  expect drawing.all("hop").is_empty() and not svg.contains("NaN")
  expect draw(corners).all("stop").is_empty()
}

test "the marked nets are those that the model finds short-covered" (sample: Sample) {
  job = sample.job()
  drawing = draw_job(job)
  var ticks = 0
  for layer, panel in drawing.panels() {
    covered = job.nets().filter(net => not job.ticked_on(net, layer).is_empty())
    expect panel.all("short-covered").map(group => group.alone()) == covered.map(
      net => read_drawing("<g class='short-covered'><title>{net.name} is short-covered</title></g>")
    )
    ticks += covered.sum(net => job.ticked_on(net, layer).size)
  }

  for net in job.nets() {
    expect drawing.all("short-covered")
        .any(group => group.has("title", "{net.name} is short-covered"))
      == job.is_short_covered(net)
  }

  // There's one more in the legend.
  expect drawing.ticks().size == ticks + 1
}

// The first short-covered net's first tick.
fn first_mark(drawing: Element) -> Tick { drawing.all("short-covered")[0].ticks()[0] }

test "a tick is inside its pad" {
  expect first_mark(draw(corners)) == Tick { x: 261.0, y: 469.0, radius: 9.0 }
}

test "a short-covered net with no pads is marked on its trace" {
  tick = first_mark(draw("trace A 0.2 0 0 10.4 0"))
  expect tick.x == 80.0 and tick.y == 170.0
}

test "a via is a ring, which is drawn over its net's pad" {
  net = draw(corners + "\nvia A 1 0.5 0.6").all("net")[0]
  expect net.children[1..].map(piece => piece.alone()) == [
    read_drawing(`<rect x="70" y="460" width="200" height="100" rx="0" stroke="none"/>`),
    read_drawing(`<circle class="via" cx="170" cy="510" r="21" stroke-width="18" fill="#0f1419"/>`),
  ]
}

test "each net is named once on the board" {
  texts = draw(corners + "\npad a2 A round 5 3 0.5").texts()
  expect texts.count(text => text == "A") == 1 and texts.count(text => text == "B") == 1
}

// Where the model's lengths belong on the page. The copper is centred, and is 1060 pixels wide or
// 900 high.
data Page { scale: F64, centre: F64, top: F64 }

fn page_of(job: Job) -> Page {
  var left = 999, right = -999, bottom = 999, top = -999
  for blob in job.nets().flat_map(net => job.blobs_of(net)) {
    left = min(left, blob.x - blob.half_width - blob.radius)
    right = max(right, blob.x + blob.half_width + blob.radius)
    bottom = min(bottom, blob.y - blob.half_height - blob.radius)
    top = max(top, blob.y + blob.half_height + blob.radius)
  }

  Page {
    scale: min(1060.0 / F64(right - left), 900.0 / F64(top - bottom)),
    centre: F64(left + right) / 2.0,
    top: F64(top),
  }
}

fn Page.x(self, x: Int) -> F64 { 600.0 + @scale * (F64(x) - @centre) }
fn Page.y(self, y: Int) -> F64 { 160.0 + @scale * (@top - F64(y)) }
fn Page.length(self, length: Int) -> F64 { @scale * F64(length) }

// A pad's left, top, width, height and corner radius.
fn Page.outline(self, pad: Blob) -> List<F64> {
  (across, up) = (pad.half_width + pad.radius, pad.half_height + pad.radius)
  [@x(pad.x - across), @y(pad.y + up), @length(2 * across), @length(2 * up), @length(pad.radius)]
}

// A via's centre, and the radius and width of a ring that ends at its edge.
fn Page.ring(self, via: Blob) -> List<F64> {
  [@x(via.x), @y(via.y), 0.7 * @length(via.radius), 0.6 * @length(via.radius)]
}

// The SVG has three decimals.
fn are_near(found: [F64], wanted: [F64]) -> Bool {
  found.size == wanted.size and every at, number in wanted { (found[at] - number).abs() < 0.001 }
}

test "a panel has all of its layer's copper and no other, where the model has it" (sample: Sample) {
  job = sample.job()
  (page, panels) = (page_of(job), draw_job(job).panels())
  expect panels.size == job.layers().size
  for layer in job.layers() {
    groups = panels[layer].all("net")
    expect groups.size == job.nets_on(layer).size
    for index, net in job.nets_on(layer) {
      runs = job.runs_on(net, layer).map(
        ((from, to)) => copy [
          page.x(from.x),
          page.y(from.y),
          page.x(to.x),
          page.y(to.y),
          page.length(2 * from.radius),
        ][..]
      )
      pads = job.pads_on(net, layer).map(pad => page.outline(pad))
      wanted = runs + pads + job.vias_on(net, layer).map(via => page.ring(via))
      expect groups[index].children.size == wanted.size
      for at, piece in groups[index].children { expect are_near(piece.measures(), wanted[at]) }
    }
  }
}

test "a panel labels just the nets that have pads on its layer" (sample: Sample) {
  job = sample.job()
  for layer, panel in draw_job(job).panels() {
    for net in job.nets() {
      expect panel.texts().count(text => text == net.name) == min(job.pads_on(net, layer).size, 1)
    }
  }
}

// How far the point is inside the blob's edge, in pixels. It's negative for a point that's outside.
fn Page.depth(self, blob: Blob, x: F64, y: F64) -> F64 {
  across = (x - @x(blob.x)).abs() - @length(blob.half_width)
  up = (y - @y(blob.y)).abs() - @length(blob.half_height)
  @length(blob.radius) - max(across, 0.0).hypot(max(up, 0.0)) - min(max(across, up), 0.0)
}

test "each tick lies wholly on the pad, trace or via that it marks" (sample: Sample) {
  job = sample.job()
  page = page_of(job)
  for layer, panel in draw_job(job).panels() {
    groups = panel.all("short-covered")
    ticked = job.nets().map(net => job.ticked_on(net, layer)).filter(blobs => not blobs.is_empty())
    for index, marked in ticked {
      expect groups[index].children.size == marked.size
      for at, blob in marked {
        tick = groups[index].children[at].as_tick()
        expect tick.radius > 1.0
        expect tick.radius < page.depth(blob, tick.x, tick.y) + 0.002
      }
    }
  }
}

// A millimetre is 100 pixels, and the hole's centre is at (370, 460). Only GND is short-covered.
test "a round pad's tick isn't on a pad that's tucked in beside it" {
  tick = first_mark(draw("""
    pad hole GND round 0 0 6
    pad a A rect 2.7 2.7 0.6 0.6
    trace B 0.2 3.2 2.7 7.5 2.7
    """))
  expect (tick.x - 370.0).hypot(tick.y - 460.0) + tick.radius < 300.002
}

// A is 5 pixels wide, and B is 1 pixel away from it.
test "a trace's tick doesn't reach the next trace" {
  tick = first_mark(
    draw(
      """
        trace A 0.05 0 0 10.55 0
        trace B 0.05 0 0.06 10.55 0.06
        trace C 0.05 0 0.11 10.55 0.11
        """,
      clearance: "0",
    )
  )
  expect tick.radius <= 2.5
}

test "each stop of the route is on its pad, and names it" (sample: Sample) {
  job = sample.job()
  (page, drawing) = (page_of(job), draw_job(job))
  expect drawing.all("stop").size == job.route().size
  for layer, panel in drawing.panels() {
    stops = panel.all("stop")
    expect stops.size == job.stops_on(layer).size
    for at, (number, pad) in job.stops_on(layer) {
      centre = [stops[at].number("cx"), stops[at].number("cy")]
      expect are_near(centre, [page.x(job.pad(pad).x), page.y(job.pad(pad).y)])
      expect stops[at].tag == "circle" and stops[at].has("title", "Stop {number}: p{pad}")
    }
  }
}

test "a hop's arrow points to the next stop" {
  board = "pad a A round 0 0 1\npad b B round 5 0 1\npad c C round 5 5 1"
  arrows = painted_on(draw(board, route: "a b c a")).filter(element => element.is_arrowhead())
  expect arrows.map(arrow => arrow.as_arrowhead().degrees) == [0.0, -90.0, 135.0]
}

// The copper is 10.6 by 1 mm, so a millimetre is 100 pixels, and a panel is 180 high.
const two_sides = """
  layers front <mid> back
  pad a A round 0.5 0 1 on front
  pad b B round 3 0 1 on back to <mid>
  pad c C round 6 0 1
  pad d D round 10.1 0 1 on back
  """

test "the titled panels stand under one heading, top first, and fit the page" {
  drawing = draw(two_sides)
  expect drawing.texts().count(text => text == "Net coverage") == 1
  expect drawing.texts().count(text => text == "Probe route") == 1
  expect drawing.has("viewBox", "0 0 1200 810")
  expect drawing.panels().size == 3
  for layer, name in ["front", "&lt;mid&gt;", "back"] {
    panel = drawing.panels()[layer]
    expect panel.alone()
      == read_drawing("<g class='layer' transform='translate(0 {40 + 220 * layer})'/>")
    expect panel.children[..2].map(child => child.alone()) == [
      read_drawing("<text x='30' y='110' font-size='18' font-weight='bold'>{name}</text>"),
      read_drawing(`<rect x="30" y="120" width="1140" height="180" rx="12" fill="#1b252d"/>`),
    ]
  }
}

test "a layer has a panel even if it's empty, or the only one" {
  expect draw("layers only").texts().has("only")
  expect draw("layers top bottom").panels().size == 2
}

test "each panel joins its own stops, and no line runs between panels" {
  panels = draw(two_sides, route: "a b c d a").panels()
  expect panels.map(panel => panel.all("hop").map(hop => "{hop.text("d")}"))
    == [["M120 210L670 210", "M670 210L120 210"], [], ["M370 210L1080 210"]]
}

// The dots of all the panels, in the order of their titles.
fn dots_of(job: Job) -> List<Element> {
  draw_job(job).all("stop").map(stop => stop.alone()).sorted_by(stop => stop.text("title"))
}

test "a stop looks just as it would if the board were one plane" (sample: Sample) {
  job = sample.job()
  expect dots_of(job) == dots_of(Job { ..job, layer_count: 0 })
}

test "a net with no pads has one tick, in the highest panel of its first trace or via" {
  (via, trace) = ("via A 0 0 1 on L3 to L1", "trace A 1 0 0 5 0 on L2")
  (first, second, ticks) = each((via, trace, [0, 1, 0, 0]), (trace, via, [0, 0, 1, 0]))
  drawing = draw("layers L0 L1 L2 L3\n{first}\n{second}\ntrace A 1 0 0 5 0 on L0")
  expect drawing.panels().map(panel => panel.ticks().size) == ticks
}

// The net's first piece of copper.
fn copper_of(painted: [Element], net: Str) -> read Element {
  painted.first_where(element => element.is_copper() and element.text("title").cut(':').0 == net)
    else panic("the net is drawn")
}

test "at least half of a small pad shows its colour under the route" {
  painted = painted_on(draw(small_pads, route: small_pads_route, clearance: "0.5"))
  yellow = copper_of(painted, each("SDA", "SCL"))
    .grid()
    .count(((x, y)) => shown_at(painted, x, y) is some(top) and top.has("fill", Look.opens.pad))
  expect yellow >= 50
}

// From a nanometre to nearly a metre, so that a pad may be far smaller than a pixel or its fellows.
type Digits = Int where 1 <= it <= 99
type Power = Int where -6 <= it <= 1
data Extent { digits: Digits, power: Power }

fn Extent.written(self) -> Text { "{@digits}e{@power}" }

type Outline = rect | oval
data Probed { outline: Outline, width: Extent, height: Extent }

// A row of pads, each on its own net, and a route among them.
data Row { first: Probed, more: List<Probed>, pitch: Extent, stops: List<u8> }

fn Row.route(self) -> List<Int> { @stops.map(stop => Int(stop) % (@more.size + 1)) }

fn Row.painted(self) -> List<Element> {
  var board = ""
  for at, pad in [@first] + @more {
    board += "pad p{at} N{at} {pad.outline.name} {at * @pitch.digits}e{@pitch.power} 0"
    board += " {pad.width.written()} {pad.height.written()}\n"
  }

  painted_on(draw(board, route: @route().map(pad => "p{pad}").join(" ")))
}

fn short_side(painted: [Element], pad: Int) -> F64 {
  copper = copper_of(painted, "N{pad}")
  min(copper.number("width"), copper.number("height"))
}

test "a dot with its rim is at most half as wide as its pad" (row: Row) {
  painted = row.painted()
  dots = painted.filter(element => element.has("class", "stop"))
  expect dots.size == row.route().size
  for at, pad in row.route() {
    (dot, side) = (2.0 * dots[at].outer_radius(), short_side(painted, pad))
    expect dot <= side / 2.0

    // Nor is it lost, if the pad is large enough to hold one.
    expect dot > 0.0 or side < 0.01 or row.route().any(other => short_side(painted, other) < 0.01)
  }
}

test "a line and its arrowhead are at most half as wide as either of their pads" (row: Row) {
  (painted, route) = (row.painted(), row.route())
  var rooms = List<F64>()
  for at in 1..route.size {
    if route[at - 1] == route[at] { continue }
    rooms.push(min(short_side(painted, route[at - 1]), short_side(painted, route[at])) / 2.0)
  }

  parts = painted.filter(element => element.tag == "path")
  expect parts.size == 3 * rooms.size
  for at, room in rooms {
    [edge, line, arrowhead] = parts[3 * at..3 * at + 3] else panic("a hop has three parts")
    expect line.number("stroke-width") <= edge.number("stroke-width") <= room
    expect arrowhead.is_arrowhead() and 4.4 * arrowhead.as_arrowhead().scale <= room
  }
}

test "the pointer passes through all that's over the copper but dots and ticks" (sample: Sample) {
  for panel in draw_job(sample.job()).panels() {
    for element in panel.over_laminate() {
      takes_pointer =
        element.is_copper() or element.has("class", "stop") or element.has("class", "tick")
      expect element.has("pointer-events", "none") == not takes_pointer
    }
  }
}

test "in a net tie, the covered net's tick shows on green" {
  painted = painted_on(draw(net_tie, route: "a b", log: "a b", clearance: "0.5"))
  [tick] = painted.filter(element => element.has("class", "tick")) else panic("there's one tick")
  Tick { x, y, .. } = tick.as_tick()
  copper = painted.filter(element => element.is_copper())
  expect shown_at(copper, x, y)?.text("fill") == Look.both.pad
}

// A tick's centre, and twelve points that are inside its edge by as much as the SVG's rounding.
fn points_of(tick: Tick) -> List<(F64, F64)> {
  Tick { x, y, radius } = tick
  [(x, y)] + List.filled_by(12, hour => {
    angle = (30.0 * F64(hour)).to_radians()
    (x + (radius - 0.003) * angle.cos(), y + (radius - 0.003) * angle.sin())
  })
}

// A generated log seldom covers just one of two nets that overlap, so this log is made to.
test "all of each tick is on copper that's shown as short-covered" (sample: Sample) {
  job = sample.job().measuring_only(each(model.Name.all))
  covered = job.nets().filter(net => job.is_short_covered(net))
  for panel in draw_job(job).panels() {
    copper = panel.over_laminate().filter(element => element.is_copper())
    for tick in panel.ticks() {
      for (x, y) in points_of(tick) {
        top = shown_at(copper, x, y) else panic("a tick is on copper")
        expect covered.any(net => top.text("title").starts_with("{net.name}:"))
      }
    }
  }
}

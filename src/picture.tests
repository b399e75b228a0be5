import ./drawing { Element, Tick, read_drawing, shown_at }
import ./fixtures { Assessed, assess_files, assess_job, net_tie, small_pads, small_pads_route }
import ./model { Blob, Job, Sample }

fn svg_of(run: Assessed) -> Text {
  picture(run.board, run.default_clearance, run.nets, run.route)
}

fn draw(board: Str, route: Str = "", log: Str = "", clearance: Str = "0.2") -> Text {
  svg_of(assess_files(board, route, log, clearance))
}

fn draw_job(job: Job) -> Text { svg_of(assess_job(job)) }

// Each layer's part of the SVG, top first. A board that's one plane has a single part.
fn panels(svg: Str) -> List<Text> {
  parts = svg.split_text(`<g class="layer"`).map(part => "{part}")
  if parts.size == 1 { parts } else { copy parts[1..] }
}

// Returns the lines of the SVG that start with the prefix.
fn elements(svg: Str, prefix: Str) -> List<Text> {
  svg.lines().filter(line => line.starts_with(prefix)).map(line => "{line}")
}

// The copper is 10.6 by 4 mm, so a millimetre is 100 pixels, and (0, 0) is at (70, 560).
const corners = """
  pad a A rect 1 0.5 2 1
  pad b B oval 10.1 3 1 2
  trace A 0.2 1 0.5 5 3
  """

test "copper is drawn to scale, with y pointing up" {
  svg = draw(corners)
  expect svg.contains(`<rect x="70" y="460" width="200" height="100" rx="0"`)
  expect svg.contains(`<rect x="1030" y="160" width="100" height="200" rx="50"`)
  expect svg.contains(`<line x1="170" y1="510" x2="570" y2="260" stroke-width="20"`)
}

table Look | pad: Str  | trace: Str | title: Str {
  both     | "#009e73" | "#0f7b5c"  | "Covered for shorts and opens"
  shorts   | "#56b4e9" | "#438bb5"  | "Shorts only"
  opens    | "#f0e442" | "#b9b03a"  | "Opens only"
  neither  | "#d55e00" | "#a44b1c"  | "Neither"
}

fn look_of(job: Job, net: model.Name) -> Look {
  match (job.is_short_covered(net), job.is_open_covered(net)) {
    (true, true) => :both
    (true, false) => :shorts
    (false, true) => :opens
    (false, false) => :neither
  }
}

test "each net has the colour of its coverage in the model" (sample: Sample) {
  job = sample.job()
  for layer, drawn in panels(draw_job(job)) {
    expect elements(drawn, `<g class="net"`) == job.nets_on(layer).map(net => {
      look = look_of(job, net)
      "<g class=\"net\" fill=\"{look.pad}\" stroke=\"{look.trace}\"><title>{net.name}: {look.title}</title>"
    })
  }
}

test "the heading and the legend count the nets as the model does" (sample: Sample) {
  job = sample.job()
  (svg, nets) = (draw_job(job), job.nets())
  (shorts, opens) =
    (nets.count(net => job.is_short_covered(net)), nets.count(net => job.is_open_covered(net)))
  millimetres = (F64(job.clearance) / 10.0).to_fixed(1).without_trailing_zeros()
  own = [
    "",
    " (1 net has its own)",
    " (2 nets have their own)",
    " (3 nets have their own)",
    " (4 nets have their own)",
  ][job.own_clearances().size]
  expect svg.contains(
    ">{shorts} of {nets.size} short-covered at a clearance of {millimetres} mm{own}, and {opens} open-covered<"
  )
  for look in Look.all {
    label = ">{look.title} ({nets.count(net => look_of(job, net) == look)})<"
    expect svg.lines().any(line => line.contains(label) and line.contains("fill=\"{look.pad}\""))
  }
}

test "the heading counts each net's own clearance, even one that changes nothing" {
  (own, note) = each(
    ("", ""),
    ("clearance A 0.2", " (1 net has its own)"),
    ("clearance A 0\nclearance B 1", " (2 nets have their own)"),
  )
  expect draw("{corners}\n{own}") == draw(corners)
    .replace("of 0.2 mm, and 2 open-covered<", "of 0.2 mm{note}, and 2 open-covered<")
  expect draw("{corners}\n{own}")
    .contains(">2 of 2 short-covered at a clearance of 0.2 mm{note}, and")
}

test "a net's name can't add markup" {
  svg = draw("pad a <script>& round 0 0 1")
  expect svg.contains("&lt;script&gt;&amp;") and not svg.contains("<script")
}

test "an empty, tiny or huge board has a finite picture" {
  svg = draw(each("", "pad a A round 0 0 0.000001", "trace A 0.000001 -1e6 0 1e6 0"))
  expect not svg.contains("NaN") and not svg.contains("inf")
}

test "the route is drawn over the copper, from pad to pad in order" {
  svg = draw(corners, route: "b a a b")
  expect hop_paths(svg) == ["M1080 260L170 510", "M170 510L1080 260"]
  expect elements(svg, `<circle class="stop"`).size == 4
  expect not (svg.cut_text(`<g class="route"`).1 else panic("there's a route")).contains(
    `class="net"`
  )
}

test "a route of one pad has no hops, and an empty one has no stops" {
  svg = draw(corners, route: "a")
  expect svg.contains(`class="stop" cx="170" cy="510"`)
  expect not svg.contains(`class="hop"`) and not svg.contains("NaN")
  expect not draw(corners).contains(`class="stop"`)
}

test "the marked nets are those that the model finds short-covered" (sample: Sample) {
  job = sample.job()
  svg = draw_job(job)
  var ticks = 0
  for layer, drawn in panels(svg) {
    covered = job.nets().filter(net => not job.ticked_on(net, layer).is_empty())
    expect elements(drawn, `<g class="short-covered"`)
      == covered.map(net => "<g class=\"short-covered\"><title>{net.name} is short-covered</title>")
    ticks += covered.sum(net => job.ticked_on(net, layer).size)
  }

  for net in job.nets() {
    expect svg.contains(">{net.name} is short-covered<") == job.is_short_covered(net)
  }

  // There's one more in the legend.
  expect svg.count(`class="tick"`) == ticks + 1
}

test "a tick is inside its pad" {
  expect draw(corners).contains(`class="tick" transform="translate(261 469) scale(9)"`)
}

test "a short-covered net with no pads is marked on its trace" {
  expect draw("trace A 0.2 0 0 10.4 0").contains(`class="tick" transform="translate(80 170)`)
}

test "a via is a ring, which is drawn over its net's pad" {
  svg = draw(corners + "\nvia A 1 0.5 0.6")
  expect members(svg, `<g class="net"`)[0][1..] == [
    `<rect x="70" y="460" width="200" height="100" rx="0" stroke="none"/>`,
    `<circle class="via" cx="170" cy="510" r="21" stroke-width="18" fill="#0f1419"/>`,
  ]
}

test "each net is named once on the board" {
  svg = draw(corners + "\npad a2 A round 5 3 0.5")
  expect svg.count(">A</text>") == 1 and svg.count(">B</text>") == 1
}

// Where the model's lengths belong on the page. The copper is centred, and is 1060 pixels wide or
// 900 high.
data Page { scale: F64, centre: F64, top: F64 }

fn page_of(job: Job) -> Page {
  var left = 999, right = -999, bottom = 999, top = -999
  for blob in job.nets().flat_map(net => job.blobs_of(net)) {
    left = min(left, blob.x - blob.half_width - blob.radius)
    right = max(right, blob.x + blob.half_width + blob.radius)
    bottom = min(bottom, blob.y - blob.half_height - blob.radius)
    top = max(top, blob.y + blob.half_height + blob.radius)
  }

  Page {
    scale: min(1060.0 / F64(right - left), 900.0 / F64(top - bottom)),
    centre: F64(left + right) / 2.0,
    top: F64(top),
  }
}

fn Page.x(self, x: Int) -> F64 { 600.0 + @scale * (F64(x) - @centre) }
fn Page.y(self, y: Int) -> F64 { 160.0 + @scale * (@top - F64(y)) }
fn Page.length(self, length: Int) -> F64 { @scale * F64(length) }

// A pad's left, top, width, height and corner radius.
fn Page.outline(self, pad: Blob) -> List<F64> {
  (across, up) = (pad.half_width + pad.radius, pad.half_height + pad.radius)
  [@x(pad.x - across), @y(pad.y + up), @length(2 * across), @length(2 * up), @length(pad.radius)]
}

// A via's centre, and the radius and width of a ring that ends at its edge.
fn Page.ring(self, via: Blob) -> List<F64> {
  [@x(via.x), @y(via.y), 0.7 * @length(via.radius), 0.6 * @length(via.radius)]
}

const delimiters = ascii_set("\" ()")

// The numbers in an element's attributes.
fn numbers(element: Str) -> List<F64> {
  element.split_in(delimiters).filter_map(word => word.to_float())
}

// The SVG has three decimals.
fn starts_near(found: [F64], wanted: [F64]) -> Bool {
  found.size >= wanted.size and every at, number in wanted { (found[at] - number).abs() < 0.001 }
}

// Returns the elements inside each group that starts with the prefix.
fn members(svg: Str, prefix: Str) -> List<List<Text>> {
  var groups = List<List<Text>>(), is_inside = false
  for line in svg.lines() {
    if line == "</g>" { is_inside = false }
    if is_inside { groups[groups.size - 1].push("{line}") }
    if line.starts_with(prefix) {
      groups.push([])
      is_inside = true
    }
  }

  groups
}

test "a panel has all of its layer's copper and no other, where the model has it" (sample: Sample) {
  job = sample.job()
  (page, drawn) = (page_of(job), panels(draw_job(job)))
  expect drawn.size == job.layers().size
  for layer in job.layers() {
    groups = members(drawn[layer], `<g class="net"`)
    expect groups.size == job.nets_on(layer).size
    for index, net in job.nets_on(layer) {
      runs = job.runs_on(net, layer).map(
        ((from, to)) => copy [
          page.x(from.x),
          page.y(from.y),
          page.x(to.x),
          page.y(to.y),
          page.length(2 * from.radius),
        ][..]
      )
      pads = job.pads_on(net, layer).map(pad => page.outline(pad))
      wanted = runs + pads + job.vias_on(net, layer).map(via => page.ring(via))
      expect groups[index].size == wanted.size
      for at, element in groups[index] { expect starts_near(numbers(element), wanted[at]) }
    }
  }
}

test "a panel labels just the nets that have pads on its layer" (sample: Sample) {
  job = sample.job()
  for layer, drawn in panels(draw_job(job)) {
    for net in job.nets() {
      expect drawn.count(">{net.name}</text>") == min(job.pads_on(net, layer).size, 1)
    }
  }
}

// How far the point is inside the blob's edge, in pixels. It's negative for a point that's outside.
fn Page.depth(self, blob: Blob, x: F64, y: F64) -> F64 {
  across = (x - @x(blob.x)).abs() - @length(blob.half_width)
  up = (y - @y(blob.y)).abs() - @length(blob.half_height)
  @length(blob.radius) - max(across, 0.0).hypot(max(up, 0.0)) - min(max(across, up), 0.0)
}

test "each tick lies wholly on the pad, trace or via that it marks" (sample: Sample) {
  job = sample.job()
  page = page_of(job)
  for layer, drawn in panels(draw_job(job)) {
    groups = members(drawn, `<g class="short-covered"`)
    ticked = job.nets().map(net => job.ticked_on(net, layer)).filter(blobs => not blobs.is_empty())
    for index, marked in ticked {
      expect groups[index].size == marked.size
      for at, blob in marked {
        [x, y, radius, ..] = numbers(groups[index][at]) else panic("a tick has a place and a size")
        expect radius > 1.0
        expect radius < page.depth(blob, x, y) + 0.002
      }
    }
  }
}

// The x, y and radius of the first short-covered net's first tick.
fn first_tick(svg: Str) -> List<F64> { numbers(members(svg, `<g class="short-covered"`)[0][0]) }

// A millimetre is 100 pixels, and the hole's centre is at (370, 460). Only GND is short-covered.
test "a round pad's tick isn't on a pad that's tucked in beside it" {
  tick = first_tick(draw("""
    pad hole GND round 0 0 6
    pad a A rect 2.7 2.7 0.6 0.6
    trace B 0.2 3.2 2.7 7.5 2.7
    """))
  expect (tick[0] - 370.0).hypot(tick[1] - 460.0) + tick[2] < 300.002
}

// A is 5 pixels wide, and B is 1 pixel away from it.
test "a trace's tick doesn't reach the next trace" {
  tick = first_tick(
    draw(
      """
        trace A 0.05 0 0 10.55 0
        trace B 0.05 0 0.06 10.55 0.06
        trace C 0.05 0 0.11 10.55 0.11
        """,
      clearance: "0",
    )
  )
  expect tick[2] <= 2.5
}

test "each stop of the route is on its pad, and names it" (sample: Sample) {
  job = sample.job()
  (page, svg) = (page_of(job), draw_job(job))
  expect svg.count(`class="stop"`) == job.route().size
  for layer, drawn in panels(svg) {
    stops = elements(drawn, `<circle class="stop"`)
    expect stops.size == job.stops_on(layer).size
    for at, (number, pad) in job.stops_on(layer) {
      expect starts_near(numbers(stops[at]), [page.x(job.pad(pad).x), page.y(job.pad(pad).y)])
      expect stops[at].contains("<title>Stop {number}: p{pad}</title>")
    }
  }
}

test "a hop's arrow points to the next stop" {
  board = "pad a A round 0 0 1\npad b B round 5 0 1\npad c C round 5 5 1"
  arrows = elements(draw(board, route: "a b c a"), `<path d="M3 0`)
  expect arrows.map(arrow => numbers(arrow.cut_text("rotate").1 else "")[0]) == [0.0, -90.0, 135.0]
}

// The copper is 10.6 by 1 mm, so a millimetre is 100 pixels, and a panel is 180 high.
const two_sides = """
  layers front <mid> back
  pad a A round 0.5 0 1 on front
  pad b B round 3 0 1 on back to <mid>
  pad c C round 6 0 1
  pad d D round 10.1 0 1 on back
  """

test "the titled panels stand under one heading, top first, and fit the page" {
  svg = draw(two_sides)
  expect svg.count("Net coverage") == 1 and svg.count("Probe route") == 1
  expect svg.contains(`viewBox="0 0 1200 810"`)
  expect panels(svg).size == 3
  for layer, name in ["front", "&lt;mid&gt;", "back"] {
    expect panels(svg)[layer].lines()[..3] == [
      " transform=\"translate(0 {40 + 220 * layer})\">",
      "<text x=\"30\" y=\"110\" font-size=\"18\" font-weight=\"bold\">{name}</text>",
      `<rect x="30" y="120" width="1140" height="180" rx="12" fill="#1b252d"/>`,
    ]
  }
}

test "a layer has a panel even if it's empty, or the only one" {
  expect draw("layers only").contains(">only</text>")
  expect panels(draw("layers top bottom")).size == 2
}

fn hop_paths(svg: Str) -> List<Text> {
  elements(svg, `<path class="hop"`).map(hop => "{hop.split('"').get(3) else ""}")
}

test "each panel joins its own stops, and no line runs between panels" {
  expect panels(draw(two_sides, route: "a b c d a")).map(drawn => hop_paths(drawn))
    == [["M120 210L670 210", "M670 210L120 210"], [], ["M370 210L1080 210"]]
}

test "a stop looks just as it would if the board were one plane" (sample: Sample) {
  job = sample.job()
  flat = Job { ..job, layer_count: 0 }
  expect elements(draw_job(job), `<circle class="stop"`).sorted()
    == elements(draw_job(flat), `<circle class="stop"`).sorted()
}

test "a net with no pads has one tick, in the highest panel of its first trace or via" {
  (via, trace) = ("via A 0 0 1 on L3 to L1", "trace A 1 0 0 5 0 on L2")
  (first, second, ticks) = each((via, trace, [0, 1, 0, 0]), (trace, via, [0, 0, 1, 0]))
  svg = draw("layers L0 L1 L2 L3\n{first}\n{second}\ntrace A 1 0 0 5 0 on L0")
  expect panels(svg).map(drawn => drawn.count(`class="tick"`)) == ticks
}

// What's painted over the laminate of a board without layers.
fn painted_on(svg: Str) -> List<Element> {
  [panel] = read_drawing(svg).panels() else panic("there's one panel")
  panel.over_laminate()
}

// The net's first piece of copper.
fn copper_of(painted: [Element], net: Str) -> read Element {
  painted.first_where(element => element.is_copper() and element.text("title").cut(':').0 == net)
    else panic("the net is drawn")
}

test "at least half of a small pad shows its colour under the route" {
  painted = painted_on(draw(small_pads, route: small_pads_route, clearance: "0.5"))
  yellow = copper_of(painted, each("SDA", "SCL"))
    .grid()
    .count(((x, y)) => shown_at(painted, x, y) is some(top) and top.has("fill", Look.opens.pad))
  expect yellow >= 50
}

// From a nanometre to nearly a metre, so that a pad may be far smaller than a pixel or its fellows.
type Digits = Int where 1 <= it <= 99
type Power = Int where -6 <= it <= 1
data Extent { digits: Digits, power: Power }

fn Extent.written(self) -> Text { "{@digits}e{@power}" }

type Outline = rect | oval
data Probed { outline: Outline, width: Extent, height: Extent }

// A row of pads, each on its own net, and a route among them.
data Row { first: Probed, more: List<Probed>, pitch: Extent, stops: List<u8> }

fn Row.route(self) -> List<Int> { @stops.map(stop => Int(stop) % (@more.size + 1)) }

fn Row.painted(self) -> List<Element> {
  var board = ""
  for at, pad in [@first] + @more {
    board += "pad p{at} N{at} {pad.outline.name} {at * @pitch.digits}e{@pitch.power} 0"
    board += " {pad.width.written()} {pad.height.written()}\n"
  }

  painted_on(draw(board, route: @route().map(pad => "p{pad}").join(" ")))
}

fn short_side(painted: [Element], pad: Int) -> F64 {
  copper = copper_of(painted, "N{pad}")
  min(copper.number("width"), copper.number("height"))
}

test "a dot with its rim is at most half as wide as its pad" (row: Row) {
  painted = row.painted()
  dots = painted.filter(element => element.has("class", "stop"))
  expect dots.size == row.route().size
  for at, pad in row.route() {
    (dot, side) = (2.0 * dots[at].outer_radius(), short_side(painted, pad))
    expect dot <= side / 2.0

    // Nor is it lost, if the pad is large enough to hold one.
    expect dot > 0.0 or side < 0.01 or row.route().any(other => short_side(painted, other) < 0.01)
  }
}

test "a line and its arrowhead are at most half as wide as either of their pads" (row: Row) {
  (painted, route) = (row.painted(), row.route())
  var rooms = List<F64>()
  for at in 1..route.size {
    if route[at - 1] == route[at] { continue }
    rooms.push(min(short_side(painted, route[at - 1]), short_side(painted, route[at])) / 2.0)
  }

  parts = painted.filter(element => element.tag == "path")
  expect parts.size == 3 * rooms.size
  for at, room in rooms {
    [edge, line, arrowhead] = parts[3 * at..3 * at + 3] else panic("a hop has three parts")
    expect line.number("stroke-width") <= edge.number("stroke-width") <= room
    expect arrowhead.is_arrowhead() and 4.4 * arrowhead.as_arrowhead().scale <= room
  }
}

test "the pointer passes through all that's over the copper but dots and ticks" (sample: Sample) {
  for panel in read_drawing(draw_job(sample.job())).panels() {
    for element in panel.over_laminate() {
      takes_pointer =
        element.is_copper() or element.has("class", "stop") or element.has("class", "tick")
      expect element.has("pointer-events", "none") == not takes_pointer
    }
  }
}

test "in a net tie, the covered net's tick shows on green" {
  painted = painted_on(draw(net_tie, route: "a b", log: "a b", clearance: "0.5"))
  [tick] = painted.filter(element => element.has("class", "tick")) else panic("there's one tick")
  Tick { x, y, .. } = tick.as_tick()
  copper = painted.filter(element => element.is_copper())
  expect shown_at(copper, x, y)?.text("fill") == Look.both.pad
}

// A tick's centre, and twelve points that are inside its edge by as much as the SVG's rounding.
fn points_of(tick: Tick) -> List<(F64, F64)> {
  Tick { x, y, radius } = tick
  [(x, y)] + List.filled_by(12, hour => {
    angle = (30.0 * F64(hour)).to_radians()
    (x + (radius - 0.003) * angle.cos(), y + (radius - 0.003) * angle.sin())
  })
}

// A generated log seldom covers just one of two nets that overlap, so this log is made to.
test "all of each tick is on copper that's shown as short-covered" (sample: Sample) {
  job = sample.job().measuring_only(each(model.Name.all))
  covered = job.nets().filter(net => job.is_short_covered(net))
  for panel in read_drawing(draw_job(job)).panels() {
    copper = panel.over_laminate().filter(element => element.is_copper())
    for tick in panel.ticks() {
      for (x, y) in points_of(tick) {
        top = shown_at(copper, x, y) else panic("a tick is on copper")
        expect covered.any(net => top.text("title").starts_with("{net.name}:"))
      }
    }
  }
}

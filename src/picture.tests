import ./board_file { read_board }
import ./coverage { assess }
import ./lines { read_length }
import ./model { Job, Sample }
import ./probing { read_log, read_route }

fn draw(board_text: Str, log: Str = "", route: Str = "", millimetres: Str = "0.2") -> Text {
  board = read_board(board_text)
  clearance = read_length(millimetres)
  picture(
    board,
    clearance,
    assess(board, clearance, read_log(log, board)),
    read_route(route, board),
  )
}

fn draw_job(job: Job) -> Text {
  draw(job.board_text(), job.log_text(), millimetres: job.clearance_text())
}

// Returns the lines of the SVG that start with the prefix.
fn elements(svg: Str, prefix: Str) -> List<Text> {
  svg.lines().filter(line => line.starts_with(prefix)).map(line => "{line}")
}

// The copper is 10.6 by 4 mm, so a millimetre is 100 pixels, and (0, 0) is at (70, 560).
const corners = """
  pad a A rect 1 0.5 2 1
  pad b B oval 10.1 3 1 2
  trace A 0.2 1 0.5 5 3
  """

test "copper is drawn to scale, with y pointing up" {
  svg = draw(corners)
  expect svg.contains(`<rect x="70" y="460" width="200" height="100" rx="0"`)
  expect svg.contains(`<rect x="1030" y="160" width="100" height="200" rx="50"`)
  expect svg.contains(`<line x1="170" y1="510" x2="570" y2="260" stroke-width="20"`)
}

test "each net has the colour of its coverage in the model" (sample: Sample) {
  job = sample.job()
  groups = elements(draw_job(job), `<g class="net"`)
  expect groups.size == job.nets().size
  for index, net in job.nets() {
    colour = match (job.is_short_covered(net), job.is_open_covered(net)) {
      (true, true) => "#009e73"
      (true, false) => "#56b4e9"
      (false, true) => "#f0e442"
      (false, false) => "#d55e00"
    }

    expect groups[index].contains("fill=\"{colour}\"")
      and groups[index].contains("<title>{net.name}:")
  }
}

test "a net's name can't add markup" {
  svg = draw("pad a <script>&\u{1} round 0 0 1")
  expect svg.contains("&lt;script&gt;&amp;") and not svg.contains("<script") and not svg.has(1)
}

test "an empty, tiny or huge board has a finite picture" {
  svg = draw(each("", "pad a A round 0 0 0.000001", "trace A 0.000001 -1e6 0 1e6 0"))
  expect not svg.contains("NaN") and not svg.contains("inf")
}

test "the route is drawn over the copper, from pad to pad in order" {
  svg = draw(corners, route: "b a a b")
  expect elements(svg, `<path class="hop"`).map(hop => "{hop.split('"').get(3) else ""}")
    == ["M1080 260L170 510", "M170 510L1080 260"]
  expect elements(svg, `<circle class="stop"`).size == 4
  expect not (svg.cut_text(`<g class="route"`).1 else panic("there's a route")).contains(
    `class="net"`
  )
}

test "a route of one pad has no hops, and an empty one has no stops" {
  svg = draw(corners, route: "a")
  expect svg.contains(`class="stop" cx="170" cy="510"`)
  expect not svg.contains(`class="hop"`) and not svg.contains("NaN")
  expect not draw(corners).contains(`class="stop"`)
}

test "the marked nets are those that the model finds short-covered" (sample: Sample) {
  job = sample.job()
  svg = draw_job(job)
  covered = job.nets().filter(net => job.is_short_covered(net))
  expect elements(svg, `<g class="short-covered"`)
    == covered.map(net => "<g class=\"short-covered\"><title>{net.name} is short-covered</title>")

  // There's a tick on each of their pads or else on a trace, and one in the legend.
  expect svg.count(`class="tick"`) == covered.sum(net => max(job.pads_of(net).size, 1)) + 1
}

test "a tick is inside its pad" {
  expect draw(corners).contains(`class="tick" transform="translate(261 469) scale(9)"`)
}

test "a short-covered net with no pads is marked on its trace" {
  expect draw("trace A 0.2 0 0 10.4 0").contains(`class="tick" transform="translate(80 170)`)
}

test "each net is named once on the board" {
  svg = draw(corners + "\npad a2 A round 5 3 0.5")
  expect svg.count(">A</text>") == 1 and svg.count(">B</text>") == 1
}

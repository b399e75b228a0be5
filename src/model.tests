// Small generated jobs, and a plain model of the spec that calls none of the program's code.
// Lengths are in tenths of a millimetre, so a gap is often exactly the clearance.
import random

pub type Name = a | b | c | d
type Place = Int where -6 <= it <= 24
type Half = Int where 1 <= it <= 5
type Gap = Int where 0 <= it <= 6
type Direction = Int where -1 <= it <= 1

// A trace runs along an axis or a diagonal.
data Leg { right: Direction, up: Direction, steps: Gap }
type MoreLegs = List<Leg> where it.size <= 2

type Form =
  | round(radius: Half)
  | rect(half_width: Half, half_height: Half)
  | oval(half_width: Half, half_height: Half)
  | trace(radius: Half, first: Leg, more: MoreLegs)
  | via(radius: Half)

// A board with no layers is one plane. The names aren't in alphabetical order.
type LayerCount = Int where 0 <= it <= 4
pub const layer_names: List<Text> = ["top", "on", "to", "bottom"]

// A depth is taken modulo the number of layers.
type Depth = Int where 0 <= it <= 11
type Ending = through | on(Depth) | between(Depth, Depth)

// One line of copper in the board's file.
data Item { net: Name, x: Place, y: Place, form: Form, ending: Ending }

// A net's own clearance may be much wider than the job's. Its line's place is taken modulo the
// number of places in the file.
type OwnGap = Int where 0 <= it <= 20
data Own { net: Name, clearance: OwnGap, place: u8 }

pub data Job {
  items: List<Item>,
  probes: List<(u8, u8)>,
  stops: List<u8>,
  clearance: Gap,
  owns: List<Own>,
  layer_count: LayerCount,
}

// Generated values lean toward 0 and the ends of ranges, so some jobs are spread evenly instead.
pub type Sample = generated(Job) | spread(seed: u64)

pub fn Sample.job(self) -> Job {
  match self {
    :generated(job) => job
    :spread(seed) => spread_job(seed)
  }
}

pub fn spread_job(seed: u64) -> Job {
  var rng = random.new(seed)
  var job = Job {
    items: [],
    probes: [],
    stops: [],
    clearance: rng.below(7),
    owns: [],
    layer_count: rng.below(5),
  }

  for _ in 0..2 + rng.below(9) {
    (x, y) = (rng.below(31) - 6, rng.below(31) - 6)
    job.items.push(Item {
      net: Name.all[rng.below(4)],
      x,
      y,
      form: random_form(edit rng),
      ending: random_ending(edit rng),
    })
  }

  for _ in 0..rng.below(12) { job.probes.push((u8(rng.below(256)), u8(rng.below(256)))) }
  for _ in 0..rng.below(6) { job.stops.push(u8(rng.below(256))) }
  for _ in 0..rng.below(6) {
    clearance = if rng.below(2) == 0 { rng.below(4) } else { rng.below(21) }
    job.owns.push(Own { net: Name.all[rng.below(4)], clearance, place: u8(rng.below(256)) })
  }

  job
}

fn random_form(edit rng: random.Rng) -> Form {
  (first, second) = (1 + rng.below(5), 1 + rng.below(5))
  match rng.below(5) {
    0 => :round(first)
    1 => :rect(first, second)
    2 => :oval(first, second)
    3 => :via(first)
    else => {
      leg = random_leg(edit rng)
      :trace(first, leg, List.filled_by(rng.below(3), _ => random_leg(edit rng)))
    }
  }
}

fn random_leg(edit rng: random.Rng) -> Leg {
  Leg { right: rng.below(3) - 1, up: rng.below(3) - 1, steps: rng.below(7) }
}

fn random_ending(edit rng: random.Rng) -> Ending {
  match rng.below(3) {
    0 => :through
    1 => :on(rng.below(12))
    else => :between(rng.below(12), rng.below(12))
  }
}

fn Item.is_pad(self) -> Bool { @form is :round(_) | :rect(_, _) | :oval(_, _) }

// The layers that the item's line names. A trace names one, and a pad reaches the top or the
// bottom.
fn Job.named_layers(self, item: Item) -> List<Int> {
  if @layer_count == 0 { return [] }
  var named: List<Int> = match item.ending {
    :through => []
    :on(depth) => [depth % @layer_count]
    :between(first, second) => [first % @layer_count, second % @layer_count]
  }

  if item.form is :trace(_, _, _) { return [named.first() else 0] }
  if item.is_pad() and named.size > 0 and not named.has(0) { named[0] = @layer_count - 1 }
  named
}

pub fn Job.layers(self) -> List<Int> { List.filled_by(max(@layer_count, 1), layer => Int(layer)) }

fn Job.is_on(self, item: Item, layer: Int) -> Bool {
  named = @named_layers(item)
  named.is_empty() or (named.any(end => end <= layer) and named.any(end => end >= layer))
}

fn Job.items_on(self, net: Name, layer: Int) -> List<Item> {
  @items.filter(item => item.net == net and @is_on(item, layer))
}

fn mm(tenths: Int) -> Text { "{tenths}e-1" }

fn Item.line(self, index: Int) -> Text {
  (pad, centre) = ("pad p{index} {@net.name}", "{mm(@x)} {mm(@y)}")
  match @form {
    :round(radius) => "{pad} round {centre} {mm(2 * radius)}"
    :rect(width, height) => "{pad} rect {centre} {mm(2 * width)} {mm(2 * height)}"
    :oval(width, height) => "{pad} oval {centre} {mm(2 * width)} {mm(2 * height)}"
    :via(radius) => "via {@net.name} {centre} {mm(2 * radius)}"
    :trace(radius, first, more) => {
      var line = "trace {@net.name} {mm(2 * radius)} {centre}", x: Int = @x, y: Int = @y
      for leg in [first] + more {
        x += leg.right * leg.steps
        y += leg.up * leg.steps
        line += " {mm(x)} {mm(y)}"
      }

      line
    }
  }
}

pub fn Job.board_text(self) -> Text {
  var rows = List<Text>()
  if @layer_count > 0 {
    rows.push("layers {layer_names[..@layer_count].join(" ")}\n")
  }

  for index, item in @items {
    named = @named_layers(item).map(layer => layer_names[layer])
    ending = if named.is_empty() { "" } else { " on {named.join(" to ")}" }
    rows.push("{item.line(index)}{ending}\n")
  }

  for own in @own_clearances() {
    rows.insert(Int(own.place) % (rows.size + 1), "clearance {own.net.name} {mm(own.clearance)}\n")
  }

  rows.join("")
}

// Only a net with copper has a `clearance` line, and it has at most one.
pub fn Job.own_clearances(self) -> List<Own> {
  @nets().filter_map(net => @owns.first_where(own => own.net == net))
}

fn Job.clearance_of(self, net: Name) -> Int {
  own = @owns.first_where(own => own.net == net) else return @clearance
  own.clearance
}

pub fn Job.clearance_text(self) -> Text { mm(@clearance) }

// A pad is known by its position among the items.
fn Job.pads(self) -> List<Int> {
  List.filled_by(@items.size, index => Int(index)).filter(index => @items[index].is_pad())
}

pub fn Job.pads_of(self, net: Name) -> List<Int> { @pads().filter(pad => @items[pad].net == net) }

fn Job.log(self) -> List<(Int, Int)> {
  pads = @pads()
  if pads.is_empty() { return [] }
  @probes
    .map(((first, second)) => (pads[Int(first) % pads.size], pads[Int(second) % pads.size]))
    .filter(((first, second)) => first != second)
}

// The same job, with a log that measures just this net, against every pad.
pub fn Job.measuring_only(self, net: Name) -> Job {
  pads = @pads()
  own = pads.find_where(pad => @items[pad].net == net) else return Job { ..self, probes: [] }
  Job { ..self, probes: List.filled_by(pads.size, other => (u8(own), u8(other))) }
}

pub fn Job.log_text(self) -> Text {
  @log().map(((first, second)) => "p{first} p{second}\n").join("")
}

pub fn Job.route(self) -> List<Int> {
  pads = @pads()
  if pads.is_empty() { return [] }
  @stops.map(stop => pads[Int(stop) % pads.size])
}

pub fn Job.route_text(self) -> Text { @route().map(pad => "p{pad}").join(" ") }

pub fn Job.pads_off_route(self) -> List<Int> {
  route = @route()
  @pads().filter(
    pad => not route.has(pad) and @log().any(((first, second)) => pad == first or pad == second)
  )
}

pub fn Job.nets(self) -> List<Name> { Name.all.filter(net => @items.any(item => item.net == net)) }

// All that's within the radius of an upright box, in twentieths of a millimetre.
pub data Blob { x: Int, y: Int, half_width: Int = 0, half_height: Int = 0, radius: Int = 0 }

// A trace is a row of discs. That's exact, since a diagonal comes closest to other copper at a
// whole number of twentieths.
fn Item.blobs(self) -> List<Blob> {
  var x = 2 * @x, y = 2 * @y
  match @form {
    :round(radius) | :via(radius) => [Blob { x, y, radius: 2 * radius }]
    :rect(width, height) => [Blob { x, y, half_width: 2 * width, half_height: 2 * height }]
    :oval(width, height) => {
      radius = 2 * min(width, height)
      [Blob { x, y, half_width: 2 * width - radius, half_height: 2 * height - radius, radius }]
    }
    :trace(radius, first, more) => {
      var discs: List<Blob> = [Blob { x, y, radius: 2 * radius }]
      for leg in [first] + more {
        for _ in 0..2 * leg.steps {
          x += leg.right
          y += leg.up
          discs.push(Blob { x, y, radius: 2 * radius })
        }
      }

      discs
    }
  }
}

// A pad is a single blob.
pub fn Job.pad(self, pad: Int) -> Blob { @items[pad].blobs()[0] }

// The discs at the two ends of each straight run of the net's traces on the layer.
pub fn Job.runs_on(self, net: Name, layer: Int) -> List<(Blob, Blob)> {
  var runs = List<(Blob, Blob)>()
  for item in @items_on(net, layer) {
    :trace(_, first, more) = item.form else continue
    var discs = item.blobs(), at = 0
    for leg in [first] + more {
      runs.push((discs[at], discs[at + 2 * leg.steps]))
      at += 2 * leg.steps
    }
  }

  runs
}

pub fn Job.vias_on(self, net: Name, layer: Int) -> List<Blob> {
  @items_on(net, layer).filter(item => item.form is :via(_)).flat_map(item => item.blobs())
}

pub fn Job.pads_on(self, net: Name, layer: Int) -> List<Blob> {
  @items_on(net, layer).filter(item => item.is_pad()).flat_map(item => item.blobs())
}

// The nets in the layer's panel, with the short-covered ones last, which is on top.
pub fn Job.nets_on(self, layer: Int) -> List<Name> {
  Name.all
    .filter(net => not @items_on(net, layer).is_empty())
    .sorted_by(net => @is_short_covered(net))
}

// The copper that has one of the net's ticks in the layer's panel.
pub fn Job.ticked_on(self, net: Name, layer: Int) -> List<Blob> {
  if not @is_short_covered(net) { return [] }
  if not @pads_of(net).is_empty() { return @pads_on(net, layer) }
  first = @items.first_where(item => item.net == net) else return []
  if @layers().first_where(other => @is_on(first, other)) == layer {
    [first.blobs()[0]]
  } else {
    []
  }
}

// The stops in the layer's panel, as their numbers and their pads.
pub fn Job.stops_on(self, layer: Int) -> List<(Int, Int)> {
  var stops = List<(Int, Int)>()
  for at, pad in @route() {
    side = if @is_on(@items[pad], 0) { 0 } else { @layer_count - 1 }
    if side == layer { stops.push((at + 1, pad)) }
  }

  stops
}

pub fn Job.blobs_of(self, net: Name) -> List<Blob> {
  @items.filter(item => item.net == net).flat_map(item => item.blobs())
}

fn Job.blobs_on(self, net: Name, layer: Int) -> List<Blob> {
  @items_on(net, layer).flat_map(item => item.blobs())
}

pub fn Job.neighbours_of(self, net: Name) -> List<Name> {
  found = @layers().flat_map(layer => @neighbours_on(net, layer))
  Name.all.filter(other => found.has(other))
}

// The relation is symmetric, so either net's clearance can make the two neighbours.
pub fn Job.neighbours_on(self, net: Name, layer: Int) -> List<Name> {
  Name.all.filter(other => @reached_on(net, layer).has(other) or @reached_on(other, layer).has(net))
}

// The nets whose copper comes within this net's clearance on the layer.
fn Job.reached_on(self, net: Name, layer: Int) -> List<Name> {
  own = @blobs_on(net, layer)
  Name.all.filter(
    other => other != net and @blobs_on(other, layer).any(b => own.any(a => {
      gap_x = max((a.x - b.x).abs() - a.half_width - b.half_width, 0)
      gap_y = max((a.y - b.y).abs() - a.half_height - b.half_height, 0)
      reach = a.radius + b.radius + 2 * @clearance_of(net)
      gap_x * gap_x + gap_y * gap_y <= reach * reach
    }))
  )
}

// What a short line says of the layers.
pub fn Job.shared_layers_text(self, net: Name, other: Name) -> Text {
  if @layer_count == 0 { return "" }
  shared = @layers().filter(layer => @neighbours_on(net, layer).has(other))
  " on" + shared.map(layer => " {layer_names[layer]}").join("")
}

pub fn Job.unmeasured_neighbours_of(self, net: Name) -> List<Name> {
  measured = @log().map(((first, second)) => (@items[first].net, @items[second].net))
  @neighbours_of(net)
    .filter(other => not measured.has((net, other)) and not measured.has((other, net)))
}

pub fn Job.is_short_covered(self, net: Name) -> Bool { @unmeasured_neighbours_of(net).is_empty() }

pub fn Job.is_open_covered(self, net: Name) -> Bool {
  pads = @pads_of(net)
  log = @log().filter(((first, second)) => pads.has(first) and pads.has(second))
  var reached = Set.of(pads.first_items(1))
  for _ in pads {
    for (first, second) in log {
      if reached.has(first) or reached.has(second) { reached.extend([first, second]) }
    }
  }

  reached.size == pads.size
}

test "the spread jobs have each kind of coverage, and nets without pads" {
  var kinds = Set<(Bool, Bool, Bool)>()
  for seed in 0..40 {
    job = spread_job(u64(seed))
    for net in job.nets() {
      kinds.add((job.is_short_covered(net), job.is_open_covered(net), job.pads_of(net).is_empty()))
    }
  }

  // A net without pads is always open-covered.
  expect kinds.size == 6
}

import ./geometry { is_within }
import ./lines { BadLine }

fn refusal(text: Str) -> Text {
  _ = read_board(text) catch BadLine(bad) { return "{bad.number}: {bad.message}" }
  "accepted"
}

test "pads and traces are linked to their nets" {
  board = read_board("""
    \u{feff}# a comment
    pad U1.1 RESET# round 0 0 1  # another\r

    pad U1.2\tGND rect 3 0 1 2
    trace RESET# 0.2 0 0 0 5 5 5
    """)
  expect board.copper().map(piece => board.nets.at(piece.net).name)
    == ["RESET#", "GND", "RESET#", "RESET#"]
}

// Each pair of lines is given with the gap between its two pieces.
test "each shape has the size that its line gives" {
  (first, second, gap) = each(
    ("pad a A round 0 0 2", "pad b B round 3 4 1", "3.5"),
    ("pad a A rect 0 0 2 4", "pad b B round 4 6 1", "4.5"),
    ("pad a A rect 0 0 2 4", "pad b B rect -4 -6 2 2", "3.605552"),
    ("pad a A oval 0 0 6 2", "pad b B round -5 4 1", "3.5"),
    ("pad a A oval 0 0 2 6", "pad b B round 3 6 1", "3.5"),
    ("pad a A round 0 0 0.000001", "pad b B round 1 0 0.000001", "0.999999"),
    ("via A 0 0 2", "via B 3 4 1", "3.5"),
    ("trace A 0.5 0 0 10 0", "trace B 0.3 5 1 5 9", "0.6"),
    ("pad a A oval -1e6 1e6 1e6 1e6", "pad b B rect 1e6 1e6 1e6 1e6", "1000000"),
  )
  copper = read_board("{first}\n{second}").copper()
  expect is_within(copper[0].shape, copper[1].shape, read_length(gap))
  expect not is_within(copper[0].shape, copper[1].shape, read_length(gap) - 2)
}

test "a pad can't be on two nets, or be listed twice" {
  expect refusal("pad a A round 0 0 1\n\npad a {each("A", "B")} round 5 0 1")
    == "3: there is already a pad a"
}

test "a name may have any visible characters" {
  name = each("~\{CS}", "+3V3", "/io/D[0]", "10µA", "e\u{301}", "电源")
  expect refusal("pad {name} {name} round 0 0 1\ntrace {name} 1 0 0 1 1") == "accepted"
}

test "a hidden character is refused in every kind of name" {
  code = each("200B", "0600", "FFFB", "FDD0", "FFFF", "10FFFE", "FFFC", "2800", "16FE4", "1D159")
  c = Char.of(u32(code.parse_digits(16) else 0)) else panic("it's a character")
  line = each(
    "pad a{c} A round 0 0 1",
    "pad a {c}A round 0 0 1",
    "trace A{c}B 1 0 0 1 1",
    "via {c} 0 0 1",
    "layers top in{c}",
    "clearance A{c} 1",
  )
  expect refusal(line) == "1: a name can't have the hidden character U+{code}"
}

test "a bad line is refused with its reason" {
  expect refusal("arc a") == "1: expected layers, pad, trace, via or clearance, but found arc"
  expect refusal(each("via", "via a", "via A 0 0", "via A 0 0 1 1"))
    == "1: expected via NET X Y DIAMETER"
  expect refusal("via A 0 0 0") == "1: a size must be more than 0"
  expect refusal("via A\u{a0} 0 0 1") == "1: a name can't have the hidden character U+00A0"
  expect refusal("pad a round 0 0 1") == "1: expected pad NAME NET SHAPE X Y SIZE..."
  expect refusal("pad a A rect 0 0 1").starts_with("1: expected round X Y DIAMETER, oval")
  expect refusal("pad a A round 0 0 0") == "1: a size must be more than 0"
  expect refusal("pad a A round 0 0 -1") == "1: -1 mm is negative"
  expect refusal("pad a A round 1000001 0 1") == "1: 1000001 mm is more than a kilometre"
  expect refusal("pad a A round 0.0000001 0 1")
    == "1: expected millimetres with at most 6 decimals, but found 0.0000001"
  expect refusal("trace A 1 0 0") == "1: expected trace NET WIDTH X Y X Y..."
  expect refusal("trace A 1 0 0 1 1 2") == "1: the trace's last point has no Y"
}

test "a line with two faults is refused for the one that's checked first" {
  start = "layers top in1 bottom\npad \u{c5} \u{c5} round 0 0 1\nclearance \u{c5} 1"
  (hidden, respelled) = ("a\u{200b}", "A\u{30a}")
  has_hidden = "a name can't have the hidden character U+200B"
  respells_net = "the net {respelled} was spelled another way before"
  (line, reason) = each(
    ("layers", "the layers are already listed"),
    ("pad {hidden} B round 0 0", "expected pad NAME NET SHAPE X Y SIZE..."),
    ("pad {hidden} {respelled} round 0 0 1", has_hidden),
    ("pad b {respelled} round 0 on top", respells_net),
    ("pad b B round 0 0 0 on nowhere", "a size must be more than 0"),
    ("pad {respelled} B round 0 0 1 on in1", "a pad must reach the top or the bottom layer"),
    ("pad \u{c5} B round 0 0 1 on nowhere", "the board has no layer nowhere"),
    ("trace {hidden} 1 0 0 1", "expected trace NET WIDTH X Y X Y..."),
    ("trace {respelled} 1 0 0 on top", respells_net),
    ("trace B 0 0 0 on top", "expected trace NET WIDTH X Y X Y..."),
    ("trace B 0 0 0 1 1 2", "a size must be more than 0"),
    ("trace B 1 0 0 1 1 2", "the trace's last point has no Y"),
    ("via {hidden}", "expected via NET X Y DIAMETER"),
    ("via {hidden} 0", has_hidden),
    ("via B 0 0 on nowhere", "expected via NET X Y DIAMETER"),
    ("clearance {hidden}", "expected clearance NET MM"),
    ("clearance {hidden} -1", has_hidden),
    ("clearance \u{c5} -1", "the net \u{c5} already has a clearance"),
  )
  expect refusal("{start}\n{line}") == "4: {reason}"
}

test "a layers line is checked for its place, then for repeats, and then for hidden characters" {
  expect refusal("via A 0 0 1\nlayers") == "2: the layers must be listed before any copper"
  expect refusal("layers a\u{200b} b b") == "1: there is already a layer b"
  expect refusal("layers \u{c5} A\u{30a} \u{c5}")
    == "1: the layer A\u{30a} was spelled another way before"
}

test "damaged input is read or refused, without a panic" (position: u16, new_byte: u8?) {
  text = each(
    "pad a A oval 1e6 -1e6 1e6 2\npad b B rect 0 0 1 1\ntrace A 1 0 0 1 1 2 2",
    "layers a b c\npad a A round 0 0 1 on c to b\ntrace A 1 0 0 1 1 on a\nvia A 0 0 1 on b",
    "clearance A 1e6\nlayers a\nvia A 0 0 1\nvia B 0 0 1\nclearance B 0.5",
  )
  var input = copy text.bytes
  index = Int(position) % input.size
  if new_byte is some(byte) { input[index] = byte } else { input.truncate(index) }
  _ = refusal(input.utf8_lossy())
}

test "a trace follows each of its bends" {
  board = read_board("trace A 1 0 0  4 0  4 3  -2 3  -2 9  5 8  5 7")
  ends = board.tracks.values.map(
    track => [track.stroke.line.from, track.stroke.line.to]
      .map(end => "{end.x / geometry.units_per_mm},{end.y / geometry.units_per_mm}")
      .join(" ")
  )
  expect ends == ["0,0 4,0", "4,0 4,3", "4,3 -2,3", "-2,3 -2,9", "-2,9 5,8", "5,8 5,7"]
}

const four_layers = "layers top in1 in2 bottom"

// The highest and the lowest layer of each piece.
fn spans(text: Str) -> List<(Int, Int)> {
  read_board(text).copper().map(piece => (Int(piece.span.top), Int(piece.span.bottom)))
}

test "a pad or a via is on the layers that its ending gives, or else on them all" {
  copper = each("pad a A round 0 0 1", "pad a A rect 0 0 1 1", "via A 0 0 1")
  (ending, top, bottom) = each(
    ("", 0, 3),
    ("on top", 0, 0),
    ("on bottom  # on top", 3, 3),
    ("on top to in2", 0, 2),
    ("on bottom to in1", 1, 3),
    ("on top to top", 0, 0),
  )
  expect spans("{four_layers}\n{copper} {ending}") == [(top, bottom)]
}

test "each run of a trace is on its layer" {
  expect spans("{four_layers}\ntrace A 1 0 0 1 1 2 0 on in2") == [(2, 2), (2, 2)]
}

test "a via may be buried, but a pad may not" {
  ending = each("on in1", "on in2 to in1")
  expect refusal("{four_layers}\nvia A 0 0 1 {ending}") == "accepted"
  expect refusal("{four_layers}\npad a A round 0 0 1 {ending}")
    == "2: a pad must reach the top or the bottom layer"
}

test "no name is reserved" {
  expect spans("""
    layers on layers to
    pad on on round 0 0 1 on to
    via on 0 0 1 on to to on
    trace on 1 0 0 1 1 on on
    """)
    == [(2, 2), (0, 2), (0, 0)]
}

fn layers_line(count: Size) -> Text { "layers " + List.filled_by(count, at => "L{at}").join(" ") }

test "a board has 1 to 64 different layers" {
  count = each(1, 64)
  expect spans("{layers_line(count)}\nvia A 0 0 1") == [(0, count - 1)]
  expect refusal(layers_line(each(0, 65))) == "1: expected the names of 1 to 64 layers"
  expect refusal("layers a b a") == "1: there is already a layer a"
  expect refusal("layers a b\u{200e}") == "1: a name can't have the hidden character U+200E"
}

test "the layers are listed once, before any copper" {
  expect refusal("# a comment\n\nlayers a") == "accepted"
  expect refusal("layers a\nlayers {each("a", "b")}") == "2: the layers are already listed"
  expect refusal("{each("pad a A round 0 0 1", "trace A 1 0 0 1 1", "via A 0 0 1")}\nlayers a")
    == "2: the layers must be listed before any copper"
}

test "an ending can only name a listed layer" {
  copper = each("pad a A round 0 0 1", "trace A 1 0 0 1 1", "via A 0 0 1")
  expect refusal("{copper} on top") == "1: on needs a layers line before any copper"
  expect refusal("{four_layers}\n{copper} on Top") == "2: the board has no layer Top"
}

test "a trace names just one layer, and still needs two points" {
  ending = each("", "on", "on top to in1", "on top to top")
  expect refusal("{four_layers}\ntrace A 1 0 0 1 1 {ending}")
    == "2: a trace must name its one layer, with on LAYER"
  expect refusal("{four_layers}\ntrace A 1 {each("0 0 on top", "on top to top")}")
    == "2: expected trace NET WIDTH X Y X Y..."
}

test "a malformed ending is refused" {
  ending = each("on", "on top to", "on top bottom", "on top and in1", "on top to in1 to in2")
  expect refusal("{four_layers}\nvia A 0 0 1 {ending}")
    == "2: expected the line to end with on LAYER or on LAYER to LAYER"
  expect refusal("{four_layers}\nvia A 0 0 1 on top to in3") == "2: the board has no layer in3"
}

fn own_clearances(text: Str) -> List<Text> {
  board = read_board(text)
  board.own_clearances.map(
    (net, clearance) => "{board.nets.at(net).name} {lines.millimetres(clearance)}"
  )
}

test "a clearance may stand anywhere, even before the layers" {
  var rows: List<Text> = ["layers top", "via B 5 0 1", "via A 0 0 1"]
  rows.insert(each(0..=3), "clearance A 2  # mains")
  text = rows.join("\n")
  expect own_clearances(text) == ["A 2"]
  expect read_board(text).stack == ["top"] and spans(text).size == 2
}

test "a net with any kind of copper may have any clearance that's a length" {
  copper = each("pad a on round 0 0 1", "trace on 1 0 0 1 1", "via on 0 0 1")
  millimetres = each("0", "0.000001", "1000000")
  expect own_clearances(
    "clearance on {millimetres}\n{copper}\nvia clearance 0 0 1\nclearance clearance 3"
  ) == ["on {millimetres}", "clearance 3"]
}

test "a bad clearance is refused with its reason" {
  (line, reason) = each(
    ("clearance", "expected clearance NET MM"),
    ("clearance A", "expected clearance NET MM"),
    ("clearance A 2 mm", "expected clearance NET MM"),
    ("clearance A 2 on top", "expected clearance NET MM"),
    ("clearance A -1", "-1 mm is negative"),
    ("clearance A 1000001", "1000001 mm is more than a kilometre"),
    ("clearance A 0.0000001", "expected millimetres with at most 6 decimals, but found 0.0000001"),
    ("clearance A\u{a0} 2", "a name can't have the hidden character U+00A0"),
    ("clearance a 2", "the net a has no copper"),
    ("clearance top 2", "the net top has no copper"),
  )
  expect refusal("layers top\n\n{line}\npad a A round 0 0 1") == "3: {reason}"
}

test "a net has only one clearance, even if the layers come between" {
  expect refusal("clearance A 2\nlayers top\nclearance A {each("2", "3")}\nvia A 0 0 1")
    == "3: the net A already has a clearance"
}

test "the first bad line is reported, but missing copper only at the end" {
  expect refusal("clearance A -1\nvia A") == "1: -1 mm is negative"
  expect refusal("clearance B 1\nclearance A 1") == "1: the net B has no copper"
  expect refusal("clearance A 1\nvia A") == "2: expected via NET X Y DIAMETER"
}

// Spellings with the same number are canonically equivalent. The rest differ in case, in an accent
// or in the order of two accents on one side, or only look alike.
table Spelling | written: Str               | text: Int {
  composed     | "\u{c5}"                   | 1
  decomposed   | "A\u{30a}"                 | 1
  angstrom     | "\u{212b}"                 | 1
  lower_case   | "\u{e5}"                   | 2
  latin        | "A"                        | 3
  greek        | "\u{391}"                  | 4
  full_width   | "\u{ff21}"                 | 5
  letter_k     | "K"                        | 6
  kelvin       | "\u{212a}"                 | 6
  below_above  | "q\u{323}\u{307}"          | 7
  above_below  | "q\u{307}\u{323}"          | 7
  acute_grave  | "q\u{301}\u{300}"          | 8
  grave_acute  | "q\u{300}\u{301}"          | 9
  syllable     | "\u{d55c}"                 | 10
  jamo         | "\u{1112}\u{1161}\u{11ab}" | 10
}

fn Spelling.respells(self, other: Spelling) -> Bool { @text == other.text and self != other }

type Copper = pad | trace | via

test "the first line of copper that spells a net another way is refused" (
  rows: List<(Copper, Spelling)>,
) {
  var text = "", wanted = "accepted"
  for at, (copper, net) in rows {
    text += match copper {
      :pad => "pad p{at} {net.written} round 0 0 1\n"
      :trace => "trace {net.written} 1 0 0 1 1 2 0\n"
      :via => "via {net.written} 0 0 1\n"
    }

    if wanted == "accepted" and rows[..at].any(((_, earlier)) => net.respells(earlier)) {
      wanted = "{at + 1}: the net {net.written} was spelled another way before"
    }
  }

  expect refusal(text) == wanted
}

test "two nets, pads or layers are refused just if they're two spellings of one name" {
  (first, second) = (each(Spelling.all), each(Spelling.all))
  if first == second { return }
  (a, b) = (first.written, second.written)
  for (text, start) in [
    ("via {a} 0 0 1\nvia B 0 0 1\nvia {b} 0 0 1", "3: the net"),
    ("pad {a} A round 0 0 1\npad {b} B round 0 0 1", "2: the pad"),
    ("layers {a} middle {b}", "1: the layer"),
  ] {
    expect refusal(text)
      == if second.respells(first) {
        "{start} {b} was spelled another way before"
      } else {
        "accepted"
      }
  }
}

test "a layer, a pad and a net may each spell one name in its own way" {
  expect refusal("layers \u{c5}\npad A\u{30a} \u{212b} round 0 0 1") == "accepted"
}

test "a clearance or an ending has to spell its net or its layer as the board does" {
  expect refusal("clearance \u{c5} 2\nvia A\u{30a} 0 0 1") == "1: the net \u{c5} has no copper"
  expect refusal("layers \u{c5}\nvia A 0 0 1 on A\u{30a}") == "2: the board has no layer A\u{30a}"
}

// These tests run the real main on a simulated machine.
import server/scenarios { CommandResult, check_all_or_nothing, read_file, run_command, write_file }
import ./fixtures { net_tie, small_pads, small_pads_route }

with scenarios

// B is 0.2 mm from both A and C.
const row = """
  pad c C rect 2.4 0 1 1
  pad b B rect 1.2 0 1 1
  pad a1 A rect 0 0 1 1
  pad a2 A rect 0 10 1 1
  """

fn command(clearance: Str = "0.2", out: Str = "out.svg") -> Text {
  "board route log --clearance {clearance} --out {out}"
}

fn with_files(board: Str, route: Str, log: Str, scene: fn()) {
  scenarios.run(main, autostart: false, () => {
    write_file("board", board)
    write_file("route", route)
    write_file("log", log)
    scene()
  })
}

// Runs the command once, and checks that it saves a picture only if it succeeds.
fn run_on(board: Str, route: Str = "", log: Str = "", clearance: Str = "0.2") -> CommandResult {
  var outcome: CommandResult? = none
  with_files(board, route, log, () => {
    ended = run_command(command(clearance))
    expect (read_file("out.svg") is not none) == (ended.exit_code == 0)
    outcome = ended
  })

  outcome else panic("the command was run")
}

fn printed(lines: [Text]) -> CommandResult { CommandResult { stdout: lines.join("\n") + "\n" } }

fn refused(exit_code: u8, message: Str) -> CommandResult {
  CommandResult { exit_code, stderr: "netcover: {message}\n" }
}

test "the nets that still need a measurement are printed" {
  expect run_on(row, route: "b c", log: "b c") == printed([
    "2 of 3 nets still need a measurement:",
    "A",
    "  short to B: measure a1 b",
    "  open: measure a1 a2",
    "B",
    "  short to A: measure b a1",
  ])
}

test "the options have short names too" {
  with_files(row, "b c", "b c", () => {
    expect run_command("board route log -c 0.19 -o out.svg")
      == printed(["1 of 3 nets still needs a measurement:", "A", "  open: measure a1 a2"])
  })
}

test "a measurement off the route counts, with a warning" {
  expect run_on(row, route: "a1 b", log: "a1 a2\na1 b\nb c") == printed([
    "Every net is covered for shorts and opens.",
    "Warning: the log has pads that the route never visits: a2 c",
  ])
}

test "an open is asked for from the first group of joined pads to each other one" {
  board = """
    pad G1 GND round 5 0 1
    pad G2 GND round 10 0 1
    pad G3 GND round 15 0 1
    pad G4 GND round 20 0 1
    pad G5 GND round 25 0 1
    pad G6 GND round 30 0 1
    pad V1 VCC round 0 10 1
    """
  log = "G2 G3\nG4 G3\nG6 G5\nG1 V1\nV1 G2\n"
  expect run_on(board, route: "G1 G2 G3\nG4 V1\n", log: log, clearance: "0.5") == printed([
    "1 of 2 nets still needs a measurement:",
    "GND",
    "  open: measure G1 G2",
    "  open: measure G1 G5",
    "Warning: the log has pads that the route never visits: G6 G5",
  ])
}

test "a slanted gap of exactly the clearance counts, and a wider one doesn't" {
  board = """
    pad a A rect 0 0 1 1
    pad b B rect 1.3 1.4 1 1
    pad c C rect -1.3 -1.400001 1 1
    pad d D oval 0 10 3 1
    pad e E round 1.9 11.2 1
    pad f F round -2.1 11.1 1
    """
  expect run_on(board, clearance: "0.5") == printed([
    "4 of 6 nets still need a measurement:",
    "A",
    "  short to B: measure a b",
    "B",
    "  short to A: measure b a",
    "D",
    "  short to E: measure d e",
    "E",
    "  short to D: measure e d",
  ])
}

test "files with CR LF and comments are read, and the nets are printed in byte order" {
  board = """
    \u{feff}# From the layout\r
    pad\tU1.1\tRESET#\trect 0 0 1 1 # active low\r
    \r
    pad U1.2 N2 rect 1.4 0 1 1\r
    pad U1.3 N10 rect 2.8 0 1 1\r
    pad U1.4 clk rect 4.2 0 1 1\r

    """
  (route, log) = ("U1.1 U1.2 # first\r\n", "U1.2 U1.1 # passed\r\n#U1.2 U1.3\r\n")
  expect run_on(board, route, log, clearance: "0.5") == printed([
    "3 of 4 nets still need a measurement:",
    "N10",
    "  short to N2: measure U1.3 U1.2",
    "  short to clk: measure U1.3 U1.4",
    "N2",
    "  short to N10: measure U1.2 U1.3",
    "clk",
    "  short to N10: measure U1.4 U1.3",
  ])
}

test "a net with no pads is named" {
  expect run_on("pad a A round 0 0 1\ntrace B 1 0 1 5 1") == printed([
    "2 of 2 nets still need a measurement:",
    "A",
    "  short to B: B has no pad to probe",
    "B",
    "  short to A: B has no pad to probe",
  ])
}

test "a via makes neighbours, and needs no open test" {
  board = """
    pad on layers round 0 0 1
    pad to via round 10 0 1
    via via 1 0 0.6
    """
  expect run_on(board, route: "on to") == printed([
    "2 of 2 nets still need a measurement:",
    "layers",
    "  short to via: measure on to",
    "via",
    "  short to layers: measure to on",
  ])
}

test "traces that cross on opposite sides aren't neighbours" {
  board = """
    layers top bottom
    pad A1 A round 0 5 1 on top
    pad A2 A round 10 5 1 on top
    trace A 0.2 0 5 10 5 on top
    pad B1 B round 5 0 1 on bottom
    pad B2 B round 5 10 1 on bottom
    trace B 0.2 5 0 5 10 on bottom
    """
  expect run_on(board, route: "A1 A2 B1 B2", log: "A1 A2\nB1 B2", clearance: "0.5")
    == printed(["Every net is covered for shorts and opens."])
}

test "one measurement covers two nets on every layer" {
  board = """
    layers top bottom
    pad A1 A rect 0 0 1 1 on top
    pad A2 A rect 0 0 1 1 on bottom
    pad B1 B rect 1.2 0 1 1 on top
    pad B2 B rect 1.2 0 1 1 on bottom
    via A -0.6 0 0.5
    via B 1.8 0 0.5
    """
  expect run_on(board, route: "A1 B2 B1", log: "A1 B2\nB1 B2")
    == printed(["1 of 2 nets still needs a measurement:", "A", "  open: measure A1 A2"])
}

test "a short line names every layer that the two nets meet on" {
  board = """
    # Two through pads, and a signal that passes one of them twice.
    layers top in1 in2 bottom
    pad J1 GND round 0 0 1
    pad J2 VCC round 1.5 0 1
    pad U1 SIG rect 0 10 1 1 on top
    via SIG -1 10 0.6 on top to in2
    trace SIG 0.2 -1 10 -1 -3 on in2
    trace SIG 0.2 -1 10 0 10 0 1.1 on top
    """
  expect run_on(board, clearance: "0.5") == printed([
    "3 of 3 nets still need a measurement:",
    "GND",
    "  short to SIG on top in2: measure J1 U1",
    "  short to VCC on top in1 in2 bottom: measure J1 J2",
    "SIG",
    "  short to GND on top in2: measure U1 J1",
    "VCC",
    "  short to GND on top in1 in2 bottom: measure J2 J1",
  ])
}

test "a buried via has neighbours on its own layers only" {
  board = """
    layers L1 L2 L3 L4 L5
    via X 0 0 0.6 on L4 to L2
    pad a A round 10 0 1 on L1
    trace A 0.2 10 0 0.5 0 on L1
    pad b B round 0 10 1 on L1 to L3
    trace B 0.2 0 10 0 0.5 on L3
    pad c C round 0 0 1 on L5
    """
  expect run_on(board, route: "a b c") == printed([
    "2 of 4 nets still need a measurement:",
    "B",
    "  short to X on L3: X has no pad to probe",
    "X",
    "  short to B on L3: X has no pad to probe",
  ])
}

test "mains nets are tested across 2 mm, and logic nets across 0.5 mm" {
  board = """
    clearance LIVE 2
    clearance NEUTRAL 2
    pad J1.1 LIVE round 0 0 2
    pad J1.2 NEUTRAL round 3.5 0 2
    pad U1.1 SCL rect 20 0 1 1
    pad U1.2 SDA rect 22.5 0 1 1
    pad U1.3 GND rect 24 0 1 1
    """
  expect run_on(board, route: "U1.2 U1.3", log: "U1.2 U1.3", clearance: "0.5") == printed([
    "2 of 5 nets still need a measurement:",
    "LIVE",
    "  short to NEUTRAL: measure J1.1 J1.2",
    "NEUTRAL",
    "  short to LIVE: measure J1.2 J1.1",
  ])
}

test "a gap of exactly a net's own clearance counts" {
  board = """
    pad T1 L1 round 0 0 1
    pad T2 L2 round 3 0 1
    pad T3 L3 round 6.000001 0 1
    clearance L1 2
    clearance L2 2
    clearance L3 2
    """
  expect run_on(board, clearance: "0.5") == printed([
    "2 of 3 nets still need a measurement:",
    "L1",
    "  short to L2: measure T1 T2",
    "L2",
    "  short to L1: measure T2 T1",
  ])
}

test "a net's own clearance may be smaller, or 0" {
  board = """
    pad J2.1 DP rect 0 0 1 0.2
    pad J2.2 DM rect 0 0.4 1 0.2
    clearance DP 0.1
    clearance DM 0
    """
  expect run_on(board, clearance: "0.5") == printed(["Every net is covered for shorts and opens."])
}

test "a net's own clearance applies to its traces and vias, on their layers" {
  board = """
    clearance LIVE 2 # mains
    layers top in1 bottom
    pad J1.1 LIVE round 0 0 1 on top
    pad J1.2 NEUTRAL round 0 0 1 on bottom
    trace LIVE 1 0 0 10 0 on in1
    via NEUTRAL 10 2.5 1 on in1 to bottom
    clearance NEUTRAL 2
    """
  expect run_on(board, clearance: "0.5") == printed([
    "2 of 2 nets still need a measurement:",
    "LIVE",
    "  short to NEUTRAL on in1: measure J1.1 J1.2",
    "NEUTRAL",
    "  short to LIVE on in1: measure J1.2 J1.1",
  ])
}

test "a net with its own clearance is the neighbour of a close net that has none" {
  board = """
    clearance LIVE 2
    pad J1.1 LIVE round 0 0 2
    pad R1.1 SENSE round 1.9 0 1
    pad U1.1 GND round 10 0 1
    """
  expect run_on(board, clearance: "0.5") == printed([
    "2 of 3 nets still need a measurement:",
    "LIVE",
    "  short to SENSE: measure J1.1 R1.1",
    "SENSE",
    "  short to LIVE: measure R1.1 J1.1",
  ])
}

test "a net that only another's clearance reaches needs that measurement too" {
  board = "clearance LIVE 2\npad J1 LIVE round 0 0 2\npad R1 SENSE round 3 0 1"
  expect run_on(board, route: "J1 R1") == printed([
    "2 of 2 nets still need a measurement:",
    "LIVE",
    "  short to SENSE: measure J1 R1",
    "SENSE",
    "  short to LIVE: measure R1 J1",
  ])
  expect run_on(board, route: "J1 R1", log: "R1 J1")
    == printed(["Every net is covered for shorts and opens."])
}

test "a smaller clearance only holds between two nets that both have one" {
  board = """
    clearance DP 0.1
    clearance DN 0.1
    pad U1.1 DN round 0 0 1
    pad U1.2 DP round 1.3 0 1
    pad U1.3 GND round 2.6 0 1
    """
  expect run_on(board, clearance: "0.5") == printed([
    "2 of 3 nets still need a measurement:",
    "DP",
    "  short to GND: measure U1.2 U1.3",
    "GND",
    "  short to DP: measure U1.3 U1.2",
  ])
}

test "small pads among large ones need their measurement" {
  expect run_on(small_pads, route: small_pads_route, clearance: "0.5") == printed([
    "2 of 5 nets still need a measurement:",
    "SCL",
    "  short to SDA: measure R1.2 R1.1",
    "SDA",
    "  short to SCL: measure R1.1 R1.2",
  ])
}

test "the nets of a net tie are neighbours like any others" {
  expect run_on(net_tie, route: "a b", log: "a b", clearance: "0.5") == printed([
    "2 of 3 nets still need a measurement:",
    "DGND",
    "  short to VCC: measure b c",
    "VCC",
    "  short to DGND: measure c b",
  ])
}

// The report would ask to measure two pads that look alike, and that the log can't name that way.
test "a pad whose name can't be printed is refused" {
  expect run_on("pad a\u{1} A rect 0 0 1 1\npad a\u{2} B rect 1.1 0 1 1")
    == refused(1, "board:1: a name can't have the hidden character U+0001")
}

// It would be a second net that looks like GND, so that neither needed a measurement for opens.
test "a net whose name has a hidden character is refused" {
  (hidden, code) =
    each(("\u{1b}", "001B"), ("\u{a0}", "00A0"), ("\u{200e}", "200E"), ("\u{feff}", "FEFF"))
  line = each("pad b GND{hidden} rect 9 0 1 1", "trace GND{hidden} 1 9 0 9 9")
  expect run_on("pad a GND rect 0 0 1 1\n{line}")
    == refused(1, "board:2: a name can't have the hidden character U+{code}")
}

test "a pasted character that can't be seen doesn't make a second net or pad" {
  (board, line, code) = each(
    (
      """
        clearance LIVE 2
        pad J1.1 LIVE round 0 0 1
        pad F1.1 LIVE\u{fffc} round 10 0 1
        pad U1.1 SDA round 12 0 1
        """,
      3,
      "FFFC",
    ),
    ("layers top bottom\npad J1.1 GND round 0 0 1\nvia GND\u{fff9} 5 0 0.6", 3, "FFF9"),
    ("pad J1.1 GND round 0 0 1\npad J1.1\u{2800} VCC round 5 0 1", 2, "2800"),
  )
  expect run_on(board, clearance: "0.5")
    == refused(1, "board:{line}: a name can't have the hidden character U+{code}")
}

test "a net's name in a second spelling doesn't make a second net" {
  board = """
    clearance R\u{c9}SEAU 2
    pad J1.1 R\u{c9}SEAU round 0 0 1
    pad F1.1 RE\u{301}SEAU round 10 0 1
    pad U1.1 SDA round 12 0 1
    """
  expect run_on(board, clearance: "0.5")
    == refused(1, "board:3: the net RE\u{301}SEAU was spelled another way before")
}

test "a name with one spelling is printed as written, and case still counts" {
  board = """
    clearance RE\u{301}SEAU 2
    pad J1.1 RE\u{301}SEAU round 0 0 1
    pad F1.1 RE\u{301}SEAU round 10 0 1
    pad U1.1 SDA round 12 0 1
    pad U1.2 sda round 30 0 1
    """
  expect run_on(board, clearance: "0.5") == printed([
    "2 of 3 nets still need a measurement:",
    "RE\u{301}SEAU",
    "  short to SDA: measure J1.1 U1.1",
    "  open: measure J1.1 F1.1",
    "SDA",
    "  short to RE\u{301}SEAU: measure U1.1 J1.1",
  ])
}

test "a comment that ends with a CR doesn't hide the neighbour on the next line" {
  expect run_on("pad a A rect 0 0 1 1\n# added later\rpad b B rect 1.1 0 1 1\n") == printed([
    "2 of 2 nets still need a measurement:",
    "A",
    "  short to B: measure a b",
    "B",
    "  short to A: measure b a",
  ])
}

test "an empty board isn't called covered" {
  expect run_on(each("", "layers top bottom\n# No copper yet\n"))
    == printed(["The board has no nets."])
}

test "a bad line is reported with its file and number" {
  expect run_on(row, route: "b\nz", log: "b") == refused(1, "route:2: the board has no pad z")
  expect run_on(row, route: "b", log: "b") == refused(1, "log:1: expected the names of two pads")
  expect run_on(row + "\npad b C round 9 9 1", route: "b", log: "b")
    == refused(1, "board:5: there is already a pad b")
}

test "a stop off the board, a reading in the log and a pad's second spelling are bad lines" {
  header = "pad J1.1 VCC round 0 0 1\npad J1.2 GND round 1.2 0 1\n"
  expect run_on(header, route: "J1.1\nJ1.2 J1.3\n", log: "J1.1 J1.2\n")
    == refused(1, "route:2: the board has no pad J1.3")
  expect run_on(header, route: "J1.1 J1.2\n", log: "# shorts\nJ1.1 J1.2 FAIL\n")
    == refused(1, "log:2: expected the names of two pads")
  expect run_on("pad \u{c5}1 VCC round 0 0 1\npad A\u{30a}1 GND round 5 0 1\n")
    == refused(1, "board:2: the pad A\u{30a}1 was spelled another way before")
}

test "a line that breaks a rule of the layers is a bad line" {
  (board, message) = each(
    (
      "layers top bottom\npad a A round 0 0 1\ntrace A 0.2 0 0 5 0",
      "board:3: a trace must name its one layer, with on LAYER",
    ),
    (
      """
        layers top in1 in2 bottom
        pad a A round 0 0 1 on in2 to bottom
        via A 2 0 0.6 on in1 to in2
        pad b A round 5 0 1 on in1 to in2
        """,
      "board:4: a pad must reach the top or the bottom layer",
    ),
    ("layers top bottom\npad a A round 0 0 1 on Top", "board:2: the board has no layer Top"),
  )
  expect run_on(board) == refused(1, message)
}

test "a line that breaks a rule of clearances is a bad line" {
  live = "pad J1.1 LIVE round 0 0 2"
  (board, message) = each(
    (
      "{live}\nclearance Live 2\npad J1.2 NEUTRAL round 9 0 2\n",
      "board:2: the net Live has no copper",
    ),
    (
      "clearance LIVE 2\n{live}\nclearance LIVE 2\n",
      "board:3: the net LIVE already has a clearance",
    ),
    ("{live}\nclearance LIVE -1\n", "board:2: -1 mm is negative"),
  )
  expect run_on(board) == refused(1, message)
}

test "a bad argument exits with 2" {
  with_files(row, "", "", () => {
    expect run_command(command().replace(" log ", " x ")) == refused(2, "x: no such file or folder")
    expect run_command(command(clearance: "-1")) == refused(2, "--clearance: -1 mm is negative")
    expect run_command("board route log").exit_code == 2
  })
}

test "the saved picture has the board's coverage, the clearance and the route" {
  with_files(row, "c b a1", "b c", () => {
    expect run_command(command()).exit_code == 0
    svg = read_file("out.svg") else panic("the picture was saved")
    expect svg.starts_with("<svg ") and svg.ends_with("</svg>\n")
    expect svg.contains(">1 of 3 short-covered at a clearance of 0.2 mm, and 2 open-covered<")
    expect svg.count(`class="stop"`) == 3 and svg.contains("Stop 3: a1<")
  })
}

test "the picture is saved whole or not at all" {
  with_files(row, "b c", "b c", () => {
    write_file("out.svg", "an older picture")
    check_all_or_nothing(command())
  })
}

test "the picture never replaces an input" {
  with_files(row, "b", "b c", () => {
    expect run_command(command(out: each("board", "./route", "log")))
      == refused(2, "--out is one of the input files")
    expect read_file("board") == row and read_file("route") == "b" and read_file("log") == "b c"
  })
}

test "a picture that can't be saved exits with 3" {
  with_files(row, "", "", () => {
    expect run_command(command(out: "none/out.svg"))
      == refused(3, "the picture wasn't saved: none/out.svg: no such file or folder")
  })
}

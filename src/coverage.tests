import ./fixtures { assess_files }

// B lies between A and C, and D is far from them all.
const row = """
  pad a1 A rect 0 0 1 1
  pad a2 A rect 0 10 1 1
  pad a3 A rect 0 20 1 1
  pad b B rect 1.2 0 1 1
  pad c C rect 2.4 0 1 1
  pad d D rect 50 0 1 1
  """

fn nets_where(board_text: Str, log: Str, is_wanted: fn(Coverage) -> Bool) -> Text {
  run = assess_files(board_text, log: log)
  run.nets.filter(is_wanted).map(coverage => run.board.nets.at(coverage.net).name).join("")
}

fn short_covered(log: Str) -> Text { nets_where(row, log, net => net.is_short_covered()) }
fn open_covered(log: Str) -> Text { nets_where(row, log, net => net.is_open_covered()) }

test "a net is short-covered once it's measured against every neighbour" {
  expect short_covered("") == "D"
  expect short_covered("a1 b") == "AD"
  expect short_covered("a1 b\nc b") == "ABCD"
}

test "any pad of a net will do, in either order" { expect short_covered("b a3") == "AD" }

test "repeats, chains and far nets don't stand in for a neighbour" {
  expect short_covered("a1 b\na2 b\nb a1\nb d") == "AD"
  expect short_covered("a1 d\nd b\na1 c\na1 a2") == "D"
}

test "a neighbour that has no pads keeps a net from being short-covered" {
  expect nets_where(
    "pad a A round 0 0 1\ntrace B 0.2 -5 0.7 5 0.7",
    "",
    net => net.is_short_covered(),
  ) == ""
}

test "a net is open-covered once measurements join all its pads" {
  expect open_covered("a1 a2\na2 a1") == "BCD"
  expect open_covered("a1 a2\na3 a2") == "ABCD"
}

test "pads aren't joined through another net" { expect open_covered("a1 b\na2 b\na3 b") == "BCD" }

test "two joined pairs still need a measurement between them" {
  board = row + "\npad a4 A rect 0 30 1 1"
  expect nets_where(board, "a1 a2\na3 a4", net => not net.is_open_covered()) == "A"
}

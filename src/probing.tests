import ./board_file { read_board }
import ./lines { BadLine }

fn two_pads() -> Board { read_board("pad a A round 0 0 1\npad b B round 5 0 1") }

test "a route keeps its order and its repeats" {
  board = two_pads()
  expect read_route("b a # out\n\nb\n", board).map(pad => board.pads.at(pad).name)
    == ["b", "a", "b"]
  expect read_route("", board).is_empty()
}

test "a route can't touch a pad that isn't on the board" {
  expect read_route("a\nb B", two_pads()) fails BadLine {
    number: 2,
    message: "the board has no pad B",
  }
}

test "a log has a pair of pads on each line" {
  board = two_pads()
  names = read_log("a b  # 12 MΩ\nb a", board)
    .map(entry => board.pads.at(entry.first).name + board.pads.at(entry.second).name)
  expect names == ["ab", "ba"]
}

test "a log line that isn't a measurement is refused" {
  board = two_pads()
  expect read_log(each("a", "a b skipped"), board) fails BadLine {
    number: 1,
    message: "expected the names of two pads",
  }

  expect read_log("a a", board) fails BadLine { number: 1, message: "a is measured against itself" }
  expect read_log(each("a c", "c a"), board) fails BadLine {
    number: 1,
    message: "the board has no pad c",
  }
}

// How `read_board`'s claims are proved, one line at a time. None of this runs.
part of board_file

spec fn is_kept(clearances: ClearanceLines, net: Str, clearance: Length) -> Bool {
  clearances.get(net) is some(line) and line.clearance == clearance
}

// Only a bare board can be given layers, so they never change the meaning of an earlier line.
spec fn is_bare(board: Board) -> Bool { board.stack.size == 0 and board.nets.by_id.size() == 0 }

spec fn is_bare_row(row: [Str]) -> Bool { row is [] | ["clearance", ..] }

spec fn are_bare(file_lines: [Str]) -> Bool {
  every line in file_lines { is_bare_row(words_of(line)) }
}

// The board has what it had before, and just the copper that the row gives.
spec fn has_grown_by_row(board: Board, before: Board, row: [Str]) -> Bool {
  opaque
  was_read(board, row) and keeps_pads(board, before) and every net: Text {
    every shape: Shape {
      every span: Span {
        has_copper(board, net, shape, span)
          == (has_copper(before, net, shape, span) or gives(board.stack, row, net, shape, span))
      }
    }
  }
}

proof fn one_more_line_matches(before: Board, board: Board, file_lines: [Str], done: Int) {
  require 0 <= done < file_lines.size
  require matches_lines(before, file_lines[..done])
  require has_grown_by_row(board, before, words_of(file_lines[done]))
  require identical(board.stack, before.stack) or are_bare(file_lines[..done])
  claim matches_lines(board, file_lines[..done + 1])

  prove every line in file_lines[..done] { was_read(board, words_of(line)) }
  prove every line in file_lines[..done] {
    every net: Text {
      every shape: Shape {
        every span: Span {
          gives(board.stack, words_of(line), net, shape, span)
            == gives(before.stack, words_of(line), net, shape, span)
        }
      }
    }
  }
}

spec fn has_grown_by_strokes(
  board: Board,
  before: Board,
  net_name: Str,
  strokes: [Stroke],
  added: Span,
) -> Bool {
  board.stack == before.stack and keeps_pads(board, before) and every net: Text {
    every shape: Shape {
      every span: Span {
        has_copper(board, net, shape, span)
          == (has_copper(before, net, shape, span)
            or (net == net_name
              and span == added
              and shape is :stroke(stroke)
              and strokes.has(stroke)))
      }
    }
  }
}

spec fn keeps_pads(board: Board, before: Board) -> Bool {
  every name: Text {
    every net: Text {
      every shape: Shape {
        every span: Span {
          if before.has_pad(name, net, shape, span) { board.has_pad(name, net, shape, span) }
        }
      }
    }
  }
}

// How `read_board`'s claims are proved, one line at a time. None of this runs.
part of board_file

// The board and the kept clearances have all that these lines give, and nothing more.
spec fn has_taken_in(board: Board, clearances: ClearanceLines, file_lines: [Str]) -> Bool {
  matches_lines(board, file_lines)
    and has_no_other_pads(board, file_lines)
    and (if is_bare(board) { are_bare(file_lines) })
    and board.own_clearances.size == 0
    and every net: Text {
      every clearance: Length {
        is_kept(clearances, net, clearance)
          == any line in file_lines { gives_clearance(words_of(line), net, clearance) }
      }
    }
}

spec fn is_kept(clearances: ClearanceLines, net: Str, clearance: Length) -> Bool {
  clearances.get(net) is some(line) and line.clearance == clearance
}

// Only a bare board can be given layers, so they never change the meaning of an earlier line.
spec fn is_bare(board: Board) -> Bool { board.stack.size == 0 and board.nets.by_id.size() == 0 }

spec fn is_bare_row(row: [Str]) -> Bool { row is [] | ["clearance", ..] }

spec fn are_bare(file_lines: [Str]) -> Bool {
  every line in file_lines { is_bare_row(words_of(line)) }
}

// The board has what it had before, and just the copper that the row gives.
spec fn has_grown_by_row(board: Board, before: Board, row: [Str]) -> Bool {
  opaque
  was_read(board, row) and keeps_pads(board, before) and every net: Text {
    every shape: Shape {
      every span: Span {
        has_copper(board, net, shape, span)
          == (has_copper(before, net, shape, span) or gives(board.stack, row, net, shape, span))
      }
    }
  }
}

// The clearances are those from before, and any that the row gives.
spec fn keeps_clearance_of_row(
  clearances: ClearanceLines,
  before: ClearanceLines,
  row: [Str],
) -> Bool {
  every net: Text {
    every clearance: Length {
      is_kept(clearances, net, clearance)
        == (is_kept(before, net, clearance) or gives_clearance(row, net, clearance))
    }
  }
}

// Only a bare board's layers have changed, no clearance has been set, and any new pad is the row's.
spec fn changes_nothing_else(board: Board, before: Board, row: [Str]) -> Bool {
  (identical(board.stack, before.stack) or is_bare(before))
    and (if before.own_clearances.size == 0 { board.own_clearances.size == 0 })
    and every name: Text {
      if board.pads.find(name) is not none {
        before.pads.find(name) is not none or names_pad(row, name)
      }
    }
}

proof fn one_more_line_matches(before: Board, board: Board, file_lines: [Str], done: Int) {
  require 0 <= done < file_lines.size
  require matches_lines(before, file_lines[..done])
  require has_grown_by_row(board, before, words_of(file_lines[done]))
  require identical(board.stack, before.stack) or are_bare(file_lines[..done])
  claim matches_lines(board, file_lines[..done + 1])

  prove every line in file_lines[..done] { was_read(board, words_of(line)) }
  prove every line in file_lines[..done] {
    every net: Text {
      every shape: Shape {
        every span: Span {
          gives(board.stack, words_of(line), net, shape, span)
            == gives(before.stack, words_of(line), net, shape, span)
        }
      }
    }
  }
}

spec fn has_grown_by_strokes(
  board: Board,
  before: Board,
  net_name: Str,
  strokes: [Stroke],
  added: Span,
) -> Bool {
  board.stack == before.stack and keeps_pads(board, before) and every net: Text {
    every shape: Shape {
      every span: Span {
        has_copper(board, net, shape, span)
          == (has_copper(before, net, shape, span)
            or (net == net_name
              and span == added
              and shape is :stroke(stroke)
              and strokes.has(stroke)))
      }
    }
  }
}

spec fn keeps_pads(board: Board, before: Board) -> Bool {
  every name: Text {
    every net: Text {
      every shape: Shape {
        every span: Span {
          if before.has_pad(name, net, shape, span) { board.has_pad(name, net, shape, span) }
        }
      }
    }
  }
}

spec fn differs_only_in_clearances(board: Board, before: Board) -> Bool {
  identical(board.stack, before.stack)
    and identical(board.nets, before.nets)
    and identical(board.pads, before.pads)
    and identical(board.tracks, before.tracks)
    and identical(board.net_pads, before.net_pads)
    and identical(board.net_tracks, before.net_tracks)
}

spec fn has_just_the_kept_clearances(board: Board, clearances: ClearanceLines) -> Bool {
  every net: Text {
    every clearance: Length {
      has_own_clearance(board, net, clearance) == is_kept(clearances, net, clearance)
    }
  }
}

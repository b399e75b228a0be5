// Reads what the tester did: the route that the probe took, and the measurements that it logged.
import ./board { Board, PadId }
import ./lines { Problem, rows_in }

// Between two nets it tests for a short, and within one net for an open.
pub data Measurement { first: PadId, second: PadId }

// The pads are on the board, and have these names in this order.
spec fn have_names(board: Board, pads: [PadId], names: [Str]) -> Bool {
  pads.size == names.size and every at, pad in pads { is_named(board, pad, names[at]) }
}

spec fn is_named(board: Board, pad: PadId, name: Str) -> Bool {
  board.pads.get(pad) is some(found) and found.name == name
}

spec fn is_on_board(board: Board, name: Str) -> Bool {
  any pad: PadId { is_named(board, pad, name) }
}

spec fn are_on_board(board: Board, names: [Str]) -> Bool {
  every name in names { is_on_board(board, name) }
}

// A route is the names of its pads in order, with any number on a line.
pub fn read_route(text: Str, board: Board) -> List<PadId> {
  claim if succeeds {
    every pad in result { board.pads.has(pad) }
  }

  // The stops are the file's words, in order, with none added or dropped.
  claim if succeeds {
    have_names(board, result, rows_in(text).flat_map(row => row))
  }

  // It's accepted exactly when each word names a pad of the board.
  claim succeeds == every row in rows_in(text) { are_on_board(board, row) }

  var route = List<PadId>()
  spec var done = 0
  lines.each_line(text, names => {
    // The route matches the rows that have been read, and these names are the next row's.
    invariant 0 <= done <= rows_in(text).size
    invariant every at in 0..done { are_on_board(board, rows_in(text)[at]) }
    invariant have_names(board, route, rows_in(text)[..done].flat_map(row => row))

    prove done < rows_in(text).size and names == rows_in(text)[done]
    route.append(names.map(name => find_pad(board, name)))
    spec done += 1
  })

  route
}

spec fn is_measurement(board: Board, row: [Str]) -> Bool {
  row.size == 2 and row[0] != row[1] and are_on_board(board, row)
}

// Each measurement has the two pads that its row names.
spec fn match_rows(board: Board, log: [Measurement], rows: [List<Str>]) -> Bool {
  log.size == rows.size and every at, entry in log {
    rows[at].size == 2
      and is_named(board, entry.first, rows[at][0])
      and is_named(board, entry.second, rows[at][1])
  }
}

// A log has the names of two pads on each line.
pub fn read_log(text: Str, board: Board) -> List<Measurement> {
  claim if succeeds {
    every entry in result { board.pads.has(entry.first) and board.pads.has(entry.second) }
  }

  // The measurements are the file's lines that have words, in order, with none added or dropped.
  claim if succeeds {
    match_rows(board, result, rows_in(text).filter(row => row.size > 0))
  }

  // It's accepted exactly when each of those lines names two different pads of the board.
  claim succeeds == every row in rows_in(text) { row.size == 0 or is_measurement(board, row) }

  var log = List<Measurement>()
  spec var done = 0
  lines.each_line(text, words => {
    // The log matches the rows that have been read, and these words are the next row's.
    invariant 0 <= done <= rows_in(text).size
    invariant every at in 0..done {
      rows_in(text)[at].size == 0 or is_measurement(board, rows_in(text)[at])
    }

    invariant match_rows(board, log, rows_in(text)[..done].filter(row => row.size > 0))

    prove done < rows_in(text).size and words == rows_in(text)[done]
    if not words.is_empty() { log.push(read_measurement(words, board)) }
    spec done += 1
  })

  log
}

fn read_measurement(words: [Str], board: Board) -> Measurement {
  [first, second] = words else fail Problem { message: "expected the names of two pads" }
  if first == second {
    fail Problem { message: "{first} is measured against itself" }
  }

  Measurement { first: find_pad(board, first), second: find_pad(board, second) }
}

fn find_pad(board: Board, name: Str) -> PadId {
  claim succeeds == is_on_board(board, name)
  claim if succeeds { is_named(board, result, name) }

  board.pads.find(name) else fail Problem { message: "the board has no pad {name}" }
}

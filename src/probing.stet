// Reads what the tester did: the route that the probe took, and the measurements that it logged.
import ./board { Board, PadId }
import ./lines { Problem }

// Between two nets it tests for a short, and within one net for an open.
pub data Measurement { first: PadId, second: PadId }

// A route is the names of its pads in order, with any number on a line.
pub fn read_route(text: Str, board: Board) -> List<PadId> {
  claim if succeeds {
    every pad in result { board.pads.has(pad) }
  }

  var route = List<PadId>()
  lines.each_line(text, names => { route.append(names.map(name => find_pad(board, name))) })

  route
}

// A log has the names of two pads on each line.
pub fn read_log(text: Str, board: Board) -> List<Measurement> {
  claim if succeeds {
    every entry in result { board.pads.has(entry.first) and board.pads.has(entry.second) }
  }

  var log = List<Measurement>()
  lines.each_line(text, words => {
    invariant every entry in log { board.pads.has(entry.first) and board.pads.has(entry.second) }

    [first, second] = words else fail Problem { message: "expected the names of two pads" }
    if first == second {
      fail Problem { message: "{first} is measured against itself" }
    }

    log.push(Measurement { first: find_pad(board, first), second: find_pad(board, second) })
  })

  log
}

fn find_pad(board: Board, name: Str) -> PadId {
  board.pads.find(name) else fail Problem { message: "the board has no pad {name}" }
}

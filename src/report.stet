// The text that lists the nets which still need a measurement.
import printf
import ./board { Board, NetId, PadId }
import ./coverage { Coverage }
import ./probing { Measurement }

pub fn report(board: Board, nets: [Coverage], route: [PadId], log: [Measurement]) -> Text {
  incomplete = nets.filter(net => not net.is_complete())
  var lines: List<Text> = [summary(incomplete.size, nets.size)]
  for coverage in incomplete {
    lines.push(board.nets.at(coverage.net).name)
    for other in board.in_name_order(coverage.unmeasured_neighbours) {
      lines.push(
        "  short to {board.nets.at(other).name}: {short_advice(board, coverage.net, other)}"
      )
    }

    for index in 1..coverage.islands.size {
      lines.push("  open: {measure(board, coverage.islands[0], coverage.islands[index])}")
    }
  }

  strays = pads_off_route(route, log).map(pad => board.pads.at(pad).name)
  if not strays.is_empty() {
    lines.push("Warning: the log has pads that the route never visits: {strays.join(" ")}")
  }

  lines.map(line => "{printf.replace_control_chars(line)}\n").join("")
}

fn summary(incomplete: Size, total: Size) -> Text {
  if total == 0 { return "The board has no nets." }
  if incomplete == 0 { return "Every net is covered for shorts and opens." }
  verb = if incomplete == 1 { "needs" } else { "need" }
  "{incomplete.with_commas()} of {total.with_noun("net", "nets")} still {verb} a measurement:"
}

fn short_advice(board: Board, net: NetId, other: NetId) -> Text {
  own_pad = board.net_pads.members_of(net).first() else return no_pad(board, net)
  other_pad = board.net_pads.members_of(other).first() else return no_pad(board, other)
  measure(board, own_pad, other_pad)
}

fn no_pad(board: Board, net: NetId) -> Text { "{board.nets.at(net).name} has no pad to probe" }

fn measure(board: Board, first: PadId, second: PadId) -> Text {
  "measure {board.pads.at(first).name} {board.pads.at(second).name}"
}

fn pads_off_route(route: [PadId], log: [Measurement]) -> List<PadId> {
  var measured = Set<PadId>()
  for entry in log { measured.extend([entry.first, entry.second]) }
  measured.difference(Set.of(route)).keys()
}

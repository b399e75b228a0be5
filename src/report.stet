// The text that lists the nets which still need a measurement.
import ./board { Board, NetId, PadId }
import ./coverage { Coverage, Neighbour }
import ./needs { Need, Short, needs }
import ./probing { Measurement }

pub fn report(board: Board, nets: [Coverage], route: [PadId], log: [Measurement]) -> Text {
  report_lines(board, nets, route, log).map(line => "{line}\n").join("")
}

fn report_lines(board: Board, nets: [Coverage], route: [PadId], log: [Measurement]) -> List<Text> {
  // Below the summary are the lines of each net that needs a measurement, and at most one more.
  claim needs(board, nets).flat_map(need => need_lines(board, need)).is_prefix_of(result[1..])
  claim result.size <= 2 + needs(board, nets).flat_map(need => need_lines(board, need)).size

  all_needs = needs(board, nets)
  var lines: List<Text> = [summary(all_needs.size, nets.size)]
  lines.append(all_needs.flat_map(need => need_lines(board, need)))

  strays = pads_off_route(route, log).map(pad => board.pads.at(pad).name)
  if not strays.is_empty() {
    lines.push("Warning: the log has pads that the route never visits: {strays.join(" ")}")
  }

  lines
}

fn need_lines(board: Board, need: Need) -> List<Text> {
  claim result.size == 1 + need.shorts.size + need.opens.size
  claim result[0] == board.nets.at(need.net).name
  claim every at, short in need.shorts {
    if short.measurement is some(entry) { result[1 + at].ends_with(measure(board, entry)) }
  }

  claim every at, short in need.shorts {
    result[1 + at].starts_with(short_start(board, short.other))
  }

  claim every at, open in need.opens {
    result[1 + need.shorts.size + at].ends_with(measure(board, open))
  }

  var lines: List<Text> = [board.nets.at(need.net).name]
  lines.append(
    need.shorts.map(short => short_start(board, short.other) + short_advice(board, need.net, short))
  )
  lines.append(need.opens.map(open => "  open: {measure(board, open)}"))
  lines
}

fn summary(incomplete: Size, total: Size) -> Text {
  if total == 0 { return "The board has no nets." }
  if incomplete == 0 { return "Every net is covered for shorts and opens." }
  verb = if incomplete == 1 { "needs" } else { "need" }
  "{incomplete.with_commas()} of {total.with_noun("net", "nets")} still {verb} a measurement:"
}

fn short_start(board: Board, other: Neighbour) -> Text {
  name = board.nets.at(other.net).name
  if board.stack.is_empty() { return "  short to {name}: " }
  "  short to {name} on {other.layers.map(layer => board.stack[layer]).join(" ")}: "
}

fn short_advice(board: Board, net: NetId, short: Short) -> Text {
  if short.measurement is some(entry) { return measure(board, entry) }
  bare = if board.net_pads.members_of(net).is_empty() { net } else { short.other.net }
  "{board.nets.at(bare).name} has no pad to probe"
}

fn measure(board: Board, entry: Measurement) -> Text {
  "measure {board.pads.at(entry.first).name} {board.pads.at(entry.second).name}"
}

fn pads_off_route(route: [PadId], log: [Measurement]) -> List<PadId> {
  var measured = Set<PadId>()
  for entry in log { measured.extend([entry.first, entry.second]) }
  measured.difference(Set.of(route)).keys()
}

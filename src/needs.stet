// Decides which measurements the report asks for.
import ./board { Board, NetId, PadId }
import ./coverage { Coverage, Neighbour, assess, is_all_joined, was_measured }
import ./geometry { Length }
import ./islands { are_joined }
import ./neighbours { are_neighbours }
import ./probing { Measurement }

// A neighbour that wasn't measured. There's no measurement to make if either net has no pad.
pub data Short { other: Neighbour, measurement: Measurement? }

// What one net still needs.
pub data Need { net: NetId, shorts: List<Short>, opens: List<Measurement> }

spec fn has_pads(board: Board, net: NetId) -> Bool { board.net_pads.members_of(net).size > 0 }

// The measurement is between a pad of each net, and there is one whenever both have pads.
spec fn Short.is_right(self, board: Board, net: NetId) -> Bool {
  match @measurement {
    some(entry) => board.net_pads.owner_of(entry.first) == net
      and board.net_pads.owner_of(entry.second) == @other.net
    none => not has_pads(board, net) or not has_pads(board, @other.net)
  }
}

// It has a short for each unmeasured neighbour, and an open from the first island to each other
// one.
spec fn Need.answers(self, board: Board, coverage: Coverage) -> Bool {
  @net == coverage.net
    and (every short in @shorts {
      short.is_right(board, @net) and coverage.unmeasured_neighbours.has(short.other)
    })
    and (every other in coverage.unmeasured_neighbours {
      any short in @shorts { short.other == other }
    })
    and @opens.size == max(coverage.islands.size - 1, 0)
    and every at, open in @opens {
      open.first == coverage.islands[0] and open.second == coverage.islands[at + 1]
    }
}

pub fn needs(board: Board, nets: [Coverage]) -> List<Need> {
  claim every coverage in nets {
    if not coverage.is_complete() {
      any need in result { need.answers(board, coverage) }
    }
  }

  claim every need in result {
    any coverage in nets { not coverage.is_complete() and need.answers(board, coverage) }
  }

  nets.filter(coverage => not coverage.is_complete()).map(coverage => need_of(board, coverage))
}

fn need_of(board: Board, coverage: Coverage) -> Need {
  claim result.answers(board, coverage)

  islands = coverage.islands
  Need {
    net: coverage.net,
    shorts: coverage.unmeasured_neighbours
      .sorted_by(other => board.nets.at(other.net).name[..])
      .map(other => Short { other, measurement: between(board, coverage.net, other) }),
    opens: List.filled_by(max(islands.size - 1, 0), at => Measurement {
      first: islands[0],
      second: islands[at + 1],
    }),
  }
}

fn between(board: Board, net: NetId, other: Neighbour) -> Measurement? {
  claim Short { other, measurement: result }.is_right(board, net)

  Measurement {
    first: try board.net_pads.members_of(net).first(),
    second: try board.net_pads.members_of(other.net).first(),
  }
}

spec fn is_covered(
  board: Board,
  default_clearance: Length,
  log: [Measurement],
  net: NetId,
) -> Bool {
  is_all_joined(board, log, net) and every other: NetId {
    if are_neighbours(board, default_clearance, net, other) { was_measured(board, log, net, other) }
  }
}

// A net is listed exactly when the log doesn't cover it for both shorts and opens.
pub proof fn the_uncovered_nets_are_listed(
  board: Board,
  default_clearance: Length,
  log: [Measurement],
  net: NetId,
) {
  require every entry in log { board.pads.has(entry.first) and board.pads.has(entry.second) }
  require board.nets.has(net)

  claim if assess(board, default_clearance, log) returns nets
      and needs(board, nets) returns listed {
    (any need in listed { need.net == net }) == not is_covered(board, default_clearance, log, net)
  }
}

// The log has each measurement that the need asks for.
spec fn Need.is_met_by(self, log: [Measurement]) -> Bool {
  (every open in @opens { log.has(open) }) and every short in @shorts {
    if short.measurement is some(entry) { log.has(entry) }
  }
}

// Once the listed measurements are in the log, all that's left is a short to or from a net that has
// no pad.
pub proof fn the_listed_measurements_are_enough(
  board: Board,
  default_clearance: Length,
  log: [Measurement],
  longer: [Measurement],
  net: NetId,
) {
  require every entry in log { board.pads.has(entry.first) and board.pads.has(entry.second) }
  require board.nets.has(net)
  require every entry in log { longer.has(entry) }
  require every need in needs(board, assess(board, default_clearance, log)) {
    need.is_met_by(longer)
  }

  claim is_all_joined(board, longer, net)
  claim every other: NetId {
    if are_neighbours(board, default_clearance, net, other)
        and has_pads(board, net)
        and has_pads(board, other) {
      was_measured(board, longer, net, other)
    }
  }

  nets = assess(board, default_clearance, log)
  if nets.first_where(coverage => coverage.net == net) is some(coverage) {
    prove every a: PadId {
      every b: PadId {
        if are_joined(board, log, a, b) { are_joined(board, longer, a, b) }
      }
    } by {
      islands.stay_joined(board, log, longer, a, b)
    }

    prove every other: NetId {
      if was_measured(board, log, net, other) { was_measured(board, longer, net, other) }
    }

    if not coverage.is_complete() {
      if needs(board, nets).first_where(need => need.answers(board, coverage)) is some(need) {
        opens_join_all(board, log, longer, coverage, need)
        shorts_measure_all(board, longer, coverage, need)
      }
    }
  }
}

proof fn opens_join_all(
  board: Board,
  log: [Measurement],
  longer: [Measurement],
  found: Coverage,
  need: Need,
) {
  require every entry in log { longer.has(entry) }
  require coverage.are_islands(board, log, found.net, found.islands)
  require need.answers(board, found), need.is_met_by(longer)
  claim is_all_joined(board, longer, found.net)

  if found.islands.first() is some(first) {
    prove every at in 0..found.islands.size {
      are_joined(board, longer, first, found.islands[at])
    } by {
      if at == 0 {
        islands.joined_to_itself(board, longer, first)
      } else {
        islands.link_joins(board, longer, first, found.islands[at])
      }
    }

    prove every pad in board.net_pads.members_of(found.net) {
      are_joined(board, longer, first, pad)
    } by {
      if found.islands.first_where(island => are_joined(board, log, island, pad)) is some(island) {
        // The pad is still joined to its island.
        islands.stay_joined(board, log, longer, island, pad)

        // That island is now joined to the first.
        islands.joined_through(board, longer, first, island, pad)
      }
    }
  }
}

proof fn shorts_measure_all(board: Board, longer: [Measurement], found: Coverage, need: Need) {
  require need.answers(board, found), need.is_met_by(longer)
  claim every other in found.unmeasured_neighbours {
    if has_pads(board, found.net) and has_pads(board, other.net) {
      was_measured(board, longer, found.net, other.net)
    }
  }
}

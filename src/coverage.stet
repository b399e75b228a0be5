// Works out how well the log covers each net, for shorts and for opens.
import ./board { Board, NetId, PadId, Piece }
import ./geometry { Length, comes_within }
import ./islands { are_joined, are_leaders, island_leaders }
import ./layers { Layer }
import ./neighbours { Neighbours, are_neighbours, are_neighbours_on, find_neighbours }
import ./probing { Measurement }

type NetPairs = Set<(NetId, NetId)>

// Another net, and the layers on which it comes within the clearance, top first.
pub data Neighbour { net: NetId, layers: List<Layer> }

pub type Coverage {
  pub readonly net: NetId,
  pub readonly unmeasured_neighbours: List<Neighbour>,
  // One pad from each group of the net's pads that measurements join.
  pub readonly islands: List<PadId>,
}

pub fn Coverage.is_short_covered(self) -> Bool { @unmeasured_neighbours.is_empty() }
pub fn Coverage.is_open_covered(self) -> Bool { @islands.size <= 1 }
pub fn Coverage.is_complete(self) -> Bool { @is_short_covered() and @is_open_covered() }

// The log holds a measurement between a pad of each net, in either order.
pub spec fn was_measured(board: Board, log: [Measurement], a: NetId, b: NetId) -> Bool {
  any entry in log {
    first = board.net_pads.owner_of(entry.first)
    second = board.net_pads.owner_of(entry.second)
    (first == a and second == b) or (first == b and second == a)
  }
}

// The list has each layer on which the two nets are neighbours, top first, and no other.
pub spec fn are_shared_layers(
  board: Board,
  default_clearance: Length,
  a: NetId,
  b: NetId,
  listed: [Layer],
) -> Bool {
  is_top_first(listed) and every layer: Layer {
    listed.has(layer) == are_neighbours_on(board, default_clearance, layer, a, b)
  }
}

spec fn is_top_first(listed: [Layer]) -> Bool {
  every j in 0..listed.size {
    every i in 0..j { listed[i] < listed[j] }
  }
}

// Measurements join every two of the net's pads, directly or in a chain.
pub spec fn is_all_joined(board: Board, log: [Measurement], net: NetId) -> Bool {
  every a in board.net_pads.members_of(net) {
    every b in board.net_pads.members_of(net) { are_joined(board, log, a, b) }
  }
}

// Each of the net's pads is joined to one of the islands, and no two of those are joined.
pub spec fn are_islands(board: Board, log: [Measurement], net: NetId, islands: [PadId]) -> Bool {
  (every island in islands { board.net_pads.owner_of(island) == net })
    and (every pad in board.net_pads.members_of(net) {
      any island in islands { are_joined(board, log, island, pad) }
    })
    and every j in 0..islands.size {
      every i in 0..j { not are_joined(board, log, islands[i], islands[j]) }
    }
}

// Returns each net's coverage, in the order of their names.
pub fn assess(board: Board, default_clearance: Length, log: [Measurement]) -> List<Coverage> {
  require every entry in log { board.pads.has(entry.first) and board.pads.has(entry.second) }

  // No net is left out, and none is counted twice.
  claim result.size == board.nets.by_id.size()
  claim every net: NetId {
    if board.nets.has(net) {
      any coverage in result { coverage.net == net }
    }
  }

  // A net is short-covered exactly when it was measured against every neighbour.
  claim every coverage in result {
    coverage.is_short_covered() == every other: NetId {
      if are_neighbours(board, default_clearance, coverage.net, other) {
        was_measured(board, log, coverage.net, other)
      }
    }
  }

  // No needed measurement is missing from a net's list, and none is asked for needlessly.
  claim every coverage in result {
    every other: NetId {
      (any neighbour in coverage.unmeasured_neighbours { neighbour.net == other })
        == (are_neighbours(board, default_clearance, coverage.net, other)
          and not was_measured(board, log, coverage.net, other))
    }
  }

  claim every coverage in result {
    every neighbour in coverage.unmeasured_neighbours {
      are_shared_layers(board, default_clearance, coverage.net, neighbour.net, neighbour.layers)
    }
  }

  // A net is open-covered exactly when measurements join all of its pads.
  claim every coverage in result {
    coverage.is_open_covered() == is_all_joined(board, log, coverage.net)
  }

  claim every coverage in result { are_islands(board, log, coverage.net, coverage.islands) }

  neighbours = find_neighbours(board, default_clearance)
  prove every a: NetId {
    every b: NetId {
      were_found(neighbours, a, b) == are_neighbours(board, default_clearance, a, b)
    }
  }

  measured = measured_pairs(board, log)
  leaders = island_leaders(board, log)
  nets = board.in_name_order(board.nets.by_id.ids())
  nets.map(net => Coverage {
    net,
    unmeasured_neighbours: unmeasured_neighbours(net, neighbours, measured),
    islands: islands_of(board, net, leaders),
  })
}

// Whatever clearance the other net has, no net is short-covered until it has been measured against
// all copper within its own, or within the default one if it has none.
pub proof fn no_tick_comes_early(
  board: Board,
  default_clearance: Length,
  log: [Measurement],
  own: Piece,
  other: Piece,
  layer: Layer,
) {
  require every entry in log { board.pads.has(entry.first) and board.pads.has(entry.second) }
  require board.has_piece(own), board.has_piece(other), own.net != other.net
  require own.span.top <= layer <= own.span.bottom, other.span.top <= layer <= other.span.bottom

  spec distance = board.own_clearances.get(own.net) else default_clearance

  require comes_within(own.shape, other.shape, distance)

  claim every coverage in assess(board, default_clearance, log) {
    if coverage.net == own.net and coverage.is_short_covered() {
      was_measured(board, log, own.net, other.net)
    }
  }

  larger = max(distance, board.clearance_of(other.net, default_clearance))
  geometry.wider_clearance_keeps_close(own.shape, other.shape, distance, larger)
  prove are_neighbours_on(board, default_clearance, layer, own.net, other.net)
}

fn islands_of(board: Board, net: NetId, leaders: Set<PadId>) -> List<PadId> {
  claim every log: List<Measurement> {
    if are_leaders(board, log, leaders) {
      are_islands(board, log, net, result) and (result.size <= 1) == is_all_joined(board, log, net)
    }
  }

  own = board.net_pads.members_of(net).filter(pad => leaders.has(pad))
  prove every pad in board.net_pads.members_of(net) {
    board.pads.has(pad) and board.net_pads.owner_of(pad) == net
  }

  prove every pad: PadId {
    if leaders.has(pad) and board.net_pads.owner_of(pad) == net { own.has(pad) }
  }

  prove every log: List<Measurement> {
    every pad in board.net_pads.members_of(net) {
      every leader: PadId {
        if leaders.has(leader) and are_joined(board, log, leader, pad) { own.has(leader) }
      }
    }
  } by {
    islands.joined_pads_share_a_net(board, log, leader, pad)
  }

  own
}

fn unmeasured_neighbours(
  net: NetId,
  neighbours: [Neighbours],
  measured: NetPairs,
) -> List<Neighbour> {
  claim every other: NetId {
    (any neighbour in result { neighbour.net == other })
      == (were_found(neighbours, net, other) and not measured.has((net, other)))
  }

  claim every neighbour in result {
    were_found_on(neighbours, net, neighbour.net, neighbour.layers)
  }

  neighbours_of(net, neighbours)
    .filter(other => not measured.has((net, other)))
    .map(other => Neighbour { net: other, layers: shared_layers(net, other, neighbours) })
}

// `neighbours` has the two nets as neighbours on some layer.
spec fn were_found(neighbours: [Neighbours], a: NetId, b: NetId) -> Bool {
  any layer in 0..neighbours.size { neighbours[layer].has(a, b) }
}

spec fn were_found_on(neighbours: [Neighbours], a: NetId, b: NetId, listed: [Layer]) -> Bool {
  is_top_first(listed) and every layer: Layer {
    listed.has(layer) == (layer < neighbours.size and neighbours[layer].has(a, b))
  }
}

fn neighbours_of(net: NetId, neighbours: [Neighbours]) -> List<NetId> {
  claim every other: NetId { result.has(other) == were_found(neighbours, net, other) }

  var others = Set<NetId>()
  for index, on_layer in neighbours {
    invariant every other: NetId {
      others.has(other) == were_found(neighbours[..index], net, other)
    }

    others.extend(on_layer.rights_of(net))
  }

  others.keys()
}

fn shared_layers(net: NetId, other: NetId, neighbours: [Neighbours]) -> List<Layer> {
  claim were_found_on(neighbours, net, other, result)

  var shared = List<Layer>()
  for layer, on_layer in neighbours {
    if on_layer.has(net, other) { shared.push(layer) }
  }

  shared
}

fn measured_pairs(board: Board, log: [Measurement]) -> NetPairs {
  claim every a: NetId {
    every b: NetId { result.has((a, b)) == was_measured(board, log, a, b) }
  }

  var pairs = Set<(NetId, NetId)>()
  for index, entry in log {
    invariant every a: NetId {
      every b: NetId { pairs.has((a, b)) == was_measured(board, log[..index], a, b) }
    }

    (first, second) = (board.net_of(entry.first), board.net_of(entry.second))
    pairs.add((first, second))
    pairs.add((second, first))
  }

  pairs
}

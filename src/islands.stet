// Finds the groups of pads that measurements join, which is what tests a net for opens.
import graph { UnionFind }
import ./board { Board, PadId }
import ./probing { Measurement }

// The pads are on one net, and the log has a measurement between them. A measurement between two
// nets joins nothing, since it expects them to be apart.
pub spec fn are_linked(board: Board, log: [Measurement], a: PadId, b: PadId) -> Bool {
  board.net_pads.owner_of(a) == board.net_pads.owner_of(b) and any entry in log {
    (entry.first == a and entry.second == b) or (entry.first == b and entry.second == a)
  }
}

pub spec data Chain { pads: List<PadId> }

// The chain goes from a to b, and each of its pads is linked to the next.
pub spec fn Chain.joins(self, board: Board, log: [Measurement], a: PadId, b: PadId) -> Bool {
  @pads.size > 0
    and @pads[0] == a
    and @pads[@pads.size - 1] == b
    and every at in 1..@pads.size { are_linked(board, log, @pads[at - 1], @pads[at]) }
}

pub spec fn are_joined(board: Board, log: [Measurement], a: PadId, b: PadId) -> Bool {
  opaque
  any chain: Chain { chain.joins(board, log, a, b) }
}

// There's just one leader in each group of pads that measurements join.
pub spec fn are_leaders(board: Board, log: [Measurement], leaders: Set<PadId>) -> Bool {
  (every pad: PadId {
    if board.pads.has(pad) {
      any leader: PadId { leaders.has(leader) and are_joined(board, log, leader, pad) }
    }
  })
    and every a: PadId {
      every b: PadId {
        if leaders.has(a) and leaders.has(b) and are_joined(board, log, a, b) { a == b }
      }
    }
}

pub fn island_leaders(board: Board, log: [Measurement]) -> Set<PadId> {
  require every entry in log { board.pads.has(entry.first) and board.pads.has(entry.second) }

  claim are_leaders(board, log, result)

  pads = board.pads.by_id
  var islands = UnionFind.new()
  prove every pad: PadId { are_joined(board, log, pad, pad) } by {
    joined_to_itself(board, log, pad)
  }

  for index, entry in log {
    invariant every at in 0..pads.size() {
      0 <= islands.smallest_in_set(at) <= at
        and islands.smallest_in_set(islands.smallest_in_set(at)) == islands.smallest_in_set(at)
    }

    invariant roots_are_joined(board, log, islands)
    invariant respects_links(board, log[..index], islands)

    if board.net_of(entry.first) == board.net_of(entry.second) {
      spec before = islands
      _ = islands.union(pads.position_of(entry.first), pads.position_of(entry.second))
      proof union_keeps_roots_joined(board, log, before, islands, entry.first, entry.second)
    }
  }

  prove every a: PadId {
    every b: PadId {
      if are_joined(board, log, a, b) { root(board, islands, a) == root(board, islands, b) }
    }
  } by {
    joined_pads_share_a_root(board, log, islands, a, b)
  }

  roots = islands.labels(pads.size())
  leaders = Set.of(pads.ids().filter(pad => roots[pads.position_of(pad)] == pads.position_of(pad)))
  prove every pad: PadId {
    if pads.has(pad) {
      leader = pads.id_at(roots[pads.position_of(pad)])
      leaders.has(leader) and are_joined(board, log, leader, pad)
    }
  }

  leaders
}

spec fn root(board: Board, islands: UnionFind, pad: PadId) -> Int {
  if board.pads.has(pad) { islands.smallest_in_set(board.pads.by_id.position_of(pad)) } else { -1 }
}

// Pads in one set are joined.
spec fn roots_are_joined(board: Board, log: [Measurement], islands: UnionFind) -> Bool {
  every a: PadId {
    every b: PadId {
      if board.pads.has(a) and root(board, islands, a) == root(board, islands, b) {
        are_joined(board, log, a, b)
      }
    }
  }
}

// Linked pads are in one set.
spec fn respects_links(board: Board, log: [Measurement], islands: UnionFind) -> Bool {
  every entry in log {
    if board.net_pads.owner_of(entry.first) == board.net_pads.owner_of(entry.second) {
      root(board, islands, entry.first) == root(board, islands, entry.second)
    }
  }
}

proof fn union_keeps_roots_joined(
  board: Board,
  log: [Measurement],
  before: UnionFind,
  after: UnionFind,
  first: PadId,
  second: PadId,
) {
  require roots_are_joined(board, log, before), are_linked(board, log, first, second)
  require board.pads.has(first), board.pads.has(second)
  require every a: PadId {
    every b: PadId {
      if board.pads.has(a) and root(board, after, a) == root(board, after, b) {
        root(board, before, a) == root(board, before, b)
          or (root(board, before, a) == root(board, before, first)
            and root(board, before, b) == root(board, before, second))
          or (root(board, before, a) == root(board, before, second)
            and root(board, before, b) == root(board, before, first))
      }
    }
  }

  claim roots_are_joined(board, log, after)

  // A pad of either set is joined to one of the other through the new link.
  link_joins(board, log, first, second)
  link_joins(board, log, second, first)  // The link goes both ways.
}

pub proof fn joined_to_itself(board: Board, log: [Measurement], pad: PadId) {
  claim are_joined(board, log, pad, pad)
  prove Chain { pads: [pad] }.joins(board, log, pad, pad)
}

pub proof fn link_joins(board: Board, log: [Measurement], a: PadId, b: PadId) {
  require are_linked(board, log, a, b)
  claim are_joined(board, log, a, b)
  prove Chain { pads: [a, b] }.joins(board, log, a, b)
}

pub proof fn joined_both_ways(board: Board, log: [Measurement], a: PadId, b: PadId) {
  about are_joined(board, log, a, b)
  claim if are_joined(board, log, a, b) { are_joined(board, log, b, a) }
  prove every chain: Chain {
    if chain.joins(board, log, a, b) {
      Chain { pads: chain.pads.reversed() }.joins(board, log, b, a)
    }
  }
}

pub proof fn joined_through(board: Board, log: [Measurement], a: PadId, b: PadId, c: PadId) {
  about are_joined(board, log, a, b), are_joined(board, log, b, c)
  claim if are_joined(board, log, a, b) and are_joined(board, log, b, c) {
    are_joined(board, log, a, c)
  }

  prove every first: Chain {
    every second: Chain {
      if first.joins(board, log, a, b) and second.joins(board, log, b, c) {
        Chain { pads: first.pads + second.pads[1..] }.joins(board, log, a, c)
      }
    }
  }
}

pub proof fn joined_pads_share_a_net(board: Board, log: [Measurement], a: PadId, b: PadId) {
  about are_joined(board, log, a, b)
  claim if are_joined(board, log, a, b) { board.net_pads.owner_of(a) == board.net_pads.owner_of(b) }
  prove every chain: Chain {
    if chain.joins(board, log, a, b) {
      every at in 0..chain.pads.size {
        board.net_pads.owner_of(chain.pads[at]) == board.net_pads.owner_of(a)
      }
    }
  }
}

proof fn joined_pads_share_a_root(
  board: Board,
  log: [Measurement],
  islands: UnionFind,
  a: PadId,
  b: PadId,
) {
  require respects_links(board, log, islands)
  claim if are_joined(board, log, a, b) { root(board, islands, a) == root(board, islands, b) }
  prove every chain: Chain {
    if chain.joins(board, log, a, b) {
      every at in 0..chain.pads.size {
        root(board, islands, chain.pads[at]) == root(board, islands, a)
      }
    }
  }
}

pub proof fn stay_joined(
  board: Board,
  log: [Measurement],
  longer: [Measurement],
  a: PadId,
  b: PadId,
) {
  require every entry in log { longer.has(entry) }
  claim if are_joined(board, log, a, b) { are_joined(board, longer, a, b) }
}

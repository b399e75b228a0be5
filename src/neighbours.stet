// Finds the nets whose copper comes within the clearance of each other on a layer. Between two
// nets, the larger of their clearances holds.
import idmap { ManyToMany }
import ./board { Board, Net, NetId, Piece }
import ./geometry { Length, Shape, comes_within, is_within }
import ./layers { Layer, layers_of }

// The neighbours on one layer.
pub type Neighbours = ManyToMany<Net, Net, ()>

pub spec fn are_neighbours_on(
  board: Board,
  default_clearance: Length,
  layer: Int,
  a: NetId,
  b: NetId,
) -> Bool {
  opaque
  larger = max(board.clearance_of(a, default_clearance), board.clearance_of(b, default_clearance))
  a != b and any first: Piece {
    any second: Piece {
      board.has_piece(first)
        and first.net == a
        and first.span.top <= layer <= first.span.bottom
        and board.has_piece(second)
        and second.net == b
        and second.span.top <= layer <= second.span.bottom
        and comes_within(first.shape, second.shape, larger)
    }
  }
}

pub spec fn are_neighbours(board: Board, default_clearance: Length, a: NetId, b: NetId) -> Bool {
  any layer: Int { are_neighbours_on(board, default_clearance, layer, a, b) }
}

// Returns the neighbours on each layer, top first.
pub fn find_neighbours(board: Board, default_clearance: Length) -> List<Neighbours> {
  claim result.size <= layers.max_layers
  claim every layer: Int {
    every a: NetId {
      every b: NetId {
        (0 <= layer < result.size and result[layer].has(a, b))
          == are_neighbours_on(board, default_clearance, layer, a, b)
      }
    }
  }

  layers_of(board.stack).map(layer => neighbours_on(board, default_clearance, layer))
}

fn neighbours_on(board: Board, default_clearance: Length, layer: Layer) -> Neighbours {
  claim every a: NetId {
    every b: NetId {
      result.has(a, b) == are_neighbours_on(board, default_clearance, layer, a, b)
    }
  }

  claim every a: NetId {
    every b: NetId { result.has(a, b) == result.has(b, a) }
  }

  prove every a: Shape {
    every b: Shape {
      every gap: Length { is_within(a, b, gap) == comes_within(a, b, gap) }
    }
  } by {
    geometry.is_within_is_exact(a, b, gap)
  }

  sweep(zones_on(board, default_clearance, layer))
}

// A piece of copper, and its net's clearance around it.
data Zone { net: NetId, shape: Shape, clearance: Length }

fn Zone.left(self) -> Int { @shape.bounds().left - @clearance }
fn Zone.right(self) -> Int { @shape.bounds().right + @clearance }

// Returns a zone for each piece on the layer, from left to right.
fn zones_on(board: Board, default_clearance: Length, layer: Layer) -> List<Zone> {
  claim every zone in result {
    zone.clearance == board.clearance_of(zone.net, default_clearance) and any piece: Piece {
      board.has_piece(piece)
        and piece.span.has(layer)
        and piece.net == zone.net
        and piece.shape == zone.shape
    }
  }

  claim every piece: Piece {
    if board.has_piece(piece) and piece.span.has(layer) {
      any zone in result { piece.net == zone.net and piece.shape == zone.shape }
    }
  }

  claim every j in 0..result.size {
    every i in 0..j { result[i].left() <= result[j].left() }
  }

  var zones = board.copper().filter(piece => piece.span.has(layer)).map(piece => Zone {
    net: piece.net,
    shape: piece.shape,
    clearance: board.clearance_of(piece.net, default_clearance),
  })

  zones.sort_by_int(zone => zone.left())
  zones
}

spec fn is_close_pair(first: Zone, second: Zone) -> Bool {
  first.net != second.net
    and is_within(first.shape, second.shape, max(first.clearance, second.clearance))
}

// Every pair of neighbours comes from a close pair of zones, and goes both ways.
spec fn is_justified(found: Neighbours, zones: [Zone]) -> Bool {
  every a: NetId {
    every b: NetId {
      if found.has(a, b) {
        found.has(b, a) and any first in zones {
          any second in zones {
            first.net == a and second.net == b and is_close_pair(first, second)
          }
        }
      }
    }
  }
}

// Goes from left to right, so that a zone is only compared with those that begin before it ends.
// So a wide clearance only lengthens the search for its own net.
fn sweep(zones: [Zone]) -> Neighbours {
  proved require every j in 0..zones.size {
    every i in 0..j { zones[i].left() <= zones[j].left() }
  }

  claim is_justified(result, zones)
  claim every first in zones {
    every second in zones {
      if is_close_pair(first, second) { result.has(first.net, second.net) }
    }
  }

  var found: Neighbours = ManyToMany.new()

  // The zones of a close pair overlap by the smaller of their clearances, so by at least this.
  overlap = zones.map(zone => zone.clearance).min() else return found
  for index, zone in zones {
    invariant is_justified(found, zones)
    invariant every i in 0..index {
      every j in i + 1..zones.size {
        if is_close_pair(zones[i], zones[j]) { found.has(zones[i].net, zones[j].net) }
      }
    }

    spec earlier = found
    (bounds, limit) = (zone.shape.bounds(), zone.right() - overlap)
    for later in index + 1..zones.size {
      invariant is_justified(found, zones)
      invariant every a: NetId {
        every b: NetId {
          if earlier.has(a, b) { found.has(a, b) }
        }
      }

      invariant every j in index + 1..later {
        if is_close_pair(zone, zones[j]) { found.has(zone.net, zones[j].net) }
      }

      other = zones[later]
      if other.left() > limit { break }
      clearance = max(zone.clearance, other.clearance)
      if not bounds.is_near(other.shape.bounds(), clearance) { continue }

      // A wide clearance reaches the same net many times, and once is enough.
      if other.net == zone.net or found.has(zone.net, other.net) { continue }
      if is_within(zone.shape, other.shape, clearance) {
        prove is_close_pair(zone, other) and is_close_pair(other, zone) by {
          geometry.is_within_is_symmetric(zone.shape, other.shape, clearance)
        }

        _ = found.add(zone.net, other.net, ())
        _ = found.add(other.net, zone.net, ())
      }
    }
  }

  found
}

// Finds the nets whose copper comes within the clearance of each other on a layer.
import idmap { ManyToMany }
import ./board { Board, Net, NetId, Piece }
import ./geometry { Length, Shape, comes_within, is_within }
import ./layers { Layer, layers_of }

// The neighbours on one layer.
pub type Neighbours = ManyToMany<Net, Net, ()>

pub spec fn are_neighbours_on(
  board: Board,
  clearance: Length,
  layer: Int,
  a: NetId,
  b: NetId,
) -> Bool {
  opaque
  a != b and any first: Piece {
    any second: Piece {
      board.has_piece(first)
        and first.net == a
        and first.span.top <= layer <= first.span.bottom
        and board.has_piece(second)
        and second.net == b
        and second.span.top <= layer <= second.span.bottom
        and comes_within(first.shape, second.shape, clearance)
    }
  }
}

pub spec fn are_neighbours(board: Board, clearance: Length, a: NetId, b: NetId) -> Bool {
  any layer: Int { are_neighbours_on(board, clearance, layer, a, b) }
}

// Returns the neighbours on each layer, top first.
pub fn find_neighbours(board: Board, clearance: Length) -> List<Neighbours> {
  claim result.size <= layers.max_layers
  claim every layer: Int {
    every a: NetId {
      every b: NetId {
        (0 <= layer < result.size and result[layer].has(a, b))
          == are_neighbours_on(board, clearance, layer, a, b)
      }
    }
  }

  layers_of(board.stack).map(layer => neighbours_on(board, clearance, layer))
}

fn neighbours_on(board: Board, clearance: Length, layer: Layer) -> Neighbours {
  claim every a: NetId {
    every b: NetId {
      result.has(a, b) == are_neighbours_on(board, clearance, layer, a, b)
    }
  }

  claim every a: NetId {
    every b: NetId { result.has(a, b) == result.has(b, a) }
  }

  prove every a: Shape {
    every b: Shape { is_within(a, b, clearance) == comes_within(a, b, clearance) }
  } by {
    geometry.is_within_is_exact(a, b, clearance)
  }

  var pieces = board.copper()
  pieces.retain(piece => piece.span.has(layer))
  pieces.sort_by_int(piece => piece.shape.bounds().left)
  sweep(pieces, clearance)
}

spec fn is_close_pair(first: Piece, second: Piece, clearance: Length) -> Bool {
  first.net != second.net and is_within(first.shape, second.shape, clearance)
}

// Every link comes from a close pair of pieces, and goes both ways.
spec fn is_justified(links: Neighbours, pieces: [Piece], clearance: Length) -> Bool {
  every a: NetId {
    every b: NetId {
      if links.has(a, b) {
        links.has(b, a) and any first in pieces {
          any second in pieces {
            first.net == a and second.net == b and is_close_pair(first, second, clearance)
          }
        }
      }
    }
  }
}

// Goes from left to right, so that a piece is only compared with those that begin within the
// clearance of its right edge.
fn sweep(pieces: [Piece], clearance: Length) -> Neighbours {
  proved require every j in 0..pieces.size {
    every i in 0..j {
      pieces[i].shape.bounds().left <= pieces[j].shape.bounds().left
    }
  }

  claim is_justified(result, pieces, clearance)
  claim every first in pieces {
    every second in pieces {
      if is_close_pair(first, second, clearance) { result.has(first.net, second.net) }
    }
  }

  var links: Neighbours = ManyToMany.new()
  for index, piece in pieces {
    invariant is_justified(links, pieces, clearance)
    invariant every i in 0..index {
      every j in i + 1..pieces.size {
        if is_close_pair(pieces[i], pieces[j], clearance) {
          links.has(pieces[i].net, pieces[j].net)
        }
      }
    }

    spec earlier = links
    right = piece.shape.bounds().right
    for later in index + 1..pieces.size {
      invariant is_justified(links, pieces, clearance)
      invariant every a: NetId {
        every b: NetId {
          if earlier.has(a, b) { links.has(a, b) }
        }
      }

      invariant every j in index + 1..later {
        if is_close_pair(piece, pieces[j], clearance) { links.has(piece.net, pieces[j].net) }
      }

      other = pieces[later]
      if other.shape.bounds().left > right + clearance { break }
      if other.net != piece.net and is_within(piece.shape, other.shape, clearance) {
        prove is_close_pair(piece, other, clearance) and is_close_pair(other, piece, clearance) by {
          geometry.is_within_is_symmetric(piece.shape, other.shape, clearance)
        }

        _ = links.add(piece.net, other.net, ())
        _ = links.add(other.net, piece.net, ())
      }
    }
  }

  links
}

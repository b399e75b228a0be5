// A board's copper: its nets, and the pads, traces and vias that belong to them.
import idmap { Groups, Id, IdMap, NamedIdMap }
import unicode
import ./geometry { Length, Shape, Stroke }
import ./layers { Layer, Span, Stack, bottom_of }
import ./names { Name, Spellings, are_different_texts }

pub data Net { name: Name }
pub data Pad { name: Name, shape: Shape, span: Span }

// Copper that can't be probed: a via, or one straight run of a trace.
pub data Track { stroke: Stroke, span: Span, is_via: Bool }

pub type NetId = Id<Net>
pub type PadId = Id<Pad>
pub type TrackId = Id<Track>

pub type Board {
  pub readonly stack: Stack,
  pub readonly nets: NamedIdMap<Text, Net> = NamedIdMap.new(),
  pub readonly pads: NamedIdMap<Text, Pad> = NamedIdMap.new(),
  pub readonly tracks: IdMap<Track> = IdMap.new(),
  pub readonly net_pads: Groups<Net, Pad> = Groups.new(),
  pub readonly net_tracks: Groups<Net, Track> = Groups.new(),
  pub readonly own_clearances: Map<NetId, Length> = Map(),
  pub readonly net_spellings: Spellings = Spellings.new(),
  pub readonly pad_spellings: Spellings = Spellings.new(),
}
  // Every pad belongs to exactly one net of the board, since a group's member has only one owner.
  claim @net_pads.joins(@nets.by_id, @pads.by_id)
  claim every pad: PadId {
    if @pads.has(pad) { @net_pads.owner_of(pad) is not none }
  }

  // So does every track.
  claim @net_tracks.joins(@nets.by_id, @tracks)
  claim every track: TrackId {
    if @tracks.has(track) { @net_tracks.owner_of(track) is not none }
  }

  // A pad or a net is found by the name that it shows, and by no other.
  claim every name: Text {
    every pad: PadId {
      (@pads.find(name) == pad) == (@pads.get(pad) is some(found) and found.name == name)
    }
  }
  claim every name: Text {
    every net: NetId {
      (@nets.find(name) == net) == (@nets.get(net) is some(found) and found.name == name)
    }
  }

  // No two layers, no two nets and no two pads have names that are the same text to Unicode.
  claim are_different_texts(@stack)
  claim every a: NetId {
    every b: NetId {
      if @nets.get(a) is some(first) and @nets.get(b) is some(second) and a != b {
        unicode.nfc_spec(first.name) != unicode.nfc_spec(second.name)
      }
    }
  }
  claim every a: PadId {
    every b: PadId {
      if @pads.get(a) is some(first) and @pads.get(b) is some(second) and a != b {
        unicode.nfc_spec(first.name) != unicode.nfc_spec(second.name)
      }
    }
  }

  // Each name's spelling is kept.
  claim every net: NetId {
    if @nets.get(net) is some(found) { @net_spellings.has(found.name) }
  }
  claim every pad: PadId {
    if @pads.get(pad) is some(found) { @pad_spellings.has(found.name) }
  }

  // Every net has some copper to draw and to mark.
  claim every net: NetId {
    if @nets.has(net) {
      @net_pads.members_of(net).size + @net_tracks.members_of(net).size > 0
    }
  }

  // All copper is on the board's layers, and a probe can touch every pad.
  claim every pad: PadId {
    if @pads.get(pad) is some(found) {
      found.span.bottom <= bottom_of(@stack) and found.span.can_be_probed(@stack)
    }
  }
  claim every track: TrackId {
    if @tracks.get(track) is some(found) { found.span.bottom <= bottom_of(@stack) }
  }

  // Only the board's nets have clearances.
  claim every net: NetId {
    if @own_clearances.has(net) { @nets.has(net) }
  }

pub fn Board.new(take stack: Stack) -> Board {
  proved require are_different_texts(stack)

  claim result.stack == stack and result.nets.by_id.size() == 0 and result.own_clearances.size == 0
  claim every piece: Piece { not result.has_piece(piece) }
  claim every name: Text { result.pads.find(name) is none }

  Board { stack }
}

// Returns false if the board already has a pad with this name, even on the same net.
pub fn Board.add_pad(edit self, name: Name, net_name: Name, shape: Shape, span: Span) -> Bool {
  require span.bottom <= bottom_of(@stack), span.can_be_probed(@stack)
  proved require @pad_spellings.admits(name), @net_spellings.admits(net_name)

  claim result == ((old @pads).find(name) is none)

  claim if not result { identical(self, old self) }
  claim identical(@own_clearances, old @own_clearances)

  // The new pad has the name, the net, the shape and the layers that were given, and is the only
  // new copper.
  claim if result { @has_pad(name, net_name, shape, span) }
  claim if result { @has_grown_by(old self, net_name, shape, span) }

  // No other name becomes a pad's.
  claim every other: Text {
    if other != name { @pads.find(other) == (old @pads).find(other) }
  }

  // No pad is ever moved to another net.
  claim every pad: PadId {
    if (old @pads).has(pad) { @net_pads.owner_of(pad) == (old @net_pads).owner_of(pad) }
  }

  pad = @pads.add(name, Pad { name, shape, span }) else return false
  @pad_spellings.add(name)
  net = @nets.find_or_add_by(net_name, _ => new_net(edit @net_spellings, net_name))
  @net_pads.put(net, pad)
  true
}

pub fn Board.add_track(edit self, net_name: Name, track: Track) {
  require track.span.bottom <= bottom_of(@stack)
  proved require @net_spellings.admits(net_name)

  claim @has_grown_by(old self, net_name, :stroke(track.stroke), track.span)
  claim identical(@pads, old @pads) and identical(@net_pads, old @net_pads)
  claim identical(@own_clearances, old @own_clearances)

  net = @nets.find_or_add_by(net_name, _ => new_net(edit @net_spellings, net_name))
  @net_tracks.put(net, @tracks.add(track))
}

fn new_net(edit spellings: Spellings, name: Name) -> Net {
  proved require spellings.admits(name)

  spellings.add(name)
  Net { name }
}

pub fn Board.set_clearance(edit self, net: NetId, clearance: Length) {
  require @nets.has(net)

  claim identical(self, Board { ..old self, own_clearances: @own_clearances })
  claim every other: NetId {
    @own_clearances.get(other)
      == if other == net { some(clearance) } else { (old @own_clearances).get(other) }
  }

  @own_clearances[net] = clearance
}

// The default is `--clearance`, which holds for the nets that don't have their own.
pub fn Board.clearance_of(self, net: NetId, default_clearance: Length) -> Length {
  claim if @own_clearances.has(net) {
    @own_clearances.get(net) == result
  } else {
    result == default_clearance
  }

  @own_clearances.get(net) else default_clearance
}

pub fn Board.net_of(self, pad: PadId) -> NetId {
  require @pads.has(pad)
  claim @net_pads.owner_of(pad) == result

  @net_pads.owner_of(pad) else panic("every pad has a net")
}

pub fn Board.pads_on(self, net: NetId, layer: Layer) -> List<PadId> {
  claim every pad: PadId {
    result.has(pad)
      == (@net_pads.owner_of(pad) == net
        and @pads.get(pad) is some(found)
        and found.span.top <= layer <= found.span.bottom)
  }

  @net_pads.members_of(net).filter(pad => @pads.at(pad).span.has(layer))
}

pub fn Board.tracks_on(self, net: NetId, layer: Layer) -> List<TrackId> {
  claim every track: TrackId {
    result.has(track)
      == (@net_tracks.owner_of(track) == net
        and @tracks.get(track) is some(found)
        and found.span.top <= layer <= found.span.bottom)
  }

  @net_tracks.members_of(net).filter(track => @tracks.at(track).span.has(layer))
}

pub fn Board.in_name_order(self, nets: [NetId]) -> List<NetId> {
  nets.sorted_by(net => @nets.at(net).name[..])
}

// A pad or a track.
pub data Piece { net: NetId, shape: Shape, span: Span }

pub spec fn Board.has_piece(self, piece: Piece) -> Bool {
  (any pad: PadId {
    @net_pads.owner_of(pad) == piece.net
      and @pads.get(pad) is some(found)
      and found.shape == piece.shape
      and found.span == piece.span
  })
    or (any track: TrackId {
      @net_tracks.owner_of(track) == piece.net
        and @tracks.get(track) is some(found)
        and piece.shape == :stroke(found.stroke)
        and found.span == piece.span
    })
}

pub spec fn Board.has_pad(self, name: Str, net_name: Str, shape: Shape, span: Span) -> Bool {
  @pads.find(name) is some(pad)
    and @nets.find(net_name) is some(net)
    and @net_pads.owner_of(pad) == net
    and @pads.get(pad) is some(found)
    and found.shape == shape
    and found.span == span
}

// The board has the copper and the names that it had, and one more piece on the named net.
pub spec fn Board.has_grown_by(
  self,
  before: Board,
  net_name: Str,
  shape: Shape,
  span: Span,
) -> Bool {
  @nets.find(net_name) is some(net)
    and @stack == before.stack
    and (every piece: Piece {
      @has_piece(piece) == (before.has_piece(piece) or piece == Piece { net, shape, span })
    })
    and (every id: NetId {
      if before.nets.has(id) { @nets.get(id) == before.nets.get(id) }
    })
    and (every id: PadId {
      if before.pads.has(id) { @pads.get(id) == before.pads.get(id) }
    })
}

pub fn Board.copper(self) -> List<Piece> {
  claim every piece in result { @has_piece(piece) }
  claim every piece: Piece {
    if @has_piece(piece) { result.has(piece) }
  }

  pads = @pads.by_id.ids()
    .map(pad => Piece { net: @net_of(pad), shape: @pads.at(pad).shape, span: @pads.at(pad).span })
  tracks = @tracks.ids().map(track => Piece {
    net: @net_tracks.owner_of(track) else panic("every track has a net"),
    shape: :stroke(@tracks.at(track).stroke),
    span: @tracks.at(track).span,
  })

  pads + tracks
}

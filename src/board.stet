// A board's copper: its nets, and the pads and traces that belong to them.
import idmap { Groups, Id, IdMap, NamedIdMap }
import ./geometry { Shape, Stroke }

pub data Net { name: Text }
pub data Pad { name: Text, shape: Shape }

pub type NetId = Id<Net>
pub type PadId = Id<Pad>

pub type Board {
  pub readonly nets: NamedIdMap<Text, Net> = NamedIdMap.new(),
  pub readonly pads: NamedIdMap<Text, Pad> = NamedIdMap.new(),
  // Each straight run of a trace is stored by itself.
  pub readonly traces: IdMap<Stroke> = IdMap.new(),
  pub readonly net_pads: Groups<Net, Pad> = Groups.new(),
  pub readonly net_traces: Groups<Net, Stroke> = Groups.new(),
}
  // Every pad belongs to exactly one net of the board, since a group's member has only one owner.
  claim @net_pads.joins(@nets.by_id, @pads.by_id)
  claim every pad: PadId {
    if @pads.has(pad) { @net_pads.owner_of(pad) is not none }
  }

  // So does every trace.
  claim @net_traces.joins(@nets.by_id, @traces)
  claim every trace: Id<Stroke> {
    if @traces.has(trace) { @net_traces.owner_of(trace) is not none }
  }

pub fn Board.new() -> Board { Board {} }

// Returns false if the board already has a pad with this name, even on the same net.
pub fn Board.add_pad(edit self, name: Str, net_name: Str, shape: Shape) -> Bool {
  claim result == ((old @pads).find(name) is none)

  // No pad is ever moved to another net.
  claim every pad: PadId {
    if (old @pads).has(pad) { @net_pads.owner_of(pad) == (old @net_pads).owner_of(pad) }
  }

  pad = @pads.add(name, Pad { name, shape }) else return false
  net = @nets.find_or_add_by(net_name, _ => Net { name: net_name })
  @net_pads.put(net, pad)
  true
}

pub fn Board.add_trace(edit self, net_name: Str, stroke: Stroke) {
  net = @nets.find_or_add_by(net_name, _ => Net { name: net_name })
  @net_traces.put(net, @traces.add(stroke))
}

pub fn Board.net_of(self, pad: PadId) -> NetId {
  require @pads.has(pad)
  claim @net_pads.owner_of(pad) == result

  @net_pads.owner_of(pad) else panic("every pad has a net")
}

pub fn Board.in_name_order(self, nets: [NetId]) -> List<NetId> {
  nets.sorted_by(net => @nets.at(net).name[..])
}

// A pad or a trace.
pub data Piece { net: NetId, shape: Shape }

pub spec fn Board.has_piece(self, piece: Piece) -> Bool {
  (any pad: PadId {
    @net_pads.owner_of(pad) == piece.net
      and @pads.get(pad) is some(found)
      and found.shape == piece.shape
  })
    or (any trace: Id<Stroke> {
      @net_traces.owner_of(trace) == piece.net
        and piece.shape is :stroke(stroke)
        and @traces.get(trace) == stroke
    })
}

pub fn Board.copper(self) -> List<Piece> {
  claim every piece in result { @has_piece(piece) }
  claim every piece: Piece {
    if @has_piece(piece) { result.has(piece) }
  }

  pads = @pads.by_id.ids().map(pad => Piece { net: @net_of(pad), shape: @pads.at(pad).shape })
  traces = @traces.ids().map(trace => Piece {
    net: @net_traces.owner_of(trace) else panic("every trace has a net"),
    shape: :stroke(@traces.at(trace)),
  })

  pads + traces
}

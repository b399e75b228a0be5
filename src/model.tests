// Small generated jobs, and a plain model of the spec that calls none of the program's code.
//
// Pads are 1 mm squares on a grid of 1.2 mm. With a clearance of 0.2 mm, two of them are within it
// if they're in the same cell or in cells that share a side.
pub const clearance = "0.2"

pub type Name = a | b | c | d
type Cell = Int where 0 <= it <= 2
pub data Square { net: Name, column: Cell, row: Cell }
pub data Job { squares: List<Square>, probes: List<(u8, u8)> }

pub fn Job.board_text(self) -> Text {
  var text = ""
  for index, square in @squares {
    text += "pad p{index} {square.net.name} rect {square.column * 12}e-1 {square.row * 12}e-1 1 1\n"
  }

  text
}

fn Job.log(self) -> List<(Int, Int)> {
  if @squares.is_empty() { return [] }
  @probes
    .map(((first, second)) => (Int(first) % @squares.size, Int(second) % @squares.size))
    .filter(((first, second)) => first != second)
}

pub fn Job.log_text(self) -> Text {
  @log().map(((first, second)) => "p{first} p{second}\n").join("")
}

pub fn Job.nets(self) -> List<Name> {
  Name.all.filter(net => @squares.any(square => square.net == net))
}

pub fn Job.is_short_covered(self, net: Name) -> Bool {
  measured = @log().map(((first, second)) => (@squares[first].net, @squares[second].net))
  @squares.filter(own => own.net == net).all(own => @squares.all(other => {
    is_close = (own.column - other.column).abs() + (own.row - other.row).abs() <= 1
    other.net == net
      or not is_close
      or measured.has((net, other.net))
      or measured.has((other.net, net))
  }))
}

pub fn Job.is_open_covered(self, net: Name) -> Bool {
  start = @squares.find_where(square => square.net == net) else return true
  log = @log()
  var reached = Set.of([Int(start)])
  for _ in @squares {
    for (first, second) in log {
      if @squares[first].net != net or @squares[second].net != net { continue }
      if reached.has(first) or reached.has(second) { reached.extend([first, second]) }
    }
  }

  reached.size == @squares.count(square => square.net == net)
}

// What several test files share: two boards, and reading a job and assessing it.
import ./board { Board, PadId }
import ./board_file { read_board }
import ./coverage { Coverage, assess }
import ./geometry { Length }
import ./lines { read_length }
import ./model { Job }
import ./probing { Measurement, read_log, read_route }

// AGND and DGND overlap. At a clearance of 0.5 mm, VCC is a neighbour of DGND alone.
pub const net_tie = """
  pad a AGND rect 0 0 1 1
  pad b DGND rect 0.7 0 1 1
  pad c VCC rect 2 0 1 1
  """

// Three header pins, and an 0402 part whose pads are 0.5 mm apart, on a board that's 100 mm wide.
pub const small_pads = """
  pad J1 VCC round 0 0 1.7
  pad J2 GND round 0 2.54 1.7
  pad J3 OUT round 100 0 1.7
  pad R1.1 SDA rect 50 1 0.5 0.5
  pad R1.2 SCL rect 51 1 0.5 0.5
  """

pub const small_pads_route = "J1 J2 R1.1 R1.2 J3"

// All that the report and the picture are made from.
pub data Assessed {
  board: Board,
  route: List<PadId>,
  log: List<Measurement>,
  default_clearance: Length,
  nets: List<Coverage>,
}

pub fn assess_files(
  board_text: Str,
  route: Str = "",
  log: Str = "",
  clearance: Str = "0.2",
) -> Assessed {
  board = read_board(board_text)
  (entries, default_clearance) = (read_log(log, board), read_length(clearance))
  nets = assess(board, default_clearance, entries)
  stops = read_route(route, board)
  Assessed { board, route: stops, log: entries, default_clearance, nets }
}

pub fn assess_job(job: Job) -> Assessed {
  assess_files(job.board_text(), job.route_text(), job.log_text(), job.clearance_text())
}

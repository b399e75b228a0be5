// The command: it reads the three files, saves the picture, and prints the nets that still need a
// measurement.
import cli
import io
import system
import ./board_file { read_board }
import ./coverage { assess }
import ./lines { BadLine }
import ./picture { picture }
import ./probing { read_log, read_route }
import ./report { report }

// Shows which nets a flying-probe program tests for shorts and opens.
data Options {
  board: cli.File,  // the pads and traces
  route: cli.File,  // the pads that the probe visits, in order
  log: cli.File,    // the pairs of pads that were measured
  clearance: Text,  // nets this close, in millimetres, are neighbours
  out: cli.File,    // where to save the SVG
}

Options is cli.Cli {
  board as "BOARD",
  route as "ROUTE",
  log as "LOG",
  clearance as "-c --clearance MM",
  out as "-o --out FILE"
}

table Trouble  | exit_code: u8 {
  bad_line     | 1
  bad_argument | 2
  output_lost  | 3
}

data Failure { trouble: Trouble, message: Text }

fn load<T: Owned>(file: cli.File, parse: fn(Str) -> T fails BadLine) -> T {
  text = io.read_text(file.path()) catch e {
    fail Failure { trouble: :bad_argument, message: e.unquoted() }
  }

  parse(text) catch bad {
    fail Failure { trouble: :bad_line, message: "{file}:{bad.number}: {bad.message}" }
  }
}

fn save_picture(options: Options, svg: Str) {
  out = options.out.path()
  {
    if [options.board, options.route, options.log].any(
      input => io.is_same_file(input.path(), out)
    ) {
      fail Failure { trouble: :bad_argument, message: "--out is one of the input files" }
    }

    io.save_or_print(out, add => add(svg))
  } catch io.Error(e) {
    fail Failure { trouble: :output_lost, message: "the picture wasn't saved: {e.unquoted()}" }
  }
}

fn run(options: Options) {
  clearance = lines.read_length(options.clearance) catch problem {
    fail Failure { trouble: :bad_argument, message: "--clearance: {problem.message}" }
  }

  board = load(options.board, text => read_board(text))
  route = load(options.route, text => read_route(text, board))
  log = load(options.log, text => read_log(text, board))
  nets = assess(board, clearance, log)

  save_picture(options, picture(board, clearance, nets, route))
  io.with_stdout(add => add(report(board, nets, route, log))) catch e {
    fail Failure { trouble: :output_lost, message: "the report is incomplete: {e.text()}" }
  }
}

fn main() -> u8 {
  options = cli.read<Options>("netcover") catch e { return cli.report(e) }
  run(options) catch failure {
    return io.report(failure.trouble.exit_code, "netcover: {system.unquoted_line(failure.message)}")
  }

  0
}

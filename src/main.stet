// The command: it reads the three files, saves the picture, and prints the nets that still need a
// measurement.
import cli
import io
import system
import ./board_file { read_board }
import ./coverage { assess }
import ./lines { BadLine }
import ./picture { picture }
import ./probing { read_log, read_route }
import ./report { report }

// Shows which nets a flying-probe program tests for shorts and opens.
data Options {
  board: cli.File,  // the pads, traces and vias
  route: cli.File,  // the pads that the probe visits, in order
  log: cli.File,    // the pairs of pads that were measured
  clearance: Text,  // nets this close, in millimetres, are neighbours
  out: cli.File,    // where to save the SVG
}

Options is cli.Cli {
  board as "BOARD",
  route as "ROUTE",
  log as "LOG",
  clearance as "-c --clearance MM",
  out as "-o --out FILE"
}

table Trouble  | exit_code: u8 {
  bad_line     | 1
  bad_argument | 2
  output_lost  | 3
}

data Failure { trouble: Trouble, message: Text }

fn load<T: Owned>(file: cli.File, parse: fn(Str) -> T fails BadLine) -> T {
  text = io.read_text(file.path()) catch e {
    fail Failure { trouble: :bad_argument, message: e.unquoted() }
  }

  parse(text) catch bad {
    fail Failure { trouble: :bad_line, message: "{file}:{bad.number}: {bad.message}" }
  }
}

// Saving puts a new file in the old one's place, while standard output still goes to the old one.
// A device or a pipe isn't replaced, and nor is a link to standard output, such as /dev/stdout.
fn would_replace_report(out: Path) -> Bool {
  io.stat_no_follow(out)?.kind == :file and io.is_same_file(out, "/dev/stdout")
}

fn save_picture(options: Options, svg: Str) {
  out = options.out.path()
  {
    if [options.board, options.route, options.log].any(
      input => io.is_same_file(input.path(), out)
    ) {
      fail Failure { trouble: :bad_argument, message: "--out is one of the input files" }
    }

    if would_replace_report(out) {
      fail Failure {
        trouble: :bad_argument,
        message: "--out is the file that the report is sent to",
      }
    }

    io.save_or_print(out, add => add(svg))
  } catch io.Error(e) {
    fail Failure { trouble: :output_lost, message: "the picture wasn't saved: {e.unquoted()}" }
  }
}

fn print_report(text: Str) {
  claim if succeeds { io.printed() == text }

  io.with_stdout(add => add(text)) catch e {
    fail Failure { trouble: :output_lost, message: "the report is incomplete: {e.text()}" }
  }
}

fn run(options: Options) {
  // The picture and the report show the assessment of the board and the log that were read.
  claim before assess(board, _, log) {
    (last read_board returned read_in and identical(read_in, board))
      and last read_log(_, logged) returned entries
      and identical(logged, board)
      and entries == log
  }

  claim before picture(board, default_clearance, nets, route) {
    (last assess(assessed, used, _) returned found
        and identical(found, nets)
        and identical(assessed, board)
        and used == default_clearance)
      and last read_route(_, routed) returned stops
      and identical(routed, board)
      and stops == route
  }

  claim before report(board, nets, route, log) {
    (last assess(assessed, _, entries) returned found
        and identical(found, nets)
        and identical(assessed, board)
        and entries == log)
      and last read_route returned stops
      and stops == route
  }

  // The default clearance is the one that was asked for.
  claim before assess(_, default_clearance, _) {
    lines.read_length(options.clearance) returns given and given == default_clearance
  }

  // It only succeeds once it has saved that picture and printed that report.
  claim if succeeds {
    any picture(_, _, _, _) returned svg { save_picture(svg: svg) returned _ }
  }

  claim if succeeds {
    any report(_, _, _, _) returned text { print_report(text: text) returned _ }
  }

  default_clearance = lines.read_length(options.clearance) catch problem {
    fail Failure { trouble: :bad_argument, message: "--clearance: {problem.message}" }
  }

  board = load(options.board, text => read_board(text))
  route = load(options.route, text => read_route(text, board))
  log = load(options.log, text => read_log(text, board))
  nets = assess(board, default_clearance, log)

  save_picture(options, picture(board, default_clearance, nets, route))
  print_report(report(board, nets, route, log))
}

fn main() -> u8 {
  options = cli.read<Options>("netcover") catch e { return cli.report(e) }
  run(options) catch failure {
    return io.report(failure.trouble.exit_code, "netcover: {system.unquoted_line(failure.message)}")
  }

  0
}

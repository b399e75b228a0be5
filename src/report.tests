import ./board_file { read_board }
import ./coverage { assess }
import ./lines { read_length }
import ./model { Job }
import ./probing { read_log }

// Returns the lines below the summary, for a route that visits every pad.
fn details(board_text: Str, log_text: Str) -> List<Text> {
  board = read_board(board_text)
  log = read_log(log_text, board)
  text =
    report(board, assess(board, read_length(model.clearance), log), board.pads.by_id.ids(), log)
  text.lines()[1..].map(line => "{line}")
}

test "the printed nets are those that the model finds uncovered" (job: Job) {
  uncovered = job.nets().filter(net => not (job.is_short_covered(net) and job.is_open_covered(net)))
  expect details(job.board_text(), job.log_text()).filter(line => not line.starts_with(" "))
    == uncovered.map(net => "{net.name}")
}

test "making the printed measurements is enough" (job: Job) {
  var log = job.log_text()
  for line in details(job.board_text(), job.log_text()) {
    if line.cut_text("measure ").1 is some(pads) { log += "{pads}\n" }
  }

  expect details(job.board_text(), log).is_empty()
}

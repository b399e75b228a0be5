import ./board_file { read_board }
import ./lines { read_length }
import ./model { Job, Sample, spread_job }

fn pairs(board_text: Str, clearance: Str) -> List<Text> {
  board = read_board(board_text)
  neighbours = find_neighbours(board, read_length(clearance))
  board.nets.by_id.ids()
    .flat_map(net => {
      neighbours.rights_of(net).map(other => board.nets.at(net).name + board.nets.at(other).name)
    })
    .sorted()
}

test "a long trace is the neighbour of a pad at its far end" {
  board = """
    pad c C round 99 0.8 1
    pad b B round 50 9 1
    trace A 0.2 0 0 100 0
    """
  expect pairs(board, "0.2") == ["AC", "CA"]
  expect pairs(board, "0.199999").is_empty()
}

test "a net isn't its own neighbour, or its neighbour's neighbour's" {
  board = """
    pad a1 A rect 0 0 1 1
    pad a2 A rect 0 1 1 1
    pad b B rect 1.5 0 1 1
    pad c C rect 3 0 1 1
    """
  expect pairs(board, "0.5") == ["AB", "BA", "BC", "CB"]
}

test "an empty board has no neighbours" { expect pairs("", "1").is_empty() }

fn expect_agreement(job: Job) {
  expect pairs(job.board_text(), job.clearance_text())
    == job.nets().flat_map(net => job.neighbours_of(net).map(other => "{net.name}{other.name}"))
}

test "the neighbours are those that the model finds" (sample: Sample) {
  expect_agreement(sample.job())
}

// Few boards have a gap that a slightly wrong size would change the answer for.
test "the neighbours agree with the model on many boards" {
  for seed in 0..500 { expect_agreement(spread_job(u64(seed))) }
}

import ./board_file { read_board }
import ./lines { read_length }
import ./model { Job, Sample, spread_job }

fn pairs(board_text: Str, default_clearance: Str, layer: Int = 0) -> List<Text> {
  board = read_board(board_text)
  neighbours = find_neighbours(board, read_length(default_clearance))[layer]
  board.nets.by_id.ids()
    .flat_map(net => {
      neighbours.rights_of(net).map(other => board.nets.at(net).name + board.nets.at(other).name)
    })
    .sorted()
}

test "a long trace is the neighbour of a pad at its far end" {
  board = """
    pad c C round 99 0.8 1
    pad b B round 50 9 1
    trace A 0.2 0 0 100 0
    """
  expect pairs(board, "0.2") == ["AC", "CA"]
  expect pairs(board, "0.199999").is_empty()
}

test "a net isn't its own neighbour, or its neighbour's neighbour's" {
  board = """
    pad a1 A rect 0 0 1 1
    pad a2 A rect 0 1 1 1
    pad b B rect 1.5 0 1 1
    pad c C rect 3 0 1 1
    """
  expect pairs(board, "0.5") == ["AB", "BA", "BC", "CB"]
}

test "an empty board has no neighbours" { expect pairs("", "1").is_empty() }

test "a via has neighbours on the layers that it passes through, and on no others" {
  board = """
    layers L0 L1 L2 L3 L4
    via A 0 0 1 on L3 to L1
    pad b B round 1 0 1
    trace C 0.2 -0.6 -5 -0.6 5 on L2
    trace D 0.2 0 -5 0 -0.1 on L4
    """
  expect pairs(board, "0", each(0, 4)).is_empty()
  expect pairs(board, "0", each(1, 3)) == ["AB", "BA"]
  expect pairs(board, "0", 2) == ["AB", "AC", "BA", "CA"]
}

test "the larger of two nets' clearances holds for both, whichever is on the left" {
  (own, default_clearance) = each(
    ("clearance A 2", "0.5"),
    ("clearance A 0", "2"),
    ("clearance A 2\nclearance B 0", "0.5"),
    ("clearance A 1.5\nclearance B 2", "9"),
  )
  side = each("", "-")
  expect pairs("{own}\nvia A 0 0 1\nvia B {side}3 0 1", default_clearance) == ["AB", "BA"]
  expect pairs("{own}\nvia A 0 0 1\nvia B {side}3.000001 0 1", default_clearance).is_empty()
}

test "a wide clearance reaches past nets that aren't each other's neighbours" {
  board = """
    via A 0 0 1
    via B 2 0 1
    trace W 1 4 0 4 9
    via C 6 0 1
    pad d D round 8 9 1
    via E 10 0 1
    clearance W 3
    """
  expect pairs(board, "0.5") == ["AW", "BW", "CW", "DW", "WA", "WB", "WC", "WD"]
}

test "a kilometre's clearance doesn't reach another layer" {
  board = """
    layers top bottom
    clearance A 1e6
    via A -1e6 1e6 1 on top
    via B -1e6 1e6 1 on bottom
    via C 1 1e6 1
    """
  expect pairs(board, "0", 0) == ["AC", "CA"]
  expect pairs(board, "0", 1).is_empty()
}

fn expect_agreement(job: Job) {
  for layer in job.layers() {
    expect pairs(job.board_text(), job.clearance_text(), layer) == job.nets()
      .flat_map(net => job.neighbours_on(net, layer).map(other => "{net.name}{other.name}"))
  }
}

test "the neighbours are those that the model finds" (sample: Sample) {
  expect_agreement(sample.job())
}

// Few boards have a gap that a slightly wrong size would change the answer for.
test "the neighbours agree with the model on many boards" {
  for seed in 0..500 {
    job = spread_job(u64(seed))
    expect_agreement(job)
    expect_agreement(Job { ..job, layer_count: 0 })
    expect_agreement(Job { ..job, owns: [] })
    expect_agreement(Job { ..job, owns: [], layer_count: 0 })
  }
}

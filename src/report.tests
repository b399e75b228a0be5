import ./fixtures { assess_files, assess_job }
import ./model { Job, Name, Sample }

// Returns the lines below the summary, for a route that visits every pad.
fn details(job: Job, log_text: Str) -> List<Text> {
  run = assess_files(job.board_text(), log: log_text, clearance: job.clearance_text())
  report(run.board, run.nets, run.board.pads.by_id.ids(), run.log)
    .lines()[1..]
    .map(line => "{line}")
}

// The lines that the report has for a net whose only unmeasured neighbours are these.
fn short_lines(job: Job, net: Name, others: [Name]) -> List<Text> {
  shorts = others.map(other => {
    advice = match (job.pads_of(net).first(), job.pads_of(other).first()) {
      (some(own), some(theirs)) => "measure p{own} p{theirs}"
      (none, _) => "{net.name} has no pad to probe"
      (_, none) => "{other.name} has no pad to probe"
    }

    "  short to {other.name}{job.shared_layers_text(net, other)}: {advice}"
  })

  ["{net.name}"] + shorts
}

test "the printed nets and shorts are those that the model finds uncovered" (sample: Sample) {
  job = sample.job()
  uncovered = job.nets().filter(net => not (job.is_short_covered(net) and job.is_open_covered(net)))
  expect details(job, job.log_text()).filter(line => not line.starts_with("  open: "))
    == uncovered.flat_map(net => short_lines(job, net, job.unmeasured_neighbours_of(net)))
}

test "making the printed measurements leaves only shorts that can't be probed" (sample: Sample) {
  job = sample.job()
  var log = job.log_text()
  for line in details(job, job.log_text()) {
    if line.cut_text("measure ").1 is some(pads) { log += "{pads}\n" }
  }

  var left = List<Text>()
  for net in job.nets() {
    others = job.neighbours_of(net)
      .filter(other => job.pads_of(net).is_empty() or job.pads_of(other).is_empty())
    if not others.is_empty() { left.append(short_lines(job, net, others)) }
  }

  expect details(job, log) == left
}

test "the warning names just the measured pads that the route never visits" (sample: Sample) {
  job = sample.job()
  run = assess_job(job)
  text = report(run.board, run.nets, run.route, run.log)
  named = text.cut_text("never visits: ").1 else ""
  expect named.words().map(name => "{name}").sorted()
    == job.pads_off_route().map(pad => "p{pad}").sorted()
}

import ./samples

test "the runs spell out the log, and each is as long as it can be" (middle: List<Outcome>) {
  outcomes: List<Outcome> = [Outcome.lost] + middle + [Outcome.answered]
  runs = of(samples.probes_of(outcomes))
  expect runs.flat_map(run => List.filled(run.length, run.outcome)) == outcomes
  for at in 1..runs.size { expect runs[at].outcome != runs[at - 1].outcome }
}

test "the widest gap is one run of time off" {
  expect of([Probe { number: 0, is_lost: true }, Probe { number: Int.max_value(), is_lost: true }])
    == [
      Run { outcome: :lost, length: 1 },
      Run { outcome: :off, length: Int.max_value() - 1 },
      Run { outcome: :lost, length: 1 },
    ]
}

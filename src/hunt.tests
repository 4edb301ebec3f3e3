import ./scenario

test "the range can be narrowed until its last untried build has an answer" {
  series = scenario.parse("0-2 pass 1s\n3-4 skip\n5-9 fail 1s").series
  var evidence = Evidence(series.size)
  for build in [0, 2, 6, 9] { evidence.record(build, :unusable) }
  evidence.record(1, :passed)
  evidence.record(7, :failed)
  expect can_narrow(series.value, evidence)

  evidence.record(5, each(Outcome.all))
  expect not can_narrow(series.value, evidence)
}

test "a worker that's slow to stop doesn't get another build tested over again" {
  var hunt = Hunt(scenario.parse("0 pass 10m\n1 fail 61s\n2 pass 60s\n3 fail 10m").series, 4)
  expect hunt.roster.jobs.map(job => job.build()) == [0, 1, 2, 3]

  hunt.finish(2, :passed, 60s)  // This cancels builds 0 and 1.
  hunt.finish(0, none, 60s)
  hunt.finish(1, :failed, 62s)  // Its worker didn't notice until the trial's time was up.
  hunt.finish(3, :failed, 10m)
  expect hunt.is_over()
  expect hunt.history.map(record => record.outcome) == [:passed, none, none, :failed]
}

import ./scenario

test "the range can be narrowed until its last untried build has an answer" {
  series = scenario.parse("0-2 pass 1s\n3-4 skip\n5-9 fail 1s").series
  var evidence = Evidence(series.size)
  for build in [0, 2, 6, 9] { evidence.record(build, :unusable) }
  evidence.record(1, :passed)
  evidence.record(7, :failed)
  expect can_narrow(series.value, evidence)

  evidence.record(5, each(Outcome.all))
  expect not can_narrow(series.value, evidence)
}

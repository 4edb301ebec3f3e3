import ./evidence { Outcome, Policy }
import ./scenario

test "the range can be narrowed until its last untried build has an answer" {
  series = scenario.parse("0-2 pass 1s\n3-4 skip\n5-9 fail 1s").series
  var evidence = Evidence(series.size), spent = Spent {}
  for build in [0, 2, 6, 9] { evidence.record(build, :unusable) }
  evidence.record(1, :passed)
  evidence.record(7, :failed)
  expect can_narrow(series.value, evidence, evidence.range(), edit spent)

  evidence.record(5, each(Outcome.all))
  expect not can_narrow(series.value, evidence, evidence.range(), edit spent)
}

test "the scope is the window, then its edges, and the whole range once a result disagrees" {
  series = scenario.parse("0-9 fail 1s").series
  window = Bounds { low: 5, high: 7 }
  var evidence = Evidence(series.size, Policy { window }), dealer = Dealer(window)
  expect dealer.scope(series.value, evidence) is :window
  evidence.record(6, :failed)
  expect dealer.scope(series.value, evidence) is :edges
  evidence.record(5, :failed)
  expect dealer.scope(series.value, evidence) is :whole_range
}

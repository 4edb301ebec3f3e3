fn evidence_of(results: [(Int, Outcome)], policy: Policy = Policy {}) -> Evidence {
  var evidence = Evidence(10, policy)
  for (build, outcome) in results { evidence.record(build, outcome) }
  evidence
}

test "a culprit needs its own failure and its predecessor's pass" {
  expect evidence_of([(4, :passed), (5, :failed)]).verdict() == :culprit(5)
  expect evidence_of([(0, :failed)]).verdict() == :between(none, 0)
  expect evidence_of([(9, :passed)]).verdict() == :between(9, none)
  expect evidence_of([(3, :passed), (4, :unusable), (5, :failed)]).verdict() == :between(3, 5)
  expect evidence_of([]).verdict() == :between(none, none)
}

test "the earliest failure is trusted, whichever result came first" {
  var results: List<(Int, Outcome)> = [(1, :passed), (7, :passed), (4, :failed), (8, :failed)]
  if each(false, true) { results.reverse() }
  evidence = evidence_of(results)
  expect evidence.verdict() == :between(1, 4)
  expect evidence.contradictions() == [7]
}

test "unusable builds are kept in order" {
  expect evidence_of([(5, :unusable), (2, :unusable), (7, :unusable)]).unusable() == [2, 5, 7]
}

test "unusable builds are found within bounds, and on either side of a build" {
  evidence = evidence_of([(5, :unusable), (2, :unusable), (7, :unusable)])
  expect evidence.unusable_in(Bounds { low: 2, high: 8 }) == [5, 7]
  expect evidence.unusable_around(5) == Bounds { low: 2, high: 7 }
  expect evidence.unusable_around(2) == Bounds { high: 5 }
  expect evidence.unusable_around(8) == Bounds { low: 7 }
}

test "the doubted build is the earliest failure, or the last pass before it" {
  results: List<(Int, Outcome)> = [
    (1, :passed),
    (2, :passed),
    (4, :failed),
    (7, :passed),
    (8, :failed),
  ]
  expect evidence_of(results, Policy { trust: :pass }).doubted() == 4
  expect evidence_of(results, Policy { trust: :fail }).doubted() == 2
  expect evidence_of([(1, :passed)], Policy { trust: :pass }).doubted() is none
  expect evidence_of([(1, :failed), (2, :passed)], Policy { trust: :fail }).doubted() is none
}

test "a build is confirmed once it has given its result often enough" {
  var evidence = evidence_of([(4, :failed), (4, :failed)], Policy { times: 3 })
  expect evidence.unconfirmed() == 4
  evidence.record(4, :failed)
  expect evidence.unconfirmed() is none and evidence.doubted() == 4
}

test "a trusted pass overturns failures, and the range reopens up to the next one" {
  var evidence =
    evidence_of([(2, :failed), (4, :passed), (5, :unusable), (8, :failed)], Policy { times: 3 })
  evidence.record(2, :failed)
  evidence.record(2, :passed)
  expect evidence.verdict() == :between(4, 8) and evidence.contradictions() == []
  expect evidence.flaky == Set.of([2]) and evidence.unusable() == [5]
  expect evidence.unconfirmed() == 8
}

test "a trusted failure overturns passes, and the range reopens down to the one before" {
  var evidence =
    evidence_of([(1, :passed), (4, :passed), (5, :failed)], Policy { times: 2, trust: :fail })
  evidence.record(4, :failed)
  expect evidence.verdict() == :between(1, 4) and evidence.contradictions() == []
  expect evidence.flaky == Set.of([4]) and evidence.unconfirmed() == 1
}

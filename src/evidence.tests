fn evidence_of(results: [(Int, Outcome)]) -> Evidence {
  var evidence = Evidence(10)
  for (build, outcome) in results { evidence.record(build, outcome) }
  evidence
}

test "a culprit needs its own failure and its predecessor's pass" {
  expect evidence_of([(4, :passed), (5, :failed)]).verdict() == :culprit(5)
  expect evidence_of([(0, :failed)]).verdict() == :between(none, 0)
  expect evidence_of([(9, :passed)]).verdict() == :between(9, none)
  expect evidence_of([(3, :passed), (4, :unusable), (5, :failed)]).verdict() == :between(3, 5)
  expect evidence_of([]).verdict() == :between(none, none)
}

test "the earliest failure is trusted, whichever result came first" {
  var results: List<(Int, Outcome)> = [(1, :passed), (7, :passed), (4, :failed), (8, :failed)]
  if each(false, true) { results.reverse() }
  evidence = evidence_of(results)
  expect evidence.verdict() == :between(1, 4)
  expect evidence.contradictions() == [7]
}

test "unusable builds are kept in order" {
  expect evidence_of([(5, :unusable), (2, :unusable), (7, :unusable)]).unusable == [2, 5, 7]
}

fn trial_of(build: Int) -> Trial { Trial { build, started: 0s, due: 1s } }

// Three workers, on builds 2, 5 and 8 of ten.
fn busy_roster() -> Roster {
  var roster = Roster(10, 3)
  for worker, build in [2, 5, 8] { roster.start(worker, trial_of(build)) }
  roster
}

test "a pass cancels the trials before it, and a failure those after it" {
  var passing = busy_roster(), failing = busy_roster()
  passing.finish(1, :passed)
  expect passing.jobs == [:canceled(trial_of(2)), :idle, :running(trial_of(8))]
  failing.finish(1, :failed)
  expect failing.jobs == [:running(trial_of(2)), :idle, :canceled(trial_of(8))]
}

test "an unusable build cancels nothing" {
  var roster = busy_roster()
  roster.finish(1, :unusable)
  expect roster.jobs == [:running(trial_of(2)), :idle, :running(trial_of(8))]
}

test "an answer that beats its cancellation still counts" {
  var roster = busy_roster()
  roster.finish(1, :passed)
  roster.finish(0, :failed)
  expect roster.evidence.contradictions() == [5]
  expect roster.jobs == [:idle, :idle, :canceled(trial_of(8))]

  roster.finish(2, none)
  expect roster.evidence.verdict() == :between(none, 2)
}

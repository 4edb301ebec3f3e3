// Build 5 is due first, then build 2, and then build 8.
fn trial_of(build: Int) -> Trial {
  Trial { build, started: 0s, due: if build == 5 { 1s } else { build * 1s } }
}

// Three workers, on builds 2, 5 and 8 of ten.
fn busy_roster() -> Roster {
  var roster = Roster(10, 3)
  for worker, build in [2, 5, 8] { roster.start(worker, trial_of(build)) }
  roster
}

test "a pass cancels the trials before it, and a failure those after it" {
  var passing = busy_roster(), failing = busy_roster()
  passing.finish(1, :passed, 1s)
  expect passing.jobs == [:canceled(trial_of(2)), :idle, :running(trial_of(8))]
  failing.finish(1, :failed, 1s)
  expect failing.jobs == [:running(trial_of(2)), :idle, :canceled(trial_of(8))]
}

test "an unusable build cancels nothing" {
  var roster = busy_roster()
  roster.finish(1, :unusable, 1s)
  expect roster.jobs == [:running(trial_of(2)), :idle, :running(trial_of(8))]
}

test "an answer that's due by the time of another still counts" {
  var roster = busy_roster()
  roster.finish(1, :passed, 2s)
  roster.finish(0, :failed, 2s)
  expect roster.evidence.contradictions() == [5]
  expect roster.jobs == [:idle, :idle, :canceled(trial_of(8))]

  roster.finish(2, none, 2s)
  expect roster.evidence.verdict() == :between(none, 2)
}

test "nothing is canceled until all the answers that are due are in" {
  var roster = busy_roster()
  roster.finish(1, :failed, 2s)
  expect roster.jobs == [:running(trial_of(2)), :idle, :running(trial_of(8))]
  roster.finish(0, :unusable, 2s)
  expect roster.jobs == [:idle, :idle, :canceled(trial_of(8))]
}

test "a repeat of the last pass goes on until a later build passes" {
  var roster = Roster(10, 3, Policy { times: 2, trust: :fail })
  for worker, build in [2, 5, 8] {
    roster.start(worker, Trial { build, started: 0s, due: build * 1s })
  }

  roster.finish(0, :passed, 2s)
  repeat = Trial { build: 2, started: 2s, due: 9s, earlier_answers: 1 }
  roster.start(0, repeat)
  roster.finish(1, :unusable, 5s)
  expect roster.jobs[0] == :running(repeat)
  roster.finish(2, :passed, 8s)
  expect roster.jobs[0] == :canceled(repeat)
}

test "a survey sets a repeat apart from the other trials" {
  var roster = Roster(10, 3, Policy { times: 2 })
  for worker, build in [2, 5] { roster.start(worker, trial_of(build)) }
  roster.finish(1, :failed, 1s)
  expect roster.survey() == Survey { idle: [1, 2], running: [2] }
  roster.start(1, Trial { build: 5, started: 1s, due: 2s, earlier_answers: 1 })
  expect roster.survey() == Survey { idle: [2], running: [2], is_repeating: true }
}

test "there's no survey while a trial is due or being stopped" {
  var roster = busy_roster()
  (outcome, now) = each((Outcome.unusable, 2s), (Outcome.failed, 1s))
  roster.finish(1, outcome, now)
  expect roster.survey() is none
}

// When the doubted build is tested again.
import ./evidence { Evidence }
import ./roster { Roster, Survey }
import ./series { Series }
import ./window

// The test is taken to be *often wrong* once this many builds have been overturned. With fewer, the
// repeats that `is_shaky` asks for were seen to cost more time than they saved.
const many_overturned = 16

// Shares the idle workers between a repeat and other work, and returns the builds for them to test.
// `choose_others` returns up to a given number of builds that could narrow the range.
pub fn share_workers(
  series: Series,
  roster: Roster,
  survey: Survey,
  choose_others: fn(Int) -> List<Int>,
) -> List<Int> {
  // When nothing is running, a build that has yet to be confirmed never leaves every worker idle.
  claim if roster.jobs.all(job => job is :idle)
      and not survey.idle.is_empty()
      and not survey.is_repeating {
    roster.evidence.unconfirmed() is none or not result.is_empty()
  }

  workers = survey.idle.size
  doubted = roster.evidence.unconfirmed() else return choose_others(workers)

  // A shaky build goes alone.
  if is_shaky(roster.evidence, doubted) {
    return if survey.is_repeating { [] } else { [doubted] }
  }

  if survey.is_repeating { return choose_others(workers) }

  // A contradicted one goes ahead of other work.
  if is_contradicted(roster.evidence) { return choose_others(workers - 1) + [doubted] }

  // Any other goes last, on a worker that's left over and won't be missed.
  var builds = choose_others(workers)
  if builds.size < workers and not could_hold_up(series, roster, doubted, builds) {
    builds.push(doubted)
  }

  builds
}

// Says whether the test is often wrong, and the doubted build has given fewer answers than it took
// to overturn another. New trials would then be likely to narrow the wrong range, and their own
// wrong answers would have to be overturned one by one.
fn is_shaky(evidence: Evidence, doubted: Int) -> Bool {
  evidence.flaky.size >= many_overturned
    and evidence.answers_of(doubted) < evidence.most_to_overturn
}

// Says whether a later build's pass contradicts the doubted one.
fn is_contradicted(evidence: Evidence) -> Bool {
  claim result == (evidence.policy.trust is :pass and not evidence.contradictions().is_empty())

  evidence.policy.trust is :pass
    and evidence.passes().last() is some(latest)
    and latest > evidence.first_failure
}

// A worker may be spare only because the hunt is kept to its window and edges. If an edge proves
// unusable, the builds beyond it need every worker. Says whether a repeat could still be running
// then.
fn could_hold_up(series: Series, roster: Roster, doubted: Int, starting: [Int]) -> Bool {
  claim if starting.is_empty() and roster.jobs.all(job => job is not :running(_)) { not result }

  edge = window.edge_with_more_beyond(series, roster.evidence) else return false
  var times_left = starting.map(build => (build, series.trial_time(build)))
  for job in roster.jobs {
    if job is :running(trial) { times_left.push((trial.build, trial.due - roster.now)) }
  }

  // An edge that hasn't begun has to wait for the trials in the window.
  busy_for = times_left.map(((_, left)) => left).max() else return false
  edge_left = times_left.first_where(((build, _)) => build == edge).map(((_, left)) => left)
  series.trial_time(doubted) > (edge_left else (busy_for + series.trial_time(edge)))
}

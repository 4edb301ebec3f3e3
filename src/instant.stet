// Runs a hunt on a virtual clock, so it takes no time and always goes the same way.
import ./evidence { Evidence, Outcome, Policy }
import ./hunt { Hunt, Record, answers_in }
import ./roster { Trial }
import ./scenario { Scenario }

pub fn run(scenario: Scenario, workers: Size, policy: Policy = Policy {}) -> Hunt {
  claim result.is_over() and result.series.stretches == scenario.series.stretches
  claim result.roster.evidence.policy == policy

  // Each trial's outcome is the next one on its own build's line.
  claim is_faithful(result.history, scenario)

  // So by the series' own lines, a culprit fails and its predecessor passes, and no build inside a
  // range could have given an answer.
  claim if result.roster.evidence.verdict() is :culprit(build) {
    (any answers in 0..policy.times { scenario.given_outcome(build, answers) == :failed })
      and any answers in 0..policy.times { scenario.given_outcome(build - 1, answers) == :passed }
  }

  claim every build in result.roster.evidence.last_pass + 1..result.roster.evidence.first_failure {
    scenario.series.given_cost(build) is none or scenario.given_outcome(build, 0) == :unusable
  }

  // If the lines have a point where the builds really turn bad, it's never ruled out.
  claim every first_bad in 0..=scenario.series.size {
    if breaks_at(scenario, first_bad, policy) { result.roster.evidence.is_suspect(first_bad) }
  }

  // No trial that was canceled turns out to have been needed, unless an answer was overturned.
  claim not result.roster.evidence.flaky.is_empty() or every record in result.history {
    record.outcome is not none or not result.roster.evidence.is_suspect(record.trial.build)
  }

  var hunt = Hunt(scenario.series, workers, policy), now = 0s
  while next_to_end(hunt, now) is some(end) {
    // The timeline and the evidence both keep to the series' own lines.
    invariant is_faithful(hunt.history, scenario)
    invariant is_drawn_from(hunt.roster.evidence, scenario)

    now = end.time
    hunt.finish(end.worker, scenario.outcome(end.trial.build, end.trial.earlier_answers), now)
  }

  prove every first_bad in 0..=scenario.series.size {
    if breaks_at(scenario, first_bad, policy) { hunt.roster.evidence.is_suspect(first_bad) }
  } by {
    the_true_culprit_survives_flaky_results(hunt.roster.evidence, scenario, first_bad)
  }

  hunt
}

// The doubted end of the range gave so many answers that one was right, and the other is trusted.
proof fn the_true_culprit_survives_flaky_results(
  evidence: Evidence,
  scenario: Scenario,
  first_bad: Int,
) {
  require evidence.size == scenario.series.size and 0 <= first_bad <= evidence.size
  require is_drawn_from(evidence, scenario) and evidence.unconfirmed() is none
  claim if breaks_at(scenario, first_bad, evidence.policy) { evidence.is_suspect(first_bad) }
}

pub spec fn is_faithful(history: [Record], scenario: Scenario) -> Bool {
  every at, record in history {
    build = record.trial.build
    record.outcome is none
      or record.outcome == scenario.given_outcome(build, answers_in(history[..at], build))
  }
}

// Supposing that the builds are bad from `first_bad` on, a trusted result is never wrong, and no
// build begins with as many wrong answers as would confirm it.
pub spec fn breaks_at(scenario: Scenario, first_bad: Int, policy: Policy) -> Bool {
  every build in 0..scenario.series.size {
    wrong: Outcome = if build < first_bad { :failed } else { :passed }
    if wrong == policy.trust.trusted {
      every answers in 0..policy.times { scenario.given_outcome(build, answers) != wrong }
    } else {
      any answers in 0..policy.times { scenario.given_outcome(build, answers) != wrong }
    }
  }
}

// A build's results are just the first ones on its line, with one for each time that it answered.
pub spec fn is_drawn_from(evidence: Evidence, scenario: Scenario) -> Bool {
  every build: Int {
    (every answers in 0..evidence.answers_of(build) {
      scenario.given_outcome(build, answers) is some(:passed) and evidence.has(build, :passed)
        or scenario.given_outcome(build, answers) is some(:failed) and evidence.has(build, :failed)
    })
      and (not evidence.has(build, :passed) or any answers in 0..evidence.answers_of(build) {
        scenario.given_outcome(build, answers) == :passed
      })
      and (not evidence.has(build, :failed) or any answers in 0..evidence.answers_of(build) {
        scenario.given_outcome(build, answers) == :failed
      })
      and (not evidence.has(build, :unusable) or scenario.given_outcome(build, 0) == :unusable)
  }
}

data End { worker: Int, trial: Trial, time: Duration }

// A canceled trial ends at once.
fn next_to_end(hunt: Hunt, now: Duration) -> End? {
  claim match result {
    some(end) => hunt.roster.jobs.get(end.worker) is some(:running(held) | :canceled(held))
      and held == end.trial
    none => hunt.is_over()
  }

  // No time passes while a trial is being stopped.
  claim if result is some(end) {
    every job in hunt.roster.jobs {
      if job is :canceled(_) { end.time <= now }
    }
  }

  var next: End? = none
  for worker, job in hunt.roster.jobs {
    (trial, time) = match job {
      :idle => continue
      :running(held) => (held, held.due)
      :canceled(held) => (held, now)
    }

    if next is some(sooner) and sooner.time <= time { continue }
    next = End { worker, trial, time }
  }

  next
}

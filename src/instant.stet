// Runs a hunt on a virtual clock, so it takes no time and always goes the same way.
import ./hunt { Hunt, Record }
import ./scenario { Scenario }

pub fn run(scenario: Scenario, workers: Size) -> Hunt {
  claim result.is_over() and result.series.stretches == scenario.series.stretches

  // Each trial's outcome is its own build's.
  claim is_faithful(result.history, scenario)

  // So by the series' own lines, a culprit fails and its predecessor passes, and no build inside a
  // range could have given an answer.
  claim if result.roster.evidence.verdict() is :culprit(build) {
    scenario.given_outcome(build, 0) == :failed and scenario.given_outcome(build - 1, 0) == :passed
  }

  claim every build in result.roster.evidence.last_pass + 1..result.roster.evidence.first_failure {
    scenario.series.given_cost(build) is none or scenario.given_outcome(build, 0) == :unusable
  }

  // No trial that was canceled turns out to have been needed.
  claim every record in result.history {
    record.outcome is not none or not result.roster.evidence.is_suspect(record.trial.build)
  }

  var hunt = Hunt(scenario.series, workers), now = 0s
  while next_to_end(hunt, now) is some(end) {
    invariant is_faithful(hunt.history, scenario)
    invariant hunt.series.stretches == scenario.series.stretches

    now = end.time
    hunt.finish(end.worker, scenario.outcome(end.build, 0), now)
  }

  hunt
}

pub spec fn is_faithful(history: [Record], scenario: Scenario) -> Bool {
  every record in history {
    record.outcome is none or record.outcome == scenario.given_outcome(record.trial.build, 0)
  }
}

data End { worker: Int, build: Int, time: Duration }

// A canceled trial ends at once.
fn next_to_end(hunt: Hunt, now: Duration) -> End? {
  claim match result {
    some(end) => hunt.roster.jobs.get(end.worker) is some(job) and job.build() == end.build
    none => hunt.is_over()
  }

  // No time passes while a trial is being stopped.
  claim if result is some(end) {
    every job in hunt.roster.jobs {
      if job is :canceled(_) { end.time <= now }
    }
  }

  var next: End? = none
  for worker, job in hunt.roster.jobs {
    (trial, time) = match job {
      :idle => continue
      :running(held) => (held, held.due)
      :canceled(held) => (held, now)
    }

    if next is some(sooner) and sooner.time <= time { continue }
    next = End { worker, build: trial.build, time }
  }

  next
}

// Runs a hunt on a virtual clock, so it takes no time and always goes the same way.
import ./hunt { Hunt }
import ./scenario { Scenario }

pub fn run(scenario: Scenario, workers: Size) -> Hunt {
  var hunt = Hunt(scenario.series, workers), now = 0s
  while next_to_end(hunt, now) is some(end) {
    now = end.time
    outcome = if end.is_complete { some(scenario.outcome(end.build)) } else { none }
    hunt.finish(end.worker, outcome, now)
  }

  hunt
}

data End { worker: Int, build: Int, time: Duration, is_complete: Bool }

// A canceled trial ends at once, but it still has its answer if it was due at that very moment.
fn next_to_end(hunt: Hunt, now: Duration) -> End? {
  var next: End? = none
  for worker, job in hunt.roster.jobs {
    (trial, time) = match job {
      :idle => continue
      :running(held) => (held, held.due)
      :canceled(held) => (held, now)
    }

    if next is some(sooner) and sooner.time <= time { continue }
    next = End { worker, build: trial.build, time, is_complete: trial.due <= time }
  }

  next
}

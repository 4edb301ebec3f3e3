import random
import ./audit
import ./instant
import ./plain_planner
import ./plain_series
import ./samples { Sketch, Sketches }
import ./scenario { Scenario }
import ./setup { Setup, hunt_in }

test "a worker that's slow to stop doesn't get another build tested over again" {
  var hunt = Hunt(scenario.parse("0 pass 10m\n1 fail 61s\n2 pass 60s\n3 fail 10m").series, 4)
  expect hunt.roster.jobs.map(job => job.build()) == [0, 1, 2, 3]

  hunt.finish(2, :passed, 60s)  // This cancels builds 0 and 1.
  hunt.finish(0, none, 60s)
  hunt.finish(1, :failed, 62s)  // Its worker didn't notice until the trial's time was up.
  hunt.finish(3, :failed, 10m)
  expect hunt.is_over()
  expect hunt.history.map(record => record.outcome) == [:passed, none, none, :failed]
}

test "any hunt keeps the rules" (before: List<Sketch>, after: List<Sketch>, setup: Setup) {
  // A slow test is given few inputs, so each is made into two series.
  sample = each(samples.sample_of(before, after), samples.sample_of(after, before))
  policy = setup.each_policy(sample.builds.size)
  hunt = hunt_in(sample.text, setup.workers, policy)
  audit.expect_rules_kept(sample.builds, hunt, policy, slack: 0s)
}

const max_lateness = 3s

// Plays workers that report up to `max_lateness` after their trials are due or canceled. They give
// an answer if the trial's time is up by then.
fn hunt_with_late_workers(simulated: Scenario, workers: Size, policy: Policy, seed: Int) -> Hunt {
  var rng = random.new(seed), hunt = Hunt(simulated.series, workers, policy)
  var seen = List<Job>.filled(workers, :idle), reports = List<Duration?>.filled(workers, none)
  loop {
    for worker, job in hunt.roster.jobs {
      if job == seen[worker] { continue }
      lateness = rng.between(0, max_lateness.seconds()) * 1s
      reports[worker] = match job {
        :idle => none
        :running(trial) => trial.due + lateness
        :canceled(_) => hunt.roster.now + lateness
      }
    }

    seen = hunt.roster.jobs
    now = reports.filter_map(report => report).min() else return hunt
    worker = reports.find(now) else panic("it's one of them")
    :running(trial) | :canceled(trial) = seen[worker] else panic("an idle worker has no report")
    hunt.finish(
      worker,
      if trial.due <= now { simulated.outcome(trial.build, trial.earlier_answers) } else { none },
      now,
    )
  }
}

test "the rules hold when the test is often wrong" (
  before: Sketches,
  after: Sketches,
  setup: Setup,
  seed: u32,
) {
  sample = samples.often_wrong(before, after, setup.confirming.trust)
  (workers, policy) = (setup.workers, setup.each_confirming_policy(sample.builds.size))
  simulated = scenario.parse(sample.text)
  prompt = instant.run(simulated, workers, policy)
  audit.expect_rules_kept(sample.builds, prompt, policy, slack: 0s)
  expect prompt.history.map(record => record.trial)
    == plain_planner.trials(plain_series.parse(sample.text), workers, policy)

  late = hunt_with_late_workers(simulated, workers, policy, seed)
  audit.expect_rules_kept(sample.builds, late, policy, slack: max_lateness * workers)
}

test "the rules hold however late the workers report" (
  before: List<Sketch>,
  after: List<Sketch>,
  setup: Setup,
  seed: u32,
) {
  sample = samples.sample_of(before, after)
  (workers, policy) = (setup.workers, setup.each_policy(sample.builds.size))
  hunt = hunt_with_late_workers(scenario.parse(sample.text), workers, policy, seed)

  // A trial's end may wait for every other worker's report in turn, and then for its own.
  audit.expect_rules_kept(sample.builds, hunt, policy, slack: max_lateness * workers)
}

import sim
import ./audit
import ./samples { Sketches }
import ./scenario as scenarios
import ./setup { Setup }

test "the rules hold however the threads interleave" (
  before: Sketches,
  after: Sketches,
  setup: Setup,
) {
  sample = samples.sample_of(before, after)
  policy = setup.each_policy(sample.builds.size)
  scenario = scenarios.parse(sample.text)
  sim.set_max_delay(5ms)
  hunt = simulate(only: [], () => run(scenario, setup.workers, 1, policy))
  audit.expect_rules_kept(sample.builds, hunt, policy, slack: 50ms)
}

test "workers that answer at the same moment all count" {
  scenario = scenarios.parse("0-9 pass 1s\n10-49 fail 1s\n50-98 pass 1s")
  hunt = simulate(only: [], () => run(scenario, 4, 1))
  expect hunt.roster.evidence.contradictions().sorted() == [59, 79]
  expect hunt.roster.evidence.verdict() == :culprit(10)
}

test "a canceled trial frees its thread at once, and speed scales the clock" {
  sim.set_max_delay(0ms)
  start = Clock.monotonic()
  hunt = run(scenarios.parse("1 pass 1m\n2 fail 2m\n3 fail 10h"), 3, 60)
  expect Clock.monotonic() - start == 2s and hunt.waited() == 2m
  expect hunt.history.map(record => record.outcome) == [:passed, :failed, none]
}

test "a trial that's too short to sleep through still runs its full time" {
  hunt = run(scenarios.parse("1 pass 30us\n2 fail 90us"), 1, 1)
  expect hunt.roster.evidence.verdict() == :culprit(1)
  expect hunt.history.all(record => record.ended >= record.trial.due)
}

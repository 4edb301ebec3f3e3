// Hunts that are given --confirm.
import random
import server/scenarios
import ./audit
import ./evidence { Bounds, Policy, Trust }
import ./main { expect_report, with_tool }
import ./samples { Sketch, Style }
import ./scenario
import ./setup { Confirming, Setup, hunt_in, policy_of }

// What repeats find out

test "a failure that a later pass contradicts is repeated, and overturned" with scenarios {
  with_tool(() => {
    series = "1 pass 1m\n2 fail,pass 1m\n3 pass 1m\n4 fail 1m\n"
    expect_report("--confirm 3", series, exit_code: 0, report: """
      Culprit: build 4 failed, and build 3 passed.
      Flaky: 2 both passed and failed.
      Confirmed: build 4 failed 3 times.
      Waited: 4m0s, with 4 workers.
      Wasted: 3m0s of 7m0s of effort (43%).

                 trials  effort
      useful          4    4m0s
      redundant       3    3m0s
      canceled        0      0s
      unusable        0      0s

      """)
  })
}

test "an overturned failure brings back the builds whose trials were canceled" with scenarios {
  with_tool(() => {
    series = "1 pass 5m\n2 fail,fail,pass 1m\n3 pass 4m\n4 fail 2m\n"
    expect_report("--confirm 3 --trust pass", series, exit_code: 0, report: """
      Culprit: build 4 failed, and build 3 passed.
      Flaky: 2 both passed and failed.
      Confirmed: build 4 failed 3 times.
      Waited: 9m0s, with 4 workers.
      Wasted: 7m0s of 18m0s of effort (39%).

                 trials  effort
      useful          5   11m0s
      redundant       2    2m0s
      canceled        3    5m0s
      unusable        0      0s

      """)
  })
}

test "with failures trusted, passes are overturned until one holds" with scenarios {
  with_tool(() => {
    series = "10 pass 1m\n20-21 pass,fail 1m\n30 fail 1m\n"
    expect_report("--confirm 2 --trust fail", series, exit_code: 0, report: """
      Culprit: build 20 failed, and build 10 passed.
      Flaky: 20, 21 both passed and failed.
      Confirmed: build 10 passed 2 times.
      Waited: 4m0s, with 4 workers.
      Wasted: 2m0s of 7m0s of effort (29%).

                 trials  effort
      useful          5    5m0s
      redundant       2    2m0s
      canceled        0      0s
      unusable        0      0s

      """)
  })
}

test "the report says so if no failure held up" with scenarios {
  with_tool(() => {
    series = "1-2 pass 1m\n3 fail,pass 1m\n"
    expect_report("--confirm 2", series, exit_code: 1, report: """
      No culprit: no failure held up, and the last build, 3, passed.
      Flaky: 3 both passed and failed.
      Waited: 2m0s, with 4 workers.
      Wasted: 2m0s of 4m0s of effort (50%).

                 trials  effort
      useful          2    2m0s
      redundant       2    2m0s
      canceled        0      0s
      unusable        0      0s

      """)
  })
}

test "a contradiction that's confirmed is still reported" with scenarios {
  with_tool(() => {
    series = "1 pass 1m\n2 fail 1m\n3 pass 1m\n4 fail 1m\n"
    expect_report("--confirm 2", series, exit_code: 4, report: """
      Culprit: build 2 failed, and build 1 passed.
      Contradiction: build 2 failed, but 3 passed. The earliest failure was trusted.
      Confirmed: build 2 failed 2 times.
      Waited: 2m0s, with 4 workers.
      Wasted: 1m0s of 5m0s of effort (20%).

                 trials  effort
      useful          4    4m0s
      redundant       1    1m0s
      canceled        0      0s
      unusable        0      0s

      """)
  })
}

test "a repeat is canceled when an earlier build fails, and a range's end is confirmed"
    with scenarios {
  with_tool(() => {
    series = "1 pass 1m\n2 unusable 30s\n3 fail 3m\n4 fail 2m\n"
    expect_report("--confirm 2", series, exit_code: 1, report: """
      No culprit: the first bad build is one of 2 to 3. All but the last are unusable.
      Confirmed: build 3 failed 2 times.
      Waited: 6m0s, with 4 workers.
      Wasted: 1m30s of 10m30s of effort (14%).

                 trials  effort
      useful          4    9m0s
      redundant       0      0s
      canceled        1    1m0s
      unusable        1     30s

      """)
  })
}

test "without --confirm, only a list's first word is seen" with scenarios {
  with_tool(() => {
    series = "1 pass 1m\n2 fail,pass 1m\n3 fail 1m\n"
    expect_report("", series, exit_code: 0, report: """
      Culprit: build 2 failed, and build 1 passed.
      Waited: 1m0s, with 4 workers.
      Wasted: 1m0s of 3m0s of effort (33%).

                 trials  effort
      useful          2    2m0s
      redundant       1    1m0s
      canceled        0      0s
      unusable        0      0s

      """)
  })
}

test "a canceled trial uses up no answer, and its build is tried afresh if the range reopens" {
  hunt = hunt_in("0 pass 1s\n1 fail,pass 2s\n2 fail,pass 3s", 3, Policy { times: 2 })
  expect hunt.history.map(record => (record.trial.build, record.outcome))
    == [(0, :passed), (1, :failed), (2, none), (1, :passed), (2, :failed), (2, :passed)]
}

test "the true culprit is named, unless a build is wrong too many times in a row" (
  seed: u32,
  setup: Setup,
) {
  var rng = random.new(seed), text = ""
  (size, Confirming { times, trust }) = (rng.between(2, 60), setup.confirming)
  first_bad = rng.between(1, size - 1)
  for build in 0..size {
    (right, wrong) = if build < first_bad { ("pass", "fail,") } else { ("fail", "pass,") }
    mistakes = if right == trust.name { rng.below(times) } else { 0 }
    text.add("{build} {wrong.repeat(mistakes)}{right} {rng.between(1, 3)}s\n")
  }

  evidence = hunt_in(text, setup.workers, setup.each_confirming_policy(size)).roster.evidence
  expect evidence.verdict() == :culprit(first_bad)

  // A wrong pass after the earliest failure is never the doubted build, so it isn't overturned.
  if trust is :pass { expect evidence.contradictions() == [] }
}

// The wait when the test is often wrong

test "once 16 builds are overturned, a shaky build is repeated alone" with scenarios {
  with_tool(() => {
    series = "1-16 fail,pass 1m\n17 pass 5m\n18 fail 1m\n"
    expect_report("--workers 18 --confirm 2", series, exit_code: 0, report: """
      Culprit: build 18 failed, and build 17 passed.
      Flaky: 1, 2, 3, 4, 5, 6, 7, 8, 9, 10, 11, 12, 13, 14, 15, 16 both passed and failed.
      Confirmed: build 18 failed 2 times.
      Waited: 23m0s, with 18 workers.
      Wasted: 17m0s of 40m0s of effort (43%).

                 trials  effort
      useful         19   23m0s
      redundant      16   16m0s
      canceled        1    1m0s
      unusable        0      0s

      """)
  })
}

test "a test that's wrong the first time on thousands of builds is confirmed in ten hours" {
  (trust, text, culprit) = each(
    (Trust.fail, "1-1000 pass 5m\n1001-5000 pass,fail 5m", 1001),
    (Trust.pass, "1-4000 fail,pass 5m\n4001-5000 fail 5m", 4001),
  )

  hunt = hunt_in(text, 4, Policy { times: 2, trust })
  expect hunt.roster.evidence.verdict() == :culprit(culprit - 1) and hunt.waited() <= 10h
}

test "a bug that shows one time in ten is confirmed in under five days, on average" {
  var rng = random.new(1), waited = 0s
  for first_bad in [300, 1500, 2500, 3500, 4700] {
    var text = "0-{first_bad - 1} pass 5m\n"
    for build in first_bad..5000 {
      text.add("{build} ")
      while rng.below(10) > 0 { text.add("pass,") }
      text.add("fail 5m\n")
    }

    hunt = hunt_in(text, 4, Policy { times: 100, trust: :fail })
    expect hunt.roster.evidence.verdict() == :culprit(first_bad)
    waited += hunt.waited()
  }

  expect waited / 5 < 5 * 24h
}

// Bisection needs at most N trials for each halving, however many builds are wrong. A hunt gets
// some more to find out that they are, and to overturn what its other workers were told.
test "however often the test is wrong, the wait grows with the logarithm of the series" (
  seed: u32,
  setup: Setup,
) {
  var rng = random.new(seed), text = "", first = 0
  halvings = rng.between(8, 14)
  (size, Confirming { times, trust }) = (1 << halvings, setup.confirming)
  (first_bad, wrong_percent) = (rng.between(1, size - 1), rng.between(50, 100))
  while first < size {
    end = min(first + rng.between(1, size / 64), if first < first_bad { first_bad } else { size })
    (right, wrong) = if first < first_bad { ("pass", "fail,") } else { ("fail", "pass,") }
    is_wrong = right == trust.name and rng.below(100) < wrong_percent
    mistakes = if is_wrong { rng.between(1, times - 1) } else { 0 }
    text.add("{first}-{end - 1} {wrong.repeat(mistakes)}{right} 1s\n")
    first = end
  }

  hunt = hunt_in(text, setup.workers, setup.each_confirming_policy(size))
  expect hunt.roster.evidence.verdict() == :culprit(first_bad)
  expect hunt.waited() <= (5 * halvings + 20) * times * 1s
}

// The wait when the test is never wrong

fn expect_short_confirmation(text: Str, workers: Size, policy: Policy) {
  plain = hunt_in(text, workers, Policy { window: policy.window })
  confirmed = hunt_in(text, workers, policy)
  expect confirmed.roster.evidence.verdict() == plain.roster.evidence.verdict()

  cost = if audit.doubted(confirmed.history, policy.trust) is some(build) {
    plain.series.cost(build) else panic("it was tested")
  } else {
    0s
  }

  expect confirmed.waited() <= plain.waited() + cost * (policy.times - 1)
}

test "confirming a steady series only adds trials of the final doubted build to the wait" (
  style: Style,
  lines: u8,
  seed: u32,
  setup: Setup,
) {
  steady = Style { ..style, is_flaky: false, has_lists: false }
  text = samples.series_text(steady, 1 + Int(lines), seed)
  policy = setup.each_confirming_policy(scenario.parse(text).series.size)
  expect_short_confirmation(text, setup.workers, policy)
}

test "confirming only adds the doubted build's trials, even if a window's edges are unusable" (
  before: List<Sketch>,
  after: List<Sketch>,
  setup: Setup,
) {
  sample = samples.sample_of(before.map(steadied), after.map(steadied))
  policy = policy_of(setup.confirming, setup.window(sample.builds.size))
  expect_short_confirmation(sample.text, setup.workers, policy)
}

fn steadied(sketch: Sketch) -> Sketch {
  kind = if sketch.kind is :flaky { :unusable } else { sketch.kind }
  Sketch { ..sketch, kind, later_passes: [] }
}

test "a slow repeat doesn't keep a worker from the builds beyond an unusable edge" {
  (trust, text, window) = each(
    (Trust.pass, "0 pass 1s\n1 fail 1s\n2-99 unusable 1s\n100 fail 1h", Bounds { low: 99 }),
    (Trust.fail, "0 pass 1h\n1-98 unusable 1s\n99 pass 1s\n100 fail 1s", Bounds { high: 1 }),
  )

  expect_short_confirmation(text, 2, Policy { times: 2, trust, window })
}

test "a slow repeat waits for an edge, even if a trial beyond the other edge will take longer" {
  text = "0 pass 1s\n1 fail 1s\n2-98 unusable 1s\n99 unusable 70m\n"
    + "100 unusable 1s\n101 unusable 10h\n102 fail 1h"
  window = Bounds { low: 99, high: 100 }
  expect_short_confirmation(text, 3, Policy { times: 2, trust: :pass, window })
}

test "a spare worker repeats at once, if the repeat can't be in the way" {
  (text, waited) = each(
    ("0-1 pass 2s\n2 fail 1s\n3 unusable 5s", 3s),        // It's over before the edge answers.
    ("0 skip\n1 pass 1s\n2 fail 2s\n3 unusable 5s", 4s),  // Nothing lies beyond the edge.
  )

  expect hunt_in(text, 2, Policy { times: 2, window: Bounds { low: 1 } }).waited() == waited
}

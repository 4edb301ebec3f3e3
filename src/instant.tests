import random
import ./audit
import ./evidence { Bounds, Trust }
import ./plain_planner
import ./plain_series
import ./samples { Sketch, Style }
import ./scenario as scenarios
import ./setup { Confirming, Setup, Workers, policy_of, hunt_in }

test "any hunt keeps the rules" (before: List<Sketch>, after: List<Sketch>, setup: Setup) {
  // A slow test is given few inputs, so each is made into two series.
  sample = each(samples.sample_of(before, after), samples.sample_of(after, before))
  policy = setup.each_policy(sample.builds.size)
  hunt = hunt_in(sample.text, setup.workers, policy)
  audit.expect_rules_kept(sample.builds, hunt, policy, slack: 0s)
}

test "a trial goes on if the answers of one moment together leave it inside the range" {
  hunt = hunt_in("1 pass 2s\n2 fail 1s\n3 pass 1s\n4 pass 2s", 3)
  expect hunt.history.map(record => record.outcome) == [:passed, :failed, :passed]
  expect hunt.waited() == 2s
}

// A round of k trials has k + 1 possible results, so no hunter can promise fewer rounds.
test "with equal costs, every culprit is found in the fewest rounds possible" {
  (workers, builds, rounds) = each((1, 127, 7), (2, 80, 4), (3, 63, 3), (4, 124, 3), (4, 100, 3))
  for culprit in 1..builds {
    hunt = hunt_in("0-{culprit - 1} pass 1s\n{culprit}-{builds - 1} fail 1s", workers)
    expect hunt.roster.evidence.verdict() == :culprit(culprit)
    expect hunt.waited() <= rounds * 1s
  }
}

test "the longest series takes no longer than its logarithm" {
  hunt = hunt_in("0-31415926535897931 pass 1s\n31415926535897932-72057594037927935 fail 1s", 4)
  expect hunt.roster.evidence.verdict() == :culprit(31415926535897932)
  expect hunt.waited() <= 25s
}

test "a culprit of no weight is still found" {
  hunt = hunt_in("0-99 pass 1s 1000\n100-199 pass 1s 0\n200-299 fail 1s 0\n300 fail 1s 9", 4)
  expect hunt.roster.evidence.verdict() == :culprit(200)
}

test "answers that come together can contradict each other" {
  hunt = hunt_in("0-9 pass 1s\n10-49 fail 1s\n50-98 pass 1s", 4)
  expect hunt.roster.evidence.contradictions() == [59, 79]
  expect hunt.roster.evidence.verdict() == :culprit(10)
}

// Returns the least total wait that one worker could achieve, summed over every culprit by its
// weight, by trying every strategy. The last weight is for the case that no build is bad.
fn least_weighted_wait(costs: [Int], weights: [Int]) -> Int {
  var least = Map<(Int, Int), Int>()
  for first in reverse 0..weights.size {
    least[(first, first)] = 0
    for last in first + 1..weights.size {
      weight = weights[first..last + 1].sum()
      least[(first, last)] = List
          .filled_by(last - first, offset => {
            cut = first + offset
            costs[cut] * weight + least[(first, cut)] + least[(cut + 1, last)]
          })
          .min()
        else panic("two suspects have a cut between them")
    }
  }

  least[(0, costs.size)]
}

test "with uneven costs and weights, one worker comes close to the best possible strategy" {
  var rng = random.new(each(0..8))
  costs = List.filled_by(40, _ => rng.between(1, 20))
  weights = List.filled_by(40, _ => rng.between(1, 9).pow(2)) + [0]

  var total = 0
  for culprit in 0..costs.size {
    var text = ""
    for build, cost in costs {
      text.add("{build} {if build < culprit { "pass" } else { "fail" }} {cost}s {weights[build]}\n")
    }

    total += hunt_in(text, 1).waited().seconds() * weights[culprit]
  }

  best = least_weighted_wait(costs, weights)
  expect best <= total and total * 100 <= best * 110
}

// Without the unusable builds, these take 12 rounds for one worker and 6 for four.
test "a long run of unusable builds is stepped over" {
  (workers, rounds) = each((1, 36), (4, 12))
  culprit = each(7, 990, 999, 3002, 3010, 3990)
  (early, late) = if culprit < 1000 {
    ("0-{culprit - 1} pass 1s\n{culprit}-999 fail 1s", "3001-3999 fail 1s")
  } else {
    ("0-999 pass 1s", "3001-{culprit - 1} pass 1s\n{culprit}-3999 fail 1s")
  }

  hunt = hunt_in("{early}\n1000-3000 unusable 1s\n{late}", workers)
  expect hunt.roster.evidence.verdict() == :culprit(culprit)
  expect hunt.waited() <= rounds * 1s
}

test "a breakage inside an unusable run is narrowed to that run, with little else tested" {
  hunt = hunt_in("0-999 pass 1s\n1000-1399 unusable 1s\n1400-3999 fail 1s", 4)
  expect hunt.roster.evidence.verdict() == :between(999, 1400)
  expect hunt.waited() <= 110s  // The run alone takes 100 rounds.
}

// Trying all 84 heavy builds would take 1h45m.
test "heavy builds aren't left for hours when their neighbors prove unusable" {
  (weight, culprit) = (each(1000, 1_000_000), each(4003..4084))
  var text = "1-10 pass 5m\n11-4000 unusable 5m\n"
  for build in 4001..=4084 {
    is_usable = culprit - 2 <= build < culprit + 2
    word = if not is_usable { "unusable" } else if build < culprit { "pass" } else { "fail" }
    text.add("{build} {word} 5m {weight}\n")
  }

  hunt = hunt_in(text + "4085-5000 unusable 5m\n5001-5010 fail 5m", 4)
  expect hunt.roster.evidence.verdict() == :culprit(culprit - 1) and hunt.waited() < 4h
}

// The heavy builds hold over nine tenths of the weight, and only two of them are usable.
test "the wait goes by the number of heavy builds, however long the unusable run around them" (
  seed: u32,
  workers: Workers,
) {
  var rng = random.new(seed)
  (before, after) =
    (rng.between(1, 1 << rng.between(8, 14)), rng.between(1, 1 << rng.between(8, 14)))
  heavy = rng.between(2, 100)
  weight = (10 * (before + after)).ceil_div(heavy) * 10.pow(rng.below(5))
  (culprit, last_heavy) = (before + rng.between(2, heavy), before + heavy)

  var text = "0 pass 1s\n1-{before} unusable 1s\n"
  for build in before + 1..=last_heavy {
    word = if build == culprit - 1 {
      "pass"
    } else if build == culprit {
      "fail"
    } else {
      "unusable"
    }

    text.add("{build} {word} 1s {weight * rng.between(1, 2)}\n")
  }

  text.add("{last_heavy + 1}-{last_heavy + after} unusable 1s\n{last_heavy + after + 1} fail 1s")
  hunt = hunt_in(text, workers)
  expect hunt.roster.evidence.verdict() == :culprit(culprit)
  expect hunt.waited() * workers <= (3 * heavy + 150) * 1s
  expect_plain_trials(text, workers)
}

test "a long unusable run is stepped over even if it's heavy" {
  (last, weight) = (each(1100, 1500, 3000), each(1000, 1_000_000))
  text =
    "1-1000 pass 5m\n1001-{last} unusable 5m {weight}\n{last + 1}-4000 pass 5m\n4001-5000 fail 5m"
  hunt = hunt_in(text, 4)
  expect hunt.roster.evidence.verdict() == :culprit(4000) and hunt.waited() <= 90m
}

fn expect_plain_trials(text: Str, workers: Size, policy: Policy = Policy {}) {
  expect hunt_in(text, workers, policy).history.map(record => record.trial)
    == plain_planner.trials(plain_series.parse(text), workers, policy)
}

type Lines = Int where 1 <= it <= 800

test "any hunt has the plain planner's trials" (
  style: Style,
  lines: Lines,
  seed: u32,
  setup: Setup,
) {
  text = samples.series_text(style, lines, seed)
  expect_plain_trials(text, setup.workers, setup.each_policy(scenarios.parse(text).series.size))
}

test "a hunt of the usual size has the plain planner's trials" {
  expect_plain_trials(samples.series_text(samples.typical, 20_000, each(0..2)), 4)
}

test "the true culprit is named, unless a build is wrong too many times in a row" (
  seed: u32,
  setup: Setup,
) {
  var rng = random.new(seed), text = ""
  (size, Confirming { times, trust }) = (rng.between(2, 60), setup.confirming)
  first_bad = rng.between(1, size - 1)
  for build in 0..size {
    (right, wrong) = if build < first_bad { ("pass", "fail,") } else { ("fail", "pass,") }
    mistakes = if right == trust.name { rng.below(times) } else { 0 }
    text.add("{build} {wrong.repeat(mistakes)}{right} {rng.between(1, 3)}s\n")
  }

  evidence = hunt_in(text, setup.workers, setup.each_confirming_policy(size)).roster.evidence
  expect evidence.verdict() == :culprit(first_bad)

  // A wrong pass after the earliest failure is never the doubted build, so it isn't overturned.
  if trust is :pass { expect evidence.contradictions() == [] }
}

test "a test that's wrong the first time on thousands of builds is confirmed in ten hours" {
  (trust, text, culprit) = each(
    (Trust.fail, "1-1000 pass 5m\n1001-5000 pass,fail 5m", 1001),
    (Trust.pass, "1-4000 fail,pass 5m\n4001-5000 fail 5m", 4001),
  )

  hunt = hunt_in(text, 4, Policy { times: 2, trust })
  expect hunt.roster.evidence.verdict() == :culprit(culprit - 1) and hunt.waited() <= 10h
}

test "a bug that shows one time in ten is confirmed in under five days, on average" {
  var rng = random.new(1), waited = 0s
  for first_bad in [300, 1500, 2500, 3500, 4700] {
    var text = "0-{first_bad - 1} pass 5m\n"
    for build in first_bad..5000 {
      text.add("{build} ")
      while rng.below(10) > 0 { text.add("pass,") }
      text.add("fail 5m\n")
    }

    hunt = hunt_in(text, 4, Policy { times: 100, trust: :fail })
    expect hunt.roster.evidence.verdict() == :culprit(first_bad)
    waited += hunt.waited()
  }

  expect waited / 5 < 5 * 24h
}

// Bisection needs at most N trials for each halving, however many builds are wrong. A hunt gets
// some more to find out that they are, and to overturn what its other workers were told.
test "however often the test is wrong, the wait grows with the logarithm of the series" (
  seed: u32,
  setup: Setup,
) {
  var rng = random.new(seed), text = "", first = 0
  halvings = rng.between(8, 14)
  (size, Confirming { times, trust }) = (1 << halvings, setup.confirming)
  (first_bad, wrong_percent) = (rng.between(1, size - 1), rng.between(50, 100))
  while first < size {
    end = min(first + rng.between(1, size / 64), if first < first_bad { first_bad } else { size })
    (right, wrong) = if first < first_bad { ("pass", "fail,") } else { ("fail", "pass,") }
    is_wrong = right == trust.name and rng.below(100) < wrong_percent
    mistakes = if is_wrong { rng.between(1, times - 1) } else { 0 }
    text.add("{first}-{end - 1} {wrong.repeat(mistakes)}{right} 1s\n")
    first = end
  }

  hunt = hunt_in(text, setup.workers, setup.each_confirming_policy(size))
  expect hunt.roster.evidence.verdict() == :culprit(first_bad)
  expect hunt.waited() <= (5 * halvings + 20) * times * 1s
}

test "confirming a steady series only adds trials of the final doubted build to the wait" (
  style: Style,
  lines: u8,
  seed: u32,
  setup: Setup,
) {
  steady = Style { ..style, is_flaky: false, has_lists: false }
  text = samples.series_text(steady, 1 + Int(lines), seed)
  policy = setup.each_confirming_policy(scenarios.parse(text).series.size)
  expect_short_confirmation(text, setup.workers, policy)
}

test "confirming adds no more than that when a small window's edges may be unusable" (
  before: List<Sketch>,
  after: List<Sketch>,
  setup: Setup,
) {
  sample = samples.sample_of(before.map(steadied), after.map(steadied))
  policy = policy_of(setup.confirming, setup.window(sample.builds.size))
  expect_short_confirmation(sample.text, setup.workers, policy)
}

fn steadied(sketch: Sketch) -> Sketch {
  kind = if sketch.kind is :flaky { :unusable } else { sketch.kind }
  Sketch { ..sketch, kind, later_passes: [] }
}

test "a slow repeat doesn't keep a worker from the builds beyond an unusable edge" {
  (trust, text, window) = each(
    (Trust.pass, "0 pass 1s\n1 fail 1s\n2-99 unusable 1s\n100 fail 1h", Bounds { low: 99 }),
    (Trust.fail, "0 pass 1h\n1-98 unusable 1s\n99 pass 1s\n100 fail 1s", Bounds { high: 1 }),
  )

  expect_short_confirmation(text, 2, Policy { times: 2, trust, window })
}

test "nor does it when a trial beyond the other edge will take longer still" {
  text = "0 pass 1s\n1 fail 1s\n2-98 unusable 1s\n99 unusable 70m\n"
    + "100 unusable 1s\n101 unusable 10h\n102 fail 1h"
  window = Bounds { low: 99, high: 100 }
  expect_short_confirmation(text, 3, Policy { times: 2, trust: :pass, window })
}

test "a spare worker repeats at once, if the repeat can't be in the way" {
  (text, waited) = each(
    ("0-1 pass 2s\n2 fail 1s\n3 unusable 5s", 3s),        // It's over before the edge answers.
    ("0 skip\n1 pass 1s\n2 fail 2s\n3 unusable 5s", 4s),  // Nothing lies beyond the edge.
  )

  expect hunt_in(text, 2, Policy { times: 2, window: Bounds { low: 1 } }).waited() == waited
}

fn expect_short_confirmation(text: Str, workers: Size, policy: Policy) {
  plain = hunt_in(text, workers, Policy { window: policy.window })
  confirmed = hunt_in(text, workers, policy)
  expect confirmed.roster.evidence.verdict() == plain.roster.evidence.verdict()

  cost = if audit.doubted(confirmed.history, policy.trust) is some(build) {
    plain.series.cost(build) else panic("it was tested")
  } else {
    0s
  }

  expect confirmed.waited() <= plain.waited() + cost * (policy.times - 1)
}

import random
import ./audit
import ./evidence { Bounds, Trust }
import ./plain_planner
import ./plain_series
import ./samples { Sketch, Style }
import ./scenario as scenarios
import ./setup { Confirming, Setup, Workers, policy_of, hunt_in }

test "any hunt keeps the rules" (before: List<Sketch>, after: List<Sketch>, setup: Setup) {
  // A slow test is given few inputs, so each is made into two series.
  sample = each(samples.sample_of(before, after), samples.sample_of(after, before))
  policy = setup.each_policy(sample.builds.size)
  hunt = hunt_in(sample.text, setup.workers, policy)
  audit.expect_rules_kept(sample.builds, hunt, policy, slack: 0s)
}

test "a trial goes on if the answers of one moment together leave it inside the range" {
  hunt = hunt_in("1 pass 2s\n2 fail 1s\n3 pass 1s\n4 pass 2s", 3)
  expect hunt.history.map(record => record.outcome) == [:passed, :failed, :passed]
  expect hunt.waited() == 2s
}

// A round of k trials has k + 1 possible results, so no hunter can promise fewer rounds.
test "with equal costs, every culprit is found in the fewest rounds possible" {
  (workers, builds, rounds) = each((1, 127, 7), (2, 80, 4), (3, 63, 3), (4, 124, 3), (4, 100, 3))
  for culprit in 1..builds {
    hunt = hunt_in("0-{culprit - 1} pass 1s\n{culprit}-{builds - 1} fail 1s", workers)
    expect hunt.roster.evidence.verdict() == :culprit(culprit)
    expect hunt.waited() <= rounds * 1s
  }
}

test "the longest series takes no longer than its logarithm" {
  hunt = hunt_in("0-31415926535897931 pass 1s\n31415926535897932-72057594037927935 fail 1s", 4)
  expect hunt.roster.evidence.verdict() == :culprit(31415926535897932)
  expect hunt.waited() <= 25s
}

test "a culprit of no weight is still found" {
  hunt = hunt_in("0-99 pass 1s 1000\n100-199 pass 1s 0\n200-299 fail 1s 0\n300 fail 1s 9", 4)
  expect hunt.roster.evidence.verdict() == :culprit(200)
}

test "answers that come together can contradict each other" {
  hunt = hunt_in("0-9 pass 1s\n10-49 fail 1s\n50-98 pass 1s", 4)
  expect hunt.roster.evidence.contradictions() == [59, 79]
  expect hunt.roster.evidence.verdict() == :culprit(10)
}

// Returns the least total wait that one worker could achieve, summed over every culprit by its
// weight, by trying every strategy. The last weight is for the case that no build is bad.
fn least_weighted_wait(costs: [Int], weights: [Int]) -> Int {
  var least = Map<(Int, Int), Int>()
  for first in reverse 0..weights.size {
    least[(first, first)] = 0
    for last in first + 1..weights.size {
      weight = weights[first..last + 1].sum()
      least[(first, last)] = List
          .filled_by(last - first, offset => {
            cut = first + offset
            costs[cut] * weight + least[(first, cut)] + least[(cut + 1, last)]
          })
          .min()
        else panic("two suspects have a cut between them")
    }
  }

  least[(0, costs.size)]
}

test "with uneven costs and weights, one worker comes close to the best possible strategy" {
  var rng = random.new(each(0..8))
  costs = List.filled_by(40, _ => rng.between(1, 20))
  weights = List.filled_by(40, _ => rng.between(1, 9).pow(2)) + [0]

  var total = 0
  for culprit in 0..costs.size {
    var text = ""
    for build, cost in costs {
      text.add("{build} {if build < culprit { "pass" } else { "fail" }} {cost}s {weights[build]}\n")
    }

    total += hunt_in(text, 1).waited().seconds() * weights[culprit]
  }

  best = least_weighted_wait(costs, weights)
  expect best <= total and total * 100 <= best * 110
}

// Without the unusable builds, these take 12 rounds for one worker and 6 for four.
test "a long run of unusable builds is stepped over" {
  (workers, rounds) = each((1, 36), (4, 12))
  culprit = each(7, 990, 999, 3002, 3010, 3990)
  (early, late) = if culprit < 1000 {
    ("0-{culprit - 1} pass 1s\n{culprit}-999 fail 1s", "3001-3999 fail 1s")
  } else {
    ("0-999 pass 1s", "3001-{culprit - 1} pass 1s\n{culprit}-3999 fail 1s")
  }

  hunt = hunt_in("{early}\n1000-3000 unusable 1s\n{late}", workers)
  expect hunt.roster.evidence.verdict() == :culprit(culprit)
  expect hunt.waited() <= rounds * 1s
}

test "a breakage inside an unusable run is narrowed to that run, with little else tested" {
  hunt = hunt_in("0-999 pass 1s\n1000-1399 unusable 1s\n1400-3999 fail 1s", 4)
  expect hunt.roster.evidence.verdict() == :between(999, 1400)
  expect hunt.waited() <= 110s  // The run alone takes 100 rounds.
}

// Trying all 84 heavy builds would take 1h45m.
test "heavy builds aren't left for hours when their neighbors prove unusable" {
  (weight, culprit) = (each(1000, 1_000_000), each(4003..4084))
  var text = "1-10 pass 5m\n11-4000 unusable 5m\n"
  for build in 4001..=4084 {
    is_usable = culprit - 2 <= build < culprit + 2
    word = if not is_usable { "unusable" } else if build < culprit { "pass" } else { "fail" }
    text.add("{build} {word} 5m {weight}\n")
  }

  hunt = hunt_in(text + "4085-5000 unusable 5m\n5001-5010 fail 5m", 4)
  expect hunt.roster.evidence.verdict() == :culprit(culprit - 1) and hunt.waited() < 4h
}

// The heavy builds hold over nine tenths of the weight, and only two of them are usable.
test "the wait goes by the number of heavy builds, however long the unusable run around them" (
  seed: u32,
  workers: Workers,
) {
  var rng = random.new(seed)
  (before, after) =
    (rng.between(1, 1 << rng.between(8, 14)), rng.between(1, 1 << rng.between(8, 14)))
  heavy = rng.between(2, 100)
  weight = (10 * (before + after)).ceil_div(heavy) * 10.pow(rng.below(5))
  (culprit, last_heavy) = (before + rng.between(2, heavy), before + heavy)

  var text = "0 pass 1s\n1-{before} unusable 1s\n"
  for build in before + 1..=last_heavy {
    word = if build == culprit - 1 {
      "pass"
    } else if build == culprit {
      "fail"
    } else {
      "unusable"
    }

    text.add("{build} {word} 1s {weight * rng.between(1, 2)}\n")
  }

  text.add("{last_heavy + 1}-{last_heavy + after} unusable 1s\n{last_heavy + after + 1} fail 1s")
  hunt = hunt_in(text, workers)
  expect hunt.roster.evidence.verdict() == :culprit(culprit)
  expect hunt.waited() * workers <= (3 * heavy + 150) * 1s
  expect_plain_trials(text, workers)
}

test "a long unusable run is stepped over even if it's heavy" {
  (last, weight) = (each(1100, 1500, 3000), each(1000, 1_000_000))
  text =
    "1-1000 pass 5m\n1001-{last} unusable 5m {weight}\n{last + 1}-4000 pass 5m\n4001-5000 fail 5m"
  hunt = hunt_in(text, 4)
  expect hunt.roster.evidence.verdict() == :culprit(4000) and hunt.waited() <= 90m
}

fn expect_plain_trials(text: Str, workers: Size, policy: Policy = Policy {}) {
  expect hunt_in(text, workers, policy).history.map(record => record.trial)
    == plain_planner.trials(plain_series.parse(text), workers, policy)
}

type Lines = Int where 1 <= it <= 800

test "any hunt has the plain planner's trials" (
  style: Style,
  lines: Lines,
  seed: u32,
  setup: Setup,
) {
  text = samples.series_text(style, lines, seed)
  expect_plain_trials(text, setup.workers, setup.each_policy(scenarios.parse(text).series.size))
}

test "a hunt of the usual size has the plain planner's trials" {
  expect_plain_trials(samples.series_text(samples.typical, 20_000, each(0..2)), 4)
}

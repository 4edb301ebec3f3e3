import random
import ./evidence { Outcome, Policy }
import ./plain_planner
import ./plain_series
import ./samples { Style }
import ./scenario
import ./setup { Setup, hunt_in }

// Single choices

// Plans at the start of a hunt. These series are numbered from 0, so numbers are positions.
fn choices(
  text: Str,
  count: Int,
  running: [Int] = [],
  results: [(Int, Outcome)] = [],
  within: Bounds = Bounds {},
) -> List<Int> {
  series = scenario.parse(text).series
  var evidence = Evidence(series.size), planner = Planner()
  for (build, outcome) in results {
    evidence.record(build, outcome)
    if outcome is :unusable { planner.note_unusable(series.value, evidence, build) }
  }

  planner.choose(series.value, evidence, within.overlap(evidence.range()), running, count).sorted()
}

test "workers divide the suspects evenly" {
  expect choices("0-98 pass 1s", 1) == [49]
  expect choices("0-98 pass 1s", 4) == [19, 39, 59, 79]
  expect choices("0-98 pass 1s", 2, results: [(9, :passed), (39, :failed)]) == [19, 29]
}

test "bounds are planned in as if their ends had passed and failed" {
  text = "0-9 pass 1s 1000\n10-19 pass 3s 5\n20-69 pass 2s\n70-98 pass 1s 1000"
  (count, spoiled) = (each(1, 4, 99), [(3, Outcome.unusable), (30, :unusable), (44, :unusable)])
  expect choices(text, count, results: spoiled, within: Bounds { low: 9, high: 60 })
    == choices(text, count, results: spoiled + [(9, Outcome.passed), (60, :failed)])
}

test "new trials go around the running ones" {
  expect choices("0-98 pass 1s", 3, running: [39]) == [19, 59, 79]
  expect choices("0-98 pass 1s", 2, running: [4, 9]) == [39, 69]
}

test "it's the weight that is divided" {
  expect choices("0-9 pass 1s 9\n10-98 pass 1s 1", 1) == [9]
  expect choices("0-69 pass 1s\n70 pass 1s 5000\n71-98 pass 1s", 2) == [69, 70]
}

test "builds of no weight are divided by count" {
  text = "0 pass 1s 70000000000000000\n1-99 pass 1s 0"
  expect choices(text, 1, results: [(0, :passed)]) == [50]
}

test "no build is chosen that's skipped, unusable or taken" {
  text = "0-1 pass 1s\n2-7 skip\n8-9 pass 1s"
  expect choices(text, 9) == [0, 1, 8, 9]
  expect choices(text, 9, running: [8], results: [(1, :unusable)]) == [0, 9]
  expect choices(text, 9, results: [(1, :passed), (8, :failed)]) == []
}

test "a cheap build is preferred, unless it would tell too little" {
  expect choices("0-29 pass 10s\n30 pass 5s\n31-98 pass 10s", 1) == [30]
  expect choices("0 pass 5s\n1-98 pass 10s", 1) == [49]
}

test "a slow stretch is approached from its ends" {
  expect choices("0-39 pass 1s\n40-59 pass 1h\n60-98 pass 1s", 2)
    .all(build => build < 40 or build > 59)
}

test "an unusable build is given a wide berth" {
  [build] = choices("0-998 pass 1s", 1, results: [(499, :unusable)]) else panic("one was asked for")
  expect 50 < (build - 499).abs() < 250
}

test "openings with nothing to test don't hide one that has something" {
  var text = "", results = List<(Int, Outcome)>()
  for block in 0..30 {
    text.add("{10 * block}-{10 * block + 8} skip\n{10 * block + 9} unusable 1s\n")
    results.push((10 * block + 9, :unusable))
  }

  results.push((301, :unusable))
  expect choices(text + "300 pass 1s\n301 unusable 1s\n302 skip", 1, results: results) == [300]
}

// How long whole hunts take

// A round of k trials has k + 1 possible results, so no hunter can promise fewer rounds.
test "with equal costs, every culprit is found in the fewest rounds possible" {
  (workers, builds, rounds) = each((1, 127, 7), (2, 80, 4), (3, 63, 3), (4, 124, 3), (4, 100, 3))
  for culprit in 1..builds {
    hunt = hunt_in("0-{culprit - 1} pass 1s\n{culprit}-{builds - 1} fail 1s", workers)
    expect hunt.roster.evidence.verdict() == :culprit(culprit)
    expect hunt.waited() <= rounds * 1s
  }
}

test "the longest series takes no longer than its logarithm" {
  hunt = hunt_in("0-31415926535897931 pass 1s\n31415926535897932-72057594037927935 fail 1s", 4)
  expect hunt.roster.evidence.verdict() == :culprit(31415926535897932)
  expect hunt.waited() <= 25s
}

test "a culprit of no weight is still found" {
  hunt = hunt_in("0-99 pass 1s 1000\n100-199 pass 1s 0\n200-299 fail 1s 0\n300 fail 1s 9", 4)
  expect hunt.roster.evidence.verdict() == :culprit(200)
}

// Returns the least total wait that one worker could achieve, summed over every culprit by its
// weight, by trying every strategy. The last weight is for the case that no build is bad.
fn least_weighted_wait(costs: [Int], weights: [Int]) -> Int {
  var least = Map<(Int, Int), Int>()
  for first in reverse 0..weights.size {
    least[(first, first)] = 0
    for last in first + 1..weights.size {
      weight = weights[first..last + 1].sum()
      least[(first, last)] = List
          .filled_by(last - first, offset => {
            cut = first + offset
            costs[cut] * weight + least[(first, cut)] + least[(cut + 1, last)]
          })
          .min()
        else panic("two suspects have a cut between them")
    }
  }

  least[(0, costs.size)]
}

test "with uneven costs and weights, one worker comes close to the best possible strategy" {
  var rng = random.new(each(0..8))
  costs = List.filled_by(40, _ => rng.between(1, 20))
  weights = List.filled_by(40, _ => rng.between(1, 9).pow(2)) + [0]

  var total = 0
  for culprit in 0..costs.size {
    var text = ""
    for build, cost in costs {
      text.add("{build} {if build < culprit { "pass" } else { "fail" }} {cost}s {weights[build]}\n")
    }

    total += hunt_in(text, 1).waited().seconds() * weights[culprit]
  }

  best = least_weighted_wait(costs, weights)
  expect best <= total and total * 100 <= best * 110
}

// Against the plain planner

pub fn expect_plain_trials(text: Str, workers: Size, policy: Policy = Policy {}) {
  expect hunt_in(text, workers, policy).history.map(record => record.trial)
    == plain_planner.trials(plain_series.parse(text), workers, policy)
}

type Lines = Int where 1 <= it <= 800

test "any hunt has the plain planner's trials" (
  style: Style,
  lines: Lines,
  seed: u32,
  setup: Setup,
) {
  text = samples.series_text(style, lines, seed)
  expect_plain_trials(text, setup.workers, setup.each_policy(scenario.parse(text).series.size))
}

test "a hunt of the usual size has the plain planner's trials" {
  expect_plain_trials(samples.series_text(samples.typical, 20_000, each(0..2)), 4)
}

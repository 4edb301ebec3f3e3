// Openings, and hunts through runs of unusable builds.
import random
import ./planner { expect_plain_trials }
import ./scenario
import ./setup { Workers, hunt_in }

test "the outer openings come first, then the longest, and then the earliest" {
  series = scenario.parse("0-99 pass 1s").series.value
  var evidence = Evidence(series.size), openings = Openings()
  for build in [2, 30, 10, 90, 50, 5] {
    evidence.record(build, :unusable)
    openings.note_unusable(series, evidence, build)
    openings.find_most_promising(series, evidence, evidence.range(), 5)
  }

  expect openings.promising.map(opening => (opening.place, opening.first, opening.last))
    == [(:lowest, 0, 1), (:highest, 91, 99), (:inner, 51, 89), (:inner, 11, 29), (:inner, 31, 49)]
}

// Without the unusable builds, these take 12 rounds for one worker and 6 for four.
test "a long run of unusable builds is stepped over" {
  (workers, rounds) = each((1, 36), (4, 12))
  culprit = each(7, 990, 999, 3002, 3010, 3990)
  (early, late) = if culprit < 1000 {
    ("0-{culprit - 1} pass 1s\n{culprit}-999 fail 1s", "3001-3999 fail 1s")
  } else {
    ("0-999 pass 1s", "3001-{culprit - 1} pass 1s\n{culprit}-3999 fail 1s")
  }

  hunt = hunt_in("{early}\n1000-3000 unusable 1s\n{late}", workers)
  expect hunt.roster.evidence.verdict() == :culprit(culprit)
  expect hunt.waited() <= rounds * 1s
}

test "a breakage inside an unusable run is narrowed to that run, with little else tested" {
  hunt = hunt_in("0-999 pass 1s\n1000-1399 unusable 1s\n1400-3999 fail 1s", 4)
  expect hunt.roster.evidence.verdict() == :between(999, 1400)
  expect hunt.waited() <= 110s  // The run alone takes 100 rounds.
}

// Trying all 84 heavy builds would take 1h45m.
test "heavy builds aren't left for hours when their neighbors prove unusable" {
  (weight, culprit) = (each(1000, 1_000_000), each(4003..4084))
  var text = "1-10 pass 5m\n11-4000 unusable 5m\n"
  for build in 4001..=4084 {
    is_usable = culprit - 2 <= build < culprit + 2
    word = if not is_usable { "unusable" } else if build < culprit { "pass" } else { "fail" }
    text.add("{build} {word} 5m {weight}\n")
  }

  hunt = hunt_in(text + "4085-5000 unusable 5m\n5001-5010 fail 5m", 4)
  expect hunt.roster.evidence.verdict() == :culprit(culprit - 1) and hunt.waited() < 4h
}

// The heavy builds hold over nine tenths of the weight, and only two of them are usable.
test "the wait goes by the number of heavy builds, however long the unusable run around them" (
  seed: u32,
  workers: Workers,
) {
  var rng = random.new(seed)
  (before, after) =
    (rng.between(1, 1 << rng.between(8, 14)), rng.between(1, 1 << rng.between(8, 14)))
  heavy = rng.between(2, 100)
  weight = (10 * (before + after)).ceil_div(heavy) * 10.pow(rng.below(5))
  (culprit, last_heavy) = (before + rng.between(2, heavy), before + heavy)

  var text = "0 pass 1s\n1-{before} unusable 1s\n"
  for build in before + 1..=last_heavy {
    word = if build == culprit - 1 {
      "pass"
    } else if build == culprit {
      "fail"
    } else {
      "unusable"
    }

    text.add("{build} {word} 1s {weight * rng.between(1, 2)}\n")
  }

  text.add("{last_heavy + 1}-{last_heavy + after} unusable 1s\n{last_heavy + after + 1} fail 1s")
  hunt = hunt_in(text, workers)
  expect hunt.roster.evidence.verdict() == :culprit(culprit)
  expect hunt.waited() * workers <= (3 * heavy + 150) * 1s
  expect_plain_trials(text, workers)
}

test "a long unusable run is stepped over even if it's heavy" {
  (last, weight) = (each(1100, 1500, 3000), each(1000, 1_000_000))
  text =
    "1-1000 pass 5m\n1001-{last} unusable 5m {weight}\n{last + 1}-4000 pass 5m\n4001-5000 fail 5m"
  hunt = hunt_in(text, 4)
  expect hunt.roster.evidence.verdict() == :culprit(4000) and hunt.waited() <= 90m
}

import ./evidence { Outcome }
import ./scenario

// Plans at the start of a hunt. These series are numbered from 0, so numbers are positions.
fn choices(
  text: Str,
  count: Int,
  running: [Int] = [],
  results: [(Int, Outcome)] = [],
  within: Bounds = Bounds {},
) -> List<Int> {
  series = scenario.parse(text).series
  var evidence = Evidence(series.size), planner = Planner()
  for (build, outcome) in results {
    evidence.record(build, outcome)
    if outcome is :unusable { planner.note_unusable(series.value, evidence, build) }
  }

  planner.choose(series.value, evidence, within.overlap(evidence.range()), running, count).sorted()
}

test "workers divide the suspects evenly" {
  expect choices("0-98 pass 1s", 1) == [49]
  expect choices("0-98 pass 1s", 4) == [19, 39, 59, 79]
  expect choices("0-98 pass 1s", 2, results: [(9, :passed), (39, :failed)]) == [19, 29]
}

test "bounds are planned in as if their ends had passed and failed" {
  text = "0-9 pass 1s 1000\n10-19 pass 3s 5\n20-69 pass 2s\n70-98 pass 1s 1000"
  (count, spoiled) = (each(1, 4, 99), [(3, Outcome.unusable), (30, :unusable), (44, :unusable)])
  expect choices(text, count, results: spoiled, within: Bounds { low: 9, high: 60 })
    == choices(text, count, results: spoiled + [(9, Outcome.passed), (60, :failed)])
}

test "new trials go around the running ones" {
  expect choices("0-98 pass 1s", 3, running: [39]) == [19, 59, 79]
  expect choices("0-98 pass 1s", 2, running: [4, 9]) == [39, 69]
}

test "it's the weight that is divided" {
  expect choices("0-9 pass 1s 9\n10-98 pass 1s 1", 1) == [9]
  expect choices("0-69 pass 1s\n70 pass 1s 5000\n71-98 pass 1s", 2) == [69, 70]
}

test "builds of no weight are divided by count" {
  text = "0 pass 1s 70000000000000000\n1-99 pass 1s 0"
  expect choices(text, 1, results: [(0, :passed)]) == [50]
}

test "no build is chosen that's skipped, unusable or taken" {
  text = "0-1 pass 1s\n2-7 skip\n8-9 pass 1s"
  expect choices(text, 9) == [0, 1, 8, 9]
  expect choices(text, 9, running: [8], results: [(1, :unusable)]) == [0, 9]
  expect choices(text, 9, results: [(1, :passed), (8, :failed)]) == []
}

test "a cheap build is preferred, unless it would tell too little" {
  expect choices("0-29 pass 10s\n30 pass 5s\n31-98 pass 10s", 1) == [30]
  expect choices("0 pass 5s\n1-98 pass 10s", 1) == [49]
}

test "a slow stretch is approached from its edges" {
  expect choices("0-39 pass 1s\n40-59 pass 1h\n60-98 pass 1s", 2)
    .all(build => build < 40 or build > 59)
}

test "an unusable build is given a wide berth" {
  [build] = choices("0-998 pass 1s", 1, results: [(499, :unusable)]) else panic("one was asked for")
  expect 50 < (build - 499).abs() < 250
}

test "openings with nothing to test don't hide one that has something" {
  var text = "", results = List<(Int, Outcome)>()
  for block in 0..30 {
    text.add("{10 * block}-{10 * block + 8} skip\n{10 * block + 9} unusable 1s\n")
    results.push((10 * block + 9, :unusable))
  }

  results.push((301, :unusable))
  expect choices(text + "300 pass 1s\n301 unusable 1s\n302 skip", 1, results: results) == [300]
}

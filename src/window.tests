// Hunts that are given --good or --bad.
import random
import server/scenarios { run_command, write_file }
import ./evidence { Policy }
import ./hunt { Hunt }
import ./main { expect_report, with_tool }
import ./setup { Confirming, Workers, hunt_in, policy_of }

fn good_and_bad(good: Int, bad: Int) -> Policy {
  Policy { window: Bounds { low: good, high: bad } }
}

fn builds_tried(hunt: Hunt) -> List<Int> { hunt.history.map(record => record.trial.build) }

// Inside the window

test "the hunt starts between a good and a bad build" with scenarios {
  with_tool(() => {
    series = "1-1003 pass 5m\n1004-5000 fail 5m\n"
    expect_report("--good 1001 --bad 1006", series, exit_code: 0, report: """
      Culprit: build 1004 failed, and build 1003 passed.
      Waited: 5m0s, with 4 workers.
      Wasted: 10m0s of 20m0s of effort (50%).

                 trials  effort
      useful          2   10m0s
      redundant       2   10m0s
      canceled        0      0s
      unusable        0      0s

      """)
  })
}

test "idle workers stay out of heavier builds outside the window" with scenarios {
  with_tool(() => {
    series = "1-100 pass 1s 1000\n110 pass 9m\n120 pass 2m 0\n130 fail 3m\n140 fail 1m\n150 fail 8m\n200-300 fail 1s 1000\n"
    expect_report("--good 100 --bad 200 --workers 8", series, exit_code: 0, report: """
      Culprit: build 130 failed, and build 120 passed.
      Waited: 3m0s, with 8 workers.
      Wasted: 3m0s of 9m0s of effort (33%).

                 trials  effort
      useful          3    6m0s
      redundant       0      0s
      canceled        2    3m0s
      unusable        0      0s

      """)
  })
}

test "with only a bad build, the window starts with the series" with scenarios {
  with_tool(() => {
    series = "10-11 pass 2m\n12-900 fail 3m\n"
    expect_report("--bad 14", series, exit_code: 0, report: """
      Culprit: build 12 failed, and build 11 passed.
      Waited: 3m0s, with 4 workers.
      Wasted: 5m0s of 10m0s of effort (50%).

                 trials  effort
      useful          2    5m0s
      redundant       2    5m0s
      canceled        0      0s
      unusable        0      0s

      """)
  })
}

test "with only a good build, the window runs to the end" with scenarios {
  with_tool(() => {
    series = "1-500 pass 4m\n"
    expect_report("--good 497", series, exit_code: 1, report: """
      No culprit: no trial failed, and the last build, 500, passed.
      Waited: 4m0s, with 4 workers.
      Wasted: 8m0s of 12m0s of effort (67%).

                 trials  effort
      useful          1    4m0s
      redundant       2    8m0s
      canceled        0      0s
      unusable        0      0s

      """)
  })
}

test "a window may hold builds that are unusable or to skip" with scenarios {
  with_tool(() => {
    series = "1-41 pass 1m\n42 unusable 2m\n43 skip\n44-90 fail 3m\n"
    expect_report("--good 40 --bad 45", series, exit_code: 1, report: """
      No culprit: the first bad build is one of 42 to 44. All but the last are unusable.
      Waited: 3m0s, with 4 workers.
      Wasted: 2m0s of 6m0s of effort (33%).

                 trials  effort
      useful          2    4m0s
      redundant       0      0s
      canceled        0      0s
      unusable        1    2m0s

      """)
  })
}

test "a window's answer is confirmed" with scenarios {
  with_tool(() => {
    series = "1-21 pass 1m\n22 fail,pass 1m\n23 pass 1m\n24-60 fail 1m\n"
    expect_report("--good 20 --bad 25 --confirm 3", series, exit_code: 0, report: """
      Culprit: build 24 failed, and build 23 passed.
      Flaky: 22 both passed and failed.
      Confirmed: build 24 failed 3 times.
      Waited: 4m0s, with 4 workers.
      Wasted: 3m0s of 7m0s of effort (43%).

                 trials  effort
      useful          4    4m0s
      redundant       3    3m0s
      canceled        0      0s
      unusable        0      0s

      """)
  })
}

test "a window of a hundred builds takes as few rounds as those builds alone" {
  culprit = each(19_901..20_000)
  text = "0-{culprit - 1} pass 5m\n{culprit}-20000 fail 5m"
  hunt = hunt_in(text, 4, good_and_bad(19_899, 20_000))
  expect hunt.roster.evidence.verdict() == :culprit(culprit) and hunt.waited() <= 15m
}

// At its edges

test "a culprit that needs an edge's answer costs one more trial" {
  // It broke before too.
  series = "0-99 pass 1s\n100-199 fail 1s\n200-500 pass 1s\n501-999 fail 1s"
  for (good, bad, tried) in [
    (500, 503, [501, 502, 500]),
    (498, 501, [499, 500, 501]),
    (500, 501, [500, 501]),
  ] {
    hunt = hunt_in(series, 4, good_and_bad(good, bad))
    expect hunt.roster.evidence.verdict() == :culprit(501) and builds_tried(hunt) == tried
  }
}

test "an edge that's to be skipped gives way to the nearest build that isn't" {
  hunt = hunt_in("0-99 pass 1s\n100-899 skip\n900-999 fail 1s", 4, good_and_bad(400, 600))
  expect hunt.roster.evidence.verdict() == :between(99, 900) and builds_tried(hunt) == [99, 900]
}

test "a good build that's unusable gives the same answer as one to skip" with scenarios {
  with_tool(() => {
    edge = each("unusable 5m", "skip")
    series = "1-100 pass 5m\n101-280 fail 5m\n281-299 pass 5m\n300 {edge}\n301-400 fail 5m\n"
    result = run_command("--instant --good 300 --bad 400", input: series)
    expect result.stdout.starts_with("No culprit: the first bad build is one of 300 to 301. ")
    expect result.exit_code == 1
  })
}

// Beyond an unusable edge

test "the hunt goes on past an edge that's unusable" {
  hunt = hunt_in("0-497 pass 1s\n498-500 unusable 1s\n501-999 fail 1s", 4, good_and_bad(500, 503))
  expect hunt.roster.evidence.verdict() == :between(497, 501)
}

test "every free worker goes beyond an unusable edge, and both sides share them" {
  (high_cost, started) = each(("1s", [48, 49, 52, 53]), ("9s", [47, 48, 49]))
  text = "0-49 pass 1s\n50 unusable 1s\n51 unusable {high_cost}\n52-99 fail 1s"
  second_round = hunt_in(text, 4, good_and_bad(50, 51)).history.filter(it => it.trial.started == 1s)
  expect second_round.map(record => record.trial.build).sorted() == started
}

test "one worker takes the two sides of an unusable window in turn" with scenarios {
  with_tool(() => {
    write_file("series.txt", "1-7 pass 1m\n8-12 unusable 30s\n13-20 fail 2m\n")
    options = "--timeline --workers 1 --good 10 --bad 11 series.txt"
    expect_report(options, "", exit_code: 1, report: """
      No culprit: the first bad build is one of 8 to 13. All but the last are unusable.
      Waited: 5m30s, with 1 worker.
      Wasted: 2m30s of 5m30s of effort (45%).

                 trials  effort
      useful          2    3m0s
      redundant       0      0s
      canceled        0      0s
      unusable        5   2m30s

      start    end  worker  build  result
         0s    30s       1     10  unusable
        30s   1m0s       1     11  unusable
       1m0s  1m30s       1      9  unusable
      1m30s   2m0s       1     12  unusable
       2m0s  2m30s       1      8  unusable
      2m30s  4m30s       1     13  failed
      4m30s  5m30s       1      7  passed

      """)
  })
}

test "a build beyond the edge is tried afresh if an overturned answer brings it back" {
  text = "0-47 pass 1s\n48 fail,pass 1s\n49 pass 9s\n50 unusable 1s\n51-99 fail 1s"
  hunt = hunt_in(text, 2, Policy { times: 2, window: Bounds { low: 50, high: 51 } })
  expect hunt.roster.evidence.verdict() == :between(49, 51)
  expect hunt.history.filter(it => it.trial.build == 49).map(it => it.outcome) == [none, :passed]
}

test "one worker walks out from an unusable edge, past a build to skip" with scenarios {
  with_tool(() => {
    series = "1-20 pass 1m\n21-90 fail 1m\n91-96 pass 1m\n97 unusable 1m\n98 skip\n99-100 unusable 2m\n101-200 fail 3m\n"
    expect_report("--good 100 --bad 102 --workers 1", series, exit_code: 1, report: """
      No culprit: the first bad build is one of 97 to 101. All but the last are unusable.
      Waited: 9m0s, with 1 worker.
      Wasted: 5m0s of 9m0s of effort (56%).

                 trials  effort
      useful          2    4m0s
      redundant       0      0s
      canceled        0      0s
      unusable        3    5m0s

      """)
  })
}

test "an old breakage isn't blamed when the good build is unusable" with scenarios {
  with_tool(() => {
    series = "1-100 pass 5m\n101-280 fail 5m\n281-299 pass 5m\n300 unusable 5m\n301-400 fail 5m\n"
    expect_report("--good 300 --bad 304", series, exit_code: 1, report: """
      No culprit: the first bad build is one of 300 to 301. All but the last are unusable.
      Waited: 15m0s, with 4 workers.
      Wasted: 30m0s of 40m0s of effort (75%).

                 trials  effort
      useful          2   10m0s
      redundant       5   25m0s
      canceled        0      0s
      unusable        1    5m0s

      """)
  })
}

test "a later mend doesn't hide the breakage when the bad build is unusable" with scenarios {
  with_tool(() => {
    series = "1-199 pass 5m\n200 unusable 5m\n201-220 fail 5m\n221-1000 pass 5m\n"
    expect_report("--good 196 --bad 200", series, exit_code: 1, report: """
      No culprit: the first bad build is one of 200 to 201. All but the last are unusable.
      Waited: 15m0s, with 4 workers.
      Wasted: 30m0s of 40m0s of effort (75%).

                 trials  effort
      useful          2   10m0s
      redundant       5   25m0s
      canceled        0      0s
      unusable        1    5m0s

      """)
  })
}

// The builds near the window agree with it, and enough of them are usable to give each worker one.
// Further out, other breakages come and go.
test "a window that's right finds its own breakage, whatever lies further out" (
  seed: u32,
  workers: Workers,
  confirming: Confirming?,
) {
  var rng = random.new(seed), words = List<Text>()
  for _ in 0..rng.below(40) {
    words.push(if rng.below(2) == 0 { "pass" } else { "fail" })
  }

  for _ in 0..workers { words.append(["pass"] + spoiled_run(edit rng)) }
  good = words.size - 1
  for _ in 0..rng.below(3) { words.append(["pass"] + spoiled_run(edit rng)) }
  last_pass = words.find_last_where(word => word == "pass") else panic("there's a worker")
  spoiled = spoiled_run(edit rng)
  first_failure = words.size + spoiled.size
  words.append(spoiled + ["fail"])
  bad = first_failure - rng.below(spoiled.size + 1)
  for _ in 1..workers { words.append(spoiled_run(edit rng) + ["fail"]) }
  for _ in 0..rng.below(40) {
    words.push(if rng.below(2) == 0 { "pass" } else { "fail" })
  }

  var text = ""
  for build, word in words {
    cost = if word == "skip" { "" } else { " {rng.between(1, 5)}s" }
    text.add("{build} {word}{cost} {rng.below(100)}\n")
  }

  policy = policy_of(confirming, Bounds { low: good, high: bad })
  evidence = hunt_in(text, workers, policy).roster.evidence
  expect evidence.range() == Bounds { low: last_pass, high: first_failure }
  expect evidence.contradictions() == []
}

fn spoiled_run(edit rng: random.Rng) -> List<Text> {
  List.filled_by(rng.below(6), _ => if rng.below(4) == 0 { "skip" } else { "unusable" })
}

// When the window is wrong

test "a good or bad build isn't taken on trust" with scenarios {
  with_tool(() => {
    options = each("--good 1", "--good 5", "--good 6", "--good 9", "--bad 1", "--bad 3", "--bad 6")
    result = run_command("{each("--instant", "--speed 1")} {options} nightly")
    expect result.stdout.starts_with("Culprit: build 6 failed, and build 5 passed.\nWaited: ")
    expect result.exit_code == 0
  })
}

test "the whole range is hunted once a build beyond the edge disagrees" with scenarios {
  with_tool(() => {
    series = "1-2 pass 1m\n3-6 fail 1m\n7 unusable 1m\n8-20 fail 1m\n"
    expect_report("--good 7 --bad 9", series, exit_code: 0, report: """
      Culprit: build 3 failed, and build 2 passed.
      Waited: 4m0s, with 4 workers.
      Wasted: 5m0s of 8m0s of effort (63%).

                 trials  effort
      useful          3    3m0s
      redundant       4    4m0s
      canceled        0      0s
      unusable        1    1m0s

      """)
  })
}

test "the true culprit is found although it's outside the window" {
  culprit = each(1, 300, 500, 501, 510, 511, 999)
  hunt =
    hunt_in("0-{culprit - 1} pass 1s\n{culprit}-999 fail 1s", each(1, 4), good_and_bad(500, 510))
  expect hunt.roster.evidence.verdict() == :culprit(culprit)
}

import server/scenarios
import ./main { expect_report, with_tool }
import ./setup { hunt_in }

fn headline(text: Str) -> Text { summary(hunt_in(text, 4)).lines()[0] }

test "each kind of verdict names the user's build numbers" {
  expect headline("10-14 pass 1s\n20-29 fail 1s")
    == "Culprit: build 20 failed, and build 14 passed."
  expect headline("10-14 pass 1s\n16 skip\n17 unusable 1s\n20-29 fail 1s")
    == "No culprit: the first bad build is one of 16 to 20. All but the last are unusable."
  expect headline("10-14 fail 1s")
    == "No culprit: the first bad build is 10 or earlier. None before it passed."
  expect headline("10-14 pass 1s") == "No culprit: no trial failed, and the last build, 14, passed."
  expect headline("10-14 pass 1s\n16-18 skip")
    == "No culprit: no trial failed. If a build is bad, it's one of 16 to 18, which are unusable."
  expect headline("10-14 skip") == "No culprit: every build from 10 to 14 is unusable."
}

test "a contradiction names the builds that disagree" {
  expect summary(hunt_in("1 pass 1s\n2 fail 1s\n3-4 pass 1s", 4)).lines()[..2] == [
    "Culprit: build 2 failed, and build 1 passed.",
    "Contradiction: build 2 failed, but 3, 4 passed. The earliest failure was trusted.",
  ]
}

test "a contradiction's passes aren't counted as waste" with scenarios {
  with_tool(() => {
    series = "1 pass 5m\n2 fail 1m\n3-4 pass 1m\n"
    expect_report("", series, exit_code: 4, report: """
      Culprit: build 2 failed, and build 1 passed.
      Contradiction: build 2 failed, but 3, 4 passed. The earliest failure was trusted.
      Waited: 5m0s, with 4 workers.
      Wasted: 0s of 8m0s of effort (0%).

                 trials  effort
      useful          4    8m0s
      redundant       0      0s
      canceled        0      0s
      unusable        0      0s

      """)
  })
}

test "a failure with no pass before it is no culprit" with scenarios {
  with_tool(() => {
    series = "5 skip\n6 unusable 30s\n7 fail 2m\n9 fail 1h\n"
    expect_report("", series, exit_code: 1, report: """
      No culprit: the first bad build is 7 or earlier. None before it passed.
      Waited: 2m0s, with 4 workers.
      Wasted: 2m30s of 4m30s of effort (56%).

                 trials  effort
      useful          1    2m0s
      redundant       0      0s
      canceled        1    2m0s
      unusable        1     30s

      """)
  })
}

test "unusable builds after the last pass stay suspects" with scenarios {
  with_tool(() => {
    series = "1-2 pass 90s\n4 unusable 10s\n6 skip 0\n"
    expect_report("", series, exit_code: 1, report: """
      No culprit: no trial failed. If a build is bad, it's one of 4 to 6, which are unusable.
      Waited: 1m30s, with 4 workers.
      Wasted: 1m40s of 3m10s of effort (53%).

                 trials  effort
      useful          1   1m30s
      redundant       1   1m30s
      canceled        0      0s
      unusable        1     10s

      """)
  })
}

test "a series that's all to skip takes no trials" with scenarios {
  with_tool(() => {
    series = "10-14 skip\n"
    expect_report("", series, exit_code: 1, report: """
      No culprit: every build from 10 to 14 is unusable.
      Waited: 0s, with 4 workers.
      Wasted: 0s of 0s of effort (0%).

                 trials  effort
      useful          0      0s
      redundant       0      0s
      canceled        0      0s
      unusable        0      0s

      """)
  })
}

test "a range with no end says whether any failure was overturned" {
  hunt = hunt_in("1 fail,pass 1s\n2 unusable 1s", 4, Policy { times: 100 })
  expect summary(hunt).lines()[..3] == [
    "No culprit: no failure held up. If a build is bad, it's one of 2 to 2, which are unusable.",
    "Flaky: 1 both passed and failed.",
    "Waited: 2s, with 4 workers.",
  ]
}

test "each kind of waste is counted" {
  hunt = hunt_in("1 unusable 1s\n2-3 pass 4s\n4 fail 6s\n5 fail 1m", 5)
  expect summary(hunt) == """
    Culprit: build 4 failed, and build 3 passed.
    Waited: 6s, with 5 workers.
    Wasted: 11s of 21s of effort (52%).

               trials  effort
    useful          2     10s
    redundant       1      4s
    canceled        1      6s
    unusable        1      1s

    """
}

test "a pass that's contradicted doesn't make the culprit's predecessor redundant" {
  hunt = hunt_in("1 pass 5s\n2 fail 1s\n3 pass 1s", 3)
  expect summary(hunt).lines()[..4] == [
    "Culprit: build 2 failed, and build 1 passed.",
    "Contradiction: build 2 failed, but 3 passed. The earliest failure was trusted.",
    "Waited: 5s, with 3 workers.",
    "Wasted: 0s of 7s of effort (0%).",
  ]
}

test "the timeline lists each trial" {
  expect timeline(hunt_in("7 fail 1.5s\n8 fail 2m", 2)) == """
    start   end  worker  build  result
       0s  1.5s       1      7  failed
       0s  1.5s       2      8  canceled

    """
}

test duration_text {
  999_999us => "999.999ms"
  1019ms    => "1.01s"
  59_999ms  => "59.99s"
  60_999ms  => "1m0s"
}

expect summary(hunt_in("1-2 pass 30000y", 2)) fails TooLong {}

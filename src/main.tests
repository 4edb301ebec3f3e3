// The command's options and exit codes. These tests run the real main on a simulated machine, and
// the tests of other subjects do the same with the helpers here.
import sim
import server/scenarios { CommandResult, run_command, start_command }
import ./printout
import ./samples { Sketch }
import ./setup { Setup }

pub const nightly = """
  # builds  result    cost  weight
  1-2       pass      1m
  3         skip      0
  4         unusable  10s
  5         pass      1m
  6-9       fail      90s   3
  """

pub fn with_tool(scene: fn()) {
  scenarios.run(main, autostart: false, files: [("nightly", nightly)], scene)
}

pub fn refusal(message: Str) -> CommandResult {
  CommandResult { exit_code: 2, stderr: "hunter: {message}\n" }
}

// Runs the command on the virtual clock, and then on threads.
pub fn expect_report(options: Str, series: Str, exit_code: Int, report: Str) {
  sim.set_max_delay(0ms)
  result = run_command("{each("--instant", "--speed 1")} {options}", input: series)
  expect result.stdout == report and result.stderr == "" and result.exit_code == exit_code
}

test "any series gets a true report and exit code, on either clock" (
  before: List<Sketch>,
  after: List<Sketch>,
  is_instant: Bool,
  setup: Setup,
) with scenarios {
  with_tool(() => {
    sim.set_max_delay(0ms)
    sample = samples.sample_of(before, after)
    clock = if is_instant { "--instant" } else { "--speed 1" }
    (workers, policy) = (setup.workers, setup.each_policy(sample.builds.size))
    Policy { times, trust, window } = policy
    confirm = if times > 1 { " --confirm {times} --trust {trust.name}" } else { "" }
    good = sample.builds.get(window.low).map(build => " --good {build.number}") else ""
    bad = sample.builds.get(window.high).map(build => " --bad {build.number}") else ""
    result = run_command("{clock} --timeline -j {workers}{confirm}{good}{bad}", input: sample.text)
    expect result.stderr == ""
    printout.expect_true(sample.builds, workers, policy, result.stdout, result.exit_code)
  })
}

test "threads take the series' time, divided by the speed" with scenarios {
  with_tool(() => {
    start = Clock.monotonic()
    result = run_command("--speed 60", input: "1 pass 1m\n2 fail 5m\n3 fail 1h")
    expect result.stdout.starts_with("Culprit: build 2 failed, and build 1 passed.\nWaited: 5m")
    expect 5s <= Clock.monotonic() - start < 6s
  })
}

test "the options set the workers and add the timeline" with scenarios {
  with_tool(() => {
    expect run_command("-j 1 --instant --timeline", input: "7 fail 2s") == CommandResult {
      exit_code: 1,
      stdout: """
        No culprit: the first bad build is 7 or earlier. None before it passed.
        Waited: 2s, with 1 worker.
        Wasted: 0s of 2s of effort (0%).

                   trials  effort
        useful          1      2s
        redundant       0      0s
        canceled        0      0s
        unusable        0      0s

        start  end  worker  build  result
           0s   2s       1      7  failed

        """,
    }
  })
}

test "bad options are refused" with scenarios {
  with_tool(() => {
    expect run_command("nightly -j 0").exit_code == 2
    expect run_command("nightly -j 257").exit_code == 2
    expect run_command("nightly --speed 0").exit_code == 2
    expect run_command("nightly --speed 2 --instant").exit_code == 2
    expect run_command("nightly --confirm 1").exit_code == 2
    expect run_command("nightly --confirm 101").exit_code == 2
    expect run_command("nightly --trust pass").exit_code == 2
    expect run_command("nightly --confirm 2 --trust unusable").exit_code == 2
  })
}

test "a good or bad build has to be in the series, and in that order" with scenarios {
  with_tool(() => {
    series = "1-10 pass 1m\n20-30 fail 1m\n"
    (option, number) = (each("--good", "--bad"), each(15, 0, 31, -1, Int.max_value()))
    expect run_command("--instant {option} {number}", input: series)
      == refusal("{option}: the series has no build {number}")

    expect run_command("--instant --good {each(8, 20)} --bad 8", input: series)
      == refusal("--good must come before --bad (see --help)")
  })
}

test "a contradiction has its own exit code" with scenarios {
  with_tool(() => {
    expect run_command("", input: "1 pass 1s\n2 fail 1s\n3 pass 1s").exit_code == 4
  })
}

test "a hunt that takes too long to count is refused" with scenarios {
  with_tool(() => {
    expect run_command("--instant", input: "1-2 pass 30000y")
      == refusal("the trials add up to more than 36,000 years")
  })
}

test "a lost report is an error" with scenarios {
  with_tool(() => {
    process = start_command("nightly")
    process.close_output()
    expect process.wait_for_exit(1h) == 3
  })
}

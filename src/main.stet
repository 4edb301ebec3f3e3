import cli
import io
import ./evidence { Bounds, Policy, Trust }
import ./hunt { Hunt }
import ./input
import ./instant
import ./report
import ./scenario { ParseError }
import ./series { Series }
import ./threads

type Workers = Int where 1 <= it <= 256  // The runtime can start no more threads than this.
type Confirmations = Int where 2 <= it <= 100

// Finds the first bad build in a simulated series, by testing several at once.
//
// Each line of FILE, or of standard input, describes a build such as 7 or a range such as 7-20:
//   BUILDS pass|fail|unusable COST [WEIGHT]
//   BUILDS skip [WEIGHT]
// A flaky build's result is a list of its answers, such as fail,pass. The last one repeats.
//
// With --good 3100 --bad 3200, the hunt starts on the builds between those two. It only goes
// outside them if it has to, since it names no culprit without testing it and the build before.
//
// Exits with 0 if it names a culprit, 1 if it can't, 2 for bad input, 3 if the report was lost, and
// 4 if results contradict each other.
data Options {
  file: cli.FileOrDash?,
  workers: Workers = 4,  // test this many builds at once
  speed: threads.Speed?,  // run the simulated tests N times as fast
  instant: Bool,  // use a virtual clock in place of threads, for exact and repeatable times
  timeline: Bool,  // list every trial after the report
  confirm: Confirmations?,  // repeat the build that the answer rests on, until it agrees N times
  trust: Trust?,  // the result that's never wrong, for --confirm; pass by default
  good: Int?,  // a build that you know to be good, so the hunt starts after it
  bad: Int?,  // a build that you know to be bad, so the hunt starts before it
}
  where not instant or speed is none, "--speed has no meaning with --instant",
    trust is none or confirm is not none, "--trust has no meaning without --confirm",
    good is not some(low) or bad is not some(high) or low < high, "--good must come before --bad"

Options is cli.Cli {
  file as "FILE",
  workers as "-j --workers",
  speed as "-s --speed",
  instant as "-i --instant",
  timeline as "-t --timeline",
  trust as "--trust RESULT",
  good as "--good B",
  bad as "--bad B"
}

data NoSuchBuild { option: LogLine, number: Int }

fn window_of(series: Series, good: Int?, bad: Int?) -> Bounds {
  // The window's ends are the builds with just the numbers that were given.
  claim if succeeds {
    series.builds().get(result.low)?.number == good
      and series.builds().get(result.high)?.number == bad
  }

  var window = Bounds {}
  if good is some(number) {
    window.low = series.find(number) else fail NoSuchBuild { option: "--good", number }
  }

  if bad is some(number) {
    window.high = series.find(number) else fail NoSuchBuild { option: "--bad", number }
  }

  window
}

fn run(options: Options) -> u8 {
  path = if options.file is some(file) { file.path() } else { none }
  simulated = input.read_scenario(path)
  window = window_of(simulated.series.value, options.good, options.bad)
  policy = Policy { times: options.confirm else 1, trust: options.trust else :pass, window }
  hunt = if options.instant {
    instant.run(simulated, options.workers, policy)
  } else {
    threads.run(simulated, options.workers, options.speed else 1, policy)
  }

  var text = report.summary(hunt)
  if options.timeline { text.add("\n{report.timeline(hunt)}") }
  io.write_stdout(text) catch e { return io.report(3, "hunter: the report was lost: {e}") }

  exit_code(hunt)
}

fn exit_code(hunt: Hunt) -> u8 {
  claim (result == 4) == hunt.has_contradiction()
  claim result == 4 or result == if hunt.roster.evidence.verdict() is :culprit(_) { 0 } else { 1 }

  // A script is only told of success if some build failed just after one that passed.
  claim if result == 0 {
    any failed in hunt.roster.evidence.failures() { hunt.roster.evidence.passes().has(failed - 1) }
  }

  evidence = hunt.roster.evidence
  if not evidence.contradictions().is_empty() { return 4 }
  if evidence.verdict() is :culprit(_) { 0 } else { 1 }
}

fn main() -> u8 {
  options = cli.read<Options>("hunter") catch e { return cli.report(e) }
  run(options) catch e {
    match e {
      io.Error(error) => io.report(2, "hunter: {error}")
      ParseError(:bad_line(number, problem)) => {
        io.report(2, "hunter: line {number}: {problem.message}")
      }
      ParseError(:no_builds) => io.report(2, "hunter: the series has no builds")
      NoSuchBuild(missing) => {
        io.report(2, "hunter: {missing.option}: the series has no build {missing.number}")
      }
      report.TooLong(_) => io.report(2, "hunter: the trials add up to more than 36,000 years")
    }
  }
}

import cli
import io
import ./evidence { Policy, Trust }
import ./hunt { Hunt }
import ./input
import ./instant
import ./report
import ./scenario { ParseError }
import ./threads

type Workers = Int where 1 <= it <= 256  // The runtime can start no more threads than this.
type Confirmations = Int where 2 <= it <= 100

// Finds the first bad build in a simulated series, by testing several at once.
//
// Each line of FILE, or of standard input, describes a build such as 7 or a range such as 7-20:
//   BUILDS pass|fail|unusable COST [WEIGHT]
//   BUILDS skip [WEIGHT]
// A flaky build's result is a list of its answers, such as fail,pass. The last one repeats.
//
// Exits with 0 if it names a culprit, 1 if it can't, 2 for bad input, 3 if the report was lost, and
// 4 if results contradict each other.
data Options {
  file: cli.FileOrDash?,
  workers: Workers = 4,  // test this many builds at once
  speed: threads.Speed?,  // run the simulated tests N times as fast
  instant: Bool,  // use a virtual clock in place of threads, for exact and repeatable times
  timeline: Bool,  // list every trial after the report
  confirm: Confirmations?,  // repeat the build that the answer rests on, until it agrees N times
  trust: Trust?,  // the result that's never wrong, for --confirm; pass by default
}
  where not instant or speed is none, "--speed has no meaning with --instant",
    trust is none or confirm is not none, "--trust has no meaning without --confirm"

Options is cli.Cli {
  file as "FILE",
  workers as "-j --workers",
  speed as "-s --speed",
  instant as "-i --instant",
  timeline as "-t --timeline",
  trust as "--trust RESULT"
}

fn run(options: Options) -> u8 {
  path = if options.file is some(file) { file.path() } else { none }
  simulated = input.read_scenario(path)
  policy = Policy { times: options.confirm else 1, trust: options.trust else :pass }
  hunt = if options.instant {
    instant.run(simulated, options.workers, policy)
  } else {
    threads.run(simulated, options.workers, options.speed else 1, policy)
  }

  var text = report.summary(hunt)
  if options.timeline { text.add("\n{report.timeline(hunt)}") }
  io.write_stdout(text) catch e { return io.report(3, "hunter: the report was lost: {e}") }

  exit_code(hunt)
}

fn exit_code(hunt: Hunt) -> u8 {
  claim (result == 4) == hunt.has_contradiction()
  claim result == 4 or result == if hunt.roster.evidence.verdict() is :culprit(_) { 0 } else { 1 }

  // A script is only told of success if some build failed just after one that passed.
  claim if result == 0 {
    any failed in hunt.roster.evidence.failures { hunt.roster.evidence.passes.has(failed - 1) }
  }

  evidence = hunt.roster.evidence
  if not evidence.contradictions().is_empty() { return 4 }
  if evidence.verdict() is :culprit(_) { 0 } else { 1 }
}

fn main() -> u8 {
  options = cli.read<Options>("hunter") catch e { return cli.report(e) }
  run(options) catch e {
    match e {
      io.Error(error) => io.report(2, "hunter: {error}")
      ParseError(:bad_line(number, problem)) => {
        io.report(2, "hunter: line {number}: {problem.message}")
      }
      ParseError(:no_builds) => io.report(2, "hunter: the series has no builds")
      report.TooLong(_) => io.report(2, "hunter: the trials add up to more than 36,000 years")
    }
  }
}

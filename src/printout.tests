// Checks what the command printed, as a user could. It reads the trials back from the timeline,
// audits them, and works out from them what every word of the report and the exit code should be.
import time
import ./audit
import ./evidence { Outcome, Policy, Trust }
import ./hunt { Record }
import ./roster { Trial }
import ./samples { Build }

// Times have to be whole seconds, since the report rounds others.
pub fn expect_true(builds: [Build], workers: Int, policy: Policy, printed: Str, exit_code: Int) {
  [summary, tallies, timeline] = printed.split_text("\n\n") else panic("it has three parts")
  history = read_timeline(builds, timeline)
  audit.expect_fair_trials(builds, history, policy, slack: 0s)
  expect history.all(record => 0 <= record.worker < workers)

  (findings, expected_code) = findings_of(builds, history, policy.trust)
  confirmation = confirmation_of(builds, history, policy)
  expect summary
    == (findings + confirmation + effort_lines(history, workers, policy.trust)).join("\n")
  expect exit_code == expected_code
  expect tallies.words().list().join(" ") == tally_words(history, policy.trust)
}

// Returns the trials in the order that they ended, with each moment's answers before its cancels.
fn read_timeline(builds: [Build], timeline: Str) -> List<Record> {
  records = timeline.lines()[1..].map(line => {
    [start, end, worker, number, word] = line.words().list() else panic("it has five columns")
    build = builds.find_where(other => other.number == number.to_int()) else panic("no such build")
    started = time.parse_duration(start) else panic("it isn't a time")
    expect word is "passed" | "failed" | "unusable" | "canceled"
    Record {
      worker: (worker.to_int() else panic("it isn't a worker")) - 1,
      trial: Trial { build, started, due: started + builds[build].cost },
      ended: time.parse_duration(end) else panic("it isn't a time"),
      outcome: Outcome.from_name(word),
    }
  })

  expect records.map(record => record.trial.started).is_sorted()
  records.sorted_by(record => (record.ended, record.outcome is none))
}

// Returns the report's first lines, and the exit code.
fn findings_of(builds: [Build], history: [Record], trust: Trust) -> (List<Text>, Int) {
  (low, high) = audit.bounds(history, trust)
  numbers = builds.map(build => build.number)
  has_culprit = low is some(build) and high == build + 1
  headline = headline_of(numbers, low, high, audit.with_outcome(history, :failed).size)
  late_passes = audit.late_passes(history, trust)
  if high is some(failed) and not late_passes.is_empty() {
    passed = late_passes.sorted().map(build => "{numbers[build]}").join(", ")
    conflict = "Contradiction: build {numbers[failed]} failed, but {passed} passed."
    return ([headline, "{conflict} The earliest failure was trusted."], 4)
  }

  ([headline], if has_culprit { 0 } else { 1 })
}

fn confirmation_of(builds: [Build], history: [Record], policy: Policy) -> List<Text> {
  var lines = List<Text>()
  flaky = audit.flaky(history).map(build => "{builds[build].number}")
  if not flaky.is_empty() {
    lines.push("Flaky: {flaky.join(", ")} both passed and failed.")
  }

  if policy.times > 1 and audit.doubted(history, policy.trust) is some(build) {
    answers = audit.answers_of(build, history)
    lines.push("Confirmed: build {builds[build].number} {answers[0].name} {answers.size} times.")
  }

  lines
}

fn headline_of(numbers: [Int], low: Int?, high: Int?, failures: Int) -> Text {
  why = if failures == 0 { "no trial failed" } else { "no failure held up" }
  suspects = numbers[(low else -1) + 1..(high else (numbers.size - 1)) + 1]
  if suspects.is_empty() {
    return "No culprit: {why}, and the last build, {numbers[numbers.size - 1]}, passed."
  }

  last = suspects[suspects.size - 1]
  range = "{suspects[0]} to {last}"
  match (low, high) {
    (some(passed), some(_)) if suspects.size == 1 => {
      "Culprit: build {last} failed, and build {numbers[passed]} passed."
    }
    (some(_), some(_)) => {
      "No culprit: the first bad build is one of {range}. All but the last are unusable."
    }
    (some(_), none) => {
      "No culprit: {why}. If a build is bad, it's one of {range}, which are unusable."
    }
    (none, some(_)) => {
      "No culprit: the first bad build is {last} or earlier. None before it passed."
    }
    (none, none) => "No culprit: every build from {range} is unusable."
  }
}

fn effort_of(records: [Record]) -> Int {
  records.sum(record => (record.ended - record.trial.started).seconds())
}

fn shown(seconds: Int) -> Text { time.format_duration(seconds * 1s) }

fn effort_lines(history: [Record], workers: Int, trust: Trust) -> List<Text> {
  waited = history.map(record => record.ended.seconds()).max() else 0
  total = effort_of(history)
  wasted = effort_of(history.filter(record => row_of(record, history, trust) != "useful"))
  percent = if total == 0 { 0 } else { (200 * wasted + total) / (2 * total) }
  [
    "Waited: {shown(waited)}, with {workers} worker{if workers == 1 { "" } else { "s" }}.",
    "Wasted: {shown(wasted)} of {shown(total)} of effort ({percent}%).",
  ]
}

fn tally_words(history: [Record], trust: Trust) -> Text {
  var words = "trials effort"
  for row in ["useful", "redundant", "canceled", "unusable"] {
    records = history.filter(record => row_of(record, history, trust) == row)
    words.add(" {row} {records.size} {shown(effort_of(records))}")
  }

  words
}

// An answer that stands was useful if the report names it as a contradiction, or if it was an end
// of the range when it came. Overturned answers and contradictions don't count toward that range.
fn row_of(record: Record, history: [Record], trust: Trust) -> Text {
  build = record.trial.build
  standing = audit.standing(history, trust)
  if not standing.has(record) { return "redundant" }

  late_passes = audit.late_passes(history, trust)
  known =
    standing.filter(other => other.ended <= record.ended and not late_passes.has(other.trial.build))
  (low, high) = audit.bounds(known, trust)
  is_named = match record.outcome {
    none => return "canceled"
    some(:unusable) => return "unusable"
    some(:passed) => build == low or late_passes.has(build)
    some(:failed) => build == high
  }

  if is_named { "useful" } else { "redundant" }
}

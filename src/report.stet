// Puts a finished hunt into words.
import time
import unicode
import ./dealer { has_tried_all }
import ./evidence { Bounds, Evidence, Policy }
import ./hunt { Hunt, Record }
import ./series { Series }

// What a trial was good for. All but the first are waste.
type Use =
  | useful
  | redundant  // Its answer was overturned, or another that was due no later said more.
  | canceled
  | unusable

// Sums of Durations stop at their limit, so a total that reaches it can't be trusted.
const longest_duration = (1 << 60) * 1us
pub data TooLong {}

pub fn summary(hunt: Hunt) -> Text {
  require hunt.is_over()
  claim if succeeds {
    blames_rightly(result, hunt.series.value, hunt.roster.evidence)
  }

  // If a build passed after an earlier one failed, the next line says so.
  claim if succeeds and hunt.has_contradiction() {
    result.starts_with("{verdict_line(hunt.series.value, hunt.roster.evidence)}\nContradiction: ")
  }

  // There's a line for the flaky builds, if there are any.
  claim if succeeds and not hunt.roster.evidence.flaky.is_empty() { result.contains("Flaky: ") }

  evidence = hunt.roster.evidence
  var text = "{verdict_line(hunt.series.value, evidence)}\n"

  contradictions = evidence.contradictions()
  if not contradictions.is_empty() {
    failed = hunt.series.number(evidence.first_failure)
    passed = numbers_text(hunt.series.value, contradictions)
    text.add("Contradiction: build {failed} failed, but {passed} passed. ")
    text.add("The earliest failure was trusted.\n")
  }

  text.add(flaky_line(hunt.series.value, evidence))
  text.add(confirmed_line(hunt.series.value, evidence))
  text + effort_lines(hunt)
}

fn flaky_line(series: Series, evidence: Evidence) -> Text {
  if evidence.flaky.is_empty() { return "" }
  "Flaky: {numbers_text(series, evidence.flaky.keys())} both passed and failed.\n"
}

fn confirmed_line(series: Series, evidence: Evidence) -> Text {
  proved require evidence.unconfirmed() is none

  Policy { times, trust, .. } = evidence.policy
  if times == 1 { return "" }
  build = evidence.doubted() else return ""
  "Confirmed: build {series.number(build)} {trust.doubted.name} {times} times.\n"
}

fn numbers_text(series: Series, builds: [Int]) -> Text {
  builds.sorted().map(build => "{series.number(build)}").join(", ")
}

// The report begins with the culprit's and its predecessor's own numbers, or else blames no build.
pub spec fn blames_rightly(text: [u8], series: Series, evidence: Evidence) -> Bool {
  :culprit(build) = evidence.verdict() else return text.starts_with("No culprit: ")
  series.builds().get(build) is some(bad)
    and series.builds().get(build - 1) is some(good)
    and text.starts_with("Culprit: build {bad.number} failed, and build {good.number} passed.")
}

fn verdict_line(series: Series, evidence: Evidence) -> Text {
  proved require has_tried_all(series, evidence)  // That's why it can call the suspects unusable.
  claim blames_rightly(result, series, evidence)

  first = series.number(0)
  last = series.number(series.size - 1)
  no_failure = if evidence.flaky.is_empty() { "no trial failed" } else { "no failure held up" }
  match evidence.verdict() {
    :culprit(build) => {
      "Culprit: build {series.number(build)} failed, and build {series.number(build - 1)} passed."
    }
    :between(some(passed), some(failed)) => {
      suspects = "{series.number(passed + 1)} to {series.number(failed)}"
      "No culprit: the first bad build is one of {suspects}. All but the last are unusable."
    }
    :between(none, some(failed)) => {
      "No culprit: the first bad build is {series.number(failed)} or earlier. None before it passed."
    }
    :between(some(passed), none) if passed == series.size - 1 => {
      "No culprit: {no_failure}, and the last build, {last}, passed."
    }
    :between(some(passed), none) => {
      suspects = "{series.number(passed + 1)} to {last}"
      "No culprit: {no_failure}. If a build is bad, it's one of {suspects}, which are unusable."
    }
    :between(none, none) => "No culprit: every build from {first} to {last} is unusable."
  }
}

data Tally { trials: Int = 0, effort: Duration = 0s }

fn effort_lines(hunt: Hunt) -> Text {
  progress = progress_of(hunt.history, hunt.roster.evidence)
  var tallies = List.filled(Use.all.size, Tally {}), total = 0s
  for record in hunt.history {
    effort = record.ended - record.trial.started
    edit tally = tallies[Int(use_of(record, progress, hunt.roster.evidence))]
    tally.trials += 1
    tally.effort += effort
    total += effort
  }

  if total == longest_duration or hunt.waited() == longest_duration { fail TooLong {} }

  var rows: List<List<Text>> = [["", "trials", "effort"]]
  for kind in Use.all {
    tally = tallies[Int(kind)]
    rows.push([kind.name, "{tally.trials}", duration_text(tally.effort)])
  }

  wasted = total - tallies[Int(Use.useful)].effort
  percent = if total == 0s { 0.0 } else { 100.0 * wasted.float_seconds() / total.float_seconds() }
  workers = hunt.roster.jobs.size.with_noun("worker", "workers")
  """
    Waited: {duration_text(hunt.waited())}, with {workers}.
    Wasted: {duration_text(wasted)} of {duration_text(total)} of effort ({percent.to_fixed(0)}%).

    {unicode.format_table(rows, [:left, :right, :right])}
    """
}

// The range, going by the answers that were due by some time.
data Progress { due: Duration, range: Bounds }

spec fn Progress.is_around(self, evidence: Evidence) -> Bool {
  @range.low <= evidence.last_pass and evidence.first_failure <= @range.high
}

// Returns the range after each answer that stands, in the order that they were due.
fn progress_of(history: [Record], evidence: Evidence) -> List<Progress> {
  proved require every record in history {
    if record.outcome is some(seen) { evidence.has(record.trial.build, seen) }
  }

  claim every known in result { known.is_around(evidence) }

  answers = history.filter(record => record.outcome is some(:passed | :failed))
  var progress = List<Progress>(), range = Bounds { high: evidence.size }
  for record in answers.sorted_by(answer => answer.trial.due) {
    build = record.trial.build
    if evidence.is_overturned(build, record.outcome) { continue }
    if record.outcome == :failed {
      range.high = min(range.high, build)
    } else if build < evidence.first_failure {  // A contradicted pass clears nothing.
      range.low = max(range.low, build)
    }

    progress.push(Progress { due: record.trial.due, range })
  }

  progress
}

fn use_of(record: Record, progress: [Progress], evidence: Evidence) -> Use {
  proved require every known in progress { known.is_around(evidence) }

  // No answer that the verdict or a contradiction rests on is counted as waste.
  spec tested = record.trial.build
  claim if record.outcome == :failed and tested == evidence.first_failure { result is :useful }
  claim if record.outcome == :passed
      and tested >= evidence.last_pass
      and evidence.passes().has(tested) {
    result is :useful
  }

  outcome = record.outcome else return :canceled
  if outcome is :unusable { return :unusable }

  build = record.trial.build
  if evidence.is_overturned(build, outcome) { return :redundant }

  known = progress[progress.partition_point(other => other.due <= record.trial.due) - 1]
  is_outdone = if outcome is :passed { build < known.range.low } else { known.range.high < build }
  if is_outdone { :redundant } else { :useful }
}

// Lists every trial, in the order that they started.
pub fn timeline(hunt: Hunt) -> Text {
  var rows: List<List<Text>> = [["start", "end", "worker", "build", "result"]]
  for record in hunt.history.sorted_by(each_one => (each_one.trial.started, each_one.trial.build)) {
    rows.push([
      duration_text(record.trial.started),
      duration_text(record.ended),
      "{record.worker + 1}",
      "{hunt.series.number(record.trial.build)}",
      record.outcome?.name else "canceled",
    ])
  }

  unicode.format_table(rows, [:right, :right, :right, :right])
}

// Drops the digits that nobody would read.
fn duration_text(duration: Duration) -> Text {
  step = if duration >= 1m { 1s } else if duration >= 1s { 10ms } else { 1us }
  time.format_duration(duration.round_down(step))
}

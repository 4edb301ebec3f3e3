// Generates small series, and checks a finished hunt against the rules in NOTES.md. The check works
// from the hunt's history and a plain list of builds, and shares no logic with the hunter.
import ./evidence { Outcome, Verdict }
import ./hunt { Hunt, Record }

// An `ordinary` build passes before the breakage and fails from there on. A `flaky` one does the
// opposite.
pub type Kind = ordinary | flaky | unusable | skipped
pub type Workers = Int where 1 <= it <= 6
type Few = Int where 0 <= it <= 5

// Builds that are alike, whose numbers start `gap` after the last. They take a line each, or else
// share one as a range.
pub data Sketch {
  kind: Kind,
  gap: Few,
  extra_builds: Few,
  is_range: Bool,
  extra_seconds: Few,
  weight: u8,
}

// A build that's skipped has no outcome.
pub data Build { number: Int, outcome: Outcome?, cost: Duration }

// A series' text, and the builds that it stands for.
pub data Sample { text: Text = "", builds: List<Build> = [] }

// Returns a series of at least one build, which breaks where `before` ends.
pub fn sample_of(before: [Sketch], after: [Sketch]) -> Sample {
  if before.is_empty() and after.is_empty() {
    return Sample { text: "0 fail 1s", builds: [Build { number: 0, outcome: :failed, cost: 1s }] }
  }

  var sample = Sample {}
  for sketch in before { sample.add(sketch, :passed, :failed) }
  for sketch in after { sample.add(sketch, :failed, :passed) }
  sample
}

fn Sample.add(edit self, sketch: Sketch, usual: Outcome, opposite: Outcome) {
  outcome: Outcome? = match sketch.kind {
    :ordinary => usual
    :flaky => opposite
    :unusable => :unusable
    :skipped => none
  }

  cost = (1 + sketch.extra_seconds) * 1s
  words = match outcome {
    none => "skip {sketch.weight}"
    some(:passed) => "pass {cost} {sketch.weight}"
    some(:failed) => "fail {cost} {sketch.weight}"
    some(:unusable) => "unusable {cost} {sketch.weight}"
  }

  first = (@builds.last()?.number else -1) + 1 + sketch.gap
  last = first + sketch.extra_builds
  if sketch.is_range { @text.add("{first}-{last} {words}\n") }
  for number in first..=last {
    if not sketch.is_range { @text.add("{number} {words}\n") }
    @builds.push(Build { number, outcome, cost })
  }
}

pub fn with_outcome(history: [Record], outcome: Outcome) -> List<Int> {
  history.filter(record => record.outcome == outcome).map(record => record.trial.build)
}

// Returns the earliest failure, and the last pass before it.
pub fn bounds(history: [Record]) -> (Int?, Int?) {
  failed = with_outcome(history, :failed).min()
  passes = with_outcome(history, :passed).filter(build => build < (failed else Int.max_value()))
  (passes.max(), failed)
}

fn is_inside(build: Int, history: [Record]) -> Bool {
  (passed, failed) = bounds(history)
  (passed else -1) < build <= (failed else build)
}

// Returns the history up to a record, and on through the other answers of that moment. Those are
// the trials that had run their time by then, whichever worker happened to report first.
fn through_moment(history: [Record], at: Int) -> [Record] {
  var end = at + 1
  while history[end..].any(later => later.trial.due <= history[end - 1].ended) { end += 1 }
  history[..end]
}

// `slack` is how long a worker may take to notice that its trial is canceled.
pub fn expect_rules_kept(builds: [Build], hunt: Hunt, slack: Duration) {
  history = hunt.history
  expect hunt.is_over()
  expect_fair_trials(builds, history, slack)

  (passed, failed) = bounds(history)
  expected: Verdict = if passed is some(low) and failed == low + 1 {
    :culprit(low + 1)
  } else {
    :between(passed, failed)
  }

  expect hunt.roster.evidence.verdict() == expected
  expect hunt.roster.evidence.contradictions()
    == with_outcome(history, :passed).filter(build => failed is some(high) and build > high)
}

pub fn expect_fair_trials(builds: [Build], history: [Record], slack: Duration) {
  for at, record in history {
    build = record.trial.build
    if record.outcome is some(outcome) {
      expect builds[build].outcome == outcome
      expect record.ended - record.trial.started >= builds[build].cost
    } else {
      moments = List.filled_by(at, seen => through_moment(history, seen).size)
      expect moments.any(end => end <= at and not is_inside(build, history[..end]))
      expect not is_inside(build, history)
    }

    for seen, earlier in history[..at] {
      if earlier.ended <= record.trial.started { continue }
      expect earlier.trial.build != build and earlier.worker != record.worker
      if not is_inside(build, through_moment(history, seen)) {
        expect record.ended <= earlier.ended + slack
      }
    }
  }

  // No build is started twice.
  expect Set.of(history.map(record => record.trial.build)).size == history.size

  // Nothing is left in the range that could have narrowed it.
  (passed, failed) = bounds(history)
  for build in (passed else -1) + 1..(failed else builds.size) {
    expect builds[build].outcome is none or with_outcome(history, :unusable).has(build)
  }
}

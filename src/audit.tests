// Generates small series, and checks a finished hunt against the rules in NOTES.md. The check works
// from the hunt's history and a plain list of builds, and shares no logic with the hunter.
import ./evidence { Outcome, Verdict }
import ./hunt { Hunt, Record }

// An `ordinary` build passes before the breakage and fails from there on. A `flaky` one does the
// opposite.
pub type Kind = ordinary | flaky | unusable | skipped
pub type Workers = Int where 1 <= it <= 6
type Few = Int where 0 <= it <= 5
pub data Sketch { kind: Kind, extra_builds: Few, extra_seconds: Few, weight: u8 }

// A build that's skipped has no outcome.
pub data Build { outcome: Outcome?, cost: Duration, weight: Int }

// Returns a series of at least one build, which breaks where `before` ends.
pub fn builds_of(before: [Sketch], after: [Sketch]) -> List<Build> {
  builds = before.flat_map(sketch => expand(sketch, :passed, :failed))
    + after.flat_map(sketch => expand(sketch, :failed, :passed))
  if builds.is_empty() { [Build { outcome: :failed, cost: 1s, weight: 1 }] } else { builds }
}

fn expand(sketch: Sketch, usual: Outcome, opposite: Outcome) -> List<Build> {
  outcome: Outcome? = match sketch.kind {
    :ordinary => usual
    :flaky => opposite
    :unusable => :unusable
    :skipped => none
  }

  build = Build { outcome, cost: (1 + sketch.extra_seconds) * 1s, weight: sketch.weight }
  List.filled(1 + sketch.extra_builds, build)
}

pub fn text_of(builds: [Build]) -> Text {
  var text = ""
  for number, build in builds {
    text.add(match build.outcome {
      none => "{number} skip {build.weight}\n"
      some(:passed) => "{number} pass {build.cost} {build.weight}\n"
      some(:failed) => "{number} fail {build.cost} {build.weight}\n"
      some(:unusable) => "{number} unusable {build.cost} {build.weight}\n"
    })
  }

  text
}

fn with_outcome(history: [Record], outcome: Outcome) -> List<Int> {
  history.filter(record => record.outcome == outcome).map(record => record.trial.build)
}

// Returns the earliest failure, and the last pass before it.
fn bounds(history: [Record]) -> (Int?, Int?) {
  failed = with_outcome(history, :failed).min()
  passes = with_outcome(history, :passed).filter(build => build < (failed else Int.max_value()))
  (passes.max(), failed)
}

fn is_inside(build: Int, history: [Record]) -> Bool {
  (passed, failed) = bounds(history)
  (passed else -1) < build <= (failed else build)
}

// Returns the history up to a record, and on through the other answers of that moment. Those are
// the trials that had run their time by then, whichever worker happened to report first.
fn through_moment(history: [Record], at: Int) -> [Record] {
  var end = at + 1
  while history[end..].any(later => later.trial.due <= history[end - 1].ended) { end += 1 }
  history[..end]
}

// `slack` is how long a worker may take to notice that its trial is canceled.
pub fn expect_rules_kept(builds: [Build], hunt: Hunt, slack: Duration) {
  history = hunt.history
  expect hunt.is_over()
  for at, record in history {
    build = record.trial.build
    if record.outcome is some(outcome) {
      expect builds[build].outcome == outcome
      expect record.ended - record.trial.started >= builds[build].cost
    } else {
      moments = List.filled_by(at, seen => through_moment(history, seen).size)
      expect moments.any(end => end <= at and not is_inside(build, history[..end]))
    }

    for seen, earlier in history[..at] {
      if earlier.ended <= record.trial.started { continue }
      expect earlier.trial.build != build and earlier.worker != record.worker
      if not is_inside(build, through_moment(history, seen)) {
        expect record.ended <= earlier.ended + slack
      }
    }
  }

  (passed, failed) = bounds(history)
  expected: Verdict = if passed is some(low) and failed == low + 1 {
    :culprit(low + 1)
  } else {
    :between(passed, failed)
  }

  expect hunt.roster.evidence.verdict() == expected
  expect hunt.roster.evidence.contradictions()
    == with_outcome(history, :passed).filter(build => failed is some(high) and build > high)

  // Nothing is left in the range that could have narrowed it.
  for build in (passed else -1) + 1..(failed else builds.size) {
    expect builds[build].outcome is none or with_outcome(history, :unusable).has(build)
  }
}

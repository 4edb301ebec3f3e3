// Checks a finished hunt against the rules in NOTES.md. The check works from the hunt's history and
// a plain list of builds, and shares no logic with the hunter.
import ./evidence { Bounds, Outcome, Policy, Trust, Verdict }
import ./hunt { Hunt, Record }
import ./samples { Build }

pub fn with_outcome(history: [Record], outcome: Outcome) -> List<Int> {
  history.filter(record => record.outcome == outcome).map(record => record.trial.build)
}

// Returns the builds that both passed and failed, in order.
pub fn flaky(history: [Record]) -> List<Int> {
  Set.of(with_outcome(history, :passed))
    .intersection(Set.of(with_outcome(history, :failed)))
    .keys()
    .sorted()
}

// Leaves out the answers that were overturned.
pub fn standing(history: [Record], trust: Trust) -> List<Record> {
  (kept, dropped) = if trust is :pass {
    (Outcome.passed, Outcome.failed)
  } else {
    (:failed, :passed)
  }

  settled = Set.of(with_outcome(history, kept))
  history.filter(record => record.outcome != dropped or not settled.has(record.trial.build))
}

// Returns the earliest failure, and the last pass before it.
pub fn bounds(history: [Record], trust: Trust) -> (Int?, Int?) {
  answers = standing(history, trust)
  failed = with_outcome(answers, :failed).min()
  passes = with_outcome(answers, :passed).filter(build => build < (failed else Int.max_value()))
  (passes.max(), failed)
}

// Returns the builds that count as passed and come after the earliest failure.
pub fn late_passes(history: [Record], trust: Trust) -> List<Int> {
  (_, failed) = bounds(history, trust)
  with_outcome(standing(history, trust), :passed).filter(build => build > (failed else build))
}

pub fn doubted(history: [Record], trust: Trust) -> Int? {
  (passed, failed) = bounds(history, trust)
  if trust is :pass { failed } else { passed }
}

fn is_inside(build: Int, history: [Record], trust: Trust) -> Bool {
  (passed, failed) = bounds(history, trust)
  (passed else -1) < build <= (failed else build) or doubted(history, trust) == build
}

pub fn answers_of(build: Int, history: [Record]) -> List<Outcome> {
  history.filter(record => record.trial.build == build).filter_map(record => record.outcome)
}

// Returns the builds in the range that could narrow it.
fn untried(builds: [Build], history: [Record], trust: Trust) -> List<Int> {
  (passed, failed) = bounds(history, trust)
  unusable = with_outcome(history, :unusable)
  var left = List<Int>()
  for build in (passed else -1) + 1..(failed else builds.size) {
    if not builds[build].outcomes.is_empty() and not unusable.has(build) { left.push(build) }
  }

  left
}

// Returns the builds on each side of the window that aren't to skip, nearest first. It leaves out a
// side that the range doesn't reach, and one whose good or bad build a result disagrees with.
fn sides(builds: [Build], history: [Record], policy: Policy) -> List<List<Int>> {
  (passed, failed) = bounds(history, policy.trust)
  Bounds { low: good, high: bad } = policy.window
  testable =
    List.filled_by(builds.size, build => build).filter(at => not builds[at].outcomes.is_empty())
  var found = List<List<Int>>()
  if (passed else -1) < good < (failed else builds.size) {
    found.push(testable.filter(build => build <= good).reversed())
  }

  if (passed else -1) < bad < (failed else builds.size) {
    found.push(testable.filter(build => build >= bad))
  }

  found
}

// Returns the history up to a record, and on through the other answers of that moment. Those are
// the trials that had run their time by then, whichever worker happened to report first.
fn through_moment(history: [Record], at: Int) -> [Record] {
  var end = at + 1
  while history[end..].any(later => later.trial.due <= history[end - 1].ended) { end += 1 }
  history[..end]
}

// `slack` is how long a worker may take to notice that its trial is canceled.
pub fn expect_rules_kept(builds: [Build], hunt: Hunt, policy: Policy, slack: Duration) {
  history = hunt.history
  expect hunt.is_over()
  expect_fair_trials(builds, history, policy, slack)

  (passed, failed) = bounds(history, policy.trust)
  expected: Verdict = if passed is some(low) and failed == low + 1 {
    :culprit(low + 1)
  } else {
    :between(passed, failed)
  }

  expect hunt.roster.evidence.verdict() == expected
  expect hunt.roster.evidence.contradictions() == late_passes(history, policy.trust).sorted()
  expect hunt.roster.evidence.flaky == Set.of(flaky(history))
}

pub fn expect_fair_trials(builds: [Build], history: [Record], policy: Policy, slack: Duration) {
  trust = policy.trust
  for at, record in history {
    build = record.trial.build
    if record.outcome is some(outcome) {
      listed = builds[build].outcomes
      expect outcome == listed[min(answers_of(build, history[..at]).size, listed.size - 1)]
      expect record.ended - record.trial.started >= builds[build].cost
    } else {
      moments = List.filled_by(at, seen => through_moment(history, seen).size)
      expect moments.any(end => {
        end <= at
          and history[end - 1].ended > record.trial.started
          and not is_inside(build, history[..end], trust)
      })

      if flaky(history).is_empty() { expect not is_inside(build, history, trust) }
    }

    for seen, earlier in history[..at] {
      if earlier.ended <= record.trial.started { continue }
      expect earlier.trial.build != build and earlier.worker != record.worker
      if not is_inside(build, through_moment(history, seen), trust) {
        expect record.ended <= earlier.ended + slack
      }
    }

    expect_fair_start(builds, history, record, policy)
  }

  // No build is started twice, unless there's something to confirm.
  if policy.times == 1 {
    expect Set.of(history.map(record => record.trial.build)).size == history.size
  }

  // Nothing is left in the range that could have narrowed it.
  expect untried(builds, history, trust) == []

  if doubted(history, trust) is some(build) {
    result = if trust is :pass { Outcome.failed } else { :passed }
    expect answers_of(build, history) == List.filled(policy.times, result)
  }
}

// Only the doubted build is repeated. It goes ahead of other work just if it's contradicted, or if
// the test is often wrong and another build took more answers to overturn. Then it goes alone.
fn expect_fair_start(builds: [Build], history: [Record], record: Record, policy: Policy) {
  (build, now) = (record.trial.build, record.trial.started)
  known = history.filter(other => other.ended <= now)
  held = history
    .filter(other => other.trial.started <= now < other.ended)
    .map(other => other.trial.build)
  var left = untried(builds, known, policy.trust)

  // Nothing starts outside the window, even a repeat, while a build inside could narrow the range.
  inside = left.filter(other => policy.window.low < other < policy.window.high)
  if not inside.is_empty() {
    expect policy.window.low < build < policy.window.high
    left = inside
  } else {
    // Beyond the window, builds start nearest first, and only once the edge has proved unusable.
    unusable = with_outcome(known, :unusable)
    for side in sides(builds, known, policy) {
      edge = side.first() else continue
      if not unusable.has(edge) { left.retain(other => other == edge or not side.has(other)) }
      if left.has(build) and side.find(build) is some(place) {
        expect side[..place].all(nearer => held.has(nearer) or not left.has(nearer))
      }
    }
  }

  repeat = doubted(known, policy.trust)
  if repeat is some(again) and answers_of(again, known).size < policy.times {
    needed = flaky(known).map(overturned => answers_of(overturned, known).size)
    if needed.size >= 16 and needed.any(count => count > answers_of(again, known).size) {
      expect build == again
      return
    }

    is_urgent = policy.trust is :pass and not late_passes(known, policy.trust).is_empty()
    if is_urgent { expect held.has(again) }
    if build == again {
      expect is_urgent or left.all(other => held.has(other))
      return
    }
  }

  expect left.has(build)
}

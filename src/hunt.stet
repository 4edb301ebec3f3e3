// The hunt as a state machine with no clock or threads of its own. Its workers look up their jobs,
// and report each trial's end to `finish`, which cancels and deals out the others.
import ./evidence { Bounds, Evidence, Outcome, Policy }
import ./planner { Planner }
import ./repeats
import ./roster { Job, Roster, Trial }
import ./series { Series }
import ./window { Outside }

// A trial that has ended. It has no outcome if it was canceled.
pub data Record { worker: Int, trial: Trial, ended: Duration, outcome: Outcome? }

// The builds in `first..end` are all unusable or to skip, so they needn't be looked at again.
data Spent { first: Int = 0, end: Int = 0 } where first <= end

pub type Hunt {
  pub readonly series: Frozen<Series>,
  pub readonly roster: Roster,
  pub readonly history: List<Record> = [],  // In the order that the trials ended.
  planner: Planner,
  outside: Outside,
  spent: Spent,
}
  claim are_unusable(@series.value, @roster.evidence, @spent.first, @spent.end)
  claim @roster.evidence.size == @series.size
  // The hunt doesn't end while a build could still narrow the range. `deal` checks that.
  claim if @roster.jobs.all(job => job is :idle) { has_tried_all(@series.value, @roster.evidence) }
  // Nor does it end before the doubted build is confirmed.
  claim if @roster.jobs.all(job => job is :idle) { @roster.evidence.unconfirmed() is none }
  // The verdict rests on just the results that the timeline lists.
  claim every build: Int {
    every outcome: Outcome {
      @roster.evidence.has(build, outcome) == has_given(@history, build, outcome)
    }
  }
  claim every build: Int {
    @roster.evidence.answers_of(build) == answers_in(@history, build)
  }
  // Unless an answer is overturned, a trial that's canceled is never needed after all, however late
  // any worker reports.
  claim not @roster.evidence.flaky.is_empty() or every job in @roster.jobs {
    if job is :canceled(trial) { @roster.has_cleared(trial.build) }
  }
  claim not @roster.evidence.flaky.is_empty() or every record in @history {
    record.outcome is not none or @roster.has_cleared(record.trial.build)
  }

pub spec fn has_given(history: [Record], build: Int, outcome: Outcome) -> Bool {
  history.any(record => record.trial.build == build and record.outcome == outcome)
}

// How many of these trials of a build passed or failed.
pub spec fn answers_in(history: [Record], build: Int) -> Int {
  history.count(record => record.trial.build == build and record.outcome is some(:passed | :failed))
}

// Every build inside the range is one to skip, or has been tried and found unusable.
pub spec fn has_tried_all(series: Series, evidence: Evidence) -> Bool {
  are_unusable(series, evidence, evidence.last_pass + 1, evidence.first_failure)
}

pub spec fn are_unusable(series: Series, evidence: Evidence, first: Int, end: Int) -> Bool {
  every build in first..end {
    series.given_cost(build) is none or evidence.unusable().has(build)
  }
}

// The job is in the window, or else no build in the window could narrow the range.
pub spec fn respects_window(job: Job, series: Series, evidence: Evidence) -> Bool {
  :running(trial) = job else return true
  Bounds { low: good, high: bad } = evidence.policy.window
  (first, end) = (max(good, evidence.last_pass) + 1, min(bad, evidence.first_failure))
  good < trial.build < bad or are_unusable(series, evidence, first, end)
}

// Begins a hunt, with its first trials started at time 0.
pub fn Hunt.new(take series: Frozen<Series>, workers: Size, policy: Policy = Policy {}) -> Hunt {
  require workers >= 1
  claim result.series.stretches == old series.stretches and result.history == []
  claim result.roster.evidence.policy == policy
  claim result.roster.jobs.all(job => job is not :canceled(_))
  claim every job in result.roster.jobs {
    respects_window(job, result.series.value, result.roster.evidence)
  }

  var roster = Roster(series.size, workers, policy), planner = Planner(), spent = Spent {}
  var outside = Outside(policy.window)
  deal(series.value, edit planner, edit outside, edit roster, edit spent)
  Hunt { series, roster, planner, outside, spent }
}

pub fn Hunt.job(self, worker: Int) -> Job { @roster.jobs[worker] }

pub fn Hunt.is_over(self) -> Bool { @roster.jobs.all(job => job is :idle) }

pub fn Hunt.waited(self) -> Duration { @history.last()?.ended else 0s }

pub spec fn Hunt.has_contradiction(self) -> Bool {
  any passed in @roster.evidence.passes {
    @roster.evidence.failures.any(failed => failed <= passed)
  }
}

// A canceled trial was over before it was due, so it has no outcome, even if its worker was slow to
// notice and gives an `answer`.
pub fn Hunt.finish(edit self, worker: Int, answer: Outcome?, now: Duration) {
  // The trial that the worker held joins the history, and a running trial's answer always counts.
  spec counted = if (old @job(worker)) is :running(_) { answer } else { none }
  claim old @job(worker) is :running(held) | :canceled(held)
    and @history == old @history + [Record { worker, trial: held, ended: now, outcome: counted }]
  claim @series.stretches == old @series.stretches and @roster.now == now
  claim @roster.evidence.policy == old @roster.evidence.policy

  // No trial starts outside the window while a build inside it could narrow the range.
  claim every job in @roster.jobs {
    (old @roster.jobs).has(job) or respects_window(job, @series.value, @roster.evidence)
  }

  // A trial is only canceled before it's due, and only an overturned answer undoes a clearing.
  claim every job in @roster.jobs {
    if job is :canceled(trial) and not (old @roster.jobs).has(job) { trial.due > now }
  }

  claim not @roster.evidence.flaky.is_empty() or every build: Int {
    if old @roster.has_cleared(build) { @roster.has_cleared(build) }
  }

  (trial, outcome): (Trial, Outcome?) = match @job(worker) {
    :running(held) => (held, answer)
    :canceled(held) => (held, none)
    :idle => panic("an idle worker has no trial to finish")
  }

  @roster.finish(worker, outcome, now)
  prove not @roster.evidence.flaky.is_empty() or every job in @roster.jobs {
    if job is :canceled(stopped) { @roster.has_cleared(stopped.build) }
  }

  if outcome == :unusable {
    @planner.note_unusable(@series.value, @roster.evidence, trial.build)
  }

  @history.push(Record { worker, trial, ended: now, outcome })
  deal(@series.value, edit @planner, edit @outside, edit @roster, edit @spent)
}

// Gives the idle workers new trials. If another worker is about to report, its `finish` does that
// instead, since trials that are placed together and with more answers divide the doubt better.
fn deal(
  series: Series,
  edit planner: Planner,
  edit outside: Outside,
  edit roster: Roster,
  edit spent: Spent,
) {
  proved require roster.jobs.has(:idle)
  proved require are_unusable(series, roster.evidence, spent.first, spent.end)
  claim are_unusable(series, roster.evidence, spent.first, spent.end)
  claim identical(roster.evidence, old roster.evidence) and roster.now == old roster.now
  claim every job in roster.jobs {
    (old roster.jobs).has(job)
      or (job is :running(trial) and roster.evidence.is_inside(trial.build))
  }

  claim every job in roster.jobs {
    (old roster.jobs).has(job) or respects_window(job, series, roster.evidence)
  }

  claim if roster.jobs.all(job => job is :idle) {
    has_tried_all(series, roster.evidence) and roster.evidence.unconfirmed() is none
  }

  now = roster.now
  survey = roster.survey() else return
  is_confined = can_narrow(series, roster.evidence, roster.evidence.in_window(), edit spent)
  builds = repeats.share_workers(series, roster, survey, count => {
    if is_confined or not outside.is_needed(roster.evidence.range()) {
      bounds = if is_confined { roster.evidence.in_window() } else { roster.evidence.range() }

      // allow(slow-guard): it looks at each running trial once, which planning does anyway.
      planner.choose(series, roster.evidence, bounds, survey.running, count)
    } else {
      outside.choose(series, roster.evidence, survey.running, count)
    }
  })

  prove not builds.is_empty()
    or roster.evidence.unconfirmed() is none
    or roster.jobs.any(job => job is :running(_))
  for at, build in builds {
    invariant at > 0 or roster.jobs == old roster.jobs
    invariant at == 0 or roster.jobs.any(job => job is :running(_))

    if is_confined and not roster.evidence.policy.window.has(build) {
      panic("no build outside the window is chosen while one inside could narrow the range")
    }

    earlier_answers = roster.evidence.answers_of(build)
    cost = series.trial_time(build)

    // allow(slow-guard): it checks that no other worker has the build, and workers are few.
    roster.start(survey.idle[at], Trial { build, started: now, due: now + cost, earlier_answers })
  }

  if roster.jobs.all(job => job is :idle)
      and can_narrow(series, roster.evidence, roster.evidence.range(), edit spent) {
    panic("the planner only stops when no build could narrow the range")
  }
}

// Says whether a build within `bounds` could still give an answer. It looks between each unusable
// build and the next, without the planner's help, and goes on from where it last got to.
fn can_narrow(series: Series, evidence: Evidence, bounds: Bounds, edit spent: Spent) -> Bool {
  proved require are_unusable(series, evidence, spent.first, spent.end)
  claim are_unusable(series, evidence, spent.first, spent.end)
  claim result == not are_unusable(series, evidence, bounds.low + 1, bounds.high)

  first = bounds.low + 1
  if spent.first != first { spent = Spent { first, end: first } }
  unusable = evidence.unusable()
  for at in unusable.partition_point(build => build < spent.end)..unusable.size {
    invariant spent.first == first and are_unusable(series, evidence, first, spent.end)
    invariant unusable[..at].all(earlier => earlier < spent.end)

    build = unusable[at]
    if build >= bounds.high { break }
    if series.can_test_any(spent.end, build - 1) { return true }
    spent.end = max(spent.end, build + 1)
  }

  series.can_test_any(spent.end, bounds.high - 1)
}

// By the timeline alone, the final doubted build gave its result just as often as was asked and
// never the other, and the flaky builds are exactly those that gave both.
pub proof fn the_timeline_bears_out_the_confirmation(hunt: Hunt) {
  require hunt.is_over()

  spec evidence = hunt.roster.evidence
  spec trust = evidence.policy.trust
  claim if evidence.doubted() is some(build) {
    answers_in(hunt.history, build) == evidence.policy.times
      and not has_given(hunt.history, build, trust.trusted)
  }

  claim every build: Int {
    evidence.flaky.has(build)
      == (has_given(hunt.history, build, :passed) and has_given(hunt.history, build, :failed))
  }

  // A build counts as the trusted result if it ever gave that, and otherwise as what it gave.
  claim every build: Int {
    is_settled = has_given(hunt.history, build, trust.trusted)
    evidence.counts_as(build, trust.trusted) == is_settled
      and evidence.counts_as(build, trust.doubted)
        == (has_given(hunt.history, build, trust.doubted) and not is_settled)
  }
}

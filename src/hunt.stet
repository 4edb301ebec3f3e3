// The hunt as a state machine with no clock or threads of its own. Its workers look up their jobs,
// and report each trial's end to `finish`, which cancels and deals out the others.
import ./dealer { Dealer, has_tried_all, respects_window }
import ./evidence { Outcome, Policy }
import ./roster { Job, Roster, Trial }
import ./series { Series }

// A trial that has ended. It has no outcome if it was canceled.
pub data Record { worker: Int, trial: Trial, ended: Duration, outcome: Outcome? }

pub type Hunt {
  pub readonly series: Frozen<Series>,
  pub readonly roster: Roster,
  pub readonly history: List<Record> = [],  // In the order that the trials ended.
  dealer: Dealer,
}
  claim @dealer.agrees_with(@series.value, @roster.evidence)
  claim @roster.evidence.size == @series.size
  // The hunt doesn't end while a build could still narrow the range. The dealer checks that.
  claim if @roster.jobs.all(job => job is :idle) { has_tried_all(@series.value, @roster.evidence) }
  // Nor does it end before the doubted build is confirmed.
  claim if @roster.jobs.all(job => job is :idle) { @roster.evidence.unconfirmed() is none }
  // The verdict rests on just the results that the timeline lists.
  claim every build: Int {
    every outcome: Outcome {
      @roster.evidence.has(build, outcome) == has_given(@history, build, outcome)
    }
  }
  claim every build: Int {
    @roster.evidence.answers_of(build) == answers_in(@history, build)
  }
  // Unless an answer is overturned, a trial that's canceled is never needed after all, however late
  // any worker reports.
  claim not @roster.evidence.flaky.is_empty() or every job in @roster.jobs {
    if job is :canceled(trial) { @roster.has_cleared(trial.build) }
  }
  claim not @roster.evidence.flaky.is_empty() or every record in @history {
    record.outcome is not none or @roster.has_cleared(record.trial.build)
  }

pub spec fn has_given(history: [Record], build: Int, outcome: Outcome) -> Bool {
  history.any(record => record.trial.build == build and record.outcome == outcome)
}

// How many of these trials of a build passed or failed.
pub spec fn answers_in(history: [Record], build: Int) -> Int {
  history.count(record => record.trial.build == build and record.outcome is some(:passed | :failed))
}

// Begins a hunt, with its first trials started at time 0.
pub fn Hunt.new(take series: Frozen<Series>, workers: Size, policy: Policy = Policy {}) -> Hunt {
  require workers >= 1
  claim result.series.stretches == old series.stretches and result.history == []
  claim result.roster.evidence.policy == policy
  claim result.roster.jobs.all(job => job is not :canceled(_))
  claim every job in result.roster.jobs {
    respects_window(job, result.series.value, result.roster.evidence)
  }

  var roster = Roster(series.size, workers, policy), dealer = Dealer(policy.window)
  dealer.deal(series.value, edit roster)
  Hunt { series, roster, dealer }
}

pub fn Hunt.job(self, worker: Int) -> Job { @roster.jobs[worker] }

pub fn Hunt.is_over(self) -> Bool { @roster.jobs.all(job => job is :idle) }

pub fn Hunt.waited(self) -> Duration { @history.last()?.ended else 0s }

pub spec fn Hunt.has_contradiction(self) -> Bool {
  any passed in @roster.evidence.passes() {
    @roster.evidence.failures().any(failed => failed <= passed)
  }
}

// A canceled trial was over before it was due, so it has no outcome, even if its worker was slow to
// notice and gives an `answer`.
pub fn Hunt.finish(edit self, worker: Int, answer: Outcome?, now: Duration) {
  // The trial that the worker held joins the history, and a running trial's answer always counts.
  spec counted = if (old @job(worker)) is :running(_) { answer } else { none }
  claim old @job(worker) is :running(held) | :canceled(held)
    and @history == old @history + [Record { worker, trial: held, ended: now, outcome: counted }]
  claim @series.stretches == old @series.stretches and @roster.now == now
  claim @roster.evidence.policy == old @roster.evidence.policy

  // No trial starts outside the window while a build inside it could narrow the range.
  claim every job in @roster.jobs {
    (old @roster.jobs).has(job) or respects_window(job, @series.value, @roster.evidence)
  }

  // A trial is only canceled before it's due, and only an overturned answer undoes a clearing.
  claim every job in @roster.jobs {
    if job is :canceled(trial) and not (old @roster.jobs).has(job) { trial.due > now }
  }

  claim not @roster.evidence.flaky.is_empty() or every build: Int {
    if old @roster.has_cleared(build) { @roster.has_cleared(build) }
  }

  (trial, outcome): (Trial, Outcome?) = match @job(worker) {
    :running(held) => (held, answer)
    :canceled(held) => (held, none)
    :idle => panic("an idle worker has no trial to finish")
  }

  @roster.finish(worker, outcome, now)
  prove not @roster.evidence.flaky.is_empty() or every job in @roster.jobs {
    if job is :canceled(stopped) { @roster.has_cleared(stopped.build) }
  }

  // Dealing can't undo a clearing, so it's quicker to prove here that the answer didn't.
  prove not @roster.evidence.flaky.is_empty() or every build: Int {
    if old @roster.has_cleared(build) { @roster.has_cleared(build) }
  }

  if outcome == :unusable {
    @dealer.note_unusable(@series.value, @roster.evidence, trial.build)
  }

  @history.push(Record { worker, trial, ended: now, outcome })
  @dealer.deal(@series.value, edit @roster)
}

// By the timeline alone, the final doubted build gave its result just as often as was asked and
// never the other, and the flaky builds are exactly those that gave both.
pub proof fn the_timeline_bears_out_the_confirmation(hunt: Hunt) {
  require hunt.is_over()

  spec evidence = hunt.roster.evidence
  spec trust = evidence.policy.trust
  claim if evidence.doubted() is some(build) {
    answers_in(hunt.history, build) == evidence.policy.times
      and not has_given(hunt.history, build, trust.trusted)
  }

  claim every build: Int {
    evidence.flaky.has(build)
      == (has_given(hunt.history, build, :passed) and has_given(hunt.history, build, :failed))
  }

  // A build counts as the trusted result if it ever gave that, and otherwise as what it gave.
  claim every build: Int {
    is_settled = has_given(hunt.history, build, trust.trusted)
    evidence.counts_as(build, trust.trusted) == is_settled
      and evidence.counts_as(build, trust.doubted)
        == (has_given(hunt.history, build, trust.doubted) and not is_settled)
  }
}

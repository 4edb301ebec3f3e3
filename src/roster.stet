// Which worker is testing which build. Every trial starts and ends here, so the rules about trials
// hold whatever the planner proposes.
import ./evidence { Evidence, Outcome, Policy }

// Times count from the start of the hunt. A trial is a *repeat* if its build has answered before.
pub data Trial { build: Int, started: Duration, due: Duration, earlier_answers: Size = 0 }

pub type Job =
  | idle
  | running(Trial)
  | canceled(Trial)  // The worker still holds the build, until it says that it has stopped.

pub fn Job.build(self) -> Int? {
  match self {
    :idle => none
    :running(trial) | :canceled(trial) => trial.build
  }
}

// Says whether the job's trial has run its time, so that its worker is about to report.
fn Job.is_due(self, now: Duration) -> Bool {
  match self {
    :idle => false
    :running(trial) | :canceled(trial) => trial.due <= now
  }
}

pub type Roster {
  pub readonly evidence: Evidence,
  pub readonly jobs: List<Job>,
  pub readonly now: Duration = 0s,  // When the last trial ended.
}
  claim @jobs.all(job => (job.build() else 0) >= 0)
  // No build is tested twice at once.
  claim every a in 0..@jobs.size {
    every b in 0..@jobs.size {
      a == b or @jobs[a] is :idle or @jobs[a].build() != @jobs[b].build()
    }
  }
  // No trial is left running outside the range, once the answers that are due are in.
  claim awaits_answer(@jobs, @now) or every job in @jobs {
    if job is :running(trial) { @evidence.is_inside(trial.build) }
  }
  // No build is tested again once it has given the trusted result, or answered often enough.
  claim every job in @jobs {
    if job is :running(trial) {
      @evidence.is_unsettled(trial.build)
        and trial.earlier_answers == @evidence.answers_of(trial.build)
    }
  }

pub fn Roster.new(builds: Size, workers: Size, policy: Policy = Policy {}) -> Roster {
  Roster { evidence: Evidence(builds, policy), jobs: List<Job>.filled(workers, :idle) }
}

// This doesn't call `is_due`, so that a slip there would break the claims.
pub spec fn awaits_answer(jobs: [Job], now: Duration) -> Bool {
  any job in jobs {
    job is :running(trial) | :canceled(trial) and trial.due <= now
  }
}

// The build isn't a suspect, and no running trial could make it one without overturning an answer.
pub spec fn Roster.has_cleared(self, build: Int) -> Bool {
  build > @evidence.first_failure or any passed in @evidence.passes() {
    build <= passed < @evidence.first_failure and every job in @jobs {
      if job is :running(trial) { passed <= trial.build }
    }
  }
}

// What the workers are doing. `running` has the builds that they're testing, apart from any repeat.
pub data Survey { idle: List<Int> = [], running: List<Int> = [], is_repeating: Bool = false }

// Returns none if a worker is about to report, because its trial is due or canceled.
pub fn Roster.survey(self) -> Survey? {
  claim if @jobs.all(job => job is :idle) {
    result is some(survey) and survey.idle.size == @jobs.size and not survey.is_repeating
  }

  var survey = Survey {}
  repeat = @evidence.unconfirmed()
  for worker, job in @jobs {
    match job {
      :idle => survey.idle.push(worker)
      :running(trial) if trial.due > @now => {
        if trial.build == repeat {
          survey.is_repeating = true
        } else {
          survey.running.push(trial.build)
        }
      }
      :running(_) | :canceled(_) => return none
    }
  }

  survey
}

pub fn Roster.start(edit self, worker: Int, trial: Trial) {
  require 0 <= worker < @jobs.size and @jobs[worker] is :idle
  require @evidence.last_pass < trial.build < @evidence.first_failure
    or @evidence.unconfirmed() == trial.build
  require trial.earlier_answers == @evidence.answers_of(trial.build)
  require @jobs.all(job => job.build() != trial.build)
  claim identical(@evidence, old @evidence) and @jobs.size == old @jobs.size
  claim every other, job in @jobs {
    job == if other == worker { :running(trial) } else { (old @jobs)[other] }
  }

  @jobs[worker] = :running(trial)
}

// Ends a worker's trial, and cancels the trials that the results have made pointless. A canceled
// trial has no outcome, since one could move the range back over the others that were canceled.
//
// If another worker is about to report, its `finish` does the canceling instead, since its answer
// may contradict this one and move the range back.
pub fn Roster.finish(edit self, worker: Int, outcome: Outcome?, now: Duration) {
  require 0 <= worker < @jobs.size and @jobs[worker] is not :idle
  require (outcome is none) == (@jobs[worker] is :canceled(_))
  claim @jobs.size == old @jobs.size and @jobs[worker] is :idle and @now == now

  // The outcome counts for the build that this worker held.
  claim if (old @jobs)[worker].build() is some(build) and outcome is some(seen) {
    @evidence.follows(old @evidence, build, seen)
  } else {
    identical(@evidence, old @evidence)
  }

  // Another trial is canceled exactly when it's outside the range, and no answer is still due.
  claim every other, before in old @jobs {
    if other != worker {
      @jobs[other] == match before {
        :running(trial) if not awaits_answer(@jobs, now) and not @evidence.is_inside(trial.build) =>
          :canceled(trial)
        else => before
      }
    }
  }

  build = @jobs[worker].build() else panic("a worker that isn't idle holds a build")
  @jobs[worker] = :idle
  if outcome is some(seen) { @evidence.record(build, seen) }
  @now = now
  if @jobs.any(job => job.is_due(now)) { return }

  for edit job in @jobs {
    if job is :running(trial) and not @evidence.is_inside(trial.build) { job = :canceled(trial) }
  }
}

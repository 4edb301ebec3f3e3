// Which worker is testing which build. Every trial starts and ends here, so the rules about trials
// hold whatever the planner proposes.
import ./evidence { Evidence, Outcome }

// Times count from the start of the hunt.
pub data Trial { build: Int, started: Duration, due: Duration }

pub type Job =
  | idle
  | running(Trial)
  | canceled(Trial)  // The worker still holds the build, until it says that it has stopped.

pub fn Job.build(self) -> Int? {
  match self {
    :idle => none
    :running(trial) | :canceled(trial) => trial.build
  }
}

pub type Roster { pub readonly evidence: Evidence, pub readonly jobs: List<Job> }
  // No build is tested twice at once.
  claim every a in 0..@jobs.size {
    every b in 0..@jobs.size {
      a == b or @jobs[a] is :idle or @jobs[a].build() != @jobs[b].build()
    }
  }
  // No trial is left running outside the range of suspects.
  claim every job in @jobs {
    if job is :running(trial) { @evidence.is_suspect(trial.build) }
  }

pub fn Roster.new(builds: Size, workers: Size) -> Roster {
  Roster { evidence: Evidence(builds), jobs: List<Job>.filled(workers, :idle) }
}

pub fn Roster.start(edit self, worker: Int, trial: Trial) {
  require 0 <= worker < @jobs.size and @jobs[worker] is :idle
  require @evidence.last_pass < trial.build < @evidence.first_failure
  require @jobs.all(job => job.build() != trial.build)
  claim @evidence == old @evidence and @jobs.size == old @jobs.size
  claim every other, job in @jobs {
    job == if other == worker { :running(trial) } else { (old @jobs)[other] }
  }

  @jobs[worker] = :running(trial)
}

// Ends a worker's trial, and cancels the trials that its outcome makes pointless. A canceled trial
// has no outcome, unless it finished before its worker noticed.
pub fn Roster.finish(edit self, worker: Int, outcome: Outcome?) {
  require 0 <= worker < @jobs.size and @jobs[worker] is not :idle
  require outcome is not none or @jobs[worker] is :canceled(_)
  claim @jobs.size == old @jobs.size and @jobs[worker] is :idle

  // The outcome counts for the build that this worker held, even if it came late.
  claim if (old @jobs)[worker].build() is some(build) {
    @evidence.passes == old @evidence.passes + (if outcome == :passed { [build] } else { [] })
      and @evidence.failures
        == old @evidence.failures + (if outcome == :failed { [build] } else { [] })
  }

  // Another trial is canceled exactly when it has fallen outside the range of suspects.
  claim every other, before in old @jobs {
    if other != worker {
      @jobs[other] == match before {
        :running(trial) if not @evidence.is_suspect(trial.build) => :canceled(trial)
        else => before
      }
    }
  }

  build = @jobs[worker].build() else panic("a worker that isn't idle holds a build")
  @jobs[worker] = :idle
  if outcome is some(seen) { @evidence.record(build, seen) }
  for edit job in @jobs {
    if job is :running(trial) and not @evidence.is_suspect(trial.build) { job = :canceled(trial) }
  }
}

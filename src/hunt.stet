// The hunt as a state machine with no clock or threads of its own. Its workers look up their jobs,
// and report each trial's end to `finish`, which cancels and deals out the others.
import ./evidence { Outcome }
import ./planner { Planner }
import ./roster { Job, Roster, Trial }
import ./series { Series }

// A trial that has ended. It has no outcome if it was canceled in time.
pub data Record { worker: Int, trial: Trial, ended: Duration, outcome: Outcome? }

pub type Hunt {
  pub readonly series: Frozen<Series>,
  pub readonly roster: Roster,
  pub readonly history: List<Record> = [],  // In the order that the trials ended.
  planner: Planner,
}
  claim @roster.evidence.size == @series.size
  // The verdict rests on just the results that the timeline lists.
  claim every build: Int {
    every outcome: Outcome {
      @roster.evidence.has(build, outcome)
        == @history.any(record => record.trial.build == build and record.outcome == outcome)
    }
  }

// Begins a hunt, with its first trials started at time 0.
pub fn Hunt.new(take series: Frozen<Series>, workers: Size) -> Hunt {
  require workers >= 1
  claim result.series.stretches == old series.stretches and result.history == []

  var roster = Roster(series.size, workers), planner = Planner()
  deal(series.value, edit planner, edit roster)
  Hunt { series, roster, planner }
}

pub fn Hunt.job(self, worker: Int) -> Job { @roster.jobs[worker] }

pub fn Hunt.is_over(self) -> Bool { @roster.jobs.all(job => job is :idle) }

pub fn Hunt.waited(self) -> Duration { @history.last()?.ended else 0s }

pub fn Hunt.finish(edit self, worker: Int, outcome: Outcome?, now: Duration) {
  // The trial that the worker held joins the history, with this outcome.
  claim old @job(worker) is :running(held) | :canceled(held)
    and @history == old @history + [Record { worker, trial: held, ended: now, outcome }]
  claim @series.stretches == old @series.stretches

  trial = match @job(worker) {
    :running(held) | :canceled(held) => held
    :idle => panic("an idle worker has no trial to finish")
  }

  @roster.finish(worker, outcome, now)
  if outcome == :unusable {
    @planner.note_unusable(@series.value, @roster.evidence, trial.build)
  }

  @history.push(Record { worker, trial, ended: now, outcome })
  deal(@series.value, edit @planner, edit @roster)
}

// Gives the idle workers new trials. If another worker is about to report, its `finish` does that
// instead, since trials that are placed together and with more answers divide the doubt better.
fn deal(series: Series, edit planner: Planner, edit roster: Roster) {
  claim roster.evidence == old roster.evidence

  now = roster.now
  var idle = List<Int>(), running = List<Int>()
  for worker, job in roster.jobs {
    match job {
      :idle => idle.push(worker)
      :running(trial) if trial.due > now => running.push(trial.build)
      :running(_) | :canceled(_) => return
    }
  }

  // allow(slow-guard): it looks at each running trial once, which planning does anyway.
  for at, build in planner.choose(series, roster.evidence, running, idle.size) {
    cost = series.cost(build) else panic("the planner only chooses builds that can be tested")

    // allow(slow-guard): it checks that no other worker has the build, and workers are few.
    roster.start(idle[at], Trial { build, started: now, due: now + cost })
  }
}

// Runs a hunt in real time, with a thread for each worker.
//
// There's no coordinating thread. A worker that finishes a trial updates the hunt under a lock, and
// wakes just the workers whose jobs that changed. A simulated trial is a wait that a cancellation
// cuts short.
import cores
import tasks
import ./evidence { Outcome, Policy }
import ./hunt { Hunt }
import ./roster { Job, Trial }
import ./scenario { Scenario }

pub type Speed = Int where it >= 1

// Tells the hunt's time, which runs `speed` times as fast as the real clock.
data Stopwatch { start: MonotonicTime, speed: Speed }

fn Stopwatch.now(self) -> Duration { (Clock.monotonic() - @start) * @speed }

// Rounds up, so that a wait this long doesn't end early.
fn Stopwatch.real_time_until(self, time: Duration) -> Duration {
  (time - @now()).micros().ceil_div(@speed) * 1us
}

// Reads the clock until it reaches `time`. It gives up and returns false after more reads than
// fit in `wake_delay`, since a simulated clock stands still until somebody waits.
fn Stopwatch.watch_until(self, time: Duration) -> Bool {
  for _ in 0..10_000 {
    if @now() >= time { return true }
  }

  false
}

// A sleep ends up to about this late. So a worker asks to be woken this much before its trial is
// due, and watches the clock for the rest.
const wake_delay = 80us

const job_changed = tasks.Notify.new()

locked port Board = SharedHunt { job, has_news, finish, snapshot }

type SharedHunt { hunt: Hunt, stopwatch: Stopwatch }

fn SharedHunt.job(self, worker: Int) -> Job { @hunt.job(worker) }

// Says whether an idle worker should stop waiting.
fn SharedHunt.has_news(self, worker: Int) -> Bool {
  @hunt.job(worker) is not :idle or @hunt.is_over()
}

fn SharedHunt.finish(edit self, worker: Int, outcome: Outcome?) {
  jobs_before = @hunt.roster.jobs

  // The time is read under the lock, so that the history is in order.
  @hunt.finish(worker, outcome, @stopwatch.now())
  is_over = @hunt.is_over()
  for other, job in @hunt.roster.jobs {
    if is_over or job != jobs_before[other] { job_changed.derive(other).wake_all() }
  }
}

fn SharedHunt.snapshot(self) -> Hunt { @hunt }

pub fn run(scenario: Scenario, workers: Size, speed: Speed, policy: Policy = Policy {}) -> Hunt {
  hunt = Hunt(scenario.series, workers, policy)
  stopwatch = Stopwatch { start: Clock.monotonic(), speed }
  with Board = SharedHunt { hunt, stopwatch } {
    cores.each(workers, worker => work(worker, scenario, stopwatch))
    Board.snapshot()
  }
}

fn work(worker: Int, scenario: Scenario, stopwatch: Stopwatch) {
  while job_changed.derive(worker).wait_until(forever, () => Board.has_news(worker)) {
    trial = match Board.job(worker) {
      :running(held) | :canceled(held) => held
      :idle => return
    }

    is_complete = sit_out(trial, worker, stopwatch)
    outcome = scenario.outcome(trial.build, trial.earlier_answers)
    Board.finish(worker, if is_complete { some(outcome) } else { none })
  }
}

// Waits until the trial is due or canceled, and returns whether it saw the trial to its end.
fn sit_out(trial: Trial, worker: Int, stopwatch: Stopwatch) -> Bool {
  while stopwatch.now() < trial.due {
    if Board.job(worker) is :canceled(_) { return false }

    left = stopwatch.real_time_until(trial.due)
    if left <= wake_delay and stopwatch.watch_until(trial.due) { return true }

    // A Timer keeps to the microsecond, where a wait's timeout is rounded up to a millisecond.
    nap = if left > wake_delay { left - wake_delay } else { left }
    _ = tasks.cancel_on_wake(job_changed.derive(worker), () => Timer.sleep(nap))
  }

  true
}

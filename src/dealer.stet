// Gives idle workers their trials. It also checks the choices that it's given, so that a mistake in
// choosing stops the hunt instead of misleading the user.
import ./evidence { Bounds, Evidence }
import ./planner { Planner }
import ./repeats
import ./roster { Job, Roster, Trial }
import ./series { Series }
import ./window { Outside }

// The builds in `first..end` are all unusable or to skip, so they needn't be looked at again.
data Spent { first: Int = 0, end: Int = 0 } where first <= end

pub type Dealer { planner: Planner, outside: Outside, spent: Spent = Spent {} }

// Every build inside the range is one to skip, or has been tried and found unusable.
pub spec fn has_tried_all(series: Series, evidence: Evidence) -> Bool {
  are_unusable(series, evidence, evidence.last_pass + 1, evidence.first_failure)
}

pub spec fn are_unusable(series: Series, evidence: Evidence, first: Int, end: Int) -> Bool {
  every build in first..end {
    series.given_cost(build) is none or evidence.unusable().has(build)
  }
}

// The job is in the window, or else no build in the window could narrow the range.
pub spec fn respects_window(job: Job, series: Series, evidence: Evidence) -> Bool {
  :running(trial) = job else return true
  Bounds { low: good, high: bad } = evidence.policy.window
  (first, end) = (max(good, evidence.last_pass) + 1, min(bad, evidence.first_failure))
  good < trial.build < bad or are_unusable(series, evidence, first, end)
}

// The builds that the dealer takes to be spent really are.
pub spec fn Dealer.agrees_with(self, series: Series, evidence: Evidence) -> Bool {
  are_unusable(series, evidence, @spent.first, @spent.end)
}

pub fn Dealer.new(window: Bounds) -> Dealer {
  Dealer { planner: Planner(), outside: Outside(window) }
}

// Call this each time that the evidence has recorded a build as unusable.
pub fn Dealer.note_unusable(edit self, series: Series, evidence: Evidence, build: Int) {
  @planner.note_unusable(series, evidence, build)
}

// Gives the idle workers new trials. If another worker is about to report, this waits for that
// report, since trials that are placed together and with more answers divide the suspects better.
pub fn Dealer.deal(edit self, series: Series, edit roster: Roster) {
  proved require roster.jobs.has(:idle) and @agrees_with(series, roster.evidence)
  claim @agrees_with(series, roster.evidence)
  claim identical(roster.evidence, old roster.evidence) and roster.now == old roster.now
  claim every job in roster.jobs {
    (old roster.jobs).has(job)
      or (job is :running(trial) and roster.evidence.is_inside(trial.build))
  }

  claim every job in roster.jobs {
    (old roster.jobs).has(job) or respects_window(job, series, roster.evidence)
  }

  claim if roster.jobs.all(job => job is :idle) {
    has_tried_all(series, roster.evidence) and roster.evidence.unconfirmed() is none
  }

  survey = roster.survey() else return
  scope = @scope(series, roster.evidence)
  builds = repeats.share_workers(series, roster, survey, count => {
    @choose_in(scope, series, roster.evidence, survey.running, count)
  })

  start_trials(series, edit roster, scope, survey.idle, builds)
  if roster.jobs.all(job => job is :idle) { @check_end(series, roster.evidence) }
}

// Where new trials go.
type Scope =
  | window
  | edges  // The window's edges, and then the builds beyond them.
  | whole_range

// The hunt keeps to the window while a build there could narrow the range. It then goes out by the
// edges, for as long as the range holds the good or the bad build. Once a result disagrees with
// either, the range lies wholly beyond it, and holds neither.
fn Dealer.scope(edit self, series: Series, evidence: Evidence) -> Scope {
  proved require @agrees_with(series, evidence)

  if can_narrow(series, evidence, evidence.in_window(), edit @spent) { return :window }

  Bounds { low: good, high: bad } = evidence.policy.window
  if evidence.range().has(good) or evidence.range().has(bad) { :edges } else { :whole_range }
}

// Returns up to `count` builds that could narrow the range and that nobody is testing.
fn Dealer.choose_in(
  edit self,
  scope: Scope,
  series: Series,
  evidence: Evidence,
  running: [Int],
  count: Int,
) -> List<Int> {
  bounds = match scope {
    :window => evidence.in_window()
    :edges => return @outside.choose(series, evidence, running, count)
    :whole_range => evidence.range()
  }

  // allow(slow-guard): it looks at each running trial once, which planning does anyway.
  @planner.choose(series, evidence, bounds, running, count)
}

// Gives each build to the next of the `idle` workers.
fn start_trials(series: Series, edit roster: Roster, scope: Scope, idle: [Int], builds: [Int]) {
  claim if roster.jobs.all(job => job is :idle) {
    builds.is_empty() and roster.jobs == old roster.jobs
  }

  now = roster.now
  for at, build in builds {
    if scope is :window and not roster.evidence.policy.window.has(build) {
      panic("no build outside the window is chosen while one inside could narrow the range")
    }

    earlier_answers = roster.evidence.answers_of(build)
    due = now + series.trial_time(build)

    // allow(slow-guard): it checks that no other worker has the build, and workers are few.
    roster.start(idle[at], Trial { build, started: now, due, earlier_answers })
  }
}

// The hunt ends when every worker is left idle, which mustn't happen too soon.
fn Dealer.check_end(edit self, series: Series, evidence: Evidence) {
  proved require @agrees_with(series, evidence)
  claim has_tried_all(series, evidence) and @agrees_with(series, evidence)

  if can_narrow(series, evidence, evidence.range(), edit @spent) {
    panic("the planner only stops when no build could narrow the range")
  }
}

// Says whether a build within `bounds` could still give an answer. It looks between each unusable
// build and the next, without the planner's help, and goes on from where it last got to.
fn can_narrow(series: Series, evidence: Evidence, bounds: Bounds, edit spent: Spent) -> Bool {
  proved require are_unusable(series, evidence, spent.first, spent.end)
  claim are_unusable(series, evidence, spent.first, spent.end)
  claim result == not are_unusable(series, evidence, bounds.low + 1, bounds.high)

  first = bounds.low + 1
  if spent.first != first { spent = Spent { first, end: first } }
  unusable = evidence.unusable_in(Bounds { low: spent.end - 1, high: bounds.high })
  for at, build in unusable {
    invariant spent.first == first and are_unusable(series, evidence, first, spent.end)
    invariant unusable[..at].all(earlier => earlier < spent.end)

    prove build < bounds.high
    prove every other in spent.end..build { not evidence.unusable().has(other) }
    if series.can_test_any(spent.end, build - 1) { return true }
    spent.end = max(spent.end, build + 1)
  }

  prove every other in spent.end..bounds.high { not evidence.unusable().has(other) }
  series.can_test_any(spent.end, bounds.high - 1)
}

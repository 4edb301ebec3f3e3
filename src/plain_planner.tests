// The plain planner, which works everything out afresh for each choice. Tests check that the fast
// one makes the very same choices, so change how builds are chosen here first.
import ./evidence { Bounds, Evidence, Policy }
import ./plain_series { Scenario, Series }
import ./roster { Job, Roster, Trial }

// A build of weight 0 can still be the culprit, so every build gets this much more. Even in the
// longest series, that adds up to less than one unit of weight.
const least_suspicion = F64(2).powi(-60)

// The boundary just after a build. Testing that build tells which side of it the breakage is on.
type Mark { build: Int, weight_so_far: i128 }

// Marks run from -1, before the first build, to `series.size`. That last position stands for
// "nothing is broken", which weighs as much as the last build does.
fn Mark.new(series: Series, build: Int) -> Mark {
  require -1 <= build <= series.size

  weight_so_far = if build < series.size {
    weight_through(series, build)
  } else {
    2 * weight_through(series, build - 1) - weight_through(series, build - 2)
  }

  Mark { build, weight_so_far }
}

fn weight_through(series: Series, build: Int) -> i128 {
  if build < 0 { 0 } else { series.weight_through(build) }
}

// Subtracts in integers, so that light builds aren't rounded away after heavy ones.
fn between(from: Mark, to: Mark) -> F64 {
  F64(to.weight_so_far - from.weight_so_far) + least_suspicion * F64(to.build - from.build)
}

// Returns the build whose mark is nearest to `share` of the way from `from` to `to`, by suspicion.
fn quantile(series: Series, from: Mark, to: Mark, share: F64) -> Int {
  require to.build - from.build >= 2

  target = between(from, to) * share
  var low = from.build + 1, high = to.build - 1
  while high - low > 1 {
    middle = low + (high - low) / 2
    if between(from, Mark(series, middle)) < target { low = middle } else { high = middle }
  }

  short_by = target - between(from, Mark(series, low))
  over_by = between(from, Mark(series, high)) - target
  if short_by <= over_by { low } else { high }
}

// Returns the most information that one test in `first..=last` could give, if the answers at `from`
// and `to` were known. It's exact for a single build.
fn best_gain(from: Mark, first: Mark, last: Mark, to: Mark) -> F64 {
  require from.build < first.build <= last.build < to.build

  half = between(from, to) / 2.0
  if between(from, first) >= half { return gain(between(from, first), between(first, to)) }
  if between(last, to) >= half { return gain(between(from, last), between(last, to)) }
  gain(half, half)
}

// The entropy of an answer that separates these two amounts of suspicion, times their sum.
fn gain(left: F64, right: F64) -> F64 {
  left * (right / left).log1p() + right * (left / right).log1p()
}

// An unusable build's *reach* is the distance at which it's taken to spoil half of the builds. At
// an end of the range, it's this share of the opening's width. Between two unusable builds it's
// this share of the whole range for each such opening, since each makes one solid run more likely.
// The share was tuned on random series, and isn't critical.
const reach_share = 0.125

// Between two unusable builds, distance goes by weight if the builds there weigh over this many
// times the range's average.
const heavy_factor = 2.0

// The untried builds in `first..=last`. Each side is an unusable build or an end of the range.
type Opening {
  first: Int,
  last: Int,
  is_after_unusable: Bool,
  is_before_unusable: Bool,
  length: Int,
  reach: F64,
}

// Returns at most `limit` openings, each with a build that can be tested. If there are more, it
// keeps those at the ends of the range, and then the longest.
fn most_promising(series: Series, evidence: Evidence, range: Bounds, limit: Int) -> List<Opening> {
  require limit >= 1

  var kept = List<Opening>(), previous = range.low
  from = evidence.unusable().partition_point(build => build <= range.low)
  to = evidence.unusable().partition_point(build => build < range.high)
  inner_width = F64(range.high - range.low) * F64(to - from - 1)
  for at in from..=to {
    next = if at < to { evidence.unusable()[at] } else { range.high }
    (first, last) = (previous + 1, next - 1)
    previous = next
    if first > last { continue }

    size = last - first + 1
    length = if from < at < to { length_of(series, range, first, last) } else { size }
    width = if from < at < to { inner_width } else { F64(size) }
    opening = Opening {
      first,
      last,
      is_after_unusable: at > from,
      is_before_unusable: at < to,
      length,
      reach: width * reach_share * (F64(size) / F64(length)),
    }

    if kept.size == limit and kept[limit - 1].rank() >= opening.rank() { continue }
    if series.lowest_cost(first, last) is none { continue }
    kept.insert(kept.partition_point(other => other.rank() >= opening.rank()), opening)
    kept.truncate(limit)
  }

  kept
}

fn length_of(series: Series, range: Bounds, first: Int, last: Int) -> Int {
  in_range = between(Mark(series, range.low), Mark(series, range.high - 1))
  heavy = heavy_factor * in_range / F64(range.high - range.low - 1)
  by_weight = between(Mark(series, first - 1), Mark(series, last)) / heavy
  max(last - first + 1, by_weight.to_int() else panic("it's at most the range's size"))
}

fn Opening.rank(self) -> Int {
  if @is_after_unusable and @is_before_unusable { @length } else { Int.max_value() }
}

// Returns an upper bound on the chance that a build in `first..=last` is usable. For a single
// build, it's the estimate itself.
fn Opening.best_chance(self, first: Int, last: Int) -> F64 {
  require @first <= first <= last <= @last

  var chance = 1.0
  if @is_after_unusable { chance *= @chance_at(last - @first + 1) }
  if @is_before_unusable { chance *= @chance_at(@last - first + 1) }
  chance
}

fn Opening.chance_at(self, distance: Int) -> F64 { F64(distance) / (F64(distance) + @reach) }

// The search passes over builds that can't beat its best find by this factor.
const worthwhile = 1.01

// The search looks in one opening for each worker, so that all can be kept busy, and this many
// more.
const spare_openings = 8

type Plan {
  series: read Series,
  openings: List<Opening>,
  cuts: List<Mark>,  // In order. The first and last are the ends of the range of suspects.
}

// Returns up to `count` builds that could narrow the range and that nobody is testing. It returns
// fewer only if there are no more, in the window or beyond its edges if those aren't done with.
pub fn choose(series: Series, evidence: Evidence, running: [Int], count: Int) -> List<Int> {
  require running.all(build => evidence.last_pass < build < evidence.first_failure)

  var range = Bounds {
    low: max(evidence.last_pass, evidence.policy.window.low),
    high: min(evidence.first_failure, evidence.policy.window.high),
  }

  if most_promising(series, evidence, range, 1).is_empty() {
    range = Bounds { low: evidence.last_pass, high: evidence.first_failure }
    Bounds { low: good, high: bad } = evidence.policy.window
    if range.high > good and range.low < bad {  // No result disagrees with either.
      return outward(series, evidence).filter(build => not running.has(build)).first_items(count)
    }
  }

  cuts = (running + [range.low, range.high]).sorted().map(build => Mark(series, build))
  promising = most_promising(series, evidence, range, running.size + count + spare_openings)
  var plan = Plan { series, openings: promising, cuts }

  penciled = plan.even_shares(count)
  for build in penciled { plan.add_cut(build) }
  var chosen = List<Int>()
  for build in penciled {
    plan.remove_cut(build)
    better = plan.best_build() else continue
    plan.add_cut(better)
    chosen.push(better)
  }

  chosen
}

// Returns the nearest build on each side of the window that isn't one to skip, if it's still
// needed.
fn edges_of(series: Series, evidence: Evidence) -> List<Int> {
  var edges = List<Int>()
  for (start, step) in [(evidence.policy.window.low, -1), (evidence.policy.window.high, 1)] {
    var build = start
    while evidence.last_pass < build < evidence.first_failure {
      if series.cost(build) is not none {
        if not evidence.unusable().has(build) { edges.push(build) }
        break
      }

      build += step
    }
  }

  edges
}

// Returns the edges that are still needed, and then the untried builds beyond the others, nearest
// first. It stops at more than could be running or started.
fn outward(series: Series, evidence: Evidence) -> List<Int> {
  edges = edges_of(series, evidence)
  var beyond = List<(Int, Int)>()
  for (start, step) in [(evidence.policy.window.low, -1), (evidence.policy.window.high, 1)] {
    if edges.any(edge => if step < 0 { edge <= start } else { edge >= start }) { continue }
    var build = start, found = 0
    while evidence.last_pass < build < evidence.first_failure and found < 256 {
      if series.cost(build) is not none and not evidence.unusable().has(build) {
        beyond.push(((build - start) * step, build))
        found += 1
      }

      build += step
    }
  }

  edges + beyond.sorted().map(((_, build)) => build)
}

fn Plan.cuts_before(self, build: Int) -> Int { @cuts.partition_point(cut => cut.build < build) }

fn Plan.add_cut(edit self, build: Int) { @cuts.insert(@cuts_before(build), Mark(@series, build)) }

fn Plan.remove_cut(edit self, build: Int) { _ = @cuts.remove(@cuts_before(build)) }

// Deals `count` new cuts among the gaps, and spaces them evenly in each. They may land on builds
// that can't be tested, or on each other.
fn Plan.even_shares(self, count: Int) -> List<Int> {
  var parts = List.filled(@cuts.size - 1, 1)
  for _ in 0..count {
    var neediest: Int? = none, most = 0.0
    for gap, so_far in parts {
      if so_far >= @cuts[gap + 1].build - @cuts[gap].build { continue }
      gain = between(@cuts[gap], @cuts[gap + 1]) * (1.0 / F64(so_far)).log1p()
      if gain > most { (neediest, most) = (some(gap), gain) }
    }

    parts[neediest else break] += 1
  }

  var builds = List<Int>()
  for gap, total in parts {
    for part in 1..total {
      builds.push(quantile(@series, @cuts[gap], @cuts[gap + 1], F64(part) / F64(total)))
    }
  }

  builds
}

// The builds in `first..=last`, which lie in one opening, and between `cuts[gap]` and the next cut.
data Span { first: Int, last: Int, opening: Opening, gap: Int }

// A span, and the most that a trial in it could be worth.
data Prospect { span: Span, worth: F64 }

// Finds the best free build by branch and bound, so it looks at few of them.
fn Plan.best_build(self) -> Int? {
  var best: Prospect? = none
  for opening in @openings {
    for gap in @cuts_before(opening.first) - 1..@cuts_before(opening.last + 1) {
      first = max(opening.first, @cuts[gap].build + 1)
      last = min(opening.last, @cuts[gap + 1].build - 1)
      if first <= last {
        @search(@appraise(Span { first, last, opening, gap }), edit best)
      }
    }
  }

  best?.span.first
}

fn Plan.search(self, candidate: Prospect?, edit best: Prospect?) {
  prospect = candidate else return
  if best is some(found) and prospect.worth <= found.worth * worthwhile { return }
  span = prospect.span
  if span.first == span.last {
    best = prospect
    return
  }

  middle = span.first + (span.last - span.first) / 2
  var one = @appraise(Span { ..span, last: middle })
  var other = @appraise(Span { ..span, first: middle + 1 })
  if (other?.worth else 0.0) > (one?.worth else 0.0) { swap(edit one, edit other) }

  // allow(deep-input): each level halves the span, so this goes at most 57 deep.
  @search(one, edit best)
  @search(other, edit best)
}

// Returns none if no build in the span can be tested.
fn Plan.appraise(self, span: Span) -> Prospect? {
  Span { first, last, opening, gap } = span
  cost = try @series.lowest_cost(first, last)
  gain = best_gain(@cuts[gap], Mark(@series, first), Mark(@series, last), @cuts[gap + 1])
  Prospect { span, worth: gain * opening.best_chance(first, last) / cost.float_seconds() }
}

// Returns the builds for `count` idle workers, with any repeat of the doubted build last.
// `answered` has a build for each answer so far.
fn next_builds(
  series: Series,
  evidence: Evidence,
  answered: [Int],
  trials_held: [Trial],
  now: Duration,
  count: Int,
) -> List<Int> {
  held = trials_held.map(trial => trial.build)
  Policy { times, trust, .. } = evidence.policy
  doubted = if trust is :pass { evidence.first_failure } else { evidence.last_pass }

  // Once 16 builds are flaky, nothing new starts until the doubted build has answered as often as
  // any of them.
  answers = answered.count(build => build == doubted)
  flaky_answers = evidence.flaky.keys().map(flaky => answered.count(build => build == flaky))
  if flaky_answers.size >= 16 and flaky_answers.any(needed => 0 < answers < needed) {
    return if held.has(doubted) { [] } else { [doubted] }
  }

  running = held.filter(build => build != doubted)
  fresh = choose(series, evidence, running, count)
  if held.has(doubted) or not (0 < answers < times) { return fresh }

  if trust is :pass and evidence.passes().any(build => build > doubted) {
    return choose(series, evidence, running, count - 1) + [doubted]
  }

  if fresh.size == count { return fresh }

  // The repeat has to be over by the time that the hunt could go on past an edge.
  dues = trials_held.map(trial => trial.due) + fresh.map(build => now + trial_time(series, build))
  for edge in edges_of(series, evidence) {
    (first, last) = if edge < doubted {
      (evidence.last_pass + 1, edge - 1)
    } else {
      (edge + 1, evidence.first_failure - 1)
    }

    if first > last or series.lowest_cost(first, last) is none { continue }
    answer_due = if (held + fresh).find(edge) is some(at) {
      dues[at]
    } else {
      (dues.max() else now) + trial_time(series, edge)
    }

    if now + trial_time(series, doubted) > answer_due { return fresh }
  }

  fresh + [doubted]
}

fn trial_time(series: Series, build: Int) -> Duration {
  series.cost(build) else panic("a skipped build was chosen")
}

// Runs a hunt on a virtual clock, and returns its trials in the order that they ended.
pub fn trials(scenario: Scenario, workers: Size, policy: Policy) -> List<Trial> {
  var roster = Roster(scenario.series.size, workers, policy), ended = List<Trial>(), now = 0s
  var answered = List<Int>()
  loop {
    held = roster.jobs.filter_map(job => ending(job, now))
    if held.all(((time, _)) => time > now) {
      running = held.map(((_, trial)) => trial)
      for build in next_builds(
        scenario.series,
        roster.evidence,
        answered,
        running,
        now,
        workers - held.size,
      ) {
        idle = roster.jobs.find(:idle) else panic("too many builds were chosen")
        cost = trial_time(scenario.series, build)
        earlier_answers = answered.count(other => other == build)
        roster.start(idle, Trial { build, started: now, due: now + cost, earlier_answers })
      }
    }

    endings = List.filled_by(workers, worker => {
      ending(roster.jobs[worker], now).map(((time, trial)) => (time, worker, trial))
    })

    next = endings.filter_map(end => end).sorted_by(end => end.0)
    (time, worker, trial) = next.first() else return ended
    now = time
    outcome = if trial.due <= now {
      some(scenario.outcome(trial.build, trial.earlier_answers))
    } else {
      none
    }

    if outcome is not none { answered.push(trial.build) }
    roster.finish(worker, outcome, now)
    ended.push(trial)
  }
}

fn ending(job: Job, now: Duration) -> (Duration, Trial)? {
  match job {
    :idle => none
    :running(trial) => (trial.due, trial)
    :canceled(trial) => (now, trial)
  }
}

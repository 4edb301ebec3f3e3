// The results so far, and what follows from them.
import ./ascending { Ascending }

pub type Outcome = passed | failed | unusable

pub type Verdict =
  | culprit(Int)
  // The first bad build comes after one that passed, and no later than one that failed. Either is
  // none if no such result was seen.
  | between(passed: Int?, failed: Int?)

// A build that has ever given the trusted result counts as that, which overturns its other answers.
pub table Trust | trusted: Outcome | doubted: Outcome {
  pass          | :passed          | :failed
  fail          | :failed          | :passed
}

pub type Times = Int where it >= 1

// The builds after `low` and before `high`. By default, that's all of them.
pub data Bounds { low: Int = -1, high: Int = Int.max_value() }

pub fn Bounds.has(self, build: Int) -> Bool { @low < build < @high }

pub fn Bounds.overlap(self, other: Bounds) -> Bounds {
  Bounds { low: max(@low, other.low), high: min(@high, other.high) }
}

// The doubted build has to give its result this many `times`. The default repeats nothing.
// The hunt starts on the `window`, which runs from a build that's said to be good to one that's
// said to be bad. Those two aren't results, so no verdict rests on them.
pub data Policy { times: Times = 1, trust: Trust = :pass, window: Bounds = Bounds {} }

// The suspects are the builds after `last_pass`, up to and including `first_failure`.
pub type Evidence {
  pub readonly size: Size,
  pub readonly policy: Policy,
  pub readonly flaky: Set<Int> = Set(),     // The builds that gave both results.
  pub readonly first_failure: Int,          // This is `size` if no build has failed.
  pub readonly last_pass: Int = -1,         // The last one before `first_failure`, or else -1.
  pub readonly most_to_overturn: Size = 0,  // The most answers that any flaky build gave.
  // These are in order, so that an answer's effect on the range is quick to find.
  found_passing: Ascending = Ascending(),
  found_failing: Ascending = Ascending(),
  found_unusable: Ascending = Ascending(),
  answers: Map<Int, Size> = Map(),  // How many times each build has passed or failed.
}
  claim -1 <= @last_pass < @first_failure <= @size
  claim @first_failure == @size or @failures().has(@first_failure)
  claim @last_pass == -1 or @passes().has(@last_pass)
  claim every build in @failures() { @first_failure <= build < @size }
  claim every build in @passes() {
    0 <= build < @size and not (@last_pass < build < @first_failure)
  }
  claim @unusable().all(build => 0 <= build < @size)
  claim every build in @passes() { not @failures().has(build) }
  claim every build in @flaky {
    @counts_as(build, @policy.trust.trusted) and @answers_of(build) > 1
  }
  claim every build: Int {
    (@answers_of(build) > 0) == (@passes().has(build) or @failures().has(build))
      and @answers_of(build) <= @policy.times
  }

// Says whether a trial of this build has had this outcome.
pub spec fn Evidence.has(self, build: Int, outcome: Outcome) -> Bool {
  @counts_as(build, outcome) or (outcome is not :unusable and @flaky.has(build))
}

pub spec fn Evidence.counts_as(self, build: Int, outcome: Outcome) -> Bool {
  match outcome {
    :passed => @passes().has(build)
    :failed => @failures().has(build)
    :unusable => @unusable().has(build)
  }
}

// The build has neither given the trusted result, nor all the answers that are asked of it.
pub spec fn Evidence.is_unsettled(self, build: Int) -> Bool {
  not @has(build, @policy.trust.trusted) and @answers_of(build) < @policy.times
}

pub fn Evidence.answers_of(self, build: Int) -> Size { @answers.get(build) else 0 }

// These return the builds that count as each outcome, in ascending order.
pub fn Evidence.passes(self) -> [Int] { @found_passing.builds() }
pub fn Evidence.failures(self) -> [Int] { @found_failing.builds() }
pub fn Evidence.unusable(self) -> [Int] { @found_unusable.builds() }

pub fn Evidence.unusable_in(self, bounds: Bounds) -> [Int] {
  @found_unusable.between(bounds.low, bounds.high)
}

// Returns the nearest unusable build on each side of this one. A side that has none is left open.
pub fn Evidence.unusable_around(self, build: Int) -> Bounds {
  var around = Bounds {}
  if @found_unusable.last_before(build) is some(low) { around.low = low }
  if @found_unusable.first_after(build) is some(high) { around.high = high }
  around
}

pub fn Evidence.is_unusable(self, build: Int) -> Bool {
  claim result == @unusable().has(build)

  @found_unusable.has(build)
}

pub fn Evidence.new(size: Size, policy: Policy = Policy {}) -> Evidence {
  claim result.size == size and result.passes() == [] and result.failures() == []
  claim result.unusable() == [] and result.policy == policy

  Evidence { size, policy, first_failure: size }
}

// This is the evidence `before` with one more result, and no other is lost or made up.
pub spec fn Evidence.follows(self, before: Evidence, build: Int, outcome: Outcome) -> Bool {
  @size == before.size
    and @policy == before.policy
    and (before.flaky.is_empty() or not @flaky.is_empty())
    and is_permutation(
      @unusable(),
      before.unusable() + if outcome is :unusable { [build] } else { [] },
    )
    and every other: Int {
      added = if other == build and outcome is not :unusable { 1 } else { 0 }
      @answers_of(other) == before.answers_of(other) + added and every seen: Outcome {
        @has(other, seen) == (before.has(other, seen) or (other == build and seen == outcome))
      }
    }
}

pub fn Evidence.record(edit self, build: Int, outcome: Outcome) {
  require 0 <= build < @size
  proved require @is_unsettled(build)
  claim @follows(old self, build, outcome)

  if outcome is :unusable {
    @found_unusable.add(build)
    return
  }

  earlier_answers = @answers_of(build)
  @answers[build] = earlier_answers + 1
  if earlier_answers > 0 {
    if outcome == @policy.trust.doubted { return }

    // Its earlier answers are overturned.
    @flaky.add(build)
    @most_to_overturn = max(@most_to_overturn, earlier_answers + 1)
    if outcome is :failed { @found_passing.remove(build) } else { @found_failing.remove(build) }
  }

  if outcome is :failed { @found_failing.add(build) } else { @found_passing.add(build) }
  @first_failure = @found_failing.builds().first() else @size
  @last_pass = @found_passing.last_before(@first_failure) else -1
}

// Returns the builds whose answers would narrow the range.
pub fn Evidence.range(self) -> Bounds { Bounds { low: @last_pass, high: @first_failure } }

// Returns those of them that are in the window.
pub fn Evidence.in_window(self) -> Bounds { @range().overlap(@policy.window) }

// Says whether the results leave it possible that this is the first bad build.
pub fn Evidence.is_suspect(self, build: Int) -> Bool {
  // No earlier build failed, and any pass from here on is contradicted by a failure.
  claim if 0 <= build < @size {
    result
      == (@failures().all(failed => failed >= build)
        and @passes().all(passed => passed < build or @failures().any(failed => failed <= passed)))
  }

  @last_pass < build <= @first_failure
}

pub fn Evidence.is_overturned(self, build: Int, outcome: Outcome?) -> Bool {
  claim result == (outcome is some(seen) and @has(build, seen) and not @counts_as(build, seen))

  outcome == @policy.trust.doubted and @flaky.has(build)
}

// Returns the end of the range that rests on a result which isn't trusted.
pub fn Evidence.doubted(self) -> Int? {
  // It's the earliest failure, or else the last pass before any failure.
  claim every build: Int {
    (result == build)
      == if @policy.trust is :pass {
        @failures().has(build) and @failures().all(failed => failed >= build)
      } else {
        @passes().has(build)
          and @failures().all(failed => failed > build)
          and @passes().all(passed => passed <= build or @failures().any(failed => failed < passed))
      }
  }

  match @policy.trust {
    :pass => if @first_failure < @size { @first_failure } else { none }
    :fail => if @last_pass >= 0 { @last_pass } else { none }
  }
}

// The doubted build counts as inside the range, even if it passed.
pub fn Evidence.is_inside(self, build: Int) -> Bool {
  claim result == (@is_suspect(build) or (@policy.trust is :fail and 0 <= build == @last_pass))

  @is_suspect(build) or @doubted() == build
}

// Returns the doubted build, if it has yet to give its result often enough.
pub fn Evidence.unconfirmed(self) -> Int? {
  build = try @doubted()
  if @answers_of(build) < @policy.times { build } else { none }
}

// Returns the builds that passed although `first_failure` came no later.
pub fn Evidence.contradictions(self) -> List<Int> {
  claim every build: Int {
    result.has(build) == (@passes().has(build) and @failures().any(failed => failed <= build))
  }

  @passes().filter(build => build >= @first_failure)
}

pub fn Evidence.verdict(self) -> Verdict {
  claim if result is :culprit(build) {
    @failures().has(build)
      and @passes().has(build - 1)
      and @failures().all(failed => failed >= build)
  }

  // A range ends at the earliest failure, and starts after the last pass before that.
  claim if result is :between(passed, failed) {
    (if failed is some(high) { @failures().has(high) } else { @failures().is_empty() })
      and (if passed is some(low) { @passes().has(low) and low < (failed else @size) })
      and @failures().all(build => build >= (failed else @size))
      and @passes().all(build => build <= (passed else -1) or build >= (failed else @size))
  }

  // A culprit is named whenever the results single one out.
  claim if result is :between(some(low), some(high)) { high - low > 1 }

  passed = if @last_pass >= 0 { some(@last_pass) } else { none }
  failed = if @first_failure < @size { some(@first_failure) } else { none }
  if passed is some(low) and failed is some(high) and high == low + 1 { return :culprit(high) }
  :between(passed, failed)
}

// If the builds really do pass up to some point and fail from there on, then that point is never
// cleared, no other build is blamed, and no contradiction is alleged.
pub proof fn the_true_culprit_never_escapes(evidence: Evidence, first_bad: Int) {
  require 0 <= first_bad <= evidence.size
  require every build in evidence.passes() { build < first_bad }
  require every build in evidence.failures() { build >= first_bad }
  claim evidence.is_suspect(first_bad)
  claim if evidence.verdict() is :culprit(build) { build == first_bad }
  claim evidence.contradictions().is_empty()
}

// The same point isn't cleared if only the trusted results are sure to be right, so long as the
// doubted build is confirmed, and no build gave that many wrong answers and no right one.
pub proof fn the_true_culprit_outlasts_wrong_answers(evidence: Evidence, first_bad: Int) {
  require 0 <= first_bad <= evidence.size and evidence.unconfirmed() is none
  require every build in evidence.passes() {
    build < first_bad
      or (evidence.policy.trust is :fail and evidence.answers_of(build) < evidence.policy.times)
  }

  require every build in evidence.failures() {
    build >= first_bad
      or (evidence.policy.trust is :pass and evidence.answers_of(build) < evidence.policy.times)
  }

  claim evidence.is_suspect(first_bad)
  claim if evidence.verdict() is :culprit(build) { build == first_bad }
}

// The results so far, and what follows from them.

pub type Outcome = passed | failed | unusable

pub type Verdict =
  | culprit(Int)
  // The first bad build comes after one that passed, and no later than one that failed. Either is
  // none if no such result was seen.
  | between(passed: Int?, failed: Int?)

// The suspects are the builds after `last_pass`, up to and including `first_failure`.
pub type Evidence {
  pub readonly size: Size,
  pub readonly passes: List<Int> = [],
  pub readonly failures: List<Int> = [],
  pub readonly unusable: List<Int> = [],  // In ascending order.
  pub readonly first_failure: Int,        // This is `size` if no build has failed.
  pub readonly last_pass: Int = -1,       // The last one before `first_failure`, or else -1.
}
  claim -1 <= @last_pass < @first_failure <= @size
  claim @first_failure == @size or @failures.has(@first_failure)
  claim @last_pass == -1 or @passes.has(@last_pass)
  claim every build in @failures { @first_failure <= build < @size }
  claim every build in @passes {
    0 <= build < @size and not (@last_pass < build < @first_failure)
  }
  claim @unusable.all(build => 0 <= build < @size)
  claim every later in 0..@unusable.size {
    every at in 0..later { @unusable[at] <= @unusable[later] }
  }

// Says whether a trial of this build has had this outcome.
pub spec fn Evidence.has(self, build: Int, outcome: Outcome) -> Bool {
  match outcome {
    :passed => @passes.has(build)
    :failed => @failures.has(build)
    :unusable => @unusable.has(build)
  }
}

pub fn Evidence.new(size: Size) -> Evidence {
  claim result.size == size and result.passes == [] and result.failures == []
  claim result.unusable == []

  Evidence { size, first_failure: size }
}

pub fn Evidence.record(edit self, build: Int, outcome: Outcome) {
  require 0 <= build < @size

  // No result is lost or made up.
  claim @passes == if outcome is :passed { old @passes + [build] } else { old @passes }
  claim @failures == if outcome is :failed { old @failures + [build] } else { old @failures }
  claim is_permutation(@unusable, old @unusable + if outcome is :unusable { [build] } else { [] })
  claim @size == old @size

  match outcome {
    :passed => {
      @passes.push(build)
      if @last_pass < build < @first_failure { @last_pass = build }
    }
    :failed => {
      @failures.push(build)
      if build < @first_failure {
        @first_failure = build

        // A failure that contradicts `last_pass` moves it back.
        @last_pass = last_before(@passes, build)
      }
    }
    :unusable => @unusable.insert(@unusable.partition_point(other => other < build), build)
  }
}

// Returns the greatest of `builds` that's below `limit`, or -1 if there's none.
fn last_before(builds: [Int], limit: Size) -> Int {
  claim -1 <= result < limit and (result == -1 or builds.has(result))
  claim every build in builds { build <= result or build >= limit }

  var last = -1
  for build in builds {
    if last < build < limit { last = build }
  }

  last
}

// Says whether the results leave it possible that this is the first bad build.
pub fn Evidence.is_suspect(self, build: Int) -> Bool {
  // No earlier build failed, and any pass from here on is contradicted by a failure.
  claim if 0 <= build < @size {
    result
      == (@failures.all(failed => failed >= build)
        and @passes.all(passed => passed < build or @failures.any(failed => failed <= passed)))
  }

  @last_pass < build <= @first_failure
}

// Returns the builds that passed although `first_failure` came no later.
pub fn Evidence.contradictions(self) -> List<Int> {
  claim every build: Int {
    result.has(build) == (@passes.has(build) and @failures.any(failed => failed <= build))
  }

  @passes.filter(build => build >= @first_failure)
}

pub fn Evidence.verdict(self) -> Verdict {
  claim if result is :culprit(build) {
    @failures.has(build) and @passes.has(build - 1) and @failures.all(failed => failed >= build)
  }

  // A range ends at the earliest failure, and starts after the last pass before that.
  claim if result is :between(passed, failed) {
    (if failed is some(high) { @failures.has(high) } else { @failures.is_empty() })
      and (if passed is some(low) { @passes.has(low) and low < (failed else @size) })
      and @failures.all(build => build >= (failed else @size))
      and @passes.all(build => build <= (passed else -1) or build >= (failed else @size))
  }

  // A culprit is named whenever the results single one out.
  claim if result is :between(some(low), some(high)) { high - low > 1 }

  passed = if @last_pass >= 0 { some(@last_pass) } else { none }
  failed = if @first_failure < @size { some(@first_failure) } else { none }
  if passed is some(low) and failed is some(high) and high == low + 1 { return :culprit(high) }
  :between(passed, failed)
}

// If the builds really do pass up to some point and fail from there on, then that point is never
// cleared, no other build is blamed, and no contradiction is alleged.
pub proof fn the_true_culprit_never_escapes(evidence: Evidence, first_bad: Int) {
  require 0 <= first_bad <= evidence.size
  require every build in evidence.passes { build < first_bad }
  require every build in evidence.failures { build >= first_bad }
  claim evidence.is_suspect(first_bad)
  claim if evidence.verdict() is :culprit(build) { build == first_bad }
  claim evidence.contradictions().is_empty()
}

// What the hunter may know about the builds before it tests any: their numbers, costs and weights.
//
// Builds are addressed by position, counted from 0, so gaps in their numbers don't matter. Alike
// neighbors are stored once, as a stretch, and every query takes logarithmic time at most. Most
// stretches are one build, numbered after the last, so only the exceptions to that are listed.
part proofs/series

import ./costs { Cost, CostList, Costs, micros_of, no_millis }
import ./weights { Totals }

// Consecutive builds that are alike. They have no cost if they're known to be unusable.
pub data Stretch { first_number: Size, last_number: Size, cost: Cost?, weight: Size }
  where first_number <= last_number

pub fn Stretch.size(self) -> Int { @last_number - @first_number + 1 }

// The plain form of a series, which the proofs compare the stored one with. It lists every build,
// with its number and the index of its stretch.
pub spec data Build { number: Int, stretch: Int }

pub spec fn builds_of(stretches: [Stretch]) -> List<Build> {
  claim every build in result {
    0 <= build.stretch < stretches.size and stretches[build.stretch].has(build.number)
  }

  last = stretches.last() else return []
  stretch = stretches.size - 1
  builds_of(stretches[..stretch])
    + range_list(last.first_number, last.last_number + 1).map(number => Build { number, stretch })
}

pub spec fn Stretch.has(self, number: Int) -> Bool { @first_number <= number <= @last_number }

pub spec fn are_rising(stretches: [Stretch]) -> Bool {
  every later in 0..stretches.size {
    every at in 0..later { stretches[at].last_number < stretches[later].first_number }
  }
}

// A build whose number doesn't follow on from the one before it.
data Jump { build: Int, number: Int }

// A stretch of several builds. All but its first are *extras*.
data LongStretch { first: Int, last: Int, stretch: Int, weight: Size, earlier_extras_weight: i128 }

// In these two, `build` is in this stretch, or after it and before the next long one.
fn LongStretch.stretch_of(self, build: Int) -> Int { @stretch + max(build - @last, 0) }

// Returns the weight of all the extras up to `build`.
fn LongStretch.extras_weight(self, build: Int) -> i128 {
  @earlier_extras_weight + i128(min(build, @last) - @first) * @weight
}

// A series that's still being read.
pub type Draft {
  pub readonly size: Size = 0,
  pub readonly last_number: Int? = none,
  pub readonly stretches: ProofOnly<List<Stretch>> = proof_only([]),
  stretch_count: Size = 0,
  costs: CostList,
  weights: Totals,
  jumps: List<Jump> = [],
  long_stretches: List<LongStretch> = [],
}
  claim @size == builds_of(@stretches).size and @stretch_count == @stretches.size
  claim jumps_fit(@jumps, builds_of(@stretches))
    and long_stretches_fit(@long_stretches, builds_of(@stretches))
  claim are_rising(@stretches)
    and @stretches.all(stretch => stretch.last_number <= (@last_number else -1))
  claim @costs.in_micros() == @stretches.map(stretch => micros_of(stretch.cost))
  // The next build would be found too, if it were no exception.
  claim match @jumps.last() {
    some(jump) => @last_number is some(last) and last + 1 == jump.number + (@size - jump.build)
    none => @last_number is none
  }
  claim match @long_stretches.last() {
    some(long) => long.last < @size and @stretch_count == long.stretch + (@size - long.last)
    none => @stretch_count == @size
  }

// `room` is a guess at the number of stretches.
pub fn Draft.new(room: Size) -> Draft {
  claim result.stretches == []

  Draft { costs: CostList(room), weights: Totals(room) }
}

pub fn Draft.add(edit self, stretch: Stretch) {
  require (@last_number else -1) < stretch.first_number
  claim @stretches == old @stretches + [stretch]

  note_jump(edit @jumps, @last_number, Jump { build: @size, number: stretch.first_number })
  if stretch.size() > 1 {
    @long_stretches.push(LongStretch {
      first: @size,
      last: @size + stretch.size() - 1,
      stretch: @stretch_count,
      weight: stretch.weight,
      earlier_extras_weight: @long_stretches.last()?.extras_weight(@size) else 0,
    })
  }

  @costs.push(stretch.cost)
  @weights.push(stretch.weight)
  @stretches = proof_only(@stretches + [stretch])
  @stretch_count += 1
  @last_number = stretch.last_number
  @size += stretch.size()
}

// Adds builds with consecutive numbers, each as a stretch. Their costs are in milliseconds.
pub fn Draft.add_builds(edit self, first_number: u32, millis: [u32], weights: [u32]) {
  require (@last_number else -1) < first_number and 0 < millis.size == weights.size
  proved require not millis.has(0)
  claim @stretches == old @stretches + singles(first_number, millis, weights)

  proof singles_follow_on(@stretches, singles(first_number, millis, weights), first_number)
  note_jump(edit @jumps, @last_number, Jump { build: @size, number: first_number })
  @costs.extend(millis)
  @weights.extend(weights)
  @stretches = proof_only(@stretches + singles(first_number, millis, weights))
  @stretch_count += millis.size
  @last_number = first_number + millis.size - 1
  @size += millis.size
}

pub spec fn singles(first_number: u32, millis: [u32], weights: [u32]) -> List<Stretch> {
  require millis.size == weights.size <= 1 << 48

  range_list(0, millis.size).map(at => Stretch {
    first_number: first_number + at,
    last_number: first_number + at,
    cost: if millis[at] == no_millis { none } else { Cost.of(millis[at] * 1ms) },
    weight: weights[at],
  })
}

// Lists a build, unless its number follows on from `last_number`.
fn note_jump(edit jumps: List<Jump>, last_number: Int?, jump: Jump) {
  if last_number != jump.number - 1 { jumps.push(jump) }
}

pub type Series {
  pub readonly size: Size,
  pub readonly stretches: ProofOnly<List<Stretch>>,
  costs: Costs,     // For each stretch.
  weights: Totals,  // For each stretch's first build.
  jumps: List<Jump>,
  long_stretches: List<LongStretch>,
}
  claim @size == builds_of(@stretches).size and are_rising(@stretches)
  claim jumps_fit(@jumps, builds_of(@stretches))
    and long_stretches_fit(@long_stretches, builds_of(@stretches))
  claim @costs.in_micros() == @stretches.map(stretch => micros_of(stretch.cost))

pub fn Series.new(take draft: Draft) -> Series {
  require draft.size > 0
  claim result.stretches == old draft.stretches

  Draft { size, stretches, costs, weights, jumps, long_stretches, .. } = take draft
  Series { size, stretches, costs: Costs(costs), weights, jumps, long_stretches }
}

pub spec fn Series.builds(self) -> List<Build> { builds_of(@stretches) }

// The cost on a build's line.
pub spec fn Series.given_cost(self, build: Int) -> Cost? {
  @stretches[(try @builds().get(build)).stretch].cost
}

// Returns the last long stretch that starts no later than a build.
inline fn Series.long_stretch_by(self, build: Int) -> read LongStretch? {
  @long_stretches.get(@long_stretches.partition_point(long => long.first <= build) - 1)
}

// Returns the index of the stretch that holds a build.
pub fn Series.stretch_of(self, build: Int) -> Int {
  require 0 <= build < @size
  claim result == @builds()[build].stretch

  @long_stretch_by(build)?.stretch_of(build) else build
}

// Returns the number by which the user knows a build.
pub fn Series.number(self, build: Int) -> Int {
  require 0 <= build < @size
  claim result == @builds()[build].number

  jump = @jumps[@jumps.partition_point(other => other.build <= build) - 1]
  jump.number + (build - jump.build)
}

// Returns the build that the user knows by this number, if there is one.
pub fn Series.find(self, number: Int) -> Int? {
  claim if result is some(build) { 0 <= build < @size and @builds()[build].number == number }

  jump = try @jumps.get(@jumps.partition_point(other => other.number <= number) - 1)
  build = jump.build + (number - jump.number)
  if build < @size and @number(build) == number { build } else { none }
}

// Returns how long a build's trial takes, or none if the build is known to be unusable.
pub simd fn Series.cost(self, build: Int) -> Cost? {
  claim result == @given_cost(build)

  @lowest_cost(build, build)
}

// Returns the cost of a build that has been chosen for a trial.
pub fn Series.trial_time(self, build: Int) -> Duration {
  @cost(build) else panic("only builds that can be tested are chosen")
}

// Returns the lowest cost of the builds in `first..=last`, or none if none of them can be tested.
pub inline fn Series.lowest_cost(self, first: Int, last: Int) -> Cost? {
  claim every build in first..=last { micros_of(result) <= micros_of(@given_cost(build)) }
  claim first > last or any build in first..=last { result == @given_cost(build) }

  proof spans_match(@stretches, first, last)
  if @long_stretches.is_empty() { return @costs.lowest(first, last) }
  @lowest_cost_with_long_stretches(first, last)
}

// Says whether there's a build in `first..=last` that isn't known to be unusable.
pub simd fn Series.can_test_any(self, first: Int, last: Int) -> Bool {
  claim result == any build in first..=last { @given_cost(build) is not none }

  first <= last and @lowest_cost(first, last) is not none
}

simd fn Series.lowest_cost_with_long_stretches(self, first: Int, last: Int) -> Cost? {
  @costs.lowest(@stretch_of(first), @stretch_of(last))
}

// Returns the total weight of the builds in `0..=build`.
pub inline fn Series.weight_through(self, build: Int) -> i128 {
  if @long_stretches.is_empty() { return @weights.through(build) }
  @weight_with_long_stretches(build)
}

fn Series.weight_with_long_stretches(self, build: Int) -> i128 {
  long = @long_stretch_by(build) else return @weights.through(build)
  @weights.through(long.stretch_of(build)) + long.extras_weight(build)
}

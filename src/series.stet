// What the hunter may know about the builds before it tests any: their numbers, costs and weights.
//
// Builds are addressed by position, counted from 0, so gaps in their numbers don't matter. Alike
// neighbors are stored once, as a stretch, and every query takes logarithmic time at most. Most
// stretches are one build, numbered after the last, so only the exceptions to that are listed.
import ./costs { Cost, CostList, Costs }
import ./weights { Totals }

// Consecutive builds that are alike. They have no cost if they're known to be unusable.
pub data Stretch { first_number: Size, last_number: Size, cost: Cost?, weight: Size }
  where first_number <= last_number

pub fn Stretch.size(self) -> Int { @last_number - @first_number + 1 }

// A build whose number doesn't follow on from the one before it.
data Jump { build: Int, number: Int }

// A stretch of several builds. All but its first are *repeats*.
data Range { first: Int, last: Int, stretch: Int, weight: Size, earlier_repeats_weight: i128 }

// In these two, `build` is in this range, or after it and before the next.
fn Range.stretch_of(self, build: Int) -> Int { @stretch + max(build - @last, 0) }

// Returns the weight of all the repeats up to `build`.
fn Range.repeats_weight(self, build: Int) -> i128 {
  @earlier_repeats_weight + i128(min(build, @last) - @first) * @weight
}

// A series that's still being read.
pub type Draft {
  pub readonly size: Size = 0,
  pub readonly last_number: Int? = none,
  stretches: Size = 0,
  costs: CostList,
  weights: Totals,
  jumps: List<Jump> = [],
  ranges: List<Range> = [],
}

// `room` is a guess at the number of stretches.
pub fn Draft.new(room: Size) -> Draft { Draft { costs: CostList(room), weights: Totals(room) } }

pub fn Draft.add(edit self, stretch: Stretch) {
  require (@last_number else -1) < stretch.first_number

  @take_numbers(stretch.first_number, stretch.last_number)
  if stretch.size() > 1 {
    @ranges.push(Range {
      first: @size,
      last: @size + stretch.size() - 1,
      stretch: @stretches,
      weight: stretch.weight,
      earlier_repeats_weight: @ranges.last()?.repeats_weight(@size) else 0,
    })
  }

  @costs.push(stretch.cost)
  @weights.push(stretch.weight)
  @stretches += 1
  @size += stretch.size()
}

// Adds builds with consecutive numbers, each as a stretch. Their costs are in milliseconds.
pub fn Draft.add_builds(edit self, first_number: Size, millis: [u32], weights: [u32]) {
  require (@last_number else -1) < first_number and 0 < millis.size == weights.size

  @take_numbers(first_number, first_number + millis.size - 1)
  @costs.extend(millis)
  @weights.extend(weights)
  @stretches += millis.size
  @size += millis.size
}

fn Draft.take_numbers(edit self, first: Int, last: Int) {
  if @last_number != first - 1 { @jumps.push(Jump { build: @size, number: first }) }
  @last_number = last
}

pub type Series {
  pub readonly size: Size,
  costs: Costs,     // For each stretch.
  weights: Totals,  // For each stretch's first build.
  jumps: List<Jump>,
  ranges: List<Range>,
}

pub fn Series.new(take draft: Draft) -> Series {
  require draft.size > 0

  Draft { size, costs, weights, jumps, ranges, .. } = take draft
  Series { size, costs: Costs(costs), weights, jumps, ranges }
}

// Returns the last range that starts no later than a build.
inline fn Series.range_by(self, build: Int) -> read Range? {
  @ranges.get(@ranges.partition_point(range => range.first <= build) - 1)
}

// Returns the index of the stretch that holds a build.
pub fn Series.stretch_of(self, build: Int) -> Int {
  require 0 <= build < @size

  @range_by(build)?.stretch_of(build) else build
}

// Returns the number by which the user knows a build.
pub fn Series.number(self, build: Int) -> Int {
  require 0 <= build < @size

  jump = @jumps[@jumps.partition_point(other => other.build <= build) - 1]
  jump.number + (build - jump.build)
}

// Returns how long a build's trial takes, or none if the build is known to be unusable.
pub simd fn Series.cost(self, build: Int) -> Cost? { @lowest_cost(build, build) }

// Returns the lowest cost of the builds in `first..=last`, or none if none of them can be tested.
pub inline fn Series.lowest_cost(self, first: Int, last: Int) -> Cost? {
  if @ranges.is_empty() { return @costs.lowest(first, last) }
  @lowest_cost_with_ranges(first, last)
}

// Says whether there's a build in `first..=last` that isn't known to be unusable.
pub simd fn Series.can_test_any(self, first: Int, last: Int) -> Bool {
  first <= last and @lowest_cost(first, last) is not none
}

simd fn Series.lowest_cost_with_ranges(self, first: Int, last: Int) -> Cost? {
  @costs.lowest(@stretch_of(first), @stretch_of(last))
}

// Returns the total weight of the builds in `0..=build`.
pub inline fn Series.weight_through(self, build: Int) -> i128 {
  if @ranges.is_empty() { return @weights.through(build) }
  @weight_with_ranges(build)
}

fn Series.weight_with_ranges(self, build: Int) -> i128 {
  range = @range_by(build) else return @weights.through(build)
  @weights.through(range.stretch_of(build)) + range.repeats_weight(build)
}

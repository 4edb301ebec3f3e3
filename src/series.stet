// What the hunter may know about the builds before it tests any: their numbers, costs and weights.
//
// Builds are addressed by position, counted from 0, so gaps in their numbers don't matter. Alike
// neighbors are stored once, as a stretch, and every query takes logarithmic time.

pub type Cost = Duration where it > 0s

// Consecutive builds that are alike. They have no cost if they're known to be unusable.
pub data Stretch { first_number: Size, last_number: Size, cost: Cost?, weight: Size }
  where first_number <= last_number

pub fn Stretch.size(self) -> Int { @last_number - @first_number + 1 }

pub type Series {
  pub readonly size: Size,
  stretches: List<Stretch>,
  starts: List<Int>,           // The position of each stretch's first build.
  weights_before: List<i128>,  // The total weight of the builds before each stretch.
  // A segment tree of the lowest costs. Its second half has a leaf for each stretch, and node n's
  // children are 2n and 2n + 1.
  lowest_costs: List<Cost?>,
}

pub fn Series.new(take stretches: List<Stretch>) -> Series {
  require not stretches.is_empty()

  var starts = List<Int>(), weights_before = List<i128>(), size = 0, weight: i128 = 0
  var lowest_costs = List<Cost?>.filled(stretches.size, none)
  for stretch in stretches {
    starts.push(size)
    weights_before.push(weight)
    lowest_costs.push(stretch.cost)
    size += stretch.size()
    weight += i128(stretch.size()) * stretch.weight
  }

  for node in reverse 1..stretches.size {
    lowest_costs[node] = lower(lowest_costs[2 * node], lowest_costs[2 * node + 1])
  }

  Series { size, stretches, starts, weights_before, lowest_costs }
}

fn lower(a: Cost?, b: Cost?) -> Cost? {
  if a is some(x) and b is some(y) { min(x, y) } else { a else b }
}

// Returns the index of the stretch that holds a build.
pub fn Series.stretch_of(self, build: Int) -> Int {
  require 0 <= build < @size

  @starts.partition_point(start => start <= build) - 1
}

// Returns the number by which the user knows a build.
pub fn Series.number(self, build: Int) -> Int {
  at = @stretch_of(build)
  @stretches[at].first_number + (build - @starts[at])
}

// Returns how long a build's trial takes, or none if the build is known to be unusable.
pub fn Series.cost(self, build: Int) -> Cost? { @stretches[@stretch_of(build)].cost }

// Returns the lowest cost of the builds in `first..=last`, or none if none of them can be tested.
pub fn Series.lowest_cost(self, first: Int, last: Int) -> Cost? {
  require first <= last

  var left = @stretches.size + @stretch_of(first), right = @stretches.size + @stretch_of(last) + 1
  var lowest: Cost? = none
  while left < right {
    if left % 2 == 1 { lowest = lower(lowest, @lowest_costs[left]) }
    if right % 2 == 1 { lowest = lower(lowest, @lowest_costs[right - 1]) }
    left = (left + 1) / 2
    right /= 2
  }

  lowest
}

// Returns the total weight of the builds in `0..=build`.
pub fn Series.weight_through(self, build: Int) -> i128 {
  at = @stretch_of(build)
  @weights_before[at] + i128(build - @starts[at] + 1) * @stretches[at].weight
}

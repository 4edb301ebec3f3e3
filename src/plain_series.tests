// The plain way to read a series and store it, which tests compare the fast one with. It shares
// only types with that code.
import time
import ./costs { Cost }
import ./evidence { Outcome }
import ./scenario { ParseError, Problem }

// Consecutive builds that are alike. They have no cost if they're known to be unusable.
pub data Stretch { first_number: Size, last_number: Size, cost: Cost?, weight: Size }
  where first_number <= last_number

pub fn Stretch.size(self) -> Int { @last_number - @first_number + 1 }

pub type Series {
  pub readonly size: Size,
  stretches: List<Stretch>,
  starts: List<Int>,           // The position of each stretch's first build.
  weights_before: List<i128>,  // The total weight of the builds before each stretch.
  // A segment tree of the lowest costs. Its second half has a leaf for each stretch, and node n's
  // children are 2n and 2n + 1.
  lowest_costs: List<Cost?>,
}

pub fn Series.new(take stretches: List<Stretch>) -> Series {
  require not stretches.is_empty()

  var starts = List<Int>(), weights_before = List<i128>(), size = 0, weight: i128 = 0
  var lowest_costs = List<Cost?>.filled(stretches.size, none)
  for stretch in stretches {
    starts.push(size)
    weights_before.push(weight)
    lowest_costs.push(stretch.cost)
    size += stretch.size()
    weight += i128(stretch.size()) * stretch.weight
  }

  for node in reverse 1..stretches.size {
    lowest_costs[node] = lower(lowest_costs[2 * node], lowest_costs[2 * node + 1])
  }

  Series { size, stretches, starts, weights_before, lowest_costs }
}

fn lower(a: Cost?, b: Cost?) -> Cost? {
  if a is some(x) and b is some(y) { min(x, y) } else { a else b }
}

// Returns the index of the stretch that holds a build.
pub fn Series.stretch_of(self, build: Int) -> Int {
  require 0 <= build < @size

  @starts.partition_point(start => start <= build) - 1
}

// Returns the first and last builds of every stretch.
pub fn Series.stretch_ends(self) -> List<Int> {
  (@starts + @starts[1..].map(start => start - 1) + [@size - 1]).sorted()
}

// Returns the number by which the user knows a build.
pub fn Series.number(self, build: Int) -> Int {
  at = @stretch_of(build)
  @stretches[at].first_number + (build - @starts[at])
}

// Returns how long a build's trial takes, or none if the build is known to be unusable.
pub fn Series.cost(self, build: Int) -> Cost? { @stretches[@stretch_of(build)].cost }

// Returns the lowest cost of the builds in `first..=last`, or none if none of them can be tested.
pub fn Series.lowest_cost(self, first: Int, last: Int) -> Cost? {
  require first <= last

  var left = @stretches.size + @stretch_of(first), right = @stretches.size + @stretch_of(last) + 1
  var lowest: Cost? = none
  while left < right {
    if left % 2 == 1 { lowest = lower(lowest, @lowest_costs[left]) }
    if right % 2 == 1 { lowest = lower(lowest, @lowest_costs[right - 1]) }
    left = (left + 1) / 2
    right /= 2
  }

  lowest
}

// Returns the total weight of the builds in `0..=build`.
pub fn Series.weight_through(self, build: Int) -> i128 {
  at = @stretch_of(build)
  @weights_before[at] + i128(build - @starts[at] + 1) * @stretches[at].weight
}

// The outcomes are kept out of the series, so that the planner can't peek at them.
pub type Scenario { pub readonly series: Series, outcomes: List<List<Outcome>> }

pub fn Scenario.outcome(self, build: Int, earlier_answers: Size) -> Outcome {
  words = @outcomes[@series.stretch_of(build)]
  words[min(earlier_answers, words.size - 1)]
}

pub fn parse(input: [u8]) -> Scenario {
  var stretches = List<Stretch>(), outcomes = List<List<Outcome>>(), line_number = 0
  for line in (input.strip_prefix([0xef, 0xbb, 0xbf]) else input).split('\n') {
    line_number += 1
    (content, _comment) = line.cut('#')
    if content.trim().is_empty() { continue }

    (stretch, words) = parse_line(content) catch problem {
      fail ParseError.bad_line(line_number, problem)
    }

    if stretches.last() is some(previous) and stretch.first_number <= previous.last_number {
      fail ParseError.bad_line(line_number, :out_of_order)
    }

    stretches.push(stretch)
    outcomes.push(words)
  }

  if stretches.is_empty() { fail ParseError.no_builds }
  Scenario { series: Series(stretches), outcomes }
}

fn parse_line(line: [u8]) -> (Stretch, List<Outcome>) {
  text = line.utf8() else fail Problem.not_utf8
  match text.words().list() {
    [builds, "skip"] => (parse_stretch(builds, none, "1"), [:unusable])
    [builds, "skip", weight] => (parse_stretch(builds, none, weight), [:unusable])
    [_, "skip", ..] => fail Problem.bad_shape
    [builds, word, cost] => (parse_stretch(builds, parse_cost(cost), "1"), parse_outcomes(word))
    [builds, word, cost, weight] => {
      (parse_stretch(builds, parse_cost(cost), weight), parse_outcomes(word))
    }
    else => fail Problem.bad_shape
  }
}

fn parse_stretch(builds: Str, cost: Cost?, weight_text: Str) -> Stretch {
  (first, last) = builds.cut('-')
  first_number = parse_number(first) else fail Problem.bad_builds
  last_number = parse_number(last else first) else fail Problem.bad_builds
  if first_number > last_number { fail Problem.bad_builds }
  weight = parse_number(weight_text) else fail Problem.bad_weight
  Stretch { first_number, last_number, cost, weight }
}

// The limit keeps the number of builds within a Size, and their total weight within an i128.
fn parse_number(text: Str) -> Size? {
  number = try text.parse_digits(10)
  if number < 1 << 56 { Size.of(number) } else { none }
}

fn parse_cost(text: Str) -> Cost {
  duration = time.parse_duration(text) else fail Problem.bad_cost
  Cost.of(duration) else fail Problem.bad_cost
}

fn parse_outcomes(text: Str) -> List<Outcome> {
  words = text.split(',').list()
  if words.size > 1 and not words.all(word => word is "pass" | "fail") { fail Problem.bad_list }
  words.map(parse_outcome)
}

fn parse_outcome(word: Str) -> Outcome {
  match word {
    "pass" => :passed
    "fail" => :failed
    "unusable" => :unusable
    else => fail Problem.bad_result
  }
}

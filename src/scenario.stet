// A simulated series, as read from a file. Each line describes a build or a stretch of them:
//
//     BUILDS pass|fail|unusable COST [WEIGHT]
//     BUILDS pass|fail,pass|fail... COST [WEIGHT]
//     BUILDS skip [WEIGHT]
import time
import ./batch { Batch, lookahead, lookbehind }
import ./costs { Cost, no_millis }
import ./evidence { Outcome }
import ./series { Draft, Series, Stretch }

pub type Answer = Outcome where it is not :unusable

// What each build on a line gives when it's tested, in order. The last is given from then on.
pub data Results { first: Outcome, later: List<Answer> = [] }

pub spec fn Results.after(self, answers: Int) -> Outcome {
  if answers <= 0 or @later.is_empty() { @first } else { @later[min(answers, @later.size) - 1] }
}

// Few lines have a list, so the rest of each is kept apart, by the index of its stretch.
type Lists = Map<Int, List<Answer>>

// The outcomes are kept out of the series, so that the planner can't peek at them.
pub type Scenario { pub readonly series: Frozen<Series>, outcomes: List<Outcome>, lists: Lists }
  claim @outcomes.size == @series.stretches.size

// What each line was read as, leaving out those that are blank.
pub spec fn Scenario.lines(self) -> List<(Stretch, Results)> {
  paired(@series.stretches, @outcomes, @lists)
}

spec fn paired(
  stretches: [Stretch],
  outcomes: [Outcome],
  lists: Lists,
) -> List<(Stretch, Results)> {
  require stretches.size == outcomes.size

  range_list(0, stretches.size).map(at => (stretches[at], results_at(outcomes, lists, at)))
}

spec fn results_at(outcomes: [Outcome], lists: Lists, at: Int) -> Results {
  require 0 <= at < outcomes.size

  Results { first: outcomes[at], later: lists.get(at) else [] }
}

// The outcome on a build's line, for when it has already given this many answers.
pub spec fn Scenario.given_outcome(self, build: Int, answers: Int) -> Outcome? {
  results_at(@outcomes, @lists, (try @series.builds().get(build)).stretch).after(answers)
}

pub fn Scenario.outcome(self, build: Int, earlier_answers: Size) -> Outcome {
  require 0 <= build < @series.size
  claim result == @given_outcome(build, earlier_answers)

  // A build's number is on some line, and the build has the outcome that's written there.
  spec number = @series.builds()[build].number
  claim any (stretch, _) in @lines() { stretch.has(number) }
  claim every (stretch, results) in @lines() {
    if stretch.has(number) { result == results.after(earlier_answers) }
  }

  prove @lines()[@series.builds()[build].stretch].0.has(number)
  at = @series.stretch_of(build)
  if @lists.get(at) is some(later) and later.first_items(earlier_answers).last() is some(answer) {
    return answer
  }

  @outcomes[at]
}

pub table Problem | message: LogLine {
  not_utf8        | "the line isn't UTF-8"
  bad_shape       | "expected BUILDS RESULT COST [WEIGHT], or BUILDS skip [WEIGHT]"
  bad_builds      | "expected a build such as 7, or a range such as 7-20, with numbers below 2^56"
  out_of_order    | "build numbers must be higher than those on earlier lines"
  bad_result      | "expected pass, fail, unusable or skip"
  bad_list        | "expected only pass and fail in a list, such as fail,fail,pass"
  bad_cost        | "expected a cost above zero, such as 250ms, 90s or 1h30m"
  bad_weight      | "expected a weight that's a whole number from 0, and below 2^56"
}

pub type ParseError = bad_line(number: Int, problem: Problem) | no_builds

// Reads a series that's already in memory, as the tests' are.
pub fn parse(input: [u8]) -> Scenario {
  var parser = Parser(input.size)
  used = parser.read(input)
  parser.finish(input[used..])
}

// Reads a series a piece at a time, so that its text is never all in memory.
pub type Parser {
  draft: Draft,
  outcomes: List<Outcome>,
  lists: Lists = Map(),
  line_number: Int = 0,
}
  claim @outcomes.size == @draft.stretches.size
  claim every at, _ in @lists { at < @outcomes.size }

pub spec fn Parser.lines(self) -> List<(Stretch, Results)> {
  paired(@draft.stretches, @outcomes, @lists)
}

// Few series have shorter lines than this on average. Room that isn't used costs next to nothing.
const short_line_bytes = 12

// A huge file may not be a series at all, so room for more lines than this is made as they come.
const max_room = 1 << 24

// `expected_bytes` is the size of the text, or 0 if that isn't known.
pub fn Parser.new(expected_bytes: Size) -> Parser {
  room = min(expected_bytes / short_line_bytes, max_room)
  var outcomes = List<Outcome>()
  outcomes.reserve(room)
  Parser { draft: Draft(room), outcomes }
}

// Reads lines from the start of `text`, and returns how many bytes it used. The next piece has to
// begin with the rest. It fails at the first bad line.
pub fn Parser.read(edit self, text: [u8]) -> Size {
  // No whole line is left to wait for more text.
  claim if succeeds { result <= text.size and not text[result..].has('\n') }

  var used = @read_most(text)
  while text[used..].find('\n') is some(size) {
    @add_line(text[used..used + size])
    used += size + 1
  }

  used
}

// Like `read`, but leaves the last few lines, which are quicker to read with the text after them.
// So it's only for when that text won't have to be waited for.
pub fn Parser.read_most(edit self, text: [u8]) -> Size {
  var batch = Batch(), used = 0
  while used <= text.size - lookahead {
    if used >= lookbehind {
      batch.read(text, used)
      @add_batch(batch, text[used..])
      used += batch.start_of(batch.size)
      if batch.size > 0 { continue }
    }

    size = text[used..].find('\n') else return used
    @add_line(text[used..used + size])
    used += size + 1
  }

  used
}

// Reads the last piece.
pub fn Parser.finish(take self, text: [u8]) -> Scenario {
  claim if succeeds { (old @lines()).is_prefix_of(result.lines()) }

  for line in text.split('\n') { @add_line(line) }

  Parser { draft, outcomes, lists, .. } = take self
  if draft.size == 0 { fail ParseError.no_builds }
  Scenario { series: Frozen.of(Series(draft)), outcomes, lists }
}

fn Parser.add_batch(edit self, batch: Batch, text: [u8]) {
  var line = 0
  while line < batch.size {
    end = batch.run_end(line)
    if end > line and (@draft.last_number else -1) < batch.numbers[line] {
      @add_run(batch, line, end)
      line = end
    } else {
      @add_line(text[batch.start_of(line)..batch.start_of(line + 1) - 1])
      line += 1
    }
  }
}

// Adds the batch's lines in `first..end`.
inline fn Parser.add_run(edit self, batch: Batch, first: Int, end: Int) {
  proved require batch.is_run(first, end)

  // Each line keeps its own number, outcome and cost.
  claim (old @lines()).is_prefix_of(@lines()) and @lines().size == old @lines().size + end - first
  claim every line in first..end {
    (stretch, results) = @lines()[old @lines().size + line - first]
    stretch.first_number == stretch.last_number == batch.numbers[line]
      and results == Results { first: outcome_at(batch.outcomes[line]) }
      and (stretch.cost?.ms() else no_millis) == batch.millis[line]
  }

  @draft.add_builds(batch.numbers[first], batch.millis[first..end], batch.weights[first..end])
  add_outcomes(edit @outcomes, batch.outcomes[first..end])
  @line_number += end - first
}

spec fn outcome_at(position: u32) -> Outcome { Outcome.all.get(position) else :unusable }

simd fn add_outcomes(edit outcomes: List<Outcome>, positions: [u32]) {
  claim outcomes == old outcomes + positions.map(position => outcome_at(position))

  for position in positions {
    outcomes.push(if position == 0 { :passed } else if position == 1 { :failed } else { :unusable })
  }
}

fn Parser.add_line(edit self, line: [u8]) {
  // Unless the series is refused, a line that isn't blank is added just as it was parsed.
  spec words = without_mark(line, old @line_number + 1).cut('#').0
  claim if succeeds {
    @lines() == old @lines() + if words.trim().is_empty() { [] } else { [parse_line(words)] }
  }

  @line_number += 1
  (content, _comment) = without_mark(line, @line_number).cut('#')
  if content.trim().is_empty() { return }

  (stretch, results) = parse_line(content) catch problem {
    fail ParseError.bad_line(@line_number, problem)
  }

  if @draft.last_number is some(previous) and stretch.first_number <= previous {
    fail ParseError.bad_line(@line_number, :out_of_order)
  }

  @draft.add(stretch)
  if not results.later.is_empty() { @lists[@outcomes.size] = results.later }
  @outcomes.push(results.first)
}

// Some editors begin a file with a byte-order mark.
fn without_mark(line: [u8], line_number: Int) -> [u8] {
  if line_number == 1 { line.strip_prefix("\u{feff}") else line } else { line }
}

fn parse_line(line: [u8]) -> (Stretch, Results) {
  text = line.utf8() else fail Problem.not_utf8
  var words: [Str; 4] = [""; 4], count = 0
  for word in text.words() {
    if count == words.size { fail Problem.bad_shape }
    words[count] = word
    count += 1
  }

  match words[..count] {
    [builds, "skip"] => (parse_stretch(builds, none, "1"), Results { first: :unusable })
    [builds, "skip", weight] => (parse_stretch(builds, none, weight), Results { first: :unusable })
    [_, "skip", ..] => fail Problem.bad_shape
    [builds, word, cost] => (parse_stretch(builds, parse_cost(cost), "1"), parse_results(word))
    [builds, word, cost, weight] => {
      (parse_stretch(builds, parse_cost(cost), weight), parse_results(word))
    }
    else => fail Problem.bad_shape
  }
}

fn parse_stretch(builds: Str, cost: Cost?, weight_text: Str) -> Stretch {
  (first, last) = builds.cut('-')
  first_number = parse_number(first) else fail Problem.bad_builds
  last_number = parse_number(last else first) else fail Problem.bad_builds
  if first_number > last_number { fail Problem.bad_builds }
  weight = parse_number(weight_text) else fail Problem.bad_weight
  Stretch { first_number, last_number, cost, weight }
}

// The limit keeps the number of builds within a Size, and their total weight within an i128.
fn parse_number(text: Str) -> Size? {
  number = try text.parse_digits(10)
  if number < 1 << 56 { Size.of(number) } else { none }
}

fn parse_cost(text: Str) -> Cost {
  duration = whole_seconds(text) else time.parse_duration(text) else fail Problem.bad_cost
  Cost.of(duration) else fail Problem.bad_cost
}

// Reads the commonest kind of cost, much more quickly than `time.parse_duration` does.
fn whole_seconds(text: Str) -> Duration? {
  digits = try text.strip_suffix("s")
  if digits.size > 9 { return none }
  (try digits.parse_digits(10)) * 1s
}

fn parse_results(text: Str) -> Results {
  match text {
    "pass" => Results { first: :passed }
    "fail" => Results { first: :failed }
    "unusable" => Results { first: :unusable }
    else => {
      (first, some(rest)) = text.cut(',') else fail Problem.bad_result
      Results { first: parse_answer(first), later: rest.split(',').map(parse_answer) }
    }
  }
}

fn parse_answer(word: Str) -> Answer {
  match word {
    "pass" => :passed
    "fail" => :failed
    else => fail Problem.bad_list
  }
}

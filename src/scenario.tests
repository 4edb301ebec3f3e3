import random
import ./plain_series
import ./samples { Style }

test "every kind of line is read" {
  scenario = parse(
    "# nightly\r\n10-12 pass 90s\r\n\n13 skip\n14 skip 0\n 20\tunusable 1h30m 7 # why?\n21 fail 5ms"
  )
  series = scenario.series
  builds = [0, 1, 2, 3, 4, 5, 6]
  expect series.size == 7
  expect builds.map(build => series.number(build)) == [10, 11, 12, 13, 14, 20, 21]
  expect builds.map(build => series.cost(build)) == [90s, 90s, 90s, none, none, 90m, 5ms]
  expect builds.map(build => series.weight_through(build)) == [1, 2, 3, 4, 4, 11, 12]
  expect builds.map(build => scenario.outcome(build, 0))
    == [:passed, :passed, :passed, :unusable, :unusable, :unusable, :failed]
}

test "each build's answers follow its line's list, and then keep to its last word" {
  scenario = parse("1 pass 1s\n7-8 fail,pass,fail,pass 5m 3\n9 fail 1s")
  build = each(1, 2)
  expect [0, 1, 2, 3, 4, 99].map(answers => scenario.outcome(build, answers))
    == [:failed, :passed, :failed, :passed, :passed, :passed]
  expect scenario.outcome(0, 1) == :passed and scenario.outcome(3, 1) == :failed
}

fn problem_in(second_line: [u8]) -> Problem? {
  _ = parse(concat(["5 pass 1s\n", second_line])) catch error {
    :bad_line(2, problem) = error else panic("the first line is right")
    return problem
  }

  none
}

test problem_in {
  "6 fail 1s"                   => none
  [0xff]                        => :not_utf8
  "6 fail"                      => :bad_shape
  "6 fail 1s 1 1"               => :bad_shape
  "9-6 fail 1s"                 => :bad_builds
  "-6 fail 1s"                  => :bad_builds
  "6- fail 1s"                  => :bad_builds
  "6-72057594037927935 fail 1s" => none
  "6-72057594037927936 fail 1s" => :bad_builds
  "5-9 fail 1s"                 => :out_of_order
  "6 broken 1s"                 => :bad_result
  "6 fail,pass,pass 1s 2"       => none
  "6 fail,unusable 1s"          => :bad_list
  "6 skip,pass 1s"              => :bad_list
  "6 fail, 1s"                  => :bad_list
  "6 ,fail 1s"                  => :bad_list
  "6 fail,,pass 1s"             => :bad_list
  "6 fail,pass"                 => :bad_shape
  "6 fail 0s"                   => :bad_cost
  "6 fail -1s"                  => :bad_cost
  "6 fail 10"                   => :bad_cost
  "6 fail 1s 0.5"               => :bad_weight
  "6 skip 1s"                   => :bad_weight
  "6 skip 1s 2"                 => :bad_shape
}

expect parse("# nothing yet\n") fails :no_builds

// Compares the builds at both ends of each line, and the lowest costs over spans of many lengths.
fn expect_same(fast: Scenario, plain: plain_series.Scenario) {
  size = plain.series.size
  expect fast.series.size == size
  for build in plain.series.stretch_ends() {
    for answers in 0..4 {
      expect fast.outcome(build, answers) == plain.outcome(build, answers)
    }

    expect fast.series.number(build) == plain.series.number(build)
    expect fast.series.cost(build) == plain.series.cost(build)
    expect fast.series.weight_through(build) == plain.series.weight_through(build)

    last = min(build + (build % 41).pow(1 + build % 3), size - 1)
    expect fast.series.lowest_cost(build, last) == plain.series.lowest_cost(build, last)
  }
}

test "any series is read as the plain reader reads it" (style: Style, lines: u8, seed: u32) {
  text = samples.series_text(style, 1 + 3 * Int(lines), seed)
  expect_same(parse(text), plain_series.parse(text))
}

test "the text may be cut anywhere" (style: Style, seed: u32, sizes: List<u8>) {
  (text, is_file) = (samples.series_text(style, 60, seed), each(false, true))
  var parser = Parser(0), used = 0, end = 0
  for size in sizes {
    end = min(end + size, text.size)
    piece = text.bytes[used..end]
    used += if is_file { parser.read_most(piece) } else { parser.read(piece) }
  }

  expect_same(parser.finish(text.bytes[used..]), plain_series.parse(text))
}

test "a byte-order mark before any series makes no difference, wherever the text is cut" (
  style: Style,
  seed: u32,
) {
  text = each("", "\n", "# nightly\r\n", " ") + samples.series_text(style, 60, seed)
  marked = "\u{feff}{text}".into_bytes()
  var parser = Parser(0)
  first_piece = marked[..each(0, 1, 2, 3, 4, 200, marked.size)]
  used = if each(false, true) { parser.read_most(first_piece) } else { parser.read(first_piece) }
  expect_same(parser.finish(marked[used..]), plain_series.parse(text))
}

test "the size that's expected makes no difference" (style: Style, seed: u32, expected: Size) {
  text = samples.series_text(style, 60, seed)
  var parser = Parser(expected)
  used = parser.read(text)
  expect_same(parser.finish(text.bytes[used..]), plain_series.parse(text))
}

test "a huge file that isn't a series is refused like any other" {
  var parser = Parser(1 << 50)
  expect parser.read("oops\n".repeat(100)) fails :bad_line(1, :bad_shape)
}

test "the first bad line is the one that's reported" {
  expect parse("1 pass 1s\n\n1 pass 1s\n2 oops 1s\n3") fails :bad_line(3, :out_of_order)
}

fn expect_plain_answer(text: [u8]) {
  plain = plain_series.parse(text) catch plain_error {
    _ = parse(text) catch error {
      expect error == plain_error
      return
    }

    panic("a bad series was accepted")
  }

  expect_same(parse(text), plain)
}

// Puts a line where it's read in a batch. A comment before it rules out the batch's quickest path.
fn among_others(line: [u8], has_comment: Bool) -> List<u8> {
  before = if has_comment { "# é9\n" } else { "2 pass 9s 9\n" }
  concat(["1 pass 1000s 100\n", before, line, "\n9999999 fail 1s\n#", " ".repeat(200)])
}

const usual_lines: List<Text> = [
  "3 pass 5s",
  "3141 fail 1200s 100",
  "1234567 unusable 19m59s 7\r",
  "31415 fail 1200000ms 20",
  "314 pass 99h59m",
  "31 skip 10",
  "31 pass,fail 5s",
]

test "a line with any byte changed, added or dropped gets the plain reader's answer" {
  line = each(usual_lines).bytes
  has_comment = each(false, true)
  for at in 0..=line.size {
    after = line[min(at + 1, line.size)..]
    expect_plain_answer(among_others(concat([line[..at], after]), has_comment))
    for byte in concat(["09/: \t\r\n#-.,smhu", [u8(0), 0xb5, 0xff]]) {
      expect_plain_answer(among_others(concat([line[..at], [byte], after]), has_comment))
      expect_plain_answer(among_others(concat([line[..at], [byte], line[at..]]), has_comment))
    }
  }
}

type Digits = Int where 0 <= it <= 9
type Unit = ms | s | m | h | d | us

test "numbers of any length get the plain reader's answer" (
  number: Digits,
  terms: List<(Digits, Unit)>,
  weight: Digits,
  seed: u32,
) {
  var rng = random.new(seed), line = "{rng.below(10.pow(number))} "
  line.add(rng.choice(["pass ", "fail ", "unusable ", "skip"]) else panic("there are four"))
  for (digits, unit) in terms.first_items(rng.between(0, 3)) {
    line.add("{rng.below(10.pow(digits))}{unit.name}")
  }

  if weight > 0 { line.add(" {rng.below(10.pow(weight / 2))}") }
  expect_plain_answer(among_others(line, each(false, true)))
}

test "very short and very long lines are counted right" {
  filler = each("\n".repeat(1000), "#\n\r\n".repeat(300), "#".repeat(20_000) + "\n")
  expect_plain_answer("1 pass 1000s 100\n{filler}2 pass 1s\n{filler}{each(2, 3)} fail 1s\n{filler}")
}

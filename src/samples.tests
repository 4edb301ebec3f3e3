// Makes up series, in two ways. `series_text` gives long ones that look like real ones, for
// comparing the fast code with the plain. `sample_of` gives small ones from sketches, along with
// the plain list of builds that the audit needs.
import random { Rng }
import ./evidence { Outcome, Trust }

pub type Costs = equal | seconds | minutes | millis | micros | days | mixed
pub type Weights = unstated | zero | small | thousands | huge | rarely_huge
pub type Numbers = consecutive | long | gaps | stretches

pub data Style { costs: Costs, weights: Weights, numbers: Numbers, is_flaky: Bool, has_lists: Bool }

pub const typical = Style {
  costs: :seconds,
  weights: :small,
  numbers: :consecutive,
  is_flaky: false,
  has_lists: false,
}

// Some builds are skipped or unusable, alone and in runs. With one seed in five, the breakage is
// inside an unusable run.
pub fn series_text(style: Style, lines: Int, seed: Int) -> Text {
  require lines >= 1

  var rng = random.new(seed), first_bad = rng.below(lines + 1)
  var words = List.filled_by(lines, _ => if rng.below(30) == 0 { spoiled(edit rng) } else { "" })
  for run in 0..6 {
    start = rng.below(lines)
    end = min(start + rng.between(1, lines / 40 + 8), lines)
    is_hiding = run == 5 and seed % 5 == 0
    word = if is_hiding { "unusable" } else { spoiled(edit rng) }
    if is_hiding { first_bad = rng.between(start, end - 1) }
    for line in start..end { words[line] = word }
  }

  var text = "", number = if style.numbers is :long { 10.pow(rng.between(4, 16)) - 50 } else { 1 }
  for line, word in words {
    text.add("{number}")
    if style.numbers is :stretches and rng.below(4) == 0 {
      number += rng.below(if word == "unusable" { 4 } else { 1000 })
      text.add("-{number}")
    }

    is_bad = (line >= first_bad) != (style.is_flaky and rng.below(5) == 0)
    text.add(" {if word != "" { word[..] } else if is_bad { "fail" } else { "pass" }}")
    if style.has_lists and word == "" {
      while rng.below(3) == 0 {
        text.add(if rng.below(2) == 0 { ",pass" } else { ",fail" })
      }
    }

    if word != "skip" { text.add(" {cost(edit rng, style.costs)}") }
    text.add("{weight(edit rng, style.weights)}\n")
    number += if style.numbers is :gaps | :stretches { rng.between(1, 2) } else { 1 }
  }

  text
}

fn spoiled(edit rng: Rng) -> Text {
  if rng.below(2) == 0 { "skip" } else { "unusable" }
}

fn cost(edit rng: Rng, costs: Costs) -> Text {
  match costs {
    :equal => "1m"
    :seconds => "{rng.between(30, 1200)}s"
    :minutes => "{rng.between(30, 5000) * 1s}"
    :millis => "{rng.between(30_000, 1_200_000)}ms"
    :micros => "{rng.between(1, 5000)}us"
    :days => "{rng.between(1, 2000)}h"
    :mixed => cost(edit rng, if rng.below(40) == 0 { Costs.all[rng.below(6)] } else { :seconds })
  }
}

fn weight(edit rng: Rng, weights: Weights) -> Text {
  match weights {
    :unstated => ""
    :zero => " 0"
    :small => " {rng.between(0, 100)}"
    :thousands => " {rng.between(1000, 1024)}"
    :huge => " {rng.below(1 << 56)}"
    :rarely_huge => weight(edit rng, if rng.below(100) == 0 { :huge } else { :small })
  }
}

// An `ordinary` build passes before the breakage and fails from there on. A `flaky` one does the
// opposite.
pub type Kind = ordinary | flaky | unusable | skipped
type Few = Int where 0 <= it <= 5
type Later = List<Bool> where it.size <= 4

// Builds that are alike, whose numbers start `gap` after the last. They take a line each, or else
// share one.
pub data Sketch {
  kind: Kind,
  gap: Few,
  extra_builds: Few,
  shares_line: Bool,
  extra_seconds: Few,
  weight: u8,
  later_passes: Later,  // Whether each answer after the first is a pass.
}

pub type Sketches = List<Sketch> where it.size <= 6

// A build's outcomes are in the order that it gives them. One that's skipped has none.
pub data Build { number: Int, outcomes: List<Outcome>, cost: Duration }

// A series' text, and the builds that it stands for.
pub data Sample { text: Text = "", builds: List<Build> = [] }

// Returns a series of at least one build, which breaks where `before` ends.
pub fn sample_of(before: [Sketch], after: [Sketch]) -> Sample {
  if before.is_empty() and after.is_empty() {
    return Sample {
      text: "0 fail 1s",
      builds: [Build { number: 0, outcomes: [:failed], cost: 1s }],
    }
  }

  var sample = Sample {}
  for sketch in before { sample.add(sketch, :passed, :failed) }
  for sketch in after { sample.add(sketch, :failed, :passed) }
  sample
}

// Returns a series with dozens of builds that begin with answers which `trust` doubts.
pub fn often_wrong(before: [Sketch], after: [Sketch], trust: Trust) -> Sample {
  padding = List.filled(6, Sketch {
    kind: :ordinary,
    gap: 0,
    extra_builds: 5,
    shares_line: true,
    extra_seconds: 1,
    weight: 100,
    later_passes: [],
  })

  if trust is :pass {
    sample_of((padding + before).map(sketch => wrong_at_first(sketch, true)), after)
  } else {
    sample_of(before, (after + padding).map(sketch => wrong_at_first(sketch, false)))
  }
}

fn wrong_at_first(sketch: Sketch, is_good: Bool) -> Sketch {
  kind = if sketch.kind is :ordinary { :flaky } else { sketch.kind }
  Sketch { ..sketch, kind, later_passes: sketch.later_passes.first_items(1) + [is_good] }
}

fn Sample.add(edit self, sketch: Sketch, usual: Outcome, opposite: Outcome) {
  later = sketch.later_passes.map(passes => if passes { Outcome.passed } else { :failed })
  outcomes: List<Outcome> = match sketch.kind {
    :ordinary => [usual] + later
    :flaky => [opposite] + later
    :unusable => [:unusable]
    :skipped => []
  }

  cost = (1 + sketch.extra_seconds) * 1s
  list = outcomes.map(outcome => outcome.name.trim_suffix("ed")).join(",")
  words = if list == "" { "skip {sketch.weight}" } else { "{list} {cost} {sketch.weight}" }

  first = (@builds.last()?.number else -1) + 1 + sketch.gap
  last = first + sketch.extra_builds
  if sketch.shares_line { @text.add("{first}-{last} {words}\n") }
  for number in first..=last {
    if not sketch.shares_line { @text.add("{number} {words}\n") }
    @builds.push(Build { number, outcomes, cost })
  }
}

// Makes up series that look like real ones, for comparing the fast code with the plain.
import random { Rng }

pub type Costs = equal | seconds | minutes | millis | micros | days | mixed
pub type Weights = unstated | zero | small | thousands | huge | rarely_huge
pub type Numbers = consecutive | long | gaps | ranges

pub data Style { costs: Costs, weights: Weights, numbers: Numbers, is_flaky: Bool, has_lists: Bool }

pub const typical = Style {
  costs: :seconds,
  weights: :small,
  numbers: :consecutive,
  is_flaky: false,
  has_lists: false,
}

// Some builds are skipped or unusable, alone and in runs. With one seed in five, the breakage is
// inside an unusable run.
pub fn series_text(style: Style, lines: Int, seed: Int) -> Text {
  require lines >= 1

  var rng = random.new(seed), first_bad = rng.below(lines + 1)
  var words = List.filled_by(lines, _ => if rng.below(30) == 0 { spoiled(edit rng) } else { "" })
  for run in 0..6 {
    start = rng.below(lines)
    end = min(start + rng.between(1, lines / 40 + 8), lines)
    is_hiding = run == 5 and seed % 5 == 0
    word = if is_hiding { "unusable" } else { spoiled(edit rng) }
    if is_hiding { first_bad = rng.between(start, end - 1) }
    for line in start..end { words[line] = word }
  }

  var text = "", number = if style.numbers is :long { 10.pow(rng.between(4, 16)) - 50 } else { 1 }
  for line, word in words {
    text.add("{number}")
    if style.numbers is :ranges and rng.below(4) == 0 {
      number += rng.below(if word == "unusable" { 4 } else { 1000 })
      text.add("-{number}")
    }

    is_bad = (line >= first_bad) != (style.is_flaky and rng.below(5) == 0)
    text.add(" {if word != "" { word[..] } else if is_bad { "fail" } else { "pass" }}")
    if style.has_lists and word == "" {
      while rng.below(3) == 0 {
        text.add(if rng.below(2) == 0 { ",pass" } else { ",fail" })
      }
    }

    if word != "skip" { text.add(" {cost(edit rng, style.costs)}") }
    text.add("{weight(edit rng, style.weights)}\n")
    number += if style.numbers is :gaps | :ranges { rng.between(1, 2) } else { 1 }
  }

  text
}

fn spoiled(edit rng: Rng) -> Text {
  if rng.below(2) == 0 { "skip" } else { "unusable" }
}

fn cost(edit rng: Rng, costs: Costs) -> Text {
  match costs {
    :equal => "1m"
    :seconds => "{rng.between(30, 1200)}s"
    :minutes => "{rng.between(30, 5000) * 1s}"
    :millis => "{rng.between(30_000, 1_200_000)}ms"
    :micros => "{rng.between(1, 5000)}us"
    :days => "{rng.between(1, 2000)}h"
    :mixed => cost(edit rng, if rng.below(40) == 0 { Costs.all[rng.below(6)] } else { :seconds })
  }
}

fn weight(edit rng: Rng, weights: Weights) -> Text {
  match weights {
    :unstated => ""
    :zero => " 0"
    :small => " {rng.between(0, 100)}"
    :thousands => " {rng.between(1000, 1024)}"
    :huge => " {rng.below(1 << 56)}"
    :rarely_huge => weight(edit rng, if rng.below(100) == 0 { :huge } else { :small })
  }
}

// The parts of the range that are left to try, once some builds have turned out to be unusable.
//
// Unusable builds come in runs, as when nothing compiled for a week. So a build near one is likely
// to be unusable too, and a build between two is likelier still.
import sorted { SortedSet }
import ./evidence { Bounds, Evidence }
import ./series { Series }

// An unusable build's *reach* is the distance at which it's taken to spoil half of the builds. At
// an end of the range, it's this share of the opening's width. Between two unusable builds it's
// this share of the whole range for each such opening, since each makes one solid run more likely.
// The share was tuned on random series, and isn't critical.
const reach_share = 0.125

// The untried builds in `first..=last`. Each side is an unusable build or an end of the range.
pub type Opening {
  pub readonly first: Int,
  pub readonly last: Int,
  is_after_unusable: Bool,
  is_before_unusable: Bool,
  reach: F64,
}

// The builds between each unusable build and the next, wherever one of them can be tested. Each is
// kept as (first - last, first), so the widest come first, and then the earliest.
pub type Inner { by_width: SortedSet<(Int, Int)> = SortedSet() }

pub fn Inner.new() -> Inner { Inner {} }

// Splits an opening at a build, which the evidence has just recorded as unusable.
pub fn Inner.split_at(edit self, series: Series, evidence: Evidence, build: Int) {
  at = evidence.unusable.partition_point(other => other < build)
  (previous, next) = (evidence.unusable.get(at - 1), evidence.unusable.get(at + 1))
  if previous is some(low) and next is some(high) {
    _ = @by_width.remove((low + 2 - high, low + 1))
  }

  if previous is some(low) { @add(series, low + 1, build - 1) }
  if next is some(high) { @add(series, build + 1, high - 1) }
}

fn Inner.add(edit self, series: Series, first: Int, last: Int) {
  if series.can_test_any(first, last) { _ = @by_width.add((first - last, first)) }
}

// Replaces `kept` with at most `limit` openings, each with a build that can be tested. If there are
// more, it keeps those at the ends of the range, and then the widest.
pub fn Inner.find_most_promising(
  self,
  series: Series,
  evidence: Evidence,
  range: Bounds,
  limit: Int,
  edit kept: List<Opening>,
) {
  require limit >= 2

  kept.clear()
  (start, end) = (range.low + 1, range.high - 1)
  from = evidence.unusable.partition_point(build => build < start)
  to = evidence.unusable.partition_point(build => build <= end)
  if from == to {
    if series.can_test_any(start, end) { kept.push(outer(start, end, false, false)) }
    return
  }

  (lowest, highest) = (evidence.unusable[from], evidence.unusable[to - 1])
  if series.can_test_any(start, lowest - 1) { kept.push(outer(start, lowest - 1, false, true)) }
  if series.can_test_any(highest + 1, end) { kept.push(outer(highest + 1, end, true, false)) }

  reach = F64(range.high - range.low) * F64(to - from - 1) * reach_share
  for (shortfall, first) in @by_width.iter() {
    if kept.size == limit { return }
    if not (lowest < first < highest) { continue }
    last = first - shortfall
    kept.push(Opening { first, last, is_after_unusable: true, is_before_unusable: true, reach })
  }
}

// Returns an opening that reaches an end of the range.
fn outer(first: Int, last: Int, is_after_unusable: Bool, is_before_unusable: Bool) -> Opening {
  reach = F64(last - first + 1) * reach_share
  Opening { first, last, is_after_unusable, is_before_unusable, reach }
}

// Returns an upper bound on the chance that a build in `first..=last` is usable. For a single
// build, it's the estimate itself.
pub fn Opening.best_chance(self, first: Int, last: Int) -> F64 {
  require @first <= first <= last <= @last

  var chance = 1.0
  if @is_after_unusable { chance *= @chance_at(last - @first + 1) }
  if @is_before_unusable { chance *= @chance_at(@last - first + 1) }
  chance
}

fn Opening.chance_at(self, distance: Int) -> F64 { F64(distance) / (F64(distance) + @reach) }

// Returns `best_chance` as a fraction, which differs only in its rounding and takes no division.
pub inline fn Opening.best_odds(self, first: Int, last: Int) -> (F64, F64) {
  var chances = 1.0, out_of = 1.0
  if @is_after_unusable {
    chances = F64(last - @first + 1)
    out_of = chances + @reach
  }

  if @is_before_unusable {
    chances *= F64(@last - first + 1)
    out_of *= F64(@last - first + 1) + @reach
  }

  (chances, out_of)
}

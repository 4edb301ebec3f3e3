// The parts of the range that are left to try, once some builds have turned out to be unusable.
//
// Unusable builds come in runs, as when nothing compiled for a week. So a build near one is likely
// to be unusable too, and a build between two is likelier still.
//
// But a few heavy builds may hold nearly all the suspicion, and are quick to go through. So between
// two unusable builds, distance goes by weight wherever that makes it longer.
import sorted { SortedSet }
import ./suspicion { Mark }
import ./evidence { Bounds, Evidence }
import ./series { Series }

// An unusable build's *reach* is the distance at which it's taken to spoil half of the builds. At
// an end of the range, it's this share of the opening's width. Between two unusable builds it's
// this share of the whole range for each such opening, since each makes one solid run more likely.
// The share was tuned on random series, and isn't critical.
const reach_share = 0.125

// A build is *heavy* if it weighs over this many times the range's average. Ordinary differences in
// weight stay below that, and say nothing about where the usable builds are.
const heavy_factor = 2.0

// The untried builds in `first..=last`. Each side is an unusable build or an end of the range.
pub type Opening {
  pub readonly first: Int,
  pub readonly last: Int,
  is_after_unusable: Bool,
  is_before_unusable: Bool,
  reach: F64,
}

// The builds between each unusable build in `range` and the next, wherever one of them can be
// tested. Each is kept as (-length, first, last), so the longest come first, and then the earliest.
pub type Inner {
  range: Bounds = Bounds { high: 0 },
  heavy_suspicion: F64 = 0.0,  // What a build has to exceed to be heavy.
  by_length: SortedSet<(Int, Int, Int)> = SortedSet(),
}

pub fn Inner.new() -> Inner { Inner {} }

// Splits an opening at a build, which the evidence has just recorded as unusable.
pub fn Inner.split_at(edit self, series: Series, evidence: Evidence, build: Int) {
  if not @range.has(build) { return }

  Bounds { low: previous, high: next } = evidence.unusable_around(build)
  if @range.has(previous) and @range.has(next) {
    _ = @by_length.remove(@entry(series, previous + 1, next - 1))
  }

  if @range.has(previous) { @add(series, previous + 1, build - 1) }
  if @range.has(next) { @add(series, build + 1, next - 1) }
}

// Measures the openings afresh, since what's heavy depends on the range.
fn Inner.move_to(edit self, series: Series, range: Bounds, unusable: [Int]) {
  in_all = suspicion.between(Mark(series, range.low), Mark(series, range.high - 1))
  @range = range
  @heavy_suspicion = heavy_factor * in_all / F64(range.high - range.low - 1)
  @by_length.clear()
  for at in 1..unusable.size { @add(series, unusable[at - 1] + 1, unusable[at] - 1) }
}

fn Inner.add(edit self, series: Series, first: Int, last: Int) {
  if series.can_test_any(first, last) { _ = @by_length.add(@entry(series, first, last)) }
}

// An opening's *length* is its number of builds. If they're heavy on average, it's the number of
// barely heavy builds that would weigh as much.
fn Inner.entry(self, series: Series, first: Int, last: Int) -> (Int, Int, Int) {
  held = suspicion.between(Mark.inside(series, first - 1), Mark.inside(series, last))
  by_weight =
    (held / @heavy_suspicion).to_int() else panic("the range holds the opening's suspicion")
  (-max(last - first + 1, by_weight), first, last)
}

// Replaces `kept` with at most `limit` openings, each with a build that can be tested. If there are
// more, it keeps those at the ends of the range, and then the longest.
pub fn Inner.find_most_promising(
  edit self,
  series: Series,
  evidence: Evidence,
  range: Bounds,
  limit: Int,
  edit kept: List<Opening>,
) {
  require limit >= 2

  kept.clear()
  (start, end) = (range.low + 1, range.high - 1)
  unusable = evidence.unusable_in(range)
  if unusable.is_empty() {
    if series.can_test_any(start, end) { kept.push(outer(start, end, false, false)) }
    return
  }

  (lowest, highest) = (unusable[0], unusable[unusable.size - 1])
  if series.can_test_any(start, lowest - 1) { kept.push(outer(start, lowest - 1, false, true)) }
  if series.can_test_any(highest + 1, end) { kept.push(outer(highest + 1, end, true, false)) }

  if range != @range { @move_to(series, range, unusable) }
  full_reach = F64(range.high - range.low) * F64(unusable.size - 1) * reach_share
  for (minus_length, first, last) in @by_length.iter() {
    if kept.size == limit { return }
    reach = full_reach * (F64(last - first + 1) / F64(-minus_length))
    kept.push(Opening { first, last, is_after_unusable: true, is_before_unusable: true, reach })
  }
}

// Returns an opening that reaches an end of the range.
fn outer(first: Int, last: Int, is_after_unusable: Bool, is_before_unusable: Bool) -> Opening {
  reach = F64(last - first + 1) * reach_share
  Opening { first, last, is_after_unusable, is_before_unusable, reach }
}

// Returns an upper bound on the chance that a build in `first..=last` is usable. For a single
// build, it's the estimate itself.
pub fn Opening.best_chance(self, first: Int, last: Int) -> F64 {
  require @first <= first <= last <= @last

  var chance = 1.0
  if @is_after_unusable { chance *= @chance_at(last - @first + 1) }
  if @is_before_unusable { chance *= @chance_at(@last - first + 1) }
  chance
}

fn Opening.chance_at(self, distance: Int) -> F64 { F64(distance) / (F64(distance) + @reach) }

// Returns `best_chance` as a fraction, which differs only in its rounding and takes no division.
pub inline fn Opening.best_odds(self, first: Int, last: Int) -> (F64, F64) {
  var chances = 1.0, out_of = 1.0
  if @is_after_unusable {
    chances = F64(last - @first + 1)
    out_of = chances + @reach
  }

  if @is_before_unusable {
    chances *= F64(@last - first + 1)
    out_of *= F64(@last - first + 1) + @reach
  }

  (chances, out_of)
}

// The parts of the range that are left to try, once some builds have turned out to be unusable.
//
// Unusable builds come in runs, as when nothing compiled for a week. So a build near one is likely
// to be unusable too, and a build between two is likelier still.
//
// But a few heavy builds may hold nearly all the suspicion, and are quick to go through. So between
// two unusable builds, distance goes by weight wherever that makes it longer.
import sorted { SortedMap }
import ./evidence { Bounds, Evidence }
import ./series { Series }
import ./suspicion { Mark }

// An unusable build's *reach* is the distance at which it's taken to spoil half of the builds. At
// an end of the range, it's this share of the opening's width. Between two unusable builds it's
// this share of the whole range for each such opening, since each makes one solid run more likely.
// The share was tuned on random series, and isn't critical.
const reach_share = 0.125

// A build is *heavy* if it weighs over this many times the range's average. Ordinary differences in
// weight stay below that, and say nothing about where the usable builds are.
const heavy_factor = 2.0

// Where an opening lies. A side that isn't an unusable build is an end of the range.
table Place | is_after_unusable: Bool | is_before_unusable: Bool {
  whole     | false                   | false
  lowest    | false                   | true
  inner     | true                    | true
  highest   | true                    | false
}

// The untried builds in `first..=last`.
pub type Opening { pub readonly first: Int, pub readonly last: Int, place: Place, reach: F64 }

pub type Openings {
  pub readonly promising: List<Opening> = [],  // What `find_most_promising` last found.
  inner: InnerOpenings? = none,                // It's none until a range has an unusable build.
}

pub fn Openings.new() -> Openings { Openings {} }

// Call this each time that the evidence has recorded a build as unusable.
pub fn Openings.note_unusable(edit self, series: Series, evidence: Evidence, build: Int) {
  if edit @inner is some(inner) { inner.split_at(series, evidence, build) }
}

// Finds at most `limit` openings, each with a build that can be tested. If there are more, it keeps
// those at the ends of the range, and then the longest.
pub fn Openings.find_most_promising(
  edit self,
  series: Series,
  evidence: Evidence,
  range: Bounds,
  limit: Int,
) {
  require limit >= 2

  @promising.clear()
  unusable = evidence.unusable_in(range)
  if unusable.is_empty() {
    @add_outer(series, :whole, range)
    return
  }

  @add_outer(series, :lowest, Bounds { ..range, high: unusable[0] })
  @add_outer(series, :highest, Bounds { ..range, low: unusable[unusable.size - 1] })
  @add_inner(series, range, unusable, limit)
}

fn Openings.add_outer(edit self, series: Series, place: Place, bounds: Bounds) {
  (first, last) = (bounds.low + 1, bounds.high - 1)
  if series.can_test_any(first, last) {
    @promising.push(Opening { first, last, place, reach: F64(last - first + 1) * reach_share })
  }
}

// Adds the longest inner openings, until there are `limit` in all.
fn Openings.add_inner(edit self, series: Series, range: Bounds, unusable: [Int], limit: Int) {
  if @inner?.range != range { @inner = InnerOpenings(series, range, unusable) }
  inner = @inner else panic("they were just measured")

  reach = F64(range.high - range.low) * F64(unusable.size - 1) * reach_share
  for (_, measured) in inner.by_rank.pairs() {
    if @promising.size == limit { return }
    @promising.push(measured.with_reach(reach))
  }
}

// The openings between each unusable build in a range and the next, wherever they have a build that
// can be tested. There can be very many, so they're kept from one choice to the next. But what's
// heavy depends on the range, so another range needs them measured afresh.
type InnerOpenings {
  range: Bounds,
  heavy_suspicion: F64,  // What a build has to exceed to be heavy.
  by_rank: SortedMap<(Int, Int), Measured> = SortedMap(),
}

// `unusable` has the range's unusable builds.
fn InnerOpenings.new(series: Series, range: Bounds, unusable: [Int]) -> InnerOpenings {
  in_all = suspicion.between(Mark(series, range.low), Mark(series, range.high - 1))
  heavy_suspicion = heavy_factor * in_all / F64(range.high - range.low - 1)
  var inner = InnerOpenings { range, heavy_suspicion }
  for at in 1..unusable.size { inner.add(series, unusable[at - 1] + 1, unusable[at] - 1) }
  inner
}

// Splits an opening at a build that has proved unusable.
fn InnerOpenings.split_at(edit self, series: Series, evidence: Evidence, build: Int) {
  if not @range.has(build) { return }

  around = evidence.unusable_around(build)
  (first, last) = (around.low + 1, around.high - 1)
  if @range.has(around.low) and @range.has(around.high) {
    _ = @by_rank.remove(@measure(series, first, last).rank())
  }

  if @range.has(around.low) { @add(series, first, build - 1) }
  if @range.has(around.high) { @add(series, build + 1, last) }
}

fn InnerOpenings.add(edit self, series: Series, first: Int, last: Int) {
  if not series.can_test_any(first, last) { return }

  measured = @measure(series, first, last)
  _ = @by_rank.put(measured.rank(), measured)
}

fn InnerOpenings.measure(self, series: Series, first: Int, last: Int) -> Measured {
  held = suspicion.between(Mark.inside(series, first - 1), Mark.inside(series, last))
  by_weight =
    (held / @heavy_suspicion).to_int() else panic("the range holds the opening's suspicion")
  Measured { first, last, length: max(last - first + 1, by_weight) }
}

// An inner opening, and its *length*. That's its number of builds or, if they're heavy on average,
// the number of barely heavy builds that would weigh as much.
data Measured { first: Int, last: Int, length: Int }

// Puts the longest first, and then the earliest.
fn Measured.rank(self) -> (Int, Int) { (-@length, @first) }

// `reach` is a length, but an opening counts distance in builds. Heavy builds each make up more of
// the length, so the same reach covers fewer of them.
fn Measured.with_reach(self, reach: F64) -> Opening {
  builds_per_length = F64(@last - @first + 1) / F64(@length)
  Opening { first: @first, last: @last, place: :inner, reach: reach * builds_per_length }
}

// Returns an upper bound on the chance that a build in `first..=last` is usable. For a single
// build, it's the estimate itself.
pub fn Opening.best_chance(self, first: Int, last: Int) -> F64 {
  require @first <= first <= last <= @last

  var chance = 1.0
  if @place.is_after_unusable { chance *= @chance_at(last - @first + 1) }
  if @place.is_before_unusable { chance *= @chance_at(@last - first + 1) }
  chance
}

fn Opening.chance_at(self, distance: Int) -> F64 { F64(distance) / (F64(distance) + @reach) }

// Returns `best_chance` as a fraction, which differs only in its rounding and takes no division.
pub inline fn Opening.best_odds(self, first: Int, last: Int) -> (F64, F64) {
  var chances = 1.0, out_of = 1.0
  if @place.is_after_unusable {
    chances = F64(last - @first + 1)
    out_of = chances + @reach
  }

  if @place.is_before_unusable {
    chances *= F64(@last - first + 1)
    out_of *= F64(@last - first + 1) + @reach
  }

  (chances, out_of)
}
